// Times the built server on 600 whole vintages, and on a million figures that are never revised.
// Loading those takes minutes, so the gate doesn't run this. README.md says how to.
import ../test/fixtures { days_from, load, load_days, short_rows }
import ../test/harness { check, Client, connect, with_server }

// The series s0 to s39 for each month from 1980 to 1999, in the order that they're sent.
fn history(ending: Str) -> List<Text> {
  months = List.filled_by(240, at => "{1980 + at / 12}-{(at % 12 + 1).zero_pad(2)}")
  months.flat_map(month => List.filled_by(40, series => "s{series} {month} {ending}")).sorted()
}

fn check_quick(edit client: Client, request: Str, expected: [Text]) {
  began = Clock.monotonic()
  reply = client.ask(request)
  taken = Clock.monotonic() - began
  check(reply[..reply.size - 1] == expected and reply[expected.size].starts_with("OK "), request)
  check(taken < 1s, "{request} took {taken}")
}

fn check_whole_vintages() {
  var client = connect()
  for day, date in days_from("2000-01-01", 600) {
    load(edit client, "{date} vintage", history("{day + 1}"))
  }

  (before, last) = (history("599 2001-08-21"), history("600 2001-08-22"))
  check_quick(edit client, "START a 2001-08-21", before)
  _ = client.ask("ACK a 0\ngdp 2030 1\nEND")
  for request in ["NEXT a 0", "BRANCH b a 1", "KNOWN b"] { check_quick(edit client, request, last) }

  check_quick(edit client, "START first 2000-01-01", history("1 2000-01-01"))
  _ = client.ask("ACK first 0\ngdp 2030 1\nEND")
  check_quick(edit client, "FINISH first", [])
  check_quick(edit client, "READ first 1", last)

  load(edit client, "2000-01-02 late", ["old 1999 7", "s0 1980-01 -1"])
  late: List<Text> = ["old 1999 7 2000-01-02", "s0 1980-01 -1 2000-01-02"]
  check_quick(edit client, "READ a 0", before)
  check_quick(edit client, "START c 2001-08-22", late[..1] + last)
  check_quick(edit client, "START d 2000-01-02", history("2 2000-01-02")[1..] + late)
}

// Each release also has one figure that's never revised, so none can be passed over.
fn check_vintages_with_news() {
  var client = connect()
  dates = days_from("2000-01-01", 600)
  for day, date in dates {
    load(edit client, "{date} vintage", history("{day + 1}") + ["fx {date} 1"])
  }

  news = dates.map(date => "fx {date} 1 {date}")
  check_quick(edit client, "START a 2001-08-22", news + history("600 2001-08-22"))
}

fn check_no_revisions() {
  var client = connect()
  load_days(edit client, days_from("2000-01-01", 2_000), date => short_rows(500, "{date}"))

  check(client.ask("START a 2000-01-01").size == 501, "the first day")
  _ = client.ask("ACK a 0\ngdp 2030 1\nEND")
  check(client.ask("NEXT a 0").size == 501, "the second day")
  check(client.ask("START b 2005-06-22").size == 1_000_001, "the last day")
  for (request, ending, limit) in [
    ("READ a 0", "event=start", 10ms),
    ("NEXT a 0", "event=release:daily", 10ms),
    ("READ b 0", "event=start", 3s),
  ] {
    taken = client.best_time(request, ending)
    check(taken < limit, "{request} took {taken}")
  }
}

fn main() {
  with_server("whole", "2G", () => check_whole_vintages())
  with_server("news", "2G", () => check_vintages_with_news())

  // This leaves no room to gather the million rows before they're sent.
  with_server("daily", "128M", () => check_no_revisions())
}
