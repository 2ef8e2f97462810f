// Checks the built server's replies when its memory is full.
import tasks
import ./fixtures {
  days_from, fill_memory, load, load_days, load_trial_days, max_figures, max_forecasts, remove_all,
  short_rows, take_trial, wide_rows, with_rows, write_until_full,
}
import ./harness { ask_anew, check, connect, with_server }

// Takes steps until the server has no memory for more, and then reads the run in every way.
fn check_reads_when_full() {
  for run in ["a", "b"] { _ = ask_anew("START {run} 1000-06-01") }
  _ = ask_anew(with_rows("ACK b 0", wide_rows(max_forecasts, 1000, "3")))
  last_step = write_until_full(step => {
    year = 1000 + step
    [
      with_rows("LOAD {year + 1}-01-15 annual", wide_rows(1, year, "1")),
      with_rows("ACK a {step}", wide_rows(max_forecasts, year, "2")),
      "NEXT a {step}",
    ]
  })

  check(last_step > 1_000, "filling the memory")

  var client = connect()
  for request in [
    "STATUS a",
    "RUNS",
    "HISTORY a",
    "KNOWN a",
    "READ a 1",
    "FORECASTS a 1",
    "SCORE a",
    "HORIZONS a",
    "ERRORS a {"0".repeat(64)}",
    "COMPARE a b",
  ] {
    check(client.ask(request).any(line => line.starts_with("OK ")), request)
  }
}

// The run `a` has a release of 10,000 figures, and 50,000 forecasts.
fn take_long_run() {
  var client = connect()
  load(edit client, "2009-12-31 wide", short_rows(max_figures, "2009"))
  load_trial_days(edit client)
  take_trial(edit client, "a")
}

fn is_out_of_memory(line: Str) -> Bool {
  line.starts_with("ERR memory ")
    and line.contains("emoving runs")
    and line.contains("may have been saved")
}

fn is_unsaved(line: Str) -> Bool {
  line.starts_with("ERR unsaved ") and line.contains("emoving runs")
}

fn check_requests_when_full() {
  take_long_run()
  fillers = fill_memory()
  for (request, count) in [("KNOWN a", 10_200), ("READ a 0", 10_000), ("ERRORS a fx", 20_100)] {
    reply = ask_anew(request)
    ending = reply[reply.size - 1]
    check(
      is_out_of_memory(ending) or (reply.size == count + 1 and ending.starts_with("OK ")),
      request,
    )
  }

  refusal = ask_anew(with_rows("LOAD 2011-01-01 wide", short_rows(max_figures, "2010")))[0]
  check(is_unsaved(refusal) or is_out_of_memory(refusal), refusal)
  check(ask_anew("SCORE a")[2].ends_with("scored=20100 waiting=29900"), "SCORE")

  remove_all(fillers)
  errors = ask_anew("ERRORS a fx")
  check(errors[20_100..] == ["OK scored=20100 waiting=29900 superseded=0"], "ERRORS with room")
}

// Sends a request in two halves with a STATUS behind it, and is slow to read. Returns every line
// that arrives before the server closes the connection.
fn ask_slowly(request: Str) -> List<Text> {
  client = connect()
  text = "{request}\nSTATUS nobody\n"
  for half in [text[..request.size / 2], text[request.size / 2..]] {
    client.socket.add(half)
    _ = tasks.sleep(200ms)
  }

  Net.shutdown(client.socket)
  var received = List<u8>()
  while client.socket.next() is some(bytes) { received.extend(bytes) }

  received.utf8_lossy().lines().map(line => copy line)
}

// These fit a release at a time, so a reply runs out of memory with many rows still to be read.
fn load_small_releases() {
  var client = connect()
  load_days(edit client, days_from("2009-01-01", 30), date => short_rows(200, "{date}"))
}

// Each request gets its whole reply, or some whole rows of it and then a last line that says why
// not.
fn check_every_large_request() {
  load_small_releases()
  take_long_run()
  for run in ["b", "c"] {
    for request in [
      "START {run} 2008-01-01",
      with_rows("ACK {run} 0", short_rows(max_forecasts, "2009")),
      "FINISH {run}",
    ] {
      _ = ask_anew(request)
    }
  }

  reads = [
    "KNOWN a", "READ b 1", "NEXT b 0", "FORECASTS b 0", "SCORE b", "HORIZONS a", "ERRORS a fx",
    "COMPARE b c", "HISTORY a",
  ]
  var cases: List<(Text, List<Text>)> = reads.map(request => (copy request, ask_anew(request)))
  cases.push(("START d 2009-12-31", ask_anew("READ a 0")))
  cases.push(("BRANCH e a 0", ask_anew("READ a 0")))
  cases.push((with_rows("ACK a 200", wide_rows(max_forecasts, 2030, "1")), ["OK forecasts=1000"]))
  cases.push((with_rows("LOAD 2011-01-01 wide", wide_rows(max_figures, 2010, "1")), ["OK loaded"]))

  // This leaves room to save a run, though not to send its figures.
  remove_all(fill_memory()[..5])
  for (request, whole) in cases {
    var reply = ask_slowly(request)
    ending = reply.pop() else ""
    if is_out_of_memory(ending) {
      check(reply.size < whole.size and whole.starts_with(reply), "the rows before {ending}")
    } else if is_unsaved(ending) {
      check(reply.is_empty(), "the rows before {ending}")
    } else {
      check(reply == whole and ending.starts_with("ERR missing "), request.first_bytes(20))
    }
  }
}

// Under 32 MB, the server has room for two connections.
fn check_too_many_clients() {
  var clients = List.filled_by(2, _ => connect())
  for edit client in clients {
    check(client.ask("STATUS b")[0].starts_with("OK "), "STATUS")
  }

  check(ask_anew("STATUS b")[0].starts_with("ERR full "), "a third client isn't told of memory")
}

fn main() {
  with_server("reads", "256M", () => check_reads_when_full())
  with_server("requests", "128M", () => check_requests_when_full())
  with_server("every-request", "32M", () => {
    check_every_large_request()
    check_too_many_clients()
  })
}
