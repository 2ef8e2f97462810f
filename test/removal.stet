// Removes the runs that take the most memory to read, from a built server that has very little.
import ./harness {
  ask_anew, check, Client, connect, days_after, fill_memory, remove_all, rows, with_server,
}

fn take_step(edit client: Client, run: Str, step: Int) {
  _ = client.ask("ACK {run} {step}\ngdp 2030 1\nEND")
  check(client.ask("NEXT {run} {step}").size == 2, "stepping")
}

// Returns a run that has steps from 999 others, which have been removed. Each has the longest name.
fn grow_deep_branch() -> Text {
  var client = connect()
  for day in 0..1_000 {
    date = days_after("2010-01-01", day)
    client.load("{date} daily", ["fx {date} 1"])
  }

  names = List.filled_by(1_000, number => number.zero_pad(64))
  _ = client.ask("START {names[0]} 2009-12-31")
  for step in 0..999 {
    take_step(edit client, names[step], step)
    _ = client.ask("BRANCH {names[step + 1]} {names[step]} {step + 1}")
    _ = client.ask("REMOVE {names[step]}")
  }

  take_step(edit client, names[999], 999)
  names[999]
}

fn check_is_missing(run: Str) {
  check(ask_anew("STATUS {run}")[0].starts_with("ERR missing "), "STATUS of a removed run")
}

fn check_deep_removal(memory: Setting) {
  var run = ""
  with_server("deep-{memory}", memory, () => {
    run = grow_deep_branch()
    _ = fill_memory()
    remove_all([run])
    check_is_missing(run)
  })

  with_server("deep-{memory}", memory, () => check_is_missing(run))
}

// A removal reads the run and its relatives, and deletes its steps. So this makes each of those as
// large as the limits allow, and fills the memory again before every removal.
fn check_largest_removals() {
  deep = grow_deep_branch()
  forecasts = rows(1_000, 2030, "-1000000000000")
  (twin, heavy) = ("t".repeat(64), "h".repeat(64))
  var requests: List<Text> = ["BRANCH {twin} {deep} 1000", "START {heavy} 2009-12-31"]
  for run in [deep, twin] { requests.push("ACK {run} 1000\n{forecasts}") }
  for step in 0..10 {
    requests += ["ACK {heavy} {step}\n{forecasts}", "NEXT {heavy} {step}"]
  }

  for request in requests {
    check(ask_anew(request).any(line => line.starts_with("OK ")), request.first_bytes(80))
  }

  for run in [deep, heavy, twin] {
    _ = fill_memory(prefix: run.first_bytes(1))
    remove_all([run])
    check_is_missing(run)
  }
}

fn main() {
  with_server("largest", "16M", () => check_largest_removals())
  check_deep_removal("32M")
  check_deep_removal("16M")
}
