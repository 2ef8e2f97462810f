// Removes the runs that take the most memory to read, from a built server whose memory is full.
import ./fixtures {
  ack, days_from, fill_memory, fx_rows, load, load_days, max_forecasts, remove, remove_all,
  take_step, wide_rows, with_rows,
}
import ./harness { ask_anew, check, connect, with_server }

// Returns a run that has steps from 999 others, which have been removed. Each has the longest name.
fn grow_deep_branch() -> Text {
  var client = connect()
  load_days(edit client, days_from("2010-01-01", 1_000), date => fx_rows([date], 1))

  names = List.filled_by(1_000, number => number.zero_pad(64))
  _ = client.ask("START {names[0]} 2009-12-31")
  for step in 0..999 {
    take_step(edit client, names[step], step, ["gdp 2030 1"])
    _ = client.ask("BRANCH {names[step + 1]} {names[step]} {step + 1}")
    _ = client.ask("REMOVE {names[step]}")
  }

  take_step(edit client, names[999], 999, ["gdp 2030 1"])
  names[999]
}

fn check_is_missing(run: Str) {
  check(ask_anew("STATUS {run}")[0].starts_with("ERR missing "), "STATUS of a removed run")
}

fn check_deep_removal(memory: Setting) {
  var run = ""
  with_server("deep-{memory}", memory, () => {
    run = grow_deep_branch()
    _ = fill_memory()
    remove_all([run])
    check_is_missing(run)
  })

  with_server("deep-{memory}", memory, () => check_is_missing(run))
}

// A removal reads the run and its relatives, and deletes its steps. So this makes each of those as
// large as the limits allow, and fills the memory again before every removal.
fn check_largest_removals() {
  deep = grow_deep_branch()
  forecasts = wide_rows(max_forecasts, 2030, "-1000000000000")
  (twin, heavy) = ("t".repeat(64), "h".repeat(64))
  var requests: List<Text> = ["BRANCH {twin} {deep} 1000", "START {heavy} 2009-12-31"]
  for run in [deep, twin] { requests.push(with_rows("ACK {run} 1000", forecasts)) }
  for step in 0..10 {
    requests += [with_rows("ACK {heavy} {step}", forecasts), "NEXT {heavy} {step}"]
  }

  for request in requests {
    check(ask_anew(request).any(line => line.starts_with("OK ")), request.first_bytes(80))
  }

  for run in [deep, heavy, twin] {
    _ = fill_memory(prefix: run.first_bytes(1))
    remove_all([run])
    check_is_missing(run)
  }
}

// Removing a run takes some memory for each step, but a long one can go even when there's none
// left.
fn check_long_removal() {
  var client = connect()
  run = "r".repeat(64)
  _ = client.ask("START {run} 9000-06-01")
  for step in 0..10_000 {
    load(edit client, "9001-01-15 r{step}", ["cpi 2000 1"])
    take_step(edit client, run, step, wide_rows(3, 9999, "1"))
  }

  ack(edit client, run, 10_000, wide_rows(max_forecasts, 9999, "1"))
  _ = client.ask("BRANCH twig {run} 0")
  _ = fill_memory()
  remove(edit client, "twig")
  remove(edit client, run)
  check(client.ask("START {run} 1000-01-01")[0].starts_with("OK "), "using its room")
}

fn main() {
  with_server("largest", "16M", () => check_largest_removals())
  check_deep_removal("32M")
  check_deep_removal("16M")
  with_server("long", "32M", () => check_long_removal())
}
