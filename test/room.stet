// Checks that the built server can use a removed run's room again.
import ./fixtures {
  days_from, fill_memory, load_days, load_trial_days, remove, remove_all, short_rows, take_trial,
}
import ./harness { check, connect, with_server }

// Fifty runs of 50,000 forecasts take their turns, on a server that has room for about five.
fn check_trials() {
  var client = connect()
  load_trial_days(edit client)
  for trial in 1..=50 {
    take_trial(edit client, "t{trial}")

    began = Clock.monotonic()
    remove(edit client, "t{trial}")
    taken = Clock.monotonic() - began
    check(taken < 1s, "REMOVE took {taken}")
  }

  check(client.ask("RUNS") == ["OK runs=0"], "RUNS after the trials")
}

// A client that has paused in a reply doesn't hold on to the room of runs that are removed
// meanwhile.
fn check_room_during_pause() {
  var client = connect()
  load_days(edit client, days_from("2010-01-01", 200), date => short_rows(500, "{date}"))
  _ = client.ask("START a 2020-01-01")
  fillers = fill_memory()
  client.send("READ a 0")
  _ = client.read_line()

  remove_all(fillers)
  check(fill_memory("refill").size > fillers.size / 2, "using the room of removed runs")
  check(client.ask("").size == 100_000, "reading the rest of the reply")
}

fn main() {
  with_server("trials", "32M", () => check_trials())
  with_server("pause", "64M", () => check_room_during_pause())
}
