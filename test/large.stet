// Runs the built server on the largest requests, with many clients at once, with its memory full,
// on long runs and on one trial after another.
import tasks
import time
import ./harness { check, Client, connect, rows, with_server }

const release_count = 30
const release_size = 10_000
const forecast_count = 1_000
const client_count = 20

fn load_all() {
  var client = connect()
  for year in 2000..2000 + release_count {
    request = "LOAD {year + 1}-01-15 annual\n{rows(release_size, year, "-1000000000000")}"
    check(client.ask(request) == ["OK loaded"], "loading {year}")
  }

  everything = client.ask("START late 2100-01-01")
  check(everything.size == release_count * release_size + 1, "starting after every release")
}

// Forecasts the first five years with the largest possible error.
fn replay(run: Str) {
  var client = connect()
  check(client.ask("START {run} 2000-06-01").size == 1, "starting")
  for step in 0..5 {
    request = "ACK {run} {step}\n{rows(forecast_count, 2000 + step, "1000000000000")}"
    check(client.ask(request) == ["OK forecasts={forecast_count}"], "acknowledging")
    check(client.ask("NEXT {run} {step}").size == release_size + 1, "stepping")
  }

  score = client.ask("SCORE {run}")
  measures = "n=5 bias=2000000000000 mae=2000000000000 rmse=2000000000000"
  check(score.count(line => line.ends_with(measures)) == 2 * forecast_count, "scoring")

  horizons = client.ask("HORIZONS {run}")
  check(horizons.count(line => line.ends_with(measures)) == 2 * forecast_count, "HORIZONS")
  errors = client.ask("ERRORS {run} {"0".repeat(64)}")
  check(errors.count(line => line.ends_with("=2000000000000 latest=2000000000000")) == 5, "ERRORS")
}

fn check_largest_comparison() {
  var client = connect()
  both = "2000000000000,2000000000000"
  measures = "n=5 bias={both} mae={both} rmse={both} closer=0,0"
  reply = client.ask("COMPARE run-0 run-1")
  check(reply.count(line => line.ends_with(measures)) == 2 * forecast_count, "COMPARE")
}

fn check_too_long(request: Str) {
  var client = connect()
  check(client.ask(request)[0].starts_with("ERR long "), "one row too many")
}

// Takes steps until the server has no memory for more, and then reads the run in every way.
fn check_reads_when_full() {
  last = fill_with_forecasts()
  check(last > 1_000, "filling the memory")

  var client = connect()
  for request in [
    "STATUS a",
    "RUNS",
    "HISTORY a",
    "KNOWN a",
    "READ a 1",
    "FORECASTS a 1",
    "SCORE a",
    "HORIZONS a",
    "ERRORS a {"0".repeat(64)}",
    "COMPARE a b",
  ] {
    check(client.ask(request).any(line => line.starts_with("OK ")), request)
  }
}

// Returns the step at which a write was refused.
fn fill_with_forecasts() -> Int {
  var client = connect()
  for run in ["a", "b"] { _ = client.ask("START {run} 1000-06-01") }
  _ = client.ask("ACK b 0\n{rows(forecast_count, 1000, "3")}")
  for step in 0..8_000 {
    year = 1000 + step
    requests: List<Text> = [
      "LOAD {year + 1}-01-15 annual\n{rows(1, year, "1")}",
      "ACK a {step}\n{rows(forecast_count, year, "2")}",
      "NEXT a {step}",
    ]
    for request in requests {
      if client.ask(request)[0].starts_with("ERR unsaved ") { return step }
    }
  }

  panic("the memory never filled")
}

// The forecasts that are pending at a long run's last step don't slow the reading of the others.
fn check_long_run() {
  var client = connect()
  _ = client.ask("START a 2000-06-01")
  for step in 0..20_000 {
    _ = client.ask("LOAD 2001-01-15 r{step}\ncpi 2000 1\nEND")
    _ = client.ask("ACK a {step}\n{rows(1, 2030, "1")}")
    _ = client.ask("NEXT a {step}")
  }

  history_before = client.best_time("HISTORY a", "OK steps=20001")
  score_before = client.best_time("SCORE a", "scored=0 waiting=20000")
  _ = client.ask("ACK a 20000\n{rows(forecast_count, 2030, "1")}")
  history = client.best_time("HISTORY a", "OK steps=20001")
  score = client.best_time("SCORE a", "scored=0 waiting=21000")

  // The margin is for a busy machine.
  check(history < history_before * 3 + 20ms, "HISTORY went from {history_before} to {history}")
  check(score < score_before * 3 + 20ms, "SCORE went from {score_before} to {score}")
}

// Two runs forecast the next ten days, on each of 5,001 days.
fn check_daily_runs() {
  var client = connect()
  dates = load_days(edit client, 5_000, ahead: 10)
  for (run, value) in [("v", 2), ("w", 4)] {
    _ = client.ask("START {run} {dates[0]}")
    for step in 0..=5_000 {
      forecasts = dates[step + 1..step + 11].map(date => "fx {date} {value}\n").join("")
      _ = client.ask("ACK {run} {step}\n{forecasts}END")
      if step < 5_000 { _ = client.ask("NEXT {run} {step}") }
    }
  }

  nearest = "fx day h=1 first n=5000 bias=1,3 mae=1,3 rmse=1,3 closer=5000,0"
  check(client.ask("COMPARE v w")[0] == nearest, "comparing the daily runs")
  for (request, ending) in [
    ("HORIZONS v", "OK scored=49955 waiting=55 superseded=0"),
    ("ERRORS v fx", "OK scored=49955 waiting=55 superseded=0"),
    ("COMPARE v w", "OK scored=49955 waiting=55"),
  ] {
    taken = client.best_time(request, ending)
    check(taken < 1s, "{request} took {taken}")
  }
}

// Removing a run takes some memory for each step, but a long one can go even when there's none
// left.
fn check_removal_when_full() {
  var client = connect()
  run = "r".repeat(64)
  _ = client.ask("START {run} 9000-06-01")
  for step in 0..10_000 {
    _ = client.ask("LOAD 9001-01-15 r{step}\ncpi 2000 1\nEND")
    _ = client.ask("ACK {run} {step}\n{rows(3, 9999, "1")}")
    check(client.ask("NEXT {run} {step}").size == 2, "stepping")
  }

  _ = client.ask("ACK {run} 10000\n{rows(forecast_count, 9999, "1")}")
  _ = client.ask("BRANCH twig {run} 0")
  _ = fill_with_forecasts()
  check(client.ask("REMOVE twig") == ["OK removed"], "removing a branch with memory full")
  check(client.ask("REMOVE {run}") == ["OK removed"], "removing with memory full")
  check(client.ask("START {run} 1000-01-01")[0].starts_with("OK "), "using its room")
}

// Fifty runs of 50,000 forecasts take their turns, on a server that has room for about five.
fn check_trials() {
  var client = connect()
  dates = load_days(edit client, 200, ahead: 250)
  for trial in 1..=50 {
    _ = client.ask("START t{trial} {dates[0]}")
    for step in 0..200 {
      forecasts = dates[step + 1..step + 251].map(date => "fx {date} 2\n").join("")
      reply = client.ask("ACK t{trial} {step}\n{forecasts}END")
      check(reply == ["OK forecasts=250"], "acknowledging in trial {trial}")
      check(client.ask("NEXT t{trial} {step}").size == 2, "stepping in trial {trial}")
    }

    began = Clock.monotonic()
    check(client.ask("REMOVE t{trial}") == ["OK removed"], "removing trial {trial}")
    taken = Clock.monotonic() - began
    check(taken < 1s, "REMOVE took {taken}")
  }

  check(client.ask("RUNS") == ["OK runs=0"], "RUNS after the trials")
}

// Loads a figure on each of `count` days from 2010-01-01. Returns the dates from the day before the
// first, until `ahead` days after the last.
fn load_days(edit client: Client, count: Size, ahead: Size) -> List<time.Date> {
  first = time.Date { year: 2009, month: 12, day: 31 }.day_number()
  dates = List.filled_by(1 + count + ahead, at => time.Date.from_day_number(first + at))
  for date in dates[1..count + 1] { _ = client.ask("LOAD {date} daily\nfx {date} 1\nEND") }

  dates
}

fn main() {
  with_server("largest", "2G", () => {
    load_all()
    _ = tasks.map_index(client_count, index => replay("run-{index}"))
    check_largest_comparison()
    check_too_long("LOAD 2050-01-01 big\n{rows(release_size + 1, 2049, "1")}")
    check_too_long("ACK run-0 5\n{rows(forecast_count + 1, 2049, "1")}")
  })

  with_server("full", "256M", () => check_reads_when_full())
  with_server("long", "2G", () => check_long_run())
  with_server("daily", "2G", () => check_daily_runs())
  with_server("removal", "32M", () => check_removal_when_full())
  with_server("trials", "32M", () => check_trials())
}
