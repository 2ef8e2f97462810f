// Runs the built server on the largest requests, with many clients at once, with its memory full,
// on long runs and on one trial after another.
import tasks
import ./fixtures {
  ack, days_from, fill_memory, fx_rows, load, load_days, load_trial_days, max_figures,
  max_forecasts, remove, take_step, take_trial, wide_rows, with_rows, write_until_full,
}
import ./harness { ask_anew, check, connect, with_server }

const release_count = 30
const client_count = 20

fn load_all() {
  var client = connect()
  for year in 2000..2000 + release_count {
    load(edit client, "{year + 1}-01-15 annual", wide_rows(max_figures, year, "-1000000000000"))
  }

  everything = client.ask("START late 2100-01-01")
  check(everything.size == release_count * max_figures + 1, "starting after every release")
}

// Forecasts the first five years with the largest possible error.
fn replay(run: Str) {
  var client = connect()
  check(client.ask("START {run} 2000-06-01").size == 1, "starting")
  for step in 0..5 {
    forecasts = wide_rows(max_forecasts, 2000 + step, "1000000000000")
    take_step(edit client, run, step, forecasts, figures: max_figures)
  }

  score = client.ask("SCORE {run}")
  measures = "n=5 bias=2000000000000 mae=2000000000000 rmse=2000000000000"
  check(score.count(line => line.ends_with(measures)) == 2 * max_forecasts, "scoring")

  horizons = client.ask("HORIZONS {run}")
  check(horizons.count(line => line.ends_with(measures)) == 2 * max_forecasts, "HORIZONS")
  errors = client.ask("ERRORS {run} {"0".repeat(64)}")
  check(errors.count(line => line.ends_with("=2000000000000 latest=2000000000000")) == 5, "ERRORS")
}

fn check_largest_comparison() {
  both = "2000000000000,2000000000000"
  measures = "n=5 bias={both} mae={both} rmse={both} closer=0,0"
  reply = ask_anew("COMPARE run-0 run-1")
  check(reply.count(line => line.ends_with(measures)) == 2 * max_forecasts, "COMPARE")
}

fn check_too_long(first_line: Str, limit: Size) {
  request = with_rows(first_line, wide_rows(limit + 1, 2049, "1"))
  check(ask_anew(request)[0].starts_with("ERR long "), "one row too many")
}

// Takes steps until the server has no memory for more, and then reads the run in every way.
fn check_reads_when_full() {
  for run in ["a", "b"] { _ = ask_anew("START {run} 1000-06-01") }
  _ = ask_anew(with_rows("ACK b 0", wide_rows(max_forecasts, 1000, "3")))
  last_step = write_until_full(step => {
    year = 1000 + step
    [
      with_rows("LOAD {year + 1}-01-15 annual", wide_rows(1, year, "1")),
      with_rows("ACK a {step}", wide_rows(max_forecasts, year, "2")),
      "NEXT a {step}",
    ]
  })

  check(last_step > 1_000, "filling the memory")

  var client = connect()
  for request in [
    "STATUS a",
    "RUNS",
    "HISTORY a",
    "KNOWN a",
    "READ a 1",
    "FORECASTS a 1",
    "SCORE a",
    "HORIZONS a",
    "ERRORS a {"0".repeat(64)}",
    "COMPARE a b",
  ] {
    check(client.ask(request).any(line => line.starts_with("OK ")), request)
  }
}

// The forecasts that are pending at a long run's last step don't slow the reading of the others.
fn check_long_run() {
  var client = connect()
  _ = client.ask("START a 2000-06-01")
  for step in 0..20_000 {
    load(edit client, "2001-01-15 r{step}", ["cpi 2000 1"])
    take_step(edit client, "a", step, wide_rows(1, 2030, "1"))
  }

  history_before = client.best_time("HISTORY a", "OK steps=20001")
  score_before = client.best_time("SCORE a", "scored=0 waiting=20000")
  ack(edit client, "a", 20_000, wide_rows(max_forecasts, 2030, "1"))
  history = client.best_time("HISTORY a", "OK steps=20001")
  score = client.best_time("SCORE a", "scored=0 waiting=21000")

  // The margin is for a busy machine.
  check(history < history_before * 3 + 20ms, "HISTORY went from {history_before} to {history}")
  check(score < score_before * 3 + 20ms, "SCORE went from {score_before} to {score}")
}

// Two runs forecast the next ten days, on each of 5,001 days.
fn check_daily_runs() {
  var client = connect()
  dates = days_from("2010-01-01", 5_010)
  load_days(edit client, dates[..5_000], date => fx_rows([date], 1))
  for (run, value) in [("v", 2), ("w", 4)] {
    _ = client.ask("START {run} 2009-12-31")
    for step in 0..5_000 {
      take_step(edit client, run, step, fx_rows(dates[step..step + 10], value))
    }

    ack(edit client, run, 5_000, fx_rows(dates[5_000..], value))
  }

  nearest = "fx day h=1 first n=5000 bias=1,3 mae=1,3 rmse=1,3 closer=5000,0"
  check(client.ask("COMPARE v w")[0] == nearest, "comparing the daily runs")
  for (request, ending) in [
    ("HORIZONS v", "OK scored=49955 waiting=55 superseded=0"),
    ("ERRORS v fx", "OK scored=49955 waiting=55 superseded=0"),
    ("COMPARE v w", "OK scored=49955 waiting=55"),
  ] {
    taken = client.best_time(request, ending)
    check(taken < 1s, "{request} took {taken}")
  }
}

// Removing a run takes some memory for each step, but a long one can go even when there's none
// left.
fn check_removal_when_full() {
  var client = connect()
  run = "r".repeat(64)
  _ = client.ask("START {run} 9000-06-01")
  for step in 0..10_000 {
    load(edit client, "9001-01-15 r{step}", ["cpi 2000 1"])
    take_step(edit client, run, step, wide_rows(3, 9999, "1"))
  }

  ack(edit client, run, 10_000, wide_rows(max_forecasts, 9999, "1"))
  _ = client.ask("BRANCH twig {run} 0")
  _ = fill_memory()
  remove(edit client, "twig")
  remove(edit client, run)
  check(client.ask("START {run} 1000-01-01")[0].starts_with("OK "), "using its room")
}

// Fifty runs of 50,000 forecasts take their turns, on a server that has room for about five.
fn check_trials() {
  var client = connect()
  load_trial_days(edit client)
  for trial in 1..=50 {
    take_trial(edit client, "t{trial}")

    began = Clock.monotonic()
    remove(edit client, "t{trial}")
    taken = Clock.monotonic() - began
    check(taken < 1s, "REMOVE took {taken}")
  }

  check(client.ask("RUNS") == ["OK runs=0"], "RUNS after the trials")
}

fn main() {
  with_server("largest", "2G", () => {
    load_all()
    _ = tasks.map_index(client_count, index => replay("run-{index}"))
    check_largest_comparison()
    check_too_long("LOAD 2050-01-01 big", max_figures)
    check_too_long("ACK run-0 5", max_forecasts)
  })

  with_server("full", "256M", () => check_reads_when_full())
  with_server("long", "2G", () => check_long_run())
  with_server("daily", "2G", () => check_daily_runs())
  with_server("removal", "32M", () => check_removal_when_full())
  with_server("trials", "32M", () => check_trials())
}
