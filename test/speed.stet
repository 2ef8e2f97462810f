// Times the built server's reports on long runs.
import ./fixtures { ack, days_from, fx_rows, load, load_days, max_forecasts, take_step, wide_rows }
import ./harness { check, connect, with_server }

// The forecasts that are pending at a long run's last step don't slow the reading of the others.
fn check_long_run() {
  var client = connect()
  _ = client.ask("START a 2000-06-01")
  for step in 0..20_000 {
    load(edit client, "2001-01-15 r{step}", ["cpi 2000 1"])
    take_step(edit client, "a", step, wide_rows(1, 2030, "1"))
  }

  history_before = client.best_time("HISTORY a", "OK steps=20001")
  score_before = client.best_time("SCORE a", "scored=0 waiting=20000")
  ack(edit client, "a", 20_000, wide_rows(max_forecasts, 2030, "1"))
  history = client.best_time("HISTORY a", "OK steps=20001")
  score = client.best_time("SCORE a", "scored=0 waiting=21000")

  // The margin is for a busy machine.
  check(history < history_before * 3 + 20ms, "HISTORY went from {history_before} to {history}")
  check(score < score_before * 3 + 20ms, "SCORE went from {score_before} to {score}")
}

// Two runs forecast the next ten days, on each of 5,001 days.
fn check_daily_runs() {
  var client = connect()
  dates = days_from("2010-01-01", 5_010)
  load_days(edit client, dates[..5_000], date => fx_rows([date], 1))
  for (run, value) in [("v", 2), ("w", 4)] {
    _ = client.ask("START {run} 2009-12-31")
    for step in 0..5_000 {
      take_step(edit client, run, step, fx_rows(dates[step..step + 10], value))
    }

    ack(edit client, run, 5_000, fx_rows(dates[5_000..], value))
  }

  nearest = "fx day h=1 first n=5000 bias=1,3 mae=1,3 rmse=1,3 closer=5000,0"
  check(client.ask("COMPARE v w")[0] == nearest, "comparing the daily runs")
  for (request, ending) in [
    ("HORIZONS v", "OK scored=49955 waiting=55 superseded=0"),
    ("ERRORS v fx", "OK scored=49955 waiting=55 superseded=0"),
    ("COMPARE v w", "OK scored=49955 waiting=55"),
  ] {
    taken = client.best_time(request, ending)
    check(taken < 1s, "{request} took {taken}")
  }
}

fn main() {
  with_server("long", "2G", () => check_long_run())
  with_server("daily", "2G", () => check_daily_runs())
}
