// Runs the built server on the largest requests, from many clients at once.
import tasks
import ./fixtures { load, max_figures, max_forecasts, take_step, wide_rows, with_rows }
import ./harness { ask_anew, check, connect, with_server }

const release_count = 30
const client_count = 20

fn load_all() {
  var client = connect()
  for year in 2000..2000 + release_count {
    load(edit client, "{year + 1}-01-15 annual", wide_rows(max_figures, year, "-1000000000000"))
  }

  everything = client.ask("START late 2100-01-01")
  check(everything.size == release_count * max_figures + 1, "starting after every release")
}

// Forecasts the first five years with the largest possible error.
fn replay(run: Str) {
  var client = connect()
  check(client.ask("START {run} 2000-06-01").size == 1, "starting")
  for step in 0..5 {
    forecasts = wide_rows(max_forecasts, 2000 + step, "1000000000000")
    take_step(edit client, run, step, forecasts, figures: max_figures)
  }

  score = client.ask("SCORE {run}")
  measures = "n=5 bias=2000000000000 mae=2000000000000 rmse=2000000000000"
  check(score.count(line => line.ends_with(measures)) == 2 * max_forecasts, "scoring")

  horizons = client.ask("HORIZONS {run}")
  check(horizons.count(line => line.ends_with(measures)) == 2 * max_forecasts, "HORIZONS")
  errors = client.ask("ERRORS {run} {"0".repeat(64)}")
  check(errors.count(line => line.ends_with("=2000000000000 latest=2000000000000")) == 5, "ERRORS")
}

fn check_largest_comparison() {
  both = "2000000000000,2000000000000"
  measures = "n=5 bias={both} mae={both} rmse={both} closer=0,0"
  reply = ask_anew("COMPARE run-0 run-1")
  check(reply.count(line => line.ends_with(measures)) == 2 * max_forecasts, "COMPARE")
}

fn check_too_long(first_line: Str, limit: Size) {
  request = with_rows(first_line, wide_rows(limit + 1, 2049, "1"))
  check(ask_anew(request)[0].starts_with("ERR long "), "one row too many")
}

fn main() {
  with_server("largest", "2G", () => {
    load_all()
    _ = tasks.map_index(client_count, index => replay("run-{index}"))
    check_largest_comparison()
    check_too_long("LOAD 2050-01-01 big", max_figures)
    check_too_long("ACK run-0 5", max_forecasts)
  })
}
