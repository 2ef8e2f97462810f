// The requests and the data that several scripts use.
import time
import ./harness { check, Client, connect }

// The most rows that a LOAD and an ACK may have.
pub const max_figures = 10_000
pub const max_forecasts = 1_000

// ## Rows and dates

// Rows for the series s0, s1 and so on, each with the value 1.
pub fn short_rows(count: Size, period: Str) -> List<Text> {
  List.filled_by(count, series => "s{series} {period} 1")
}

// Rows for as many series, each with a name of the greatest length.
pub fn wide_rows(count: Size, year: Int, value: Str) -> List<Text> {
  List.filled_by(count, series => "{series.zero_pad(64)} {year} {value}")
}

// A row of the series fx for each day.
pub fn fx_rows(dates: [time.Date], value: Int) -> List<Text> {
  dates.map(date => "fx {date} {value}")
}

// Returns a whole LOAD or ACK.
pub fn with_rows(first_line: Str, rows: [Text]) -> Text { "{first_line}\n{rows.join("\n")}\nEND" }

pub fn days_from(first: Str, count: Size) -> List<time.Date> {
  date = time.Date.parse(first) else panic("that isn't a date")
  List.filled_by(count, day => time.Date.from_day_number(date.day_number() + day))
}

// ## Releases and runs

pub fn load(edit client: Client, title: Str, figures: [Text]) {
  check(client.ask(with_rows("LOAD {title}", figures)) == ["OK loaded"], "LOAD {title}")
}

// Loads a release called "daily" on each date.
pub fn load_days(edit client: Client, dates: [time.Date], figures_on: fn(time.Date) -> List<Text>) {
  for date in dates { load(edit client, "{date} daily", figures_on(date)) }
}

pub fn ack(edit client: Client, run: Str, step: Int, forecasts: [Text]) {
  reply = client.ask(with_rows("ACK {run} {step}", forecasts))
  check(reply == ["OK forecasts={forecasts.size}"], "ACK {run} {step}")
}

// Acknowledges a step and takes the next, which has to send that many figures.
pub fn take_step(edit client: Client, run: Str, step: Int, forecasts: [Text], figures: Size = 1) {
  ack(edit client, run, step, forecasts)
  check(client.ask("NEXT {run} {step}").size == figures + 1, "NEXT {run} {step}")
}

pub fn remove_all(runs: [Text]) {
  var client = connect()
  for run in runs { remove(edit client, run) }
}

pub fn remove(edit client: Client, run: Str) {
  check(client.ask("REMOVE {run}") == ["OK removed"], "REMOVE {run}")
}

// ## Trials

const trial_days = 200

pub fn load_trial_days(edit client: Client) {
  load_days(edit client, days_from("2010-01-01", trial_days), date => fx_rows([date], 1))
}

// Takes a new run through those days. It forecasts the next 250 on each, or 50,000 in all.
pub fn take_trial(edit client: Client, run: Str) {
  dates = days_from("2010-01-01", trial_days + 250)
  _ = client.ask("START {run} 2009-12-31")
  for step in 0..trial_days {
    take_step(edit client, run, step, fx_rows(dates[step..step + 250], 2))
  }
}

// ## Filling the memory

// Sends round after round of writes, and returns the number of the round in which one was refused
// for lack of room.
pub fn write_until_full(writes_in: fn(Size) -> List<Text>) -> Size {
  var client = connect()
  for round in 0..8_000 {
    for request in writes_in(round) {
      reply = client.ask(request)
      if reply[0].starts_with("ERR unsaved ") { return round }
      check(not reply[0].starts_with("ERR "), reply[0])
    }
  }

  panic("the memory never filled")
}

// Fills the memory with runs of 1,000 forecasts, and returns the names of those that got them all.
// One more may have been started, so each call on one server needs a prefix of its own.
pub fn fill_memory(prefix: Str = "filler") -> List<Text> {
  forecasts = short_rows(max_forecasts, "2030")
  count = write_until_full(number => {
    ["START {prefix}-{number} 1990-01-01", with_rows("ACK {prefix}-{number} 0", forecasts)]
  })

  List.filled_by(count, number => "{prefix}-{number}")
}
