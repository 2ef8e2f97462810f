// Parses a request. README.md lists the commands.
import time
import ./figures { Figure, Name, Number, Period, Value }
import ./rejection { Rejection }

pub const max_line_size = 256
const max_release_figures = 10_000
const max_step_forecasts = 1_000

pub type Request =
  | load(date: time.Date, name: Name, figures: List<Figure>)
  | start(run: Name, date: time.Date)
  | branch(run: Name, parent: Name, step: Size)
  | acknowledge(run: Name, step: Size, forecasts: List<Figure>)
  | next(run: Name, step: Size)
  | finish(run: Name)
  | remove(run: Name)
  | read(run: Name, step: Size)
  | known(run: Name)
  | status(run: Name)
  | forecasts(run: Name, step: Size)
  | score(run: Name)
  | horizons(run: Name)
  | errors(run: Name, series: Name)
  | compare(a: Name, b: Name)
  | history(run: Name)
  | runs

// Returns how many rows may follow a request's first line, or none if it isn't followed by rows and
// END. That depends only on its first word, so a mistake later in the line doesn't turn its rows
// into commands.
pub fn max_rows(line: Str) -> Size? {
  match try line.words().first() {
    "LOAD" => max_release_figures
    "ACK" => max_step_forecasts
    else => none
  }
}

pub fn parse(line: Str, rows: [Text]) -> Request {
  match line.words().list() {
    ["LOAD", date, name] => :load(parse_date(date), parse_name(name), parse_figures(rows))
    ["START", run, date] => :start(parse_name(run), parse_date(date))
    ["BRANCH", run, parent, step] => :branch(parse_name(run), parse_name(parent), parse_step(step))
    ["ACK", run, step] => :acknowledge(parse_name(run), parse_step(step), parse_figures(rows))
    ["NEXT", run, step] => :next(parse_name(run), parse_step(step))
    ["FINISH", run] => :finish(parse_name(run))
    ["REMOVE", run] => :remove(parse_name(run))
    ["READ", run, step] => :read(parse_name(run), parse_step(step))
    ["KNOWN", run] => :known(parse_name(run))
    ["STATUS", run] => :status(parse_name(run))
    ["FORECASTS", run, step] => :forecasts(parse_name(run), parse_step(step))
    ["SCORE", run] => :score(parse_name(run))
    ["HORIZONS", run] => :horizons(parse_name(run))
    ["ERRORS", run, series] => :errors(parse_name(run), parse_name(series))
    ["COMPARE", a, b] => :compare(parse_name(a), parse_name(b))
    ["HISTORY", run] => :history(parse_name(run))
    ["RUNS"] => :runs
    [word, ..] if is_command(word) => fail Rejection.arguments
    else => fail Rejection.unknown
  }
}

fn is_command(word: Str) -> Bool {
  word is "LOAD" | "START" | "BRANCH" | "ACK" | "NEXT" | "FINISH" | "REMOVE" | "READ" | "KNOWN"
    | "STATUS" | "FORECASTS" | "SCORE" | "HORIZONS" | "ERRORS" | "COMPARE" | "HISTORY" | "RUNS"
}

// Returns the figures in order of series and period.
fn parse_figures(rows: [Text]) -> List<Figure> {
  if rows.is_empty() { fail Rejection.empty }
  figures.in_order(rows.map(row => parse_figure(row))) else fail Rejection.duplicate
}

fn parse_figure(row: Str) -> Figure {
  [series, period, value] = row.words().list() else fail Rejection.arguments
  Figure { series: parse_name(series), period: parse_period(period), value: parse_value(value) }
}

fn parse_name(word: Str) -> Name { Name.of(word) else fail Rejection.bad_name }
fn parse_period(word: Str) -> Period { Period.of(word) else fail Rejection.bad_period }
fn parse_date(word: Str) -> time.Date { time.Date.parse(word) else fail Rejection.bad_date }

fn parse_value(word: Str) -> Value {
  number = Number.read(word) else fail Rejection.bad_value
  Value.of(number) else fail Rejection.bad_value
}

fn parse_step(word: Str) -> Size {
  number = word.parse_digits(10) else fail Rejection.bad_step
  Size.of(number) else fail Rejection.bad_step
}
