// The text of replies. A reply is any number of rows, and then a line that begins with OK or ERR.
import ./accuracy { Errors }
import ./archive { Archive, DatedFigure }
import ./assessments { assess, Assessment, Scored }
import ./comparisons { compare, Contest }
import ./figures { Figure, Name, Number }
import ./forecasts { Group }
import ./rejection { Rejection }
import ./runs { Run, Runs, Step }
import ./scores

pub fn ok(details: Str) -> Text { "OK {details}\n" }

pub fn rejected(reason: Rejection) -> Text { "ERR {reason.name} {reason.explanation}\n" }

pub fn early(figure: Figure) -> Text {
  "ERR early {Rejection.early.explanation}: {figure.series} {figure.period}\n"
}

pub fn figure_rows(rows: [DatedFigure]) -> Text {
  rows.map(row => "{figure_words(row.figure)} {row.published}\n").join("")
}

pub fn forecast_rows(forecasts: [Figure]) -> Text {
  forecasts.map(forecast => "{figure_words(forecast)}\n").join("")
}

pub fn step_words(number: Size, step: Step) -> Text {
  event = match step.event {
    :start => "start"
    :release(name) => "release:{name}"
    :finish => "finish"
  }

  "step={number} date={step.view.date()} event={event}"
}

pub fn status(runs: Runs, name: Name) -> Text { ok(status_words(runs, name)) }

pub fn all_runs(runs: Runs) -> Text {
  rows = runs.names().map(name => "run={name} {status_words(runs, name)}\n")
  rows.join("") + ok("runs={rows.size}")
}

pub fn history(runs: Runs, name: Name) -> Text {
  // The run and its pending forecasts are copied once, however many steps it has.
  claim Runs.run.calls.size <= 1

  run = runs.run(name)
  var rows = ""
  for number in 0..=run.step { rows.add("{progress_words(runs, name, run, number)}\n") }

  rows + ok("steps={run.step + 1}")
}

pub fn score(runs: Runs, name: Name, archive: Archive) -> Text {
  // The run and its pending forecasts are copied twice, however many steps it has.
  claim Runs.run.calls.size <= 2

  total = scores.score(runs, name, archive)
  (number, step) = place_of(runs, name)
  is_finished = step.event is :finish
  var rows = ""
  for (series, errors) in total.by_series.pairs() {
    add_row_pair(edit rows, series, errors.first, errors.latest, is_finished, accuracy_words)
  }

  rows + ok("{step_words(number, step)} scored={total.scored} waiting={total.waiting}")
}

pub fn horizons(runs: Runs, name: Name, archive: Archive) -> Text {
  // The run and its pending forecasts are copied twice, however many steps it has.
  claim Runs.run.calls.size <= 2

  total = assess(runs, name, none, archive)
  is_finished = has_finished(runs, name)
  var rows = ""
  for group in in_order(total.by_group.keys()) {
    errors = total.by_group[group]
    heading = group_words(group)
    add_row_pair(edit rows, heading, errors.first, errors.latest, is_finished, accuracy_words)
  }

  rows + ok(count_words(total))
}

pub fn error_list(runs: Runs, name: Name, series: Name, archive: Archive) -> Text {
  // The run and its pending forecasts are copied twice, however many steps it has.
  claim Runs.run.calls.size <= 2

  total = assess(runs, name, series, archive, keeps_list: true)
  latest = latest_word(has_finished(runs, name))
  sorted = total.listed.sorted_by(
    it => (Int(it.forecast.horizon.unit), it.forecast.horizon.ahead, it.forecast.period[..])
  )
  var rows = ""
  for Scored { forecast, outcome } in sorted {
    rows.add("{forecast.series} {forecast.period} h={forecast.horizon.ahead} ")
    rows.add("step={forecast.step} date={forecast.date} forecast={number_word(forecast.value)} ")
    rows.add("first={number_word(forecast.value - outcome.first)} ")
    rows.add("{latest}={number_word(forecast.value - outcome.latest)}\n")
  }

  rows + ok(count_words(total))
}

pub fn comparison(runs: Runs, a: Name, b: Name, archive: Archive) -> Text {
  // Each run and its pending forecasts are copied twice, however many steps it has.
  claim Runs.run.calls.size <= 4

  total = compare(runs, a, b, archive)
  is_finished = has_finished(runs, a) and has_finished(runs, b)
  var rows = ""
  for group in in_order(total.by_group.keys()) {
    contests = total.by_group[group]
    heading = group_words(group)
    add_row_pair(edit rows, heading, contests.first, contests.latest, is_finished, contest_words)
  }

  rows + ok("scored={total.scored} waiting={total.waiting}")
}

// Adds the row for a result against the first figures, and then the one against the latest.
fn add_row_pair<T>(
  edit rows: Text,
  heading: Str,
  first: T,
  latest: T,
  is_finished: Bool,
  words: fn(T) -> Text,
) {
  rows.add("{heading} first {words(first)}\n")
  rows.add("{heading} {latest_word(is_finished)} {words(latest)}\n")
}

fn in_order(take groups: List<Group>) -> List<Group> {
  groups.sort_by(group => (group.series[..], Int(group.horizon.unit), group.horizon.ahead))
  groups
}

// Returns a run's current step and its number, without holding on to the copy of the run.
fn place_of(runs: Runs, name: Name) -> (Size, Step) {
  run = runs.run(name)
  (run.step, runs.current_step(name, run))
}

fn has_finished(runs: Runs, name: Name) -> Bool {
  (_, step) = place_of(runs, name)
  step.event is :finish
}

// Until a run has finished, the latest figures that it has may yet be revised.
fn latest_word(is_finished: Bool) -> Str {
  if is_finished { "final" } else { "latest" }
}

fn group_words(group: Group) -> Text {
  "{group.series} {group.horizon.unit.name} h={group.horizon.ahead}"
}

fn count_words(total: Assessment) -> Text {
  "scored={total.scored} waiting={total.waiting} superseded={total.superseded}"
}

fn accuracy_words(errors: Errors) -> Text {
  accuracy = errors.accuracy()
  bias = number_word(accuracy.mean_error)
  mae = number_word(accuracy.mean_absolute_error)
  rmse = number_word(accuracy.root_mean_square_error)
  "n={errors.count} bias={bias} mae={mae} rmse={rmse}"
}

fn contest_words(contest: Contest) -> Text {
  a = contest.a.errors.accuracy()
  b = contest.b.errors.accuracy()
  bias = pair_word(a.mean_error, b.mean_error)
  mae = pair_word(a.mean_absolute_error, b.mean_absolute_error)
  rmse = pair_word(a.root_mean_square_error, b.root_mean_square_error)
  closer = "{contest.a.closer},{contest.b.closer}"
  "n={contest.a.errors.count} bias={bias} mae={mae} rmse={rmse} closer={closer}"
}

fn pair_word(a: Number, b: Number) -> Text { "{number_word(a)},{number_word(b)}" }

fn status_words(runs: Runs, name: Name) -> Text {
  run = runs.run(name)
  progress = progress_words(runs, name, run, run.step)
  origin = run.origin else return progress
  "{progress} parent={origin.parent}:{origin.step}"
}

fn progress_words(runs: Runs, name: Name, run: Run, number: Size) -> Text {
  proved require runs.holds(name, run)

  step = runs.step_of(name, run, number)
  "{step_words(number, step)} forecasts={runs.forecasts_of(name, run, number).size}"
}

fn figure_words(figure: Figure) -> Text {
  "{figure.series} {figure.period} {number_word(figure.value)}"
}

fn number_word(number: Number) -> Text { number.text().without_trailing_zeros() }
