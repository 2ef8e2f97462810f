// A slow, plain version of the server, which shares no code with it. Each step keeps its own list
// of the releases that the run has had, and a branch is a copy.
import big
import time

// The value counts in millionths.
pub data Row { series: Text, period: Text, value: Int }

pub type Action =
  | load(date: Text, name: Text, rows: List<Row>)
  | start(run: Text, date: Text)
  | branch(run: Text, parent: Text, step: Size)
  | ack(run: Text, step: Size, rows: List<Row>)
  | next(run: Text, step: Size)
  | finish(run: Text)
  | remove(run: Text)
  | read(run: Text, step: Size)
  | forecasts(run: Text, step: Size)
  | known(run: Text)
  | score(run: Text)
  | horizons(run: Text)
  | errors(run: Text, series: Text)
  | compare(a: Text, b: Text)
  | status(run: Text)
  | history(run: Text)
  | runs

pub fn Action.request(self) -> Text {
  match self {
    :load(date, name, rows) => "LOAD {date} {name}\n{lines(rows)}END"
    :start(run, date) => "START {run} {date}"
    :branch(run, parent, step) => "BRANCH {run} {parent} {step}"
    :ack(run, step, rows) => "ACK {run} {step}\n{lines(rows)}END"
    :next(run, step) => "NEXT {run} {step}"
    :finish(run) => "FINISH {run}"
    :remove(run) => "REMOVE {run}"
    :read(run, step) => "READ {run} {step}"
    :forecasts(run, step) => "FORECASTS {run} {step}"
    :known(run) => "KNOWN {run}"
    :score(run) => "SCORE {run}"
    :horizons(run) => "HORIZONS {run}"
    :errors(run, series) => "ERRORS {run} {series}"
    :compare(a, b) => "COMPARE {a} {b}"
    :status(run) => "STATUS {run}"
    :history(run) => "HISTORY {run}"
    :runs => "RUNS"
  }
}

fn lines(rows: [Row]) -> Text {
  rows.map(row => "{row.series} {row.period} {decimal(row.value)}\n").join("")
}

fn decimal(millionths: Int) -> Text {
  sign = if millionths < 0 { "-" } else { "" }
  size = millionths.abs()
  var text = "{sign}{size / 1_000_000}.{(size % 1_000_000).zero_pad(6)}"
  while text.ends_with("0") { _ = text.pop() }

  text.trim_suffix(".")
}

data Release { date: Text, name: Text, rows: List<Row> }
data Step { date: Text, event: Text, had: List<Release>, forecasts: List<Row> = [], ack: Int = 0 }
data Run { steps: List<Step>, parent: Text = "" }
data Refused { code: Text }

// The releases are in order of date, and then of loading. Each ACK that's taken gets the next
// number.
pub type Model { releases: List<Release> = [], runs: Map<Text, Run> = Map(), acks: Int = 0 }

pub fn Model.new() -> Model { Model {} }

pub fn Model.last_step(self, run: Str) -> Size { (@runs.get(run)?.steps.size else 1) - 1 }

pub fn Model.has_figure(self, run: Str, row: Row) -> Bool {
  @runs.get(run)?.steps.last() is some(step) and not values(step.had, row).is_empty()
}

// Returns the reply that the server should give. An action's rows have to be sorted.
pub fn Model.reply(edit self, action: Action) -> Text {
  @apply(action) catch refused { "ERR {refused.code}" }
}

fn Model.apply(edit self, action: Action) -> Text {
  match action {
    :load(date, name, rows) => @load(Release { date, name, rows })
    :start(run, date) => {
      had = @releases.filter(release => release.date <= date)
      @add(run, Run { steps: [Step { date, event: "start", had }] })
    }
    :branch(run, parent, number) => {
      var steps = @steps_through(parent, number)
      steps[number].forecasts = []
      @add(run, Run { steps, parent: " parent={parent}:{number}" })
    }
    :ack(run, number, rows) => @ack(run, number, rows)
    :next(run, number) => @next(run, number)
    :finish(run) => @finish(run)
    :remove(run) => {
      refuse_if(@runs.swap_remove(run) is none, "missing")
      "OK removed"
    }
    :read(run, number) => @read(run, number)
    :forecasts(run, number) => {
      rows = @step(run, number).forecasts
      "{lines(rows)}OK forecasts={rows.size}"
    }
    :known(run) => @known(run)
    :score(run) => @score(run)
    :horizons(run) => @horizons(run)
    :errors(run, series) => @errors(run, series)
    :compare(a, b) => @compare(a, b)
    :status(run) => "OK {@status(run)}"
    :history(run) => {
      rows = List.filled_by(@last_step(run) + 1, number => "{@progress(run, number)}\n")
      "{rows.join("")}OK steps={rows.size}"
    }
    :runs => {
      rows = @runs.keys().sorted().map(run => "run={run} {@status(run)}\n")
      "{rows.join("")}OK runs={rows.size}"
    }
  }
}

fn refuse_if(condition: Bool, code: Str) {
  if condition { fail Refused { code } }
}

fn Model.steps_through(self, run: Str, number: Size) -> List<Step> {
  found = @runs.get(run) else fail Refused { code: "missing" }
  refuse_if(number >= found.steps.size, "ahead")
  copy found.steps[..number + 1]
}

fn Model.step(self, run: Str, number: Size) -> Step { @steps_through(run, number)[number] }

fn Model.run(edit self, run: Str) -> edit Run {
  edit found = @runs.get(run) else panic("the caller has checked")
  found
}

fn Model.load(edit self, release: Release) -> Text {
  if @releases.has(release) { return "OK unchanged" }
  refuse_if(@releases.any(it => it.date == release.date and it.name == release.name), "conflict")
  refuse_if(release.rows.any(row => not has_begun(row.period, release.date)), "early")
  @releases.insert(@releases.count(it => it.date <= release.date), release)
  "OK loaded"
}

// A period has begun unless it comes after the one of its kind that the date is in.
fn has_begun(period: Str, date: Str) -> Bool {
  day = time.Date.parse(date) else panic("an action's date is valid")
  if period.contains("Q") { return period <= "{date[..4]}-Q{day.month.ceil_div(3)}" }
  if not period.contains("W") { return period <= date[..period.size] }
  (year, week) = day.iso_week()
  year >= 0 and period <= "{year.zero_pad(4)}-W{week.zero_pad(2)}"
}

fn Model.add(edit self, name: Str, run: Run) -> Text {
  refuse_if(@runs.has(name), "exists")
  @runs[name] = run
  @known(name)
}

fn Model.ack(edit self, run: Str, number: Size, rows: List<Row>) -> Text {
  step = @step(run, number)
  refuse_if(number < @last_step(run), "locked")
  refuse_if(step.event == "finish", "finished")
  refuse_if(rows.any(row => not values(step.had, row).is_empty()), "published")
  @run(run).steps[number].forecasts = rows
  @acks += 1
  @run(run).steps[number].ack = @acks
  "OK forecasts={rows.size}"
}

fn Model.next(edit self, run: Str, number: Size) -> Text {
  step = @step(run, number)
  if number == @last_step(run) {
    refuse_if(step.event == "finish", "finished")
    refuse_if(step.forecasts.is_empty(), "unacknowledged")

    // The next release is the first that isn't dated before the run, or ahead of one that it's had.
    passed = @releases.find_last_where(it => it.date < step.date or step.had.has(it)) else -1
    release = @releases.get(passed + 1) else fail Refused { code: "end" }
    had = copy @releases[..passed + 2]
    @run(run).steps.push(Step { date: release.date, event: "release:{release.name}", had })
  }

  @read(run, number + 1)
}

fn Model.finish(edit self, run: Str) -> Text {
  step = @step(run, @last_step(run))
  refuse_if(step.event != "finish" and step.forecasts.is_empty(), "unacknowledged")
  if step.event != "finish" or step.had != @releases {
    date = @releases.last_where(it => it.date > step.date)?.date else step.date
    last = Step { date, event: "finish", had: @releases }
    @run(run).steps.push(last)
  }

  "OK {@status(run)}"
}

fn Model.status(self, run: Str) -> Text {
  found = @runs.get(run) else fail Refused { code: "missing" }
  @progress(run, @last_step(run)) + found.parent
}

fn Model.progress(self, run: Str, number: Size) -> Text {
  "{@place(run, number).trim_prefix("OK ")} forecasts={@step(run, number).forecasts.size}"
}

fn Model.place(self, run: Str, number: Size) -> Text {
  step = @step(run, number)
  "OK step={number} date={step.date} event={step.event}"
}

fn Model.known(self, run: Str) -> Text {
  number = @last_step(run)
  figure_lines(@step(run, number).had, []) + @place(run, number)
}

fn Model.read(self, run: Str, number: Size) -> Text {
  had = @step(run, number).had
  before: List<Release> = if number == 0 { [] } else { @step(run, number - 1).had }
  figure_lines(had, before) + @place(run, number)
}

fn figure_lines(had: [Release], before: [Release]) -> Text {
  var text = ""
  for index, release in had {
    for row in release.rows {
      if before.has(release) or not values(had[index + 1..], row).is_empty() { continue }
      text.add("{row.series} {row.period} {decimal(row.value)} {release.date}\n")
    }
  }

  text
}

// Returns each value that the releases gave for a row's series and period.
fn values(releases: [Release], row: Row) -> List<Int> {
  rows = releases.flat_map(release => release.rows)
  rows.filter(it => it.series == row.series and it.period == row.period).map(it => it.value)
}

fn Model.score(self, run: Str) -> Text {
  number = @last_step(run)
  Step { had, event, .. } = @step(run, number)
  forecasts = @steps_through(run, number).flat_map(step => step.forecasts)
  scored = forecasts.filter(row => not values(had, row).is_empty())
  var text = ""
  for series in Set.of(scored.map(row => row.series)).keys().sorted() {
    rows = scored.filter(row => row.series == series)
    first = rows.map(row => row.value - values(had, row)[0])
    last = rows.map(row => row.value - values(had, row).reversed()[0])
    text.add("{series} first {measures(first)}\n")
    text.add("{series} {if event == "finish" { "final" } else { "latest" }} {measures(last)}\n")
  }

  "{text}{@place(run, number)} scored={scored.size} waiting={forecasts.size - scored.size}"
}

// ## Horizons

const units: List<Text> = ["year", "quarter", "month", "week", "day"]

// A series, a unit's place in `units`, and a horizon.
type Group = (Text, Int, Int)

data Made { row: Row, step: Size, date: Text, group: Group, ack: Int }

fn group_of(row: Row, date: Str) -> Group {
  today = time.Date.parse(date) else panic("an action's date is valid")
  years = number(row.period[..4]) - today.year
  (unit, horizon) = if row.period.size == 4 {
    (0, years)
  } else if row.period.contains("Q") {
    (1, 4 * years + number(row.period[6..]) - today.month.ceil_div(3))
  } else if row.period.contains("W") {
    january_4 = time.Date { year: today.year + years, month: 1, day: 4 }
    (3, (monday_of(january_4) - monday_of(today)) / 7 + number(row.period[6..]) - 1)
  } else if time.Date.parse(row.period) is some(day) {
    (4, day.day_number() - today.day_number())
  } else {
    (2, 12 * years + number(row.period[5..]) - today.month)
  }

  (row.series, unit, horizon)
}

fn number(digits: Str) -> Int { digits.to_int() else panic("an action's periods are valid") }
fn monday_of(date: time.Date) -> Int { date.day_number() - (date.weekday() - 1) }
fn heading(group: Group) -> Text { "{group.0} {units[group.1]} h={group.2}" }

fn groups(forecasts: [Made]) -> List<Group> {
  Set.of(forecasts.map(it => it.group)).keys().sorted()
}

fn first_error(had: [Release], row: Row) -> Int { row.value - values(had, row)[0] }
fn last_error(had: [Release], row: Row) -> Int { row.value - values(had, row).reversed()[0] }

fn Model.made(self, run: Str) -> List<Made> {
  var all = List<Made>()
  for step, Step { date, forecasts, ack, .. } in @steps_through(run, @last_step(run)) {
    for row in forecasts {
      all.push(Made { row, step, date, group: group_of(row, date), ack })
    }
  }

  all
}

// Returns the forecasts that count and have a figure, and the line that ends the reply.
fn sift(all: [Made], had: [Release]) -> (List<Made>, Text) {
  counted = all.filter(one => {
    not all.any(
      it => it.group == one.group and it.row.period == one.row.period and it.step > one.step
    )
  })

  scored = counted.filter(it => not values(had, it.row).is_empty())
  waiting = counted.size - scored.size
  (scored, "OK scored={scored.size} waiting={waiting} superseded={all.size - counted.size}")
}

fn Model.horizons(self, run: Str) -> Text {
  Step { had, event, .. } = @step(run, @last_step(run))
  latest = if event == "finish" { "final" } else { "latest" }
  (scored, ending) = sift(@made(run), had)
  var text = ""
  for group in groups(scored) {
    rows = scored.filter(it => it.group == group).map(it => it.row)
    text.add("{heading(group)} first {measures(rows.map(row => first_error(had, row)))}\n")
    text.add("{heading(group)} {latest} {measures(rows.map(row => last_error(had, row)))}\n")
  }

  text + ending
}

fn Model.errors(self, run: Str, series: Str) -> Text {
  Step { had, event, .. } = @step(run, @last_step(run))
  latest = if event == "finish" { "final" } else { "latest" }
  (scored, ending) = sift(@made(run).filter(it => it.row.series == series), had)
  var text = ""
  for Made { row, step, date, group, .. } in scored.sorted_by(it => (it.group, it.row.period)) {
    text.add("{series} {row.period} h={group.2} step={step} date={date} ")
    text.add("forecast={decimal(row.value)} first={decimal(first_error(had, row))} ")
    text.add("{latest}={decimal(last_error(had, row))}\n")
  }

  text + ending
}

// ## Comparisons

fn Model.compare(self, a: Str, b: Str) -> Text {
  (end_a, end_b) = (@step(a, @last_step(a)), @step(b, @last_step(b)))
  had = end_a.had.filter(release => end_b.had.has(release))
  latest = if end_a.event == "finish" and end_b.event == "finish" { "final" } else { "latest" }
  (from_a, from_b) = (last_of_each_date(@made(a), @made(b)), last_of_each_date(@made(b), @made(a)))
  pairs = from_a.flat_map(one => from_b.filter(it => it.is_like(one)).map(other => (one, other)))
  counted = pairs.filter(((one, _)) => {
    not pairs.any(
      ((it, _)) => it.group == one.group and it.row.period == one.row.period and it.date > one.date
    )
  })

  scored = counted.filter(pair => not values(had, pair.0.row).is_empty())
  var text = ""
  for group in groups(scored.map(pair => pair.0)) {
    rows = scored.filter(pair => pair.0.group == group)
    first = rows.map(pair => (first_error(had, pair.0.row), first_error(had, pair.1.row)))
    last = rows.map(pair => (last_error(had, pair.0.row), last_error(had, pair.1.row)))
    text.add("{heading(group)} first {paired_measures(first)}\n")
    text.add("{heading(group)} {latest} {paired_measures(last)}\n")
  }

  "{text}OK scored={scored.size} waiting={counted.size - scored.size}"
}

fn last_of_each_date(all: [Made], others: [Made]) -> List<Made> {
  own = all.filter(one => not others.any(it => it.ack == one.ack))
  own.filter(one => not own.any(it => it.is_like(one) and it.step > one.step))
}

fn Made.is_like(self, other: Made) -> Bool {
  @row.series == other.row.series and @row.period == other.row.period and @date == other.date
}

fn paired_measures(errors: [(Int, Int)]) -> Text {
  sides = [errors.map(it => it.0), errors.map(it => it.1)]
  bias = sides.map(side => decimal(mean(side))).join(",")
  mae = sides.map(side => decimal(mean(side.map(error => error.abs())))).join(",")
  rmse = sides.map(side => decimal(root_mean_square(side))).join(",")
  wins = errors.count(it => it.0.abs() < it.1.abs())
  losses = errors.count(it => it.0.abs() > it.1.abs())
  "n={errors.size} bias={bias} mae={mae} rmse={rmse} closer={wins},{losses}"
}

// ## Measures

fn measures(errors: [Int]) -> Text {
  bias = decimal(mean(errors))
  mae = decimal(mean(errors.map(error => error.abs())))
  "n={errors.size} bias={bias} mae={mae} rmse={decimal(root_mean_square(errors))}"
}

fn mean(errors: [Int]) -> Int {
  sum = errors.sum(error => i128(error))
  count = i128(errors.size)
  Int((2 * sum + if sum < 0 { -count } else { count }) / (2 * count))
}

// Finds the largest r for which (r - 1/2)² is at most the mean square, a bit at a time.
fn root_mean_square(errors: [Int]) -> Int {
  var sum = big.Nat.zero(), root = 0
  for error in errors { sum = sum.add(square(2 * error)) }

  count = big.Nat.from_u64(u64(errors.size))
  for bit in reverse 0..61 {
    trial = root + (1 << bit)
    if square(2 * trial - 1).mul(count).compare(sum) <= 0 { root = trial }
  }

  root
}

fn square(number: Int) -> big.Nat {
  size = big.Nat.from_u64(u64(number.abs()))
  size.mul(size)
}
