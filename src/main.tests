// These tests run the real main on a simulated network, disk and clock.
import random
import runtime
import time
import server/rules
import server/scenarios { start }
import ./archive { Archive }
import ./figures { Figure }
import ./model { Action, Model, Row }
import ./scenes/client { ack, ask, describe, load, restart, step, swapped, with_data, with_server }
import ./scenes/fixtures { branched_data, early_data, family, grow_family }

with scenarios

// ## Loading

test "an early release that's already stored is kept, delivered and scored" {
  with_data(early_data, () => {
    figure = "arrivals 2024-02 1000 2023-03-10"
    expect ask("READ a 0") == "{figure}\nOK step=0 date=2023-06-01 event=start"
    expect load("2023-03-10 february", "arrivals 2024-02 1000") == "OK unchanged"
    expect load("2023-03-10 february", "arrivals 2024-02 1001") == "ERR conflict"
    expect load("2024-04-10 march", "arrivals 2024-03 1200") == "OK loaded"

    _ = ask("START b 2023-01-01")
    place = "OK step=1 date=2023-03-10 event=release:february"
    expect step("b 0", "arrivals 2024-02 1030") == "{figure}\n{place}"
    expect ask("SCORE b") == """
      arrivals first n=1 bias=30 mae=30 rmse=30
      arrivals latest n=1 bias=30 mae=30 rmse=30
      {place} scored=1 waiting=0
      """
  })
}

// ## A family of runs

test "runs and branches in older data are the same as new ones" {
  var replies = List<Text>()
  with_server(() => {
    grow_family()
    replies = describe(family)
  })

  with_data(branched_data, () => { expect describe(family) == replies })
}

// Saves a run that has had a release which isn't stored.
fn save_unsound_run() {
  date = time.Date { year: 2024, month: 1, day: 1 }
  var other = Archive.new()
  _ = other.load(date, "lost", [Figure { series: "cpi", period: "2023", value: 1 }])
  with saved_state.Store = database.open_in("data") {
    database.change(rules.no_caller(), (state, tx) => {
      tx.skip_proof()
      state.runs.start("a", date, other)
    })

    database.close()
  }
}

test "the server refuses to start on runs that aren't sound" {
  scenarios.run(
    () => {
      save_unsound_run()
      main()
    },
    autostart: false,
    settings: ["--port", "8090"],
    () => {
      since = scenarios.checkpoint()
      start([])
      expect since.exit_codes() == [4] and since.was_logged("the data is damaged")
      expect not since.output().contains("listening")
    },
  )
}

// ## Against the model

// What random requests are made from. Each list is in order.
data Choices {
  dates: List<Text>,  // There are nine dates, twelve periods and two series.
  periods: List<Text>,
  series: List<Text>,
  has_any_value: Bool,  // Otherwise they're small whole numbers, which often tie.
}

fn plain_choices() -> Choices {
  Choices {
    dates: List.filled_by(9, day => "2024-01-0{day + 1}"),
    periods: List.filled_by(12, month => "2023-{(month + 1).zero_pad(2)}"),
    series: ["arrivals", "cpi"],
    has_any_value: false,
  }
}

// These dates are on both sides of day 0, and many of the names begin with another.
fn awkward_choices() -> Choices {
  Choices {
    dates: [
      "0000-01-01", "1969-12-31", "1970-01-01", "1999-12-31", "2000-01-01", "2024-02-29",
      "2024-03-01", "2400-12-31", "9999-12-31",
    ],
    periods: [
      "0000", "2023-W53", "2024", "2024-01", "2024-01-01", "2024-02", "2024-02-29", "2024-Q1",
      "2024-W01", "9999", "9999-12", "9999-12-31",
    ],
    series: ["cpi", "cpi.food"],
    has_any_value: true,
  }
}

// Most of those periods are too late for a release on the first dates, and most of these aren't.
fn ancient_choices() -> Choices {
  Choices {
    ..awkward_choices(),
    periods: [
      "0000", "0000-01", "0000-01-01", "0000-W01", "1970-W01", "1999-12-31", "1999-W52", "2000",
      "2024-02-29", "2024-03", "2024-W10", "9999-W53",
    ],
  }
}

fn Choices.value(self, edit rng: random.Rng) -> Int {
  if not @has_any_value { return (rng.below(20) - 5) * 1_000_000 }
  limit = 1_000.pow(rng.below(7))  // This is from a millionth to a trillion.
  size = if rng.below(3) == 0 { limit } else { rng.below(limit) }
  if rng.below(2) == 0 { size } else { -size }
}

// Periods from the place `near` are chosen, so that releases revise each other and meet forecasts.
fn Choices.rows(self, edit rng: random.Rng, near: Int) -> List<Row> {
  var rows = List<Row>()
  for series in [@series[..1], @series[1..], @series[..]][rng.below(3)] {
    first = near + rng.below(3)
    for place in first..=first + rng.below(2) {
      rows.push(Row { series, period: @periods[place], value: @value(edit rng) })
    }
  }

  rows
}

fn Choices.load(self, edit rng: random.Rng) -> Action {
  day = rng.below(9)
  :load(@dates[day], "release-{rng.below(3)}", @rows(edit rng, day))
}

// Most of these are for a run's current step, so that runs get somewhere.
fn Choices.actions(self, edit rng: random.Rng, plain: Model) -> List<Action> {
  run = "run-{rng.below(3)}"
  other = "run-{rng.below(3)}"
  any_step = rng.below(plain.last_step(run) + 2)
  number = if rng.below(5) == 0 { any_step } else { plain.last_step(run) }
  acknowledge = Action.ack(run, number, @rows(edit rng, 3 + rng.below(6)))
  reports: List<Action> = [
    :score(run),
    :horizons(run),
    :errors(run, @series[0]),
    :errors(run, @series[1]),
    :compare(run, other),
  ]
  match rng.below(30) {
    0..=3 => [@load(edit rng)]
    4 => [:start(run, @dates[rng.below(5)])]
    5..=7 => [:branch(other, run, any_step), :history(other), :runs]
    8 => [acknowledge, :finish(run)][..] + reports
    9 => [acknowledge, :status(run)]
    10 => [:next(run, number)]
    11..=16 => [Action.read(run, any_step), :forecasts(run, any_step), :known(run)][..] + reports
    else => [acknowledge, :next(run, number)]
  }
}

test "the server agrees with a plain model, even after a power failure, and no row is dated after its run" {
  set_time_limit(120s)
  choices = each(plain_choices(), awkward_choices(), ancient_choices())
  var rng = random.new(each(0..40)), plain = Model.new()
  with_server(() => {
    var actions = List.filled_by(6, _ => choices.load(edit rng))
    actions.push(:start("run-0", choices.dates[1]))
    for round in 0..80 {
      if round == 50 { restart() }

      for action in actions {
        reply = ask(action.request())
        expect reply == plain.reply(action)
        expect has_no_later_row(reply)
      }

      actions = choices.actions(edit rng, plain)
    }
  })
}

fn has_no_later_row(reply: Str) -> Bool {
  (rows, ending) = reply.cut_text("OK step=")
  today = (ending?.cut_text(" date=").1 else return true).first_bytes(10)
  rows.lines()
    .all(row => if row.words().list() is [_, _, _, published] { published <= today } else { true })
}

// These dates are around the ends of a week, a year and a month, and several releases share each.
const close_dates: List<Text> = [
  "2024-12-28", "2024-12-29", "2024-12-30", "2024-12-31", "2025-01-01", "2025-01-31", "2025-02-01",
]

const close_periods: List<Text> = [
  "2024", "2024-11", "2024-12", "2024-12-28", "2024-Q4", "2024-W53", "2025-W01",
]

// Each series and period has a row one time in `odds`.
fn scattered_rows(edit rng: random.Rng, odds: Int) -> List<Row> {
  var rows = List<Row>()
  for series in ["x", "y"] {
    for period in close_periods {
      value = (rng.below(7) - 3) * 500_000
      if rng.below(odds) == 0 { rows.push(Row { series, period, value }) }
    }
  }

  rows
}

fn scattered_load(edit rng: random.Rng) -> List<Action> {
  rows = scattered_rows(edit rng, 12)
  date = close_dates[rng.below(close_dates.size)]
  if rows.is_empty() { [] } else { [:load(date, "r{rng.below(1_000)}", rows)] }
}

fn rival_actions(edit rng: random.Rng, plain: Model, run: Str, other: Str) -> List<Action> {
  number = plain.last_step(run)
  rows = scattered_rows(edit rng, 2).filter(row => not plain.has_figure(run, row))
  acks: List<Action> = if rows.is_empty() { [] } else { [:ack(run, number, rows)] }
  match rng.below(40) {
    0..=2 => scattered_load(edit rng)
    3 => [:start(run, close_dates[rng.below(3)])]
    4..=6 => [:branch(other, run, rng.below(number + 1))]
    7 => acks + [:finish(run)]
    8..=11 => acks
    else => acks + [:next(run, number)]
  }
}

test "runs that keep forecasting the same things agree with the model, and swapping them swaps the numbers" {
  set_time_limit(120s)
  var rng = random.new(each(0..24)), plain = Model.new(), compared = 0
  with_server(() => {
    var actions = List.filled_by(20, _ => scattered_load(edit rng)).flat_map(it => it)
    for run in ["run-0", "run-1"] { actions.push(:start(run, "2024-12-27")) }
    for _ in 0..120 {
      (run, other) = ("run-{rng.below(5)}", "run-{rng.below(5)}")
      actions += rival_actions(edit rng, plain, run, other)
      actions += [:horizons(run), :errors(run, "y"), :compare(run, other)]
      for action in actions { expect ask(action.request()) == plain.reply(action) }
      actions.clear()

      reply = ask("COMPARE {run} {other}")
      expect ask("COMPARE {other} {run}") == swapped(reply)
      if reply.contains("closer") { compared += 1 }
    }
  })

  expect compared > 0
}

test "runs that keep being branched, removed and named again agree with the model" {
  set_time_limit(120s)
  var rng = random.new(each(0..24)), plain = Model.new()
  with_server(() => {
    var actions = List.filled_by(20, _ => scattered_load(edit rng)).flat_map(it => it)
    actions.push(:start("run-0", "2024-12-27"))
    for round in 0..150 {
      if round == 100 { restart() }

      (run, other) = ("run-{rng.below(4)}", "run-{rng.below(4)}")
      any_step = rng.below(plain.last_step(run) + 1)
      actions += match rng.below(20) {
        0 => [Action.remove(other)]
        1 => [Action.remove(other), :start(other, "2024-12-27")]
        2..=6 => [Action.remove(other), :branch(other, run, any_step)]
        else => rival_actions(edit rng, plain, run, other)
      }

      actions += [:runs, :read(run, any_step), :forecasts(run, any_step), :score(run)]
      actions += [:horizons(run), :compare(run, other)]
      for action in actions { expect ask(action.request()) == plain.reply(action) }
      actions.clear()
    }
  })
}

// ## Archives that are mostly revisions

// Returns a release for each of `count` days. Each repeats some years of one of the datasets, whose
// first and last years may move on, and may add a figure of its own at either end of the order.
fn vintages(edit rng: random.Rng, count: Size, years: Size) -> List<Action> {
  datasets = 1 + rng.below(2)
  (first_pace, last_pace) = [(0, 0), (0, 1), (1, 1)][rng.below(3)]
  extras = ["a", "z"].filter(_ => rng.below(2) == 0)
  List.filled_by(count, day => {
    date = time.Date.from_day_number(day)
    var rows = extras.map(series => Row { series, period: "{date}", value: 1 })
    for year in first_pace * day / 4..years + last_pace * day / 4 {
      rows.push(Row { series: "s{day % datasets}", period: "{1000 + year}", value: day })
    }

    Action.load("{date}", "vintage", rows.sorted_by(row => row.series[..]))
  })
}

// Returns how many steps of computation a request takes, which is the same on any machine.
fn work_per_row(request: Str) -> Int {
  before = runtime.read(:test_steps) else panic("a test counts its steps")
  reply = ask(request)
  after = runtime.read(:test_steps) else panic("a test counts its steps")
  expect reply.contains("\nOK ")
  (after - before) / reply.count("\n")
}

test "the work of sending figures goes by how many are sent, however often they've been revised" {
  set_time_limit(120s)
  var rng = random.new(each(0..8))
  var loads = vintages(edit rng, count: 100, years: 300)
  rng.shuffle(edit loads)
  with_server(() => {
    for action in loads { expect ask(action.request()) == "OK loaded" }

    usual = work_per_row("START first 1970-01-01")
    expect ack("first 0", "gdp 2030 1") == "OK forecasts=1"
    _ = ask("FINISH first")
    for request in ["START a 1970-04-01", "BRANCH b a 0", "KNOWN b", "READ a 0", "READ first 1"] {
      expect work_per_row(request) < 8 * usual
    }
  })
}

test "vintages that are loaded in any order, among runs, are delivered as the model says" {
  set_time_limit(120s)
  var rng = random.new(each(0..12)), plain = Model.new()
  var loads = vintages(edit rng, count: 40, years: 20)
  rng.shuffle(edit loads)
  with_server(() => {
    for round in 0..4 {
      var actions = copy loads[10 * round..10 * (round + 1)]
      actions.push(:start("run-{round}", "{time.Date.from_day_number(rng.below(40))}"))
      for earlier in 0..round {
        (run, number) = ("run-{earlier}", round - earlier - 1)
        actions.push(:ack(run, number, [Row { series: "gdp", period: "2030", value: 1 }]))
        actions.push(if rng.below(3) == 0 { :finish(run) } else { :next(run, number) })
        actions += [:read(run, 0), :read(run, number + 1), :known(run)]
      }

      for action in actions { expect ask(action.request()) == plain.reply(action) }
    }
  })
}
