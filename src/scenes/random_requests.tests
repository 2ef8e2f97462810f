// Random requests of many kinds, with awkward dates, periods and values, against the model.
import random
import server/scenarios
import ../model { Action, Model, Row }
import ./client { ask, load, restart, with_server }

with scenarios

// What random requests are made from. Each list is in order.
data Choices {
  dates: List<Text>,  // There are nine dates, twelve periods and two series.
  periods: List<Text>,
  series: List<Text>,
  has_any_value: Bool,  // Otherwise they're small whole numbers, which often tie.
}

fn plain_choices() -> Choices {
  Choices {
    dates: List.filled_by(9, day => "2024-01-0{day + 1}"),
    periods: List.filled_by(12, month => "2023-{(month + 1).zero_pad(2)}"),
    series: ["arrivals", "cpi"],
    has_any_value: false,
  }
}

// These dates are on both sides of day 0, and many of the names begin with another.
fn awkward_choices() -> Choices {
  Choices {
    dates: [
      "0000-01-01", "1969-12-31", "1970-01-01", "1999-12-31", "2000-01-01", "2024-02-29",
      "2024-03-01", "2400-12-31", "9999-12-31",
    ],
    periods: [
      "0000", "2023-W53", "2024", "2024-01", "2024-01-01", "2024-02", "2024-02-29", "2024-Q1",
      "2024-W01", "9999", "9999-12", "9999-12-31",
    ],
    series: ["cpi", "cpi.food"],
    has_any_value: true,
  }
}

// Most of those periods are too late for a release on the first dates, and most of these aren't.
fn ancient_choices() -> Choices {
  Choices {
    ..awkward_choices(),
    periods: [
      "0000", "0000-01", "0000-01-01", "0000-W01", "1970-W01", "1999-12-31", "1999-W52", "2000",
      "2024-02-29", "2024-03", "2024-W10", "9999-W53",
    ],
  }
}

fn Choices.value(self, edit rng: random.Rng) -> Int {
  if not @has_any_value { return (rng.below(20) - 5) * 1_000_000 }
  limit = 1_000.pow(rng.below(7))  // This is from a millionth to a trillion.
  size = if rng.below(3) == 0 { limit } else { rng.below(limit) }
  if rng.below(2) == 0 { size } else { -size }
}

// Periods from the place `near` are chosen, so that releases revise each other and meet forecasts.
fn Choices.rows(self, edit rng: random.Rng, near: Int) -> List<Row> {
  var rows = List<Row>()
  for series in [@series[..1], @series[1..], @series[..]][rng.below(3)] {
    first = near + rng.below(3)
    for place in first..=first + rng.below(2) {
      rows.push(Row { series, period: @periods[place], value: @value(edit rng) })
    }
  }

  rows
}

fn Choices.load(self, edit rng: random.Rng) -> Action {
  day = rng.below(9)
  :load(@dates[day], "release-{rng.below(3)}", @rows(edit rng, day))
}

// Most of these are for a run's current step, so that runs get somewhere.
fn Choices.actions(self, edit rng: random.Rng, plain: Model) -> List<Action> {
  run = "run-{rng.below(3)}"
  other = "run-{rng.below(3)}"
  any_step = rng.below(plain.last_step(run) + 2)
  number = if rng.below(5) == 0 { any_step } else { plain.last_step(run) }
  acknowledge = Action.ack(run, number, @rows(edit rng, 3 + rng.below(6)))
  reports: List<Action> = [
    :score(run),
    :horizons(run),
    :errors(run, @series[0]),
    :errors(run, @series[1]),
    :compare(run, other),
  ]
  match rng.below(30) {
    0..=3 => [@load(edit rng)]
    4 => [:start(run, @dates[rng.below(5)])]
    5..=7 => [:branch(other, run, any_step), :history(other), :runs]
    8 => [acknowledge, :finish(run)][..] + reports
    9 => [acknowledge, :status(run)]
    10 => [:next(run, number)]
    11..=16 => [Action.read(run, any_step), :forecasts(run, any_step), :known(run)][..] + reports
    else => [acknowledge, :next(run, number)]
  }
}

fn has_no_later_row(reply: Str) -> Bool {
  (rows, ending) = reply.cut_text("OK step=")
  today = (ending?.cut_text(" date=").1 else return true).first_bytes(10)
  rows.lines()
    .all(row => if row.words().list() is [_, _, _, published] { published <= today } else { true })
}

test "the server agrees with a plain model, even after a power failure, and no row is dated after its run" {
  set_time_limit(120s)
  choices = each(plain_choices(), awkward_choices(), ancient_choices())
  var rng = random.new(each(0..40)), plain = Model.new()
  with_server(() => {
    var actions = List.filled_by(6, _ => choices.load(edit rng))
    actions.push(:start("run-0", choices.dates[1]))
    for round in 0..80 {
      if round == 50 { restart() }

      for action in actions {
        reply = ask(action.request())
        expect reply == plain.reply(action)
        expect has_no_later_row(reply)
      }

      actions = choices.actions(edit rng, plain)
    }
  })
}
