// Random runs that forecast the same few things on the same few dates, against the model. Unlike
// those in random_requests.tests, their forecasts often pair, tie and supersede each other.
import random
import server/scenarios
import ../model { Action, Model, Row }
import ./client { ask, restart, swapped, with_server }

with scenarios

// These dates are around the ends of a week, a year and a month, and several releases share each.
const close_dates: List<Text> = [
  "2024-12-28", "2024-12-29", "2024-12-30", "2024-12-31", "2025-01-01", "2025-01-31", "2025-02-01",
]

const close_periods: List<Text> = [
  "2024", "2024-11", "2024-12", "2024-12-28", "2024-Q4", "2024-W53", "2025-W01",
]

// Each series and period has a row one time in `odds`.
fn scattered_rows(edit rng: random.Rng, odds: Int) -> List<Row> {
  var rows = List<Row>()
  for series in ["x", "y"] {
    for period in close_periods {
      value = (rng.below(7) - 3) * 500_000
      if rng.below(odds) == 0 { rows.push(Row { series, period, value }) }
    }
  }

  rows
}

fn scattered_load(edit rng: random.Rng) -> List<Action> {
  rows = scattered_rows(edit rng, 12)
  date = close_dates[rng.below(close_dates.size)]
  if rows.is_empty() { [] } else { [:load(date, "r{rng.below(1_000)}", rows)] }
}

fn rival_actions(edit rng: random.Rng, plain: Model, run: Str, other: Str) -> List<Action> {
  number = plain.last_step(run)
  rows = scattered_rows(edit rng, 2).filter(row => not plain.has_figure(run, row))
  acks: List<Action> = if rows.is_empty() { [] } else { [:ack(run, number, rows)] }
  match rng.below(40) {
    0..=2 => scattered_load(edit rng)
    3 => [:start(run, close_dates[rng.below(3)])]
    4..=6 => [:branch(other, run, rng.below(number + 1))]
    7 => acks + [:finish(run)]
    8..=11 => acks
    else => acks + [:next(run, number)]
  }
}

test "runs that keep forecasting the same things agree with the model, and swapping them swaps the numbers" {
  set_time_limit(120s)
  var rng = random.new(each(0..24)), plain = Model.new(), compared = 0
  with_server(() => {
    var actions = List.filled_by(20, _ => scattered_load(edit rng)).flat_map(it => it)
    for run in ["run-0", "run-1"] { actions.push(:start(run, "2024-12-27")) }
    for _ in 0..120 {
      (run, other) = ("run-{rng.below(5)}", "run-{rng.below(5)}")
      actions += rival_actions(edit rng, plain, run, other)
      actions += [:horizons(run), :errors(run, "y"), :compare(run, other)]
      for action in actions { expect ask(action.request()) == plain.reply(action) }
      actions.clear()

      reply = ask("COMPARE {run} {other}")
      expect ask("COMPARE {other} {run}") == swapped(reply)
      if reply.contains("closer") { compared += 1 }
    }
  })

  expect compared > 0
}

test "runs that keep being branched, removed and named again agree with the model" {
  set_time_limit(120s)
  var rng = random.new(each(0..24)), plain = Model.new()
  with_server(() => {
    var actions = List.filled_by(20, _ => scattered_load(edit rng)).flat_map(it => it)
    actions.push(:start("run-0", "2024-12-27"))
    for round in 0..150 {
      if round == 100 { restart() }

      (run, other) = ("run-{rng.below(4)}", "run-{rng.below(4)}")
      any_step = rng.below(plain.last_step(run) + 1)
      actions += match rng.below(20) {
        0 => [Action.remove(other)]
        1 => [Action.remove(other), :start(other, "2024-12-27")]
        2..=6 => [Action.remove(other), :branch(other, run, any_step)]
        else => rival_actions(edit rng, plain, run, other)
      }

      actions += [:runs, :read(run, any_step), :forecasts(run, any_step), :score(run)]
      actions += [:horizons(run), :compare(run, other)]
      for action in actions { expect ask(action.request()) == plain.reply(action) }
      actions.clear()
    }
  })
}
