// Random archives of vintages, which are releases that repeat most of the history. These reach the
// quick way through revisions, which smaller archives seldom do.
import random
import runtime
import time
import server/scenarios
import ../model { Action, Model, Row }
import ./client { ack, ask, with_server }

with scenarios

// Returns a release for each of `count` days. Each repeats some years of one of the datasets, whose
// first and last years may move on, and may add a figure of its own at either end of the order.
fn vintages(edit rng: random.Rng, count: Size, years: Size) -> List<Action> {
  datasets = 1 + rng.below(2)
  (first_pace, last_pace) = [(0, 0), (0, 1), (1, 1)][rng.below(3)]
  extras = ["a", "z"].filter(_ => rng.below(2) == 0)
  List.filled_by(count, day => {
    date = time.Date.from_day_number(day)
    var rows = extras.map(series => Row { series, period: "{date}", value: 1 })
    for year in first_pace * day / 4..years + last_pace * day / 4 {
      rows.push(Row { series: "s{day % datasets}", period: "{1000 + year}", value: day })
    }

    Action.load("{date}", "vintage", rows.sorted_by(row => row.series[..]))
  })
}

// Returns how many steps of computation a request takes, which is the same on any machine.
fn work_per_row(request: Str) -> Int {
  before = runtime.read(:test_steps) else panic("a test counts its steps")
  reply = ask(request)
  after = runtime.read(:test_steps) else panic("a test counts its steps")
  expect reply.contains("\nOK ")
  (after - before) / reply.count("\n")
}

test "the work of sending figures goes by how many are sent, however often they've been revised" {
  set_time_limit(120s)
  var rng = random.new(each(0..8))
  var loads = vintages(edit rng, count: 100, years: 300)
  rng.shuffle(edit loads)
  with_server(() => {
    for action in loads { expect ask(action.request()) == "OK loaded" }

    usual = work_per_row("START first 1970-01-01")
    expect ack("first 0", "gdp 2030 1") == "OK forecasts=1"
    _ = ask("FINISH first")
    for request in ["START a 1970-04-01", "BRANCH b a 0", "KNOWN b", "READ a 0", "READ first 1"] {
      expect work_per_row(request) < 8 * usual
    }
  })
}

test "vintages that are loaded in any order, among runs, are delivered as the model says" {
  set_time_limit(120s)
  var rng = random.new(each(0..12)), plain = Model.new()
  var loads = vintages(edit rng, count: 40, years: 20)
  rng.shuffle(edit loads)
  with_server(() => {
    for round in 0..4 {
      var actions = copy loads[10 * round..10 * (round + 1)]
      actions.push(:start("run-{round}", "{time.Date.from_day_number(rng.below(40))}"))
      for earlier in 0..round {
        (run, number) = ("run-{earlier}", round - earlier - 1)
        actions.push(:ack(run, number, [Row { series: "gdp", period: "2030", value: 1 }]))
        actions.push(if rng.below(3) == 0 { :finish(run) } else { :next(run, number) })
        actions += [:read(run, 0), :read(run, number + 1), :known(run)]
      }

      for action in actions { expect ask(action.request()) == plain.reply(action) }
    }
  })
}
