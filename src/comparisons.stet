// Compares two runs on the forecasts that both made of the same things on the same dates, against
// the figures that both have received.
import time
import ./accuracy { Errors }
import ./archive { Archive }
import ./figures { Name, Period, Value }
import ./forecasts { Forecast, Group, made_at, Seen }
import ./runs { Run, Runs }
import ./scores { Outcome, Outcomes }

// How one run did against the other.
pub data Side { errors: Errors = Errors.new(), closer: Size = 0 }

pub data Contest { a: Side = Side {}, b: Side = Side {} }
pub data Contests { first: Contest = Contest {}, latest: Contest = Contest {} }

data Pair { a: Forecast, b: Forecast }

pub type Comparison {
  pub readonly by_group: Map<Group, Contests> = Map(),
  pub readonly scored: Size = 0,
  pub readonly waiting: Size = 0,  // The pairs that have no figure in any release that both have.
}

// A run, which is copied once however many of its steps are read.
data Entrant { name: Name, run: Run }

pub fn compare(runs: Runs, name_a: Name, name_b: Name, archive: Archive) -> Comparison {
  a = Entrant { name: name_a, run: runs.run(name_a) }
  b = Entrant { name: name_b, run: runs.run(name_b) }
  view_a = runs.step_of(a.name, a.run, a.run.step).view
  view_b = runs.step_of(b.name, b.run, b.run.step).view
  dates_b = own_steps(runs, b, a)

  var outcomes = Outcomes.new(archive, view_a.intersection(view_b))
  var seen = Seen.new(), total = Comparison {}
  for date, steps_a in own_steps(runs, a, b) {
    steps_b = dates_b.get(date) else continue
    for pair in pairs(last_forecasts(runs, a, steps_a), last_forecasts(runs, b, steps_b)) {
      if seen.add(pair.a) { total.add(pair, outcomes.find(pair.a.series, pair.a.period)) }
    }
  }

  total
}

// Returns a run's steps by date, the latest first, apart from those whose ACK the other run shares.
fn own_steps(runs: Runs, one: Entrant, other: Entrant) -> Map<time.Date, List<Size>> {
  var steps = Map<time.Date, List<Size>>()
  for number in reverse 0..one.run.step + 1 {
    if one.run.forecaster(one.name, number) == other.run.forecaster(other.name, number) { continue }
    steps.get_or_insert(runs.step_of(one.name, one.run, number).view.date(), []).push(number)
  }

  steps
}

// Returns the last forecast of each series and period among some steps, given the latest first.
fn last_forecasts(runs: Runs, one: Entrant, steps: [Size]) -> Map<(Name, Period), Forecast> {
  var last = Map<(Name, Period), Forecast>()
  for number in steps {
    for forecast in made_at(runs, one.name, one.run, number) {
      key = (forecast.series, forecast.period)
      if not last.has(key) { last[key] = forecast }
    }
  }

  last
}

fn pairs(
  from_a: Map<(Name, Period), Forecast>,
  from_b: Map<(Name, Period), Forecast>,
) -> List<Pair> {
  from_a.filter_map((key, a) => Pair { a, b: try from_b.get(key) })
}

fn Comparison.add(edit self, pair: Pair, found: Outcome?) {
  Outcome { first, latest } = found else {
    @waiting += 1
    return
  }

  edit contests = @by_group.get_or_insert(pair.a.group(), Contests {})
  contests.first.add(pair, first)
  contests.latest.add(pair, latest)
  @scored += 1
}

fn Contest.add(edit self, pair: Pair, figure: Value) {
  @a.add(pair.a.value, pair.b.value, figure)
  @b.add(pair.b.value, pair.a.value, figure)
}

fn Side.add(edit self, forecast: Value, rival: Value, figure: Value) {
  @errors.add(forecast, figure)
  if (forecast - figure).abs() < (rival - figure).abs() { @closer += 1 }
}
