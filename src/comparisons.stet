// Compares two runs on the forecasts that both made of the same things on the same dates, against
// the figures that both have received.
import time
import ./accuracy { Errors }
import ./archive { Archive, View }
import ./figures { Name, Period, Value }
import ./forecasts { Forecast, Group, made_at, Seen, Target }
import ./outcomes { is_outcome, Outcome, Outcomes }
import ./runs { Run, Runs }

// How one run did against the other.
pub data Side { errors: Errors = Errors.new(), closer: Size = 0 }

pub type Contest {
  pub readonly a: Side = Side {},
  pub readonly b: Side = Side {},
  all: ProofOnly<List<(Int, Int)>> = proof_only([]),  // Each pair's errors, for claims to refer to.
}
  claim @a.errors.all == @all.map(it => it.0)
  claim @b.errors.all == @all.map(it => it.1)
  claim @a.closer == @all.count(it => max(it.0, -it.0) < max(it.1, -it.1))
  claim @b.closer == @all.count(it => max(it.1, -it.1) < max(it.0, -it.0))

pub data Contests { first: Contest = Contest {}, latest: Contest = Contest {} }

data Pair { a: Forecast, b: Forecast }
data Entry { pair: Pair, outcome: Outcome? }

pub type Comparison {
  pub readonly by_group: Map<Group, Contests> = Map(),
  pub readonly scored: Size = 0,
  pub readonly waiting: Size = 0,  // The pairs that have no figure in any release that both have.
  entries: ProofOnly<List<Entry>> = proof_only([]),  // What's been counted, for claims to refer to.
}
  claim @scored == @entries.count(entry => entry.outcome is not none)
  claim @waiting == @entries.count(entry => entry.outcome is none)
  // Both sides of a group have the errors of its own pairs, against the same figures.
  claim every group: Group {
    if @by_group.get(group) is some(contests) {
      contests.first.all == first_errors(@entries, group)
        and contests.latest.all == latest_errors(@entries, group)
    } else {
      first_errors(@entries, group).is_empty() and latest_errors(@entries, group).is_empty()
    }
  }

// A run, which is copied once however many of its steps are read.
data Entrant { name: Name, run: Run }

spec fn first_errors(entries: [Entry], group: Group) -> [(Int, Int)] {
  entries.flat_map(entry => entry.pair.errors(group, entry.outcome?.first))
}

spec fn latest_errors(entries: [Entry], group: Group) -> [(Int, Int)] {
  entries.flat_map(entry => entry.pair.errors(group, entry.outcome?.latest))
}

// Each forecast less the figure, if there is one and the pair is in this group.
spec fn Pair.errors(self, group: Group, figure: Value?) -> [(Int, Int)] {
  if @a.series == group.series and @a.horizon == group.horizon and figure is some(value) {
    [(@a.value.units - value.units, @b.value.units - value.units)]
  } else {
    []
  }
}

// Whether these are forecasts of one thing on one date, each from an ACK that only its run has.
spec fn Pair.is_fair(self, runs: Runs, name_a: Name, name_b: Name) -> Bool {
  @a.series == @b.series
    and @a.period == @b.period
    and @a.date.day_number() == @b.date.day_number()
    and @a.is_from(runs, name_a)
    and @b.is_from(runs, name_b)
    and not runs.share_ack(name_a, name_b, @a.step)
    and not runs.share_ack(name_b, name_a, @b.step)
}

// Whether a run's step has this date, and an ACK that the other run doesn't share.
spec fn is_own_step(runs: Runs, name: Name, other: Name, number: Size, date: time.Date) -> Bool {
  runs.received(name, number) is some(step)
    and step.view.through.day == date.day_number()
    and not runs.share_ack(name, other, number)
}

spec fn Entry.is_measured_in(self, archive: Archive, view: View) -> Bool {
  is_outcome(@outcome, archive, view, @pair.a.series, @pair.a.period)
}

pub fn compare(runs: Runs, name_a: Name, name_b: Name, archive: Archive) -> Comparison {
  // **Fair comparisons.** Each pair is alike, and is measured against what both runs have received.
  claim if succeeds {
    every entry in result.entries { entry.pair.is_fair(runs, name_a, name_b) }
  }

  claim if succeeds {
    runs.current(name_a) is some(one)
      and runs.current(name_b) is some(other)
      and every entry in result.entries {
        entry.is_measured_in(archive, one.view.intersection(other.view))
      }
  }

  claim if succeeds {
    every target: Target {
      result.entries.count(it => it.pair.a.target() == target) <= 1
    }
  }

  claim succeeds == (runs.step_count(name_a) > 0 and runs.step_count(name_b) > 0)

  a = Entrant { name: name_a, run: runs.run(name_a) }
  b = Entrant { name: name_b, run: runs.run(name_b) }
  view_a = runs.current_step(a.name, a.run).view
  view_b = runs.current_step(b.name, b.run).view
  view = view_a.intersection(view_b)
  dates_b = own_steps(runs, b, a)

  var outcomes = Outcomes.new(archive, view)
  var seen = Seen.new(), total = Comparison {}
  for date, steps_a in own_steps(runs, a, b) {
    // The pairs of every later date were fair.
    invariant every entry in total.entries {
      entry.pair.is_fair(runs, name_a, name_b) and entry.is_measured_in(archive, view)
    }

    steps_b = dates_b.get(date) else continue
    for pair in pairs(last_forecasts(runs, a, steps_a), last_forecasts(runs, b, steps_b)) {
      invariant every entry in total.entries {
        entry.pair.is_fair(runs, name_a, name_b) and entry.is_measured_in(archive, view)
      }

      invariant every target: Target {
        total.entries.count(it => it.pair.a.target() == target) == Int(seen.all.has(target))
      }

      if seen.add(pair.a) { total.add(pair, outcomes.find(pair.a.series, pair.a.period)) }
    }
  }

  total
}

// Returns a run's steps by date, the latest first, apart from those whose ACK the other run shares.
fn own_steps(runs: Runs, one: Entrant, other: Entrant) -> Map<time.Date, List<Size>> {
  proved require runs.holds(one.name, one.run) and runs.holds(other.name, other.run)

  claim succeeds and every date, numbers in result {
    every number in numbers { is_own_step(runs, one.name, other.name, number, date) }
  }

  var steps = Map<time.Date, List<Size>>()
  for number in reverse 0..one.run.step + 1 {
    if one.run.forecaster(one.name, number) == other.run.forecaster(other.name, number) { continue }
    steps.get_or_insert(runs.step_of(one.name, one.run, number).view.date(), []).push(number)
  }

  steps
}

// Returns the last forecast of each series and period among some steps, given the latest first.
fn last_forecasts(runs: Runs, one: Entrant, steps: [Size]) -> Map<(Name, Period), Forecast> {
  proved require runs.holds(one.name, one.run)

  claim if every number in steps { number <= one.run.step } { succeeds }
  claim if succeeds {
    every key, forecast in result {
      key == (forecast.series, forecast.period)
        and steps.has(forecast.step)
        and forecast.is_from(runs, one.name)
    }
  }

  var last = Map<(Name, Period), Forecast>()
  for number in steps {
    for forecast in made_at(runs, one.name, one.run, number) {
      key = (forecast.series, forecast.period)
      if not last.has(key) { last[key] = forecast }
    }
  }

  last
}

fn pairs(
  from_a: Map<(Name, Period), Forecast>,
  from_b: Map<(Name, Period), Forecast>,
) -> List<Pair> {
  claim every pair in result {
    any key, a in from_a { pair.a == a and from_b.get(key) == some(pair.b) }
  }

  from_a.filter_map((key, a) => Pair { a, b: try from_b.get(key) })
}

fn Comparison.add(edit self, pair: Pair, found: Outcome?) {
  claim @entries == old @entries + [Entry { pair, outcome: found }]

  @entries = proof_only(@entries + [Entry { pair, outcome: found }])
  Outcome { first, latest } = found else {
    @waiting += 1
    return
  }

  edit contests = @by_group.get_or_insert(pair.a.group(), Contests {})
  contests.first.add(pair, first)
  contests.latest.add(pair, latest)
  @scored += 1
}

fn Contest.add(edit self, pair: Pair, figure: Value) {
  spec errors = (pair.a.value.units - figure.units, pair.b.value.units - figure.units)
  claim @all == old @all + [errors]

  @all = proof_only(@all + [errors])
  @a.add(pair.a.value, pair.b.value, figure)
  @b.add(pair.b.value, pair.a.value, figure)
}

fn Side.add(edit self, forecast: Value, rival: Value, figure: Value) {
  @errors.add(forecast, figure)
  if (forecast - figure).abs() < (rival - figure).abs() { @closer += 1 }
}
