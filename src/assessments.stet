// Scores a run's forecasts by horizon, against the same figures as its score. Only the latest
// forecast of a series and period at each horizon counts.
import ./archive { Archive, View }
import ./figures { Figure, Name }
import ./forecasts { Forecast, Group, made_at, Seen }
import ./outcomes { is_outcome, Outcome, OutcomeErrors, Outcomes }
import ./runs { Runs }

type Verdict = scored(Outcome) | waiting | superseded
pub data Scored { forecast: Forecast, outcome: Outcome }
data Entry { forecast: Forecast, verdict: Verdict }

pub type Assessment {
  pub readonly by_group: Map<Group, OutcomeErrors> = Map(),
  pub readonly listed: List<Scored> = [],  // This stays empty unless `keeps_list` is set.
  keeps_list: Bool,
  pub readonly scored: Size = 0,
  pub readonly waiting: Size = 0,
  pub readonly superseded: Size = 0,
  entries: ProofOnly<List<Entry>> = proof_only([]),  // What's been counted, for claims to refer to.
}
  claim @scored == @entries.count(entry => entry.verdict is :scored(_))
  claim @waiting == @entries.count(entry => entry.verdict is :waiting)
  claim @superseded == @entries.count(entry => entry.verdict is :superseded)
  claim if @keeps_list { @listed == all_scored(@entries) }
  // A group has the errors of just those forecasts that would be listed for it.
  claim every group: Group {
    if @by_group.get(group) is some(errors) {
      errors.first.all == first_errors(all_scored(@entries), group)
        and errors.latest.all == latest_errors(all_scored(@entries), group)
    } else {
      first_errors(all_scored(@entries), group).is_empty()
        and latest_errors(all_scored(@entries), group).is_empty()
    }
  }

spec fn all_scored(entries: [Entry]) -> [Scored] {
  entries.flat_map(entry => {
    if entry.verdict is :scored(outcome) {
      [Scored { forecast: entry.forecast, outcome }]
    } else {
      []
    }
  })
}

spec fn first_errors(rows: [Scored], group: Group) -> [Int] {
  rows.flat_map(row => row.forecast.error(group, row.outcome.first))
}

spec fn latest_errors(rows: [Scored], group: Group) -> [Int] {
  rows.flat_map(row => row.forecast.error(group, row.outcome.latest))
}

spec fn is_wanted(figure: Figure, only: Name?) -> Bool { only is none or only == figure.series }

// A run's forecasts, from its current step back to this one.
spec fn given_since(runs: Runs, name: Name, number: Int) -> [Figure] {
  decreases runs.step_count(name) - number

  if number >= runs.step_count(name) { return [] }
  given_since(runs, name, number + 1) + runs.given(name, number)
}

// Whether a forecast that counts is scored on the view's figures, or waiting if it has none.
spec fn Entry.is_measured_in(self, archive: Archive, view: View) -> Bool {
  match @verdict {
    :scored(outcome) => is_outcome(outcome, archive, view, @forecast.series, @forecast.period)
    :waiting => is_outcome(none, archive, view, @forecast.series, @forecast.period)
    :superseded => true
  }
}

// Whether the first entry for each target counts, and the others are superseded.
spec fn counts_only_first(entries: [Entry]) -> Bool {
  last = entries.last() else return true
  earlier = entries[..entries.size - 1]
  counts_only_first(earlier)
    and (last.verdict is :superseded)
      == earlier.map(it => it.forecast.target()).has(last.forecast.target())
}

// Assesses all of a run's forecasts, or only those of one series. The scored ones are listed only
// on request, since a list of them all could take more memory than the run does.
pub fn assess(
  runs: Runs,
  name: Name,
  only: Name?,
  archive: Archive,
  keeps_list: Bool = false,
) -> Assessment {
  // **Horizons.** Each forecast that's asked about has one entry, with the latest step's first.
  claim if succeeds {
    result.entries.map(entry => entry.forecast.figure())
      == given_since(runs, name, 0).filter(figure => is_wanted(figure, only))
  }

  claim if succeeds { counts_only_first(result.entries) }
  claim if succeeds {
    runs.current(name) is some(step) and every entry in result.entries {
      entry.forecast.is_from(runs, name) and entry.is_measured_in(archive, step.view)
    }
  }

  claim if succeeds and keeps_list { result.listed == all_scored(result.entries) }
  claim succeeds == (runs.step_count(name) > 0)

  run = runs.run(name)
  view = runs.current_step(name, run).view
  var outcomes = Outcomes.new(archive, view)
  var seen = Seen.new(), total = Assessment { keeps_list }
  for number in reverse 0..run.step + 1 {
    invariant total.entries.map(entry => entry.forecast.figure())
      == given_since(runs, name, number).filter(figure => is_wanted(figure, only))
    invariant seen.all == total.entries.map(it => it.forecast.target())
    invariant counts_only_first(total.entries)
    invariant every entry in total.entries {
      entry.forecast.is_from(runs, name) and entry.is_measured_in(archive, view)
    }

    made = made_at(runs, name, run, number)
    for done, forecast in made {
      invariant total.entries.map(entry => entry.forecast.figure())
        == (given_since(runs, name, number + 1) + runs.given(name, number)[..done]).filter(
          figure => is_wanted(figure, only)
        )
      invariant seen.all == total.entries.map(it => it.forecast.target())
      invariant counts_only_first(total.entries)
      invariant every entry in total.entries {
        entry.forecast.is_from(runs, name) and entry.is_measured_in(archive, view)
      }

      if only is some(series) and forecast.series != series { continue }
      total.add(forecast, judge(forecast, edit seen, edit outcomes))
    }
  }

  total
}

fn judge(forecast: Forecast, edit seen: Seen, edit outcomes: Outcomes) -> Verdict {
  claim (result is :superseded) == (old seen.all).has(forecast.target())
  claim seen.all == old seen.all + [forecast.target()]
  claim Entry { forecast, verdict: result }.is_measured_in(outcomes.archive, outcomes.view)

  if not seen.add(forecast) { return :superseded }
  :scored(outcomes.find(forecast.series, forecast.period) else return :waiting)
}

fn Assessment.add(edit self, forecast: Forecast, verdict: Verdict) {
  claim @entries == old @entries + [Entry { forecast, verdict }]

  @entries = proof_only(@entries + [Entry { forecast, verdict }])
  match verdict {
    :scored(outcome) => {
      @by_group.get_or_insert(forecast.group(), OutcomeErrors {}).add(forecast.value, outcome)
      if @keeps_list { @listed.push(Scored { forecast, outcome }) }
      @scored += 1
    }
    :waiting => @waiting += 1
    :superseded => @superseded += 1
  }
}
