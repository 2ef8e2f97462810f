// Scores a run's forecasts. A score gives away the figure that it's measured against, so it uses
// only the figures that the run has received.
import sorted { SortedMap }
import ./archive { Archive }
import ./figures { Figure, Name, Value }
import ./outcomes { is_outcome, Outcome, outcome_in, OutcomeErrors, Outcomes }
import ./runs { Runs }

data Entry { forecast: Figure, outcome: Outcome? }

pub type Score {
  pub readonly by_series: SortedMap<Name, OutcomeErrors> = SortedMap(),
  pub readonly scored: Size = 0,
  pub readonly waiting: Size = 0,  // The forecasts that the run has no figure for yet.
  entries: ProofOnly<List<Entry>> = proof_only([]),  // What's been counted, for claims to refer to.
}
  claim @scored == @entries.count(entry => entry.outcome is not none)
  claim @waiting == @entries.count(entry => entry.outcome is none)
  claim @by_series.is_valid()
  // A series has the errors of its own forecasts, against the first figures and the latest.
  claim every series: Name {
    if @by_series.get(series) is some(errors) {
      errors.first.all == first_errors(@entries, series)
        and errors.latest.all == latest_errors(@entries, series)
    } else {
      first_errors(@entries, series).is_empty() and latest_errors(@entries, series).is_empty()
    }
  }

spec fn first_errors(entries: [Entry], series: Name) -> [Int] {
  entries.flat_map(entry => entry.error(series, entry.outcome?.first))
}

spec fn latest_errors(entries: [Entry], series: Name) -> [Int] {
  entries.flat_map(entry => entry.error(series, entry.outcome?.latest))
}

// The forecast less the figure, if there is one and the forecast is for this series.
spec fn Entry.error(self, series: Name, figure: Value?) -> [Int] {
  if @forecast.series == series and figure is some(value) {
    [@forecast.value.units - value.units]
  } else {
    []
  }
}

pub fn score(runs: Runs, name: Name, archive: Archive) -> Score {
  // Figures are only read through the view of a step that this run has received.
  claim before outcome_in(_, used, _, _) {
    any Runs.current_step(_, asked, _) returned received { asked == name and received.view == used }
  }

  // **Scores.** Each of the run's forecasts is counted once, against what its current step knows.
  claim if succeeds {
    result.entries.map(entry => entry.forecast) == runs.all_given(name, runs.step_count(name))
  }

  claim if succeeds {
    runs.current(name) is some(step) and every entry in result.entries {
      is_outcome(entry.outcome, archive, step.view, entry.forecast.series, entry.forecast.period)
    }
  }

  claim succeeds == (runs.step_count(name) > 0)

  run = runs.run(name)
  view = runs.current_step(name, run).view

  var outcomes = Outcomes.new(archive, view)
  var total = Score {}
  for number in 0..run.step + 1 {
    invariant total.entries.map(entry => entry.forecast) == runs.all_given(name, number)
    invariant every entry in total.entries {
      is_outcome(entry.outcome, archive, view, entry.forecast.series, entry.forecast.period)
    }

    forecasts = runs.forecasts_of(name, run, number)
    for done, forecast in forecasts {
      invariant total.entries.map(entry => entry.forecast)
        == runs.all_given(name, number) + forecasts[..done]
      invariant every entry in total.entries {
        is_outcome(entry.outcome, archive, view, entry.forecast.series, entry.forecast.period)
      }

      total.add(forecast, outcomes.find(forecast.series, forecast.period))
    }
  }

  total
}

fn Score.add(edit self, forecast: Figure, found: Outcome?) {
  claim @entries == old @entries + [Entry { forecast, outcome: found }]

  @entries = proof_only(@entries + [Entry { forecast, outcome: found }])
  outcome = found else {
    @waiting += 1
    return
  }

  @by_series.get_or_insert(forecast.series, OutcomeErrors {}).add(forecast.value, outcome)
  @scored += 1
}
