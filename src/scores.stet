// Scores a run's forecasts. A score gives away the figure that it's measured against, so it uses
// only the figures that the run has received.
import sorted { SortedMap }
import ./accuracy { Errors }
import ./archive { Archive, View }
import ./figures { Figure, Name, Period, Value }
import ./runs { Runs }

// This is several steps' worth of forecasts, and takes about a megabyte.
const max_cached_outcomes = 4_000

pub data SeriesScore { first: Errors = Errors.new(), latest: Errors = Errors.new() }

pub data Outcome { first: Value, latest: Value }

// Finds the outcomes in one view. The same period is often forecast at many steps, and finding it
// may pass over many revisions, so recent answers are kept.
pub type Outcomes {
  pub readonly archive: read Archive,
  pub readonly view: View,
  cache: Map<(Name, Period), Outcome?> = Map(),
}
  claim every key, found in @cache { is_outcome(found, @archive, @view, key.0, key.1) }

data Entry { forecast: Figure, outcome: Outcome? }

pub type Score {
  pub readonly by_series: SortedMap<Name, SeriesScore> = SortedMap(),
  pub readonly scored: Size = 0,
  pub readonly waiting: Size = 0,  // The forecasts that the run has no figure for yet.
  entries: ProofOnly<List<Entry>> = proof_only([]),  // What's been counted, for claims to refer to.
}
  claim @scored == @entries.count(entry => entry.outcome is not none)
  claim @waiting == @entries.count(entry => entry.outcome is none)
  claim @by_series.is_valid()
  // A series has the errors of its own forecasts, against the first figures and the latest.
  claim every series: Name {
    if @by_series.get(series) is some(errors) {
      errors.first.all == first_errors(@entries, series)
        and errors.latest.all == latest_errors(@entries, series)
    } else {
      first_errors(@entries, series).is_empty() and latest_errors(@entries, series).is_empty()
    }
  }

spec fn first_errors(entries: [Entry], series: Name) -> [Int] {
  entries.flat_map(entry => entry.error(series, entry.outcome?.first))
}

spec fn latest_errors(entries: [Entry], series: Name) -> [Int] {
  entries.flat_map(entry => entry.error(series, entry.outcome?.latest))
}

// The forecast less the figure, if there is one and the forecast is for this series.
spec fn Entry.error(self, series: Name, figure: Value?) -> [Int] {
  if @forecast.series == series and figure is some(value) {
    [@forecast.value.units - value.units]
  } else {
    []
  }
}

// Whether these are the first and the latest figures in the view, or there are none to be found.
pub spec fn is_outcome(
  found: Outcome?,
  archive: Archive,
  view: View,
  series: Name,
  period: Period,
) -> Bool {
  opaque
  if found is some(both) {
    archive.is_first(view, series, period, both.first)
      and archive.is_latest(view, series, period, both.latest)
  } else {
    not archive.knows(view, series, period)
  }
}

pub fn score(runs: Runs, name: Name, archive: Archive) -> Score {
  // Figures are only read through the view of a step that this run has received.
  claim before outcome(_, used, _, _) {
    any Runs.step(_, run, _) returned received { run == name and received.view == used }
  }

  // **Scores.** Each of the run's forecasts is counted once, against what its current step knows.
  claim if succeeds {
    result.entries.map(entry => entry.forecast) == runs.all_given(name, runs.step_count(name))
  }

  claim if succeeds {
    runs.current(name) is some(step) and every entry in result.entries {
      is_outcome(entry.outcome, archive, step.view, entry.forecast.series, entry.forecast.period)
    }
  }

  claim succeeds == (runs.step_count(name) > 0)

  run = runs.run(name)
  view = runs.step(name, run.step).view

  var outcomes = Outcomes.new(archive, view)
  var total = Score {}
  for number in 0..run.step + 1 {
    invariant total.entries.map(entry => entry.forecast) == runs.all_given(name, number)
    invariant every entry in total.entries {
      is_outcome(entry.outcome, archive, view, entry.forecast.series, entry.forecast.period)
    }

    forecasts = runs.forecasts_of(name, run, number)
    for done, forecast in forecasts {
      invariant total.entries.map(entry => entry.forecast)
        == runs.all_given(name, number) + forecasts[..done]
      invariant every entry in total.entries {
        is_outcome(entry.outcome, archive, view, entry.forecast.series, entry.forecast.period)
      }

      total.add(forecast, outcomes.find(forecast.series, forecast.period))
    }
  }

  total
}

pub fn Outcomes.new(archive: Archive, view: View) -> Outcomes { Outcomes { archive, view } }

pub fn Outcomes.find(edit self, series: Name, period: Period) -> Outcome? {
  claim is_outcome(result, @archive, @view, series, period)

  if @cache.size > max_cached_outcomes { @cache.clear() }
  @cache.get_or_insert_by((series, period), () => outcome(@archive, @view, series, period))
}

fn outcome(archive: Archive, view: View, series: Name, period: Period) -> Outcome? {
  claim if result is some(found) {
    archive.had_published(view.date(), series, period, found.first)
      and archive.had_published(view.date(), series, period, found.latest)
  }

  claim is_outcome(result, archive, view, series, period)

  first = try archive.first_value(view, series, period)
  Outcome { first, latest: try archive.latest_value(view, series, period) }
}

fn Score.add(edit self, forecast: Figure, found: Outcome?) {
  claim @entries == old @entries + [Entry { forecast, outcome: found }]

  @entries = proof_only(@entries + [Entry { forecast, outcome: found }])
  Outcome { first, latest } = found else {
    @waiting += 1
    return
  }

  edit entry = @by_series.get_or_insert(forecast.series, SeriesScore {})
  entry.first.add(forecast.value, first)
  entry.latest.add(forecast.value, latest)
  @scored += 1
}
