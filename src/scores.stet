// Scores a run's forecasts. A score gives away the figure that it's measured against, so it uses
// only the figures that the run has received.
import sorted { SortedMap }
import ./accuracy { Errors }
import ./archive { Archive, View }
import ./figures { Figure, Name, Period, Value }
import ./runs { Runs }

pub data SeriesScore { first: Errors = Errors.new(), latest: Errors = Errors.new() }

pub data Score {
  by_series: SortedMap<Name, SeriesScore> = SortedMap(),
  scored: Size = 0,
  waiting: Size = 0,  // The forecasts that the run has no figure for yet.
}

data Outcome { first: Value, latest: Value }

pub fn score(runs: Runs, name: Name, archive: Archive) -> Score {
  // Figures are only read through the view of a step that this run has received.
  claim before outcome(_, used, _, _) {
    any Runs.step(_, run, _) returned received { run == name and received.view == used }
  }

  last = runs.run(name).step
  view = runs.step(name, last).view

  // The same period is often forecast at many steps, and finding it may pass over many revisions.
  var outcomes = Map<(Name, Period), Outcome?>()
  var total = Score {}
  for number in 0..=last {
    for forecast in runs.forecasts(name, number) {
      Figure { series, period, value } = forecast
      found =
        outcomes.get_or_insert_by((series, period), () => outcome(archive, view, series, period))
      total.add(series, value, found)
    }
  }

  total
}

fn outcome(archive: Archive, view: View, series: Name, period: Period) -> Outcome? {
  claim if result is some(found) {
    archive.had_published(view.date(), series, period, found.first)
      and archive.had_published(view.date(), series, period, found.latest)
  }

  claim (result is not none) == archive.knows(view, series, period)
  claim if result is some(found) {
    archive.is_first(view, series, period, found.first)
      and archive.is_latest(view, series, period, found.latest)
  }

  first = try archive.first_value(view, series, period)
  Outcome { first, latest: try archive.latest_value(view, series, period) }
}

fn Score.add(edit self, series: Name, forecast: Value, found: Outcome?) {
  Outcome { first, latest } = found else {
    @waiting += 1
    return
  }

  edit entry = @by_series.get_or_insert(series, SeriesScore {})
  entry.first.add(forecast, first)
  entry.latest.add(forecast, latest)
  @scored += 1
}
