// What every report measures a forecast against: the first and the latest figures in a view.
import ./accuracy { Errors }
import ./archive { Archive, View }
import ./figures { Name, Period, Value }

// This is several steps' worth of forecasts, and takes about a megabyte.
const max_cached_outcomes = 4_000

pub data Outcome { first: Value, latest: Value }

// Whether these are the first and the latest figures in the view, or there are none to be found.
pub spec fn is_outcome(
  found: Outcome?,
  archive: Archive,
  view: View,
  series: Name,
  period: Period,
) -> Bool {
  opaque
  if found is some(both) {
    archive.is_first(view, series, period, both.first)
      and archive.is_latest(view, series, period, both.latest)
  } else {
    not archive.knows(view, series, period)
  }
}

pub fn outcome_in(archive: Archive, view: View, series: Name, period: Period) -> Outcome? {
  claim if result is some(found) {
    archive.had_published(view.date(), series, period, found.first)
      and archive.had_published(view.date(), series, period, found.latest)
  }

  claim is_outcome(result, archive, view, series, period)

  first = try archive.first_value(view, series, period)
  Outcome { first, latest: try archive.latest_value(view, series, period) }
}

// Finds the outcomes in one view. The same period is often forecast at many steps, and finding it
// may pass over many revisions, so recent answers are kept.
pub type Outcomes {
  pub readonly archive: read Archive,
  pub readonly view: View,
  cache: Map<(Name, Period), Outcome?> = Map(),
}
  claim every key, found in @cache { is_outcome(found, @archive, @view, key.0, key.1) }

pub fn Outcomes.new(archive: Archive, view: View) -> Outcomes { Outcomes { archive, view } }

pub fn Outcomes.find(edit self, series: Name, period: Period) -> Outcome? {
  claim is_outcome(result, @archive, @view, series, period)

  if @cache.size > max_cached_outcomes { @cache.clear() }
  @cache.get_or_insert_by((series, period), () => outcome_in(@archive, @view, series, period))
}

// The errors of some forecasts, against each of their outcomes' two figures.
pub data OutcomeErrors { first: Errors = Errors.new(), latest: Errors = Errors.new() }

// Without `inline`, the proof of `Score.add` takes ten times as long.
pub inline fn OutcomeErrors.add(edit self, forecast: Value, outcome: Outcome) {
  @first.add(forecast, outcome.first)
  @latest.add(forecast, outcome.latest)
}
