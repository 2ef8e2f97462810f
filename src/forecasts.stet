// A run's forecasts, each with when it was made and how far ahead, and which of them count.
import time
import ./figures { Figure, Name, Period, Unit, Value }
import ./horizons { Horizon, horizon_of, ordinal }
import ./runs { Run, Runs }

pub type Forecast {
  pub readonly series: Name,
  pub readonly period: Period,
  pub readonly value: Value,
  pub readonly step: Size,
  pub readonly date: time.Date,
  pub readonly horizon: Horizon,
}

// The forecasts that one row of a report is about.
pub data Group { series: Name, horizon: Horizon }

// The series, periods and horizons that have been met on a walk from the latest date back. Once the
// walk has left a month, no month is forecast at the same horizon again, and so for each unit. So
// just one period's forecasts are kept for each, and a long run takes little memory.
pub type Seen { by_unit: Map<Unit, Window> = Map() }

// What was forecast during the period with this ordinal.
data Window { made_in: Int, targets: Set<(Name, Period)> = Set() }

pub fn Forecast.new(figure: Figure, step: Size, date: time.Date) -> Forecast {
  Figure { series, period, value } = figure
  Forecast { series, period, value, step, date, horizon: horizon_of(period, date) }
}

pub fn Forecast.group(self) -> Group { Group { series: @series, horizon: @horizon } }

// Returns the forecasts with which a step was acknowledged.
pub fn made_at(runs: Runs, name: Name, run: Run, number: Size) -> List<Forecast> {
  proved require runs.holds(name, run)

  date = runs.step_of(name, run, number).view.date()
  runs.forecasts_of(name, run, number).map(figure => Forecast.new(figure, number, date))
}

pub fn Seen.new() -> Seen { Seen {} }

// Returns whether a forecast is the first to be met for its series, period and horizon.
pub fn Seen.add(edit self, forecast: Forecast) -> Bool {
  unit = forecast.horizon.unit
  made_in = ordinal(unit, forecast.date.day_number())
  edit window = @by_unit.get_or_insert(unit, Window { made_in })
  if made_in > window.made_in { panic("a run's date never goes back") }
  if made_in < window.made_in { window = Window { made_in } }
  window.targets.add((forecast.series, forecast.period))
}
