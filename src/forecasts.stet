// A run's forecasts, each with when it was made and how far ahead, and which of them count.
import time
import ./figures { Figure, Name, Period, Unit, Value }
import ./horizons { Horizon, horizon_of, ordinal }
import ./runs { Run, Runs }

pub type Forecast {
  pub readonly series: Name,
  pub readonly period: Period,
  pub readonly value: Value,
  pub readonly step: Size,
  pub readonly date: time.Date,
  pub readonly horizon: Horizon,
  made_in: Int,  // The ordinal of the period of its unit that contains its date.
}
  claim @horizon == horizon_of(@period, @date)
  claim @made_in == ordinal(@horizon.unit, @date.day_number())

// Only one forecast counts for each of these.
pub data Target { series: Name, period: Period, unit: Unit, made_in: Int }

// The forecasts that one row of a report is about.
pub data Group { series: Name, horizon: Horizon }

// The series, periods and horizons that have been met on a walk from the latest date back. Once the
// walk has left a month, no month is forecast at the same horizon again, and so for each unit. So
// just one period's forecasts are kept for each, and a long run takes little memory.
pub type Seen {
  by_unit: Map<Unit, Window> = Map(),
  pub readonly all: ProofOnly<List<Target>> = proof_only([]),  // For claims to refer to.
}
  claim every target: Target {
    if @by_unit.get(target.unit) is some(window) and target.made_in >= window.made_in {
      target.made_in > window.made_in
        or @all.has(target) == window.targets.has((target.series, target.period))
    } else {
      not @all.has(target)
    }
  }

// What was forecast during the period with this ordinal.
data Window { made_in: Int, targets: Set<(Name, Period)> = Set() }

pub spec fn Forecast.figure(self) -> Figure {
  Figure { series: @series, period: @period, value: @value }
}

pub spec fn Forecast.target(self) -> Target {
  Target { series: @series, period: @period, unit: @horizon.unit, made_in: @made_in }
}

// The forecast less the figure, if the forecast is in this group.
pub spec fn Forecast.error(self, group: Group, figure: Value) -> [Int] {
  if @series == group.series and @horizon == group.horizon {
    [@value.units - figure.units]
  } else {
    []
  }
}

// Whether the run has this forecast at that step, and the step has that date.
pub spec fn Forecast.is_from(self, runs: Runs, name: Name) -> Bool {
  opaque
  runs.given(name, @step).has(@figure())
    and runs.received(name, @step) is some(step)
    and step.view.through.day == @date.day_number()
}

pub proof fn a_target_is_a_series_period_and_horizon(one: Forecast, other: Forecast) {
  claim (one.target() == other.target())
    == (one.series == other.series and one.period == other.period and one.horizon == other.horizon)
}

pub fn Forecast.new(figure: Figure, step: Size, date: time.Date) -> Forecast {
  Figure { series, period, value } = figure
  horizon = horizon_of(period, date)
  made_in = ordinal(horizon.unit, date.day_number())
  Forecast { series, period, value, step, date, horizon, made_in }
}

pub fn Forecast.group(self) -> Group { Group { series: @series, horizon: @horizon } }

// Returns the forecasts with which a step was acknowledged.
pub fn made_at(runs: Runs, name: Name, run: Run, number: Size) -> List<Forecast> {
  proved require runs.holds(name, run)

  claim if succeeds { result.map(it => it.figure()) == runs.given(name, number) }
  claim if succeeds {
    every forecast in result { forecast.step == number and forecast.is_from(runs, name) }
  }

  date = runs.step_of(name, run, number).view.date()
  runs.forecasts_of(name, run, number).map(figure => Forecast.new(figure, number, date))
}

pub fn Seen.new() -> Seen { Seen {} }

// Returns whether a forecast is the first to be met for its series, period and horizon.
pub fn Seen.add(edit self, forecast: Forecast) -> Bool {
  claim result == not (old @all).has(forecast.target())
  claim @all == old @all + [forecast.target()]

  @all = proof_only(@all + [forecast.target()])
  made_in = forecast.made_in
  edit window = @by_unit.get_or_insert(forecast.horizon.unit, Window { made_in })
  if made_in > window.made_in { panic("a run's date never goes back") }
  if made_in < window.made_in { window = Window { made_in } }
  window.targets.add((forecast.series, forecast.period))
}
