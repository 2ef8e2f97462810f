// Scores a run's forecasts by horizon, against the same figures as its score. Only the latest
// forecast of a series and period at each horizon counts.
import ./archive { Archive }
import ./figures { Name }
import ./forecasts { Forecast, Group, made_at, Seen }
import ./runs { Runs }
import ./scores { Outcome, Outcomes, SeriesScore }

type Verdict = scored(Outcome) | waiting | superseded

pub type Assessment {
  pub readonly by_group: Map<Group, SeriesScore> = Map(),
  pub readonly scored: Size = 0,
  pub readonly waiting: Size = 0,
  pub readonly superseded: Size = 0,
}

pub fn assess(runs: Runs, name: Name, archive: Archive) -> Assessment {
  run = runs.run(name)
  var outcomes = Outcomes.new(archive, runs.step_of(name, run, run.step).view)
  var seen = Seen.new(), total = Assessment {}
  for number in reverse 0..run.step + 1 {
    for forecast in made_at(runs, name, run, number) {
      total.add(forecast, judge(forecast, edit seen, edit outcomes))
    }
  }

  total
}

fn judge(forecast: Forecast, edit seen: Seen, edit outcomes: Outcomes) -> Verdict {
  if not seen.add(forecast) { return :superseded }
  :scored(outcomes.find(forecast.series, forecast.period) else return :waiting)
}

fn Assessment.add(edit self, forecast: Forecast, verdict: Verdict) {
  match verdict {
    :scored(outcome) => {
      edit errors = @by_group.get_or_insert(forecast.group(), SeriesScore {})
      errors.first.add(forecast.value, outcome.first)
      errors.latest.add(forecast.value, outcome.latest)
      @scored += 1
    }
    :waiting => @waiting += 1
    :superseded => @superseded += 1
  }
}
