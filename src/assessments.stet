// Scores a run's forecasts by horizon, against the same figures as its score. Only the latest
// forecast of a series and period at each horizon counts.
import ./archive { Archive }
import ./figures { Name }
import ./forecasts { Forecast, Group, made_at, Seen }
import ./runs { Runs }
import ./scores { Outcome, Outcomes, SeriesScore }

type Verdict = scored(Outcome) | waiting | superseded
pub data Scored { forecast: Forecast, outcome: Outcome }

pub type Assessment {
  pub readonly by_group: Map<Group, SeriesScore> = Map(),
  pub readonly listed: List<Scored> = [],  // This stays empty unless `keeps_list` is set.
  keeps_list: Bool,
  pub readonly scored: Size = 0,
  pub readonly waiting: Size = 0,
  pub readonly superseded: Size = 0,
}

// Assesses all of a run's forecasts, or only those of one series. Just that lists the scored ones,
// since a list of every series could take more memory than the run does.
pub fn assess(runs: Runs, name: Name, only: Name?, archive: Archive) -> Assessment {
  run = runs.run(name)
  var outcomes = Outcomes.new(archive, runs.step_of(name, run, run.step).view)
  var seen = Seen.new(), total = Assessment { keeps_list: only is not none }
  for number in reverse 0..run.step + 1 {
    for forecast in made_at(runs, name, run, number) {
      if only is some(series) and forecast.series != series { continue }
      total.add(forecast, judge(forecast, edit seen, edit outcomes))
    }
  }

  total
}

fn judge(forecast: Forecast, edit seen: Seen, edit outcomes: Outcomes) -> Verdict {
  if not seen.add(forecast) { return :superseded }
  :scored(outcomes.find(forecast.series, forecast.period) else return :waiting)
}

fn Assessment.add(edit self, forecast: Forecast, verdict: Verdict) {
  match verdict {
    :scored(outcome) => {
      edit errors = @by_group.get_or_insert(forecast.group(), SeriesScore {})
      errors.first.add(forecast.value, outcome.first)
      errors.latest.add(forecast.value, outcome.latest)
      if @keeps_list { @listed.push(Scored { forecast, outcome }) }
      @scored += 1
    }
    :waiting => @waiting += 1
    :superseded => @superseded += 1
  }
}
