import tasks
import time
import ./assessments { assess }
import ./comparisons { compare }
import ./figures { Period }

test "scoring and comparing take little memory, however many periods a run has forecast" {
  var releases = Archive.new(), runs = Runs.new()
  names: List<Name> = ["a", "b"]
  for name in names {
    runs.start(name, time.Date { year: 1900, month: 1, day: 1 }, releases)
  }

  for step in 0..100 {
    period: Period = "{1900 + step}"
    published = List.filled_by(500, at => Figure { series: "s{at}", period, value: 1 })
    forecasts = List.filled_by(1_000, at => Figure { series: "s{at}", period, value: 3 })
    _ = releases.load(time.Date { year: 1901 + step, month: 1, day: 1 }, "annual", published)
    for name in names {
      runs.acknowledge(name, step, forecasts, releases)
      runs.advance(name, step, releases)
    }
  }

  counts = tasks.isolated(limits: tasks.Limits { memory: 3 << 20 }, () => {
    total = score(runs, "a", releases)
    by_horizon = assess(runs, "a", none, releases)
    both = compare(runs, "a", "b", releases)
    [
      (total.scored, total.waiting),
      (by_horizon.scored, by_horizon.waiting),
      (both.scored, both.waiting),
    ]
  })

  for count in counts { expect count == (50_000, 50_000) }
}
