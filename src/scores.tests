import tasks
import time

test "scoring takes little memory, however many periods a run has forecast" {
  var releases = Archive.new(), runs = Runs.new()
  runs.start("a", time.Date { year: 1900, month: 1, day: 1 }, releases)
  for step in 0..100 {
    period: Period = "{1900 + step}"
    published = List.filled_by(500, at => Figure { series: "s{at}", period, value: 1 })
    forecasts = List.filled_by(1_000, at => Figure { series: "s{at}", period, value: 3 })
    _ = releases.load(time.Date { year: 1901 + step, month: 1, day: 1 }, "annual", published)
    runs.acknowledge("a", step, forecasts, releases)
    runs.advance("a", step, releases)
  }

  counts = tasks.isolated(limits: tasks.Limits { memory: 3 << 20 }, () => {
    total = score(runs, "a", releases)
    (total.scored, total.waiting)
  })

  expect counts == (50_000, 50_000)
}
