import random

test "branches can be nested until one has steps from 1,000 other runs" {
  date = time.Date { year: 2024, month: 1, day: 1 }
  forecast = Figure { series: "gdp", period: "2030", value: 1 }
  var releases = Archive.new(), runs = Runs.new()
  runs.start("run-0", date, releases)
  for number in 0..1_000 {
    name: Name = "run-{number + 1}"
    _ = releases.load(date, name, [Figure { series: name, period: "2023", value: 1 }])
    runs.branch(name, "run-{number}", number)
    runs.acknowledge(name, number, [forecast], releases)
    runs.advance(name, number, releases)
  }

  for number in 1..=1_000 {
    expect runs.step("run-1000", number).event == :release("run-{number}")
  }

  expect runs.branch("deeper", "run-1000", 1_000) fails :deep

  runs.branch("sibling", "run-1000", 999)
  expect runs.run("sibling").step == 999
}

test "there can be 100,000 runs, and no more" {
  set_time_limit(120s)
  date = time.Date { year: 2024, month: 1, day: 1 }
  releases = Archive.new()
  var runs = Runs.new()
  for number in 0..100_000 { runs.start("run-{number}", date, releases) }

  expect runs.start("another", date, releases) fails :full
  expect runs.branch("another", "run-0", 0) fails :full

  // A removed run doesn't count, even if a branch still has its steps.
  runs.remove("run-1")
  runs.branch("another", "run-0", 0)
  runs.remove("run-0")
  runs.start("run-1", date, releases)
  expect runs.start("run-0", date, releases) fails :full
}

test "the steps that are stored are just those that some run has, in any order of removal" {
  date = time.Date { year: 2024, month: 1, day: 1 }
  forecast = Figure { series: "gdp", period: "2030", value: 1 }
  var rng = random.new(each(0..20)), releases = Archive.new(), runs = Runs.new()
  for round in 0..200 {
    _ = releases.load(date, "r{round}", [Figure { series: "cpi", period: "2023", value: 1 }])
    name: Name = "run-{rng.below(6)}"
    parent: Name = "run-{rng.below(6)}"
    match (runs.runs.get(name), runs.runs.get(parent)) {
      (none, none) => runs.start(name, time.Date { ..date, year: 2023 }, releases)
      (none, some(source)) => runs.branch(name, parent, rng.below(source.step + 1))
      (some(run), _) => if rng.below(3) == 0 {
        runs.remove(name, limit: 1 + rng.below(3))
      } else {
        runs.acknowledge(name, run.step, [forecast], releases)
        runs.advance(name, run.step, releases)
      }
    }

    // Other changes may come between the batches.
    if rng.below(4) > 0 { continue }
    while runs.has_leftovers() { runs.sweep(limit: 2) }

    needed = runs.runs.all().to_list().flat_map(((owner, run)) => {
      List.filled_by(run.step + 1, number => run.key(owner, number))
    })

    expect Set.of(runs.steps.all().keys()) == Set.of(needed)
  }
}
