import random

test "branches can be nested until one has steps from 1,000 other runs" {
  date = time.Date { year: 2024, month: 1, day: 1 }
  forecast = Figure { series: "gdp", period: "2030", value: 1 }
  var releases = Archive.new(), runs = Runs.new()
  runs.start("run-0", date, releases)
  for number in 0..1_000 {
    name: Name = "run-{number + 1}"
    _ = releases.load(date, name, [Figure { series: name, period: "2023", value: 1 }])
    runs.branch(name, "run-{number}", number)
    runs.acknowledge(name, number, [forecast], releases)
    runs.advance(name, number, releases)
  }

  for number in 1..=1_000 {
    expect runs.step("run-1000", number).event == :release("run-{number}")
  }

  expect runs.branch("deeper", "run-1000", 1_000) fails :deep

  runs.branch("sibling", "run-1000", 999)
  expect runs.run("sibling").step == 999
}

test "there can be 100,000 runs, and no more" {
  set_time_limit(120s)
  date = time.Date { year: 2024, month: 1, day: 1 }
  releases = Archive.new()
  var runs = Runs.new()
  for number in 0..100_000 { runs.start("run-{number}", date, releases) }

  expect runs.start("another", date, releases) fails :full
  expect runs.branch("another", "run-0", 0) fails :full

  // A removed run doesn't count, even if a branch still has its steps.
  runs.remove("run-1")
  runs.branch("another", "run-0", 0)
  runs.remove("run-0")
  runs.start("run-1", date, releases)
  expect runs.start("run-0", date, releases) fails :full
}

test "the steps that are stored are just those that some run has, in any order of removal" {
  date = time.Date { year: 2024, month: 1, day: 1 }
  forecast = Figure { series: "gdp", period: "2030", value: 1 }
  var rng = random.new(each(0..20)), releases = Archive.new(), runs = Runs.new()
  for round in 0..200 {
    _ = releases.load(date, "r{round}", [Figure { series: "cpi", period: "2023", value: 1 }])
    name: Name = "run-{rng.below(6)}"
    parent: Name = "run-{rng.below(6)}"
    match (runs.runs.get(name), runs.runs.get(parent)) {
      (none, none) => runs.start(name, time.Date { ..date, year: 2023 }, releases)
      (none, some(source)) => runs.branch(name, parent, rng.below(source.step + 1))
      (some(run), _) => if rng.below(3) == 0 {
        runs.remove(name, limit: 1 + rng.below(3))
      } else {
        runs.acknowledge(name, run.step, [forecast], releases)
        runs.advance(name, run.step, releases)
      }
    }

    // The server may be killed, and have to open this, at any point.
    expect runs.is_sound(releases, memory: 5_000)

    // Other changes may come between the batches.
    if rng.below(4) > 0 { continue }
    while runs.has_leftovers() { runs.sweep(limit: 2) }

    needed = runs.runs.all().to_list().flat_map(((owner, run)) => {
      List.filled_by(run.step + 1, number => run.key(owner, number))
    })

    expect Set.of(runs.steps.all().keys()) == Set.of(needed)
  }
}

// "a" has three steps of its own. "b" has two of those and one of its own, and "c" is no relative.
fn small_family(releases: Archive) -> Runs {
  forecast = Figure { series: "gdp", period: "2030", value: 1 }
  var runs = Runs.new()
  for name in ["a", "c"] {
    runs.start(name, time.Date { year: 2023, month: 1, day: 1 }, releases)
  }

  for (name, number) in [("a", 0), ("a", 1), ("b", 1)] {
    if name == "b" { runs.branch("b", "a", 1) }
    runs.acknowledge(name, number, [forecast], releases)
    runs.advance(name, number, releases)
  }

  runs
}

type Damage =
  | lost_step
  | lost_inherited_step
  | earlier_view
  | unloaded_release
  | future_serial
  | joins_late
  | ahead_of_owner
  | needed_leftover
  | inherited_leftover

test "runs that could lose a step aren't sound, however many shards they're checked in" {
  var releases = Archive.new()
  for name in ["first", "second"] {
    figure = Figure { series: "cpi", period: "2023", value: 1 }
    _ = releases.load(time.Date { year: 2024, month: 1, day: 1 }, name, [figure])
  }

  memory = each(1_000, 1 << 20)
  var runs = small_family(releases)
  expect runs.is_sound(releases, memory)

  (a, b, c) = (runs.run("a"), runs.run("b"), runs.run("c"))
  match each(Damage.all) {
    :lost_step => runs.steps.remove(b.key("b", 2))
    :lost_inherited_step => {
      runs.remove("a")
      runs.steps.remove(b.key("b", 0))
    }
    :earlier_view => runs.steps.put(b.key("b", 2), runs.step("a", 0))
    :unloaded_release => releases = Archive.new()
    :future_serial => runs.last_serial -= 1
    :joins_late => {
      lineage = Lineage.new().branch(c.id("c"), 0).branch(a.id("a"), 1)
      runs.runs.put("b", Run { ..b, lineage })
    }
    :ahead_of_owner => runs.runs.put("a", Run { ..a, step: 0 })
    :needed_leftover => runs.leftovers.put(a.id("a"), Leftover { run: a, next: 3 })
    :inherited_leftover => {
      runs.remove("a")
      runs.leftovers.put(a.id("a"), Leftover { run: a, next: 1 })
    }
  }

  expect not runs.is_sound(releases, memory)
}
