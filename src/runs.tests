test "branches can be nested until one has steps from 1,000 other runs" {
  date = time.Date { year: 2024, month: 1, day: 1 }
  forecast = Figure { series: "gdp", period: "2030", value: 1 }
  var releases = Archive.new(), runs = Runs.new()
  runs.start("run-0", date, releases)
  for number in 0..1_000 {
    name: Name = "run-{number + 1}"
    _ = releases.load(date, name, [Figure { series: name, period: "2023", value: 1 }])
    runs.branch(name, "run-{number}", number)
    runs.acknowledge(name, number, [forecast], releases)
    runs.advance(name, number, releases)
  }

  for number in 1..=1_000 {
    expect runs.step("run-1000", number).event == :release("run-{number}")
  }

  expect runs.branch("deeper", "run-1000", 1_000) fails :deep

  runs.branch("sibling", "run-1000", 999)
  expect runs.run("sibling").step == 999
}
