test "there can be 100,000 releases, and one of them can still be sent again" {
  set_time_limit(120s)
  date = time.Date { year: 2024, month: 1, day: 1 }
  figure = Figure { series: "gdp", period: "2023", value: 1 }
  var archive = Archive.new()
  for number in 0..100_000 { expect archive.load(date, "release-{number}", [figure]) }

  expect archive.load(date, "another", [figure]) fails :full
  expect not archive.load(date, "release-0", [figure])
}
