test "there can be 100,000 releases, and one of them can still be sent again" {
  set_time_limit(120s)
  date = time.Date { year: 2024, month: 1, day: 1 }
  figure = Figure { series: "gdp", period: "2023", value: 1 }
  var archive = Archive.new()
  for number in 0..100_000 { expect archive.load(date, "release-{number}", [figure]) }

  expect archive.load(date, "another", [figure]) fails :full
  expect not archive.load(date, "release-0", [figure])
}

test "the rule that releases are only added refuses an edit or a removal" {
  date = time.Date { year: 2024, month: 1, day: 1 }
  figure = Figure { series: "gdp", period: "2023", value: 1 }
  stamp = Stamp { day: date.day_number(), serial: 1 }
  var before = Archive.new()
  expect before.load(date, "first", [figure])

  var after = copy before
  expect after.load(date, "second", [figure])
  expect after.only_adds_to(before)

  match each("edit", "remove figure", "remove release") {
    "edit" => after.figures.put(("gdp", "2023", stamp), 2)
    "remove figure" => after.figures.remove(("gdp", "2023", stamp))
    else => after.releases.remove(stamp)
  }

  expect not after.only_adds_to(before)
}
