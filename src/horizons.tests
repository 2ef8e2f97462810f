fn horizon_on(date: Str, period: Period) -> (Unit, Int) {
  horizon = horizon_of(period, time.Date.parse(date) else panic("a test's date is valid"))
  (horizon.unit, horizon.ahead)
}

test horizon_on {
  "2024-12-31", "2025"       => (:year, 1)
  "2025-01-01", "2025"       => (:year, 0)
  "2024-03-31", "2024-Q2"    => (:quarter, 1)
  "2024-04-01", "2023-Q4"    => (:quarter, -2)
  "2024-12-31", "2024-11"    => (:month, -1)
  "2024-12-31", "2025-10"    => (:month, 10)
  "2024-12-29", "2025-W01"   => (:week, 1)
  "2024-12-30", "2025-W01"   => (:week, 0)
  "2024-12-30", "2024-W53"   => (:week, 0)
  "1969-12-28", "1970-W01"   => (:week, 1)
  "0000-01-01", "0000-W01"   => (:week, 1)
  "9999-12-31", "9999-W53"   => (:week, 1)
  "2024-02-28", "2024-03-01" => (:day, 2)
  "9999-12-31", "0000-01-01" => (:day, -3_652_424)
}

test "each period that contains a date has the horizon 0" (date: time.Date) {
  text = "{date}"
  expect horizon_on(text, text[..4]) == (:year, 0)
  expect horizon_on(text, "{text[..4]}-Q{date.month.ceil_div(3)}") == (:quarter, 0)
  expect horizon_on(text, text[..7]) == (:month, 0)
  expect horizon_on(text, text) == (:day, 0)

  (year, week) = date.iso_week()
  if year >= 0 {
    expect horizon_on(text, "{year.zero_pad(4)}-W{week.zero_pad(2)}") == (:week, 0)
  }
}

test "a horizon falls by one on each day that begins a period of its unit, and on no other" {
  year = each(0, 1899, 1969, 1999, 2020, 2024, 9998)
  dates =
    time.Date { year, month: 1, day: 1 }.through(time.Date { year: year + 1, month: 12, day: 31 })
  for at in 1..dates.size {
    date = dates[at]
    cases: List<(Period, Bool)> = [
      ("2025", date.day == 1 and date.month == 1),
      ("2025-Q2", date.day == 1 and date.month is 1 | 4 | 7 | 10),
      ("2025-05", date.day == 1),
      ("2025-W20", date.weekday() == 1),
      ("2025-05-15", true),
    ]
    for (period, begins) in cases {
      fall = horizon_of(period, dates[at - 1]).ahead - horizon_of(period, date).ahead
      expect fall == if begins { 1 } else { 0 }
    }
  }
}
