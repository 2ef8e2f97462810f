test "each quarter, month and week has one spelling, and there are no others" {
  symbols = ["", "+", "-", "/", ":", " ", "_", "0", "1", "2", "3", "4", "5", "6", "7", "8", "9"]
  (mark, width, count) = each(("Q", 1, 4), ("", 2, 12), ("W", 2, 53))
  var accepted = Set<Text>()
  for first in symbols {
    for second in symbols {
      for third in symbols {
        number = "{first}{second}{third}"
        if is_period("2024-{mark}{number}") { accepted.add(number) }
      }
    }
  }

  expect accepted.keys().sorted() == List.filled_by(count, index => (index + 1).zero_pad(width))
}

expect is_period(each("0000", "9999", "0000-01-01", "9999-12-31"))
expect not is_period(each("20x4", "2_24", "20:4", "20240", "2é4"))

test "each year, quarter, month and week of every year begins on the right day" {
  set_time_limit(120s)
  for year in 0..=9999 {
    digits = year.zero_pad(4)
    expect "{first_date(digits)}" == "{digits}-01-01"
    for index, month in ["01", "04", "07", "10"] {
      expect "{first_date("{digits}-Q{index + 1}")}" == "{digits}-{month}-01"
    }

    for number in 1..=12 {
      month = "{digits}-{number.zero_pad(2)}"
      expect "{first_date(month)}" == "{month}-01"
    }

    monday = first_date("{digits}-W01")
    expect monday.weekday() == 1 and 0 <= first_day("{digits}-01-04") - monday.day_number() < 7
    for week in 2..=53 {
      expect first_day("{digits}-W{week.zero_pad(2)}") == monday.day_number() + 7 * (week - 1)
    }
  }
}

test "a day begins on itself" (date: time.Date) { expect first_date("{date}") == date }

fn first_date(period: Period) -> time.Date { time.Date.from_day_number(first_day(period)) }
