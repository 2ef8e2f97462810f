// Names, periods and values. Each one's form is part of its type, so it's checked once, where it's
// read from a request or from the disk.
import time

// The name of a series, a release or a run. It has no capitals, so that a row of a request or a
// reply is never taken for END, OK or ERR.
pub type Name = Text where is_name(it)

// A year, a quarter, a month, a week or a day. Each has just one spelling, so that a forecast can't
// miss its figure by writing the period another way.
pub type Period = Text where is_period(it)

pub type Unit = year | quarter | month | week | day

pub type Number = Decimal(6)
pub type Value = Number where -1_000_000_000_000 <= it <= 1_000_000_000_000

// What a series was, or is forecast to be, in one period.
pub data Figure { series: Name, period: Period, value: Value }

fn is_name(text: Str) -> Bool {
  1 <= text.size <= 64 and text.bytes.all(c => c is 'a'..='z' | '0'..='9' | '-' | '_' | '.')
}

// This compares digits and doesn't parse them. With `parse_digits` in a key's type, the prover
// can't tell which rows a walk over the figures reaches.
fn is_period(text: Str) -> Bool {
  (year, rest) = text.cut('-')
  if not is_between(year, "0000", "9999") { return false }
  part = rest else return true
  if part.strip_prefix("Q") is some(quarter) { return is_between(quarter, "1", "4") }
  if part.strip_prefix("W") is some(week) { return is_between(week, "01", "53") }
  is_between(part, "01", "12") or time.Date.parse(text) is not none
}

fn is_between(digits: Str, first: Str, last: Str) -> Bool {
  digits.size == first.size and digits.bytes.all(c => c is '0'..='9') and first <= digits <= last
}

pub fn unit_of(period: Period) -> Unit {
  part = period.cut('-').1 else return :year
  if part.starts_with("Q") { return :quarter }
  if part.starts_with("W") { return :week }
  if part.has('-') { :day } else { :month }
}

// Returns the number of the day on which a period begins. That isn't always a Date, since 9999-W53
// begins in the year 10000.
pub fn first_day(period: Period) -> Int {
  if time.Date.parse(period) is some(date) { return date.day_number() }

  (digits, rest) = period.cut('-')
  year = number_in(digits)
  part = rest else return first_of_month(year, 1)
  if part.strip_prefix("Q") is some(quarter) {
    first_of_month(year, 3 * number_in(quarter) - 2)
  } else if part.strip_prefix("W") is some(week) {
    time.Date { year, month: 1, day: 4 }.monday().day_number() + 7 * (number_in(week) - 1)
  } else {
    first_of_month(year, number_in(part))
  }
}

fn first_of_month(year: Int, month: Int) -> Int { time.Date { year, month, day: 1 }.day_number() }

fn number_in(digits: Str) -> Int {
  digits.parse_digits(10) else panic("a period's numbers are checked as it's read")
}

// Returns the figures in order of series and period, or none if two are for the same ones.
pub fn in_order(figures: [Figure]) -> List<Figure>? {
  claim if result is some(ordered) { is_permutation(ordered, figures) }

  sorted = figures.sorted_by(figure => (figure.series[..], figure.period[..]))
  has_repeat = any at in 1..sorted.size {
    sorted[at].series == sorted[at - 1].series and sorted[at].period == sorted[at - 1].period
  }

  if has_repeat { none } else { sorted }
}

expect is_period(each("2024", "2024-Q4", "2024-03", "2024-W53", "2024-02-29"))
expect not is_period(each("", "24", "+024", "2024-", "2024-3", "2024-13", "2024-q1", "2024-Q5"))
expect not is_period(each("2024-Q01", "2024-W00", "2024-W5", "2023-02-29", "2024-02-1"))
expect is_name(each("cpi", "arrivals.air_2", "x".repeat(64)))
expect not is_name(each("", "END", "a b", "é", "x".repeat(65)))
