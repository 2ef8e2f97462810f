// How far ahead a forecast was made.
import time
import ./figures { first_day, Period, Unit, unit_of }

// The number of units from the period that contains a forecast's date to the one that it's for.
pub data Horizon { unit: Unit, ahead: Int }

pub fn horizon_of(period: Period, date: time.Date) -> Horizon {
  unit = unit_of(period)
  Horizon { unit, ahead: ordinal(unit, first_day(period)) - ordinal(unit, date.day_number()) }
}

// Numbers a unit's periods consecutively, and returns the number of the one that contains a day.
// Weeks don't go by dates, since the first begins before the year 0, and the last after 9999.
pub fn ordinal(unit: Unit, day: Int) -> Int {
  match unit {
    :year => month_ordinal(day) / 12
    :quarter => month_ordinal(day) / 3
    :month => month_ordinal(day)
    :week => (day + 3).floor_div(7)  // Day 0 was a Thursday.
    :day => day
  }
}

fn month_ordinal(day: time.DayNumber) -> Int {
  date = time.Date.from_day_number(day)
  12 * date.year + date.month - 1
}
