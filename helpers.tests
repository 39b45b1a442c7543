import time { Date }

// A day of March 2027, which begins on a Monday. A larger number runs on into the months after.
pub fn march(day: Int) -> Date {
  Date { year: 2027, month: 3, day: 1 }.plus_days(day - 1) else panic("that's near 2027")
}
