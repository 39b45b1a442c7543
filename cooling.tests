import ./helpers { march }

fn end_of(business_days: BusinessDays, freed: Int, holidays: [Int] = []) -> Date? {
  calendar = Calendar { holidays: Set.of(holidays.map(march)) }
  Cooling { business_days, calendar }.end(march(freed))
}

test "the day that a ticker is freed is the first day of its cooling" {
  expect end_of(1, freed: 1) == march(2)
  expect end_of(3, freed: 1) == march(4)
}

test "weekends don't count" {
  expect end_of(3, freed: 4) == march(9)
  expect end_of(1, freed: 6) == march(9)
  expect end_of(10, freed: 2) == march(16)
}

test "holidays don't count" {
  expect end_of(3, freed: 1, holidays: [2]) == march(5)
  expect end_of(3, freed: 24, holidays: [29, 26]) == march(31)
  expect end_of(1, freed: 1, holidays: [1]) == march(3)
}

test "a holiday on a weekend, or outside the period, adds nothing" {
  expect end_of(3, freed: 4, holidays: [3, 6, 7, 9]) == march(9)
}

test "a period that runs past the year 9999 never ends" {
  cooling = Cooling { business_days: 1 }
  last = Date { year: 9999, month: 12, day: 31 }
  expect cooling.end(Date { ..last, day: 30 }) == last
  expect cooling.end(last) is none
  expect Cooling { business_days: Int.max_value() }.end(Date { ..last, month: 1 }) is none
}
