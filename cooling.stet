// The holiday calendar, and how long a freed ticker has to wait.

import time { Date }

// Saturdays and Sundays are never business days, so they needn't be listed.
pub data Calendar { holidays: Set<Date> = Set() }

pub fn Calendar.is_business_day(self, date: Date) -> Bool {
  claim result == (date.weekday() is 1..=5 and not @holidays.has(date))

  date.weekday() <= 5 and not @holidays.has(date)
}

// Returns true if a business day comes after `start`, and no later than `last`.
pub fn Calendar.has_business_day_since(self, start: Date, last: Date) -> Bool {
  claim result == any day: Date { start < day <= last and @is_business_day(day) }

  for day in start.day_number()..last.day_number() {
    if @is_business_day(Date.from_day_number(day + 1)) { return true }
  }

  false
}

// With no days at all, a ticker could pass from one company to another overnight.
pub type BusinessDays = Int where it >= 1

pub data Cooling { business_days: BusinessDays, calendar: Calendar = Calendar {} }

// Returns the first date on which another listing may take a ticker. `freed` is the first date on
// which its holder no longer had it, and counts toward the period. Returns none if the period runs
// past the last Date.
pub fn Cooling.end(self, freed: Date) -> Date? {
  claim every date: Date {
    (result is some(end) and end <= date) == @has_passed_including(freed, date)
  }

  var left: Int = @business_days
  for day in freed.day_number()..last_day {
    invariant left >= 1
    invariant left == @business_days - @calendar.count(freed.day_number(), day)

    if @calendar.is_business_day(Date.from_day_number(day)) { left -= 1 }
    if left == 0 {
      proof count_only_grows(@calendar, freed.day_number(), day + 1)
      return Date.from_day_number(day + 1)
    }
  }

  none
}

const last_day = time.date(Moment.from_ms(time.max_millis)).day_number()

// Whether a whole cooling period has passed by the start of `date`, counting `freed` itself.
pub spec fn Cooling.has_passed_including(self, freed: Date, date: Date) -> Bool {
  claim if result { freed < date }

  @calendar.count(freed.day_number(), date.day_number()) >= @business_days
}

// The same, counting from the day after `day`, which is one on which the ticker was still held.
pub spec fn Cooling.has_passed_excluding(self, day: Date, date: Date) -> Bool {
  day < date and @calendar.count(day.day_number() + 1, date.day_number()) >= @business_days
}

// The number of business days from the day `first` up to, but not including, the day `end`.
pub spec fn Calendar.count(self, first: time.DayNumber, end: time.DayNumber) -> Int {
  claim result >= 0
  decreases max(end - first, 0)

  if end <= first { return 0 }
  @count(first, end - 1) + Int(@is_business_day(Date.from_day_number(end - 1)))
}

pub proof fn Cooling.covers_earlier_days(self, freed: Date, date: Date) {
  claim every day: Date {
    if day < freed and @has_passed_including(freed, date) { @has_passed_excluding(day, date) }
  }
}

pub proof fn Calendar.counts_as(self, other: Calendar, end: time.DayNumber) {
  require self == other

  claim every first: time.DayNumber { @count(first, end) == other.count(first, end) }
}

proof fn count_only_grows(calendar: Calendar, first: time.DayNumber, end: time.DayNumber) {
  claim every other: time.DayNumber {
    (if other <= end { calendar.count(first, other) <= calendar.count(first, end) })
      and if other >= end { calendar.count(first, other) >= calendar.count(first, end) }
  }
}

// These are earlier names. They're kept because an importer's claims may use them.

pub spec fn Cooling.has_passed(self, freed: Date, date: Date) -> Bool {
  @has_passed_including(freed, date)
}

pub spec fn Cooling.has_passed_since(self, day: Date, date: Date) -> Bool {
  @has_passed_excluding(day, date)
}
