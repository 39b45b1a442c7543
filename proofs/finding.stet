// Lemmas for the claims about `find`.

part of directory

proof fn nothing_changes_between(directory: Directory, filed: Date, date: Date, number: Number) {
  require filed <= date, every other in directory.file_dates { other <= filed or other > date }

  claim directory.listing(number)?.details_on(filed) == directory.listing(number)?.details_on(date)
}

proof fn answers_as_filed(directory: Directory, ticker: Str, filed: Date, date: Date) {
  require filed <= date, every other in directory.file_dates { other <= filed or other > date }

  claim every number: Number {
    directory.answers_to(number, ticker, filed) == directory.answers_to(number, ticker, date)
  }

  prove every number: Number {
    directory.details_of(number, filed) == directory.details_of(number, date)
  } by {
    nothing_changes_between(directory, filed, date, number)
  }

  same_answers(directory, filed, directory, date, ticker)
}

proof fn same_answers(a: Directory, a_date: Date, b: Directory, b_date: Date, ticker: Str) {
  require every number: Number { a.details_of(number, a_date) == b.details_of(number, b_date) }

  claim every number: Number {
    a.answers_to(number, ticker, a_date) == b.answers_to(number, ticker, b_date)
  }

  prove every number: Number {
    a.has_ticker(number, ticker, a_date) == b.has_ticker(number, ticker, b_date)
  }
}

// Whether a spelling could mean two companies only depends on the days up to its date.
proof fn agree_on_two_companies(a: Directory, b: Directory, ticker: Str, date: Date) {
  require every number: Number, day: Date {
    if day <= date { a.details_of(number, day) == b.details_of(number, day) }
  }

  require every day: Date {
    a.cooling.has_passed_excluding(day, date) == b.cooling.has_passed_excluding(day, date)
  }

  claim a.could_mean_two_companies(ticker, date) == b.could_mean_two_companies(ticker, date)

  same_answers(a, date, b, date, ticker)
  prove every number: Number {
    a.has_ticker(number, ticker, date) == b.has_ticker(number, ticker, date)
  }

  prove every number: Number, other: Number, day: Date {
    a.is_rival(other, day, number, ticker, date) == b.is_rival(other, day, number, ticker, date)
  }
}

// The index has the spelling of each listing whose ticker is alike.
proof fn finds_each_alike(directory: Directory, ticker: Str, date: Date) {
  claim every number: Number {
    if directory.details_of(number, date) is some(details) {
      directory.spellings.has(details.ticker)
        and directory.has_ticker(number, details.ticker, date)
        and directory.holders_of(details.ticker).has(number)
        and if are_alike(ticker, details.ticker) { has_mark(ticker) or ticker == details.ticker }
    }
  }
}

// A listing that had the very spelling is a rival to one that only has another, until it has
// cooled.
pub proof fn Directory.counts_as_rival(self, number: Number, ticker: Str, date: Date) {
  require @answers_to(number, ticker, date), not @could_mean_two_companies(ticker, date)

  claim @has_ticker(number, ticker, date) or every other: Number, day: Date {
    if other != number and day <= date and @has_ticker(other, ticker, day) {
      @cooling.has_passed_excluding(day, date)
    }
  }

  if @has_ticker(number, ticker, date) { return }
  only_marks_differ(ticker)
  unfold @could_mean_two_companies(ticker, date)
}

// Later files don't change who had a ticker on a date that had been reached, or put it in doubt.
pub proof fn Directory.keeps_answer(self, earlier: Directory, ticker: Str, date: Date) {
  require @carries_on_from(earlier), identical(@cooling, earlier.cooling), earlier.has_reached(date)

  claim @is_in_doubt(ticker, date) == earlier.is_in_doubt(ticker, date)
  claim @could_mean_two_companies(ticker, date) == earlier.could_mean_two_companies(ticker, date)
  claim every number: Number {
    @answers_to(number, ticker, date) == earlier.answers_to(number, ticker, date)
  }

  prove every number: Number, day: Date {
    if earlier.has_reached(day) {
      @answers_to(number, ticker, day) == earlier.answers_to(number, ticker, day)
    }
  } by {
    if earlier.has_reached(day) { same_answers(self, day, earlier, day, ticker) }
  }

  agree_on_two_companies(self, earlier, ticker, date)
}

// What's known of a date that lies between the last two files.
pub proof fn Directory.doubts_last_gap(self, before: Date, after: Date, ticker: Str, date: Date) {
  require @has_file_for(before), @as_of == after, before <= date < after
  require every filed: Date {
    if @has_file_for(filed) { filed <= before or filed == after }
  }

  claim @is_in_doubt(ticker, date)
    == (@could_mean_two_companies(ticker, date)
      or ((any day: Date {
        before < day <= date and @cooling.calendar.is_business_day(day)
      })
        and any number: Number {
          @answers_to(number, ticker, before) != @answers_to(number, ticker, after)
        }))

  claim every number: Number {
    @answers_to(number, ticker, date) == @answers_to(number, ticker, before)
  }

  answers_as_filed(self, ticker, before, date)
  next = @file_dates.partition_point(filed => filed <= date)
  prove 0 < next < @file_dates.size
  prove @file_dates[next - 1] == before and @file_dates[next] == after
}
