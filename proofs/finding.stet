// Lemmas for the claims about `find`.

part of directory

proof fn nothing_changes_between(directory: Directory, filed: Date, date: Date, number: Number) {
  require filed <= date, every other in directory.file_dates { other <= filed or other > date }

  claim directory.listing(number)?.details_on(filed) == directory.listing(number)?.details_on(date)
}

// Later files don't change who had a ticker on a date that had been reached, or put it in doubt.
pub proof fn Directory.keeps_answer(self, earlier: Directory, ticker: Str, date: Date) {
  require @carries_on_from(earlier), identical(@cooling, earlier.cooling), earlier.has_reached(date)

  claim @is_in_doubt(ticker, date) == earlier.is_in_doubt(ticker, date)
  claim every number: Number {
    @has_ticker(number, ticker, date) == earlier.has_ticker(number, ticker, date)
  }

  prove every number: Number, day: Date {
    if earlier.has_reached(day) {
      @has_ticker(number, ticker, day) == earlier.has_ticker(number, ticker, day)
    }
  }

  prove every at in earlier.file_dates.size..@file_dates.size { date <= @file_dates[at - 1] }
}

// What's known of a date that lies between the last two files.
pub proof fn Directory.doubts_last_gap(self, before: Date, after: Date, ticker: Str, date: Date) {
  require @has_file_for(before), @as_of == after, before <= date < after
  require every filed: Date {
    if @has_file_for(filed) { filed <= before or filed == after }
  }

  claim @is_in_doubt(ticker, date)
    == ((any day: Date {
      before < day <= date and @cooling.calendar.is_business_day(day)
    })
      and any number: Number {
        @has_ticker(number, ticker, before) != @has_ticker(number, ticker, after)
      })

  claim every number: Number {
    @has_ticker(number, ticker, date) == @has_ticker(number, ticker, before)
  } by {
    nothing_changes_between(self, before, date, number)
  }

  next = @file_dates.partition_point(filed => filed <= date)
  prove 0 < next < @file_dates.size
  prove @file_dates[next - 1] == before and @file_dates[next] == after
}
