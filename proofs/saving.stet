// Lemmas for the claims in saving.stet.

part of directory

// A history is never empty and has only one order, so its entries say all that there is to it.
proof fn same_entries(a: Directory, b: Directory) {
  require every entry: SavedEntry { a.has_entry(entry) == b.has_entry(entry) }

  claim a.has_same_listings(b)

  prove every number: Number { a.history_of(number) == b.history_of(number) } by {
    has_entries_of(a, b, number)
    has_entries_of(b, a, number)
    same_members_sorted(a.history_of(number), b.history_of(number), (x, y) => x.date < y.date)
  }
}

proof fn has_entries_of(a: Directory, b: Directory, number: Number) {
  require every entry: SavedEntry {
    if b.has_entry(entry) { a.has_entry(entry) }
  }

  claim every entry in b.history_of(number) { a.history_of(number).has(entry) }

  prove every entry in b.history_of(number) { b.has_entry(SavedEntry(number, entry)) }
}

proof fn same_doubts(a: Directory, b: Directory, ticker: Str, date: Date) {
  require a.has_same_listings(b), a.file_dates == b.file_dates, a.cooling == b.cooling

  claim a.is_in_doubt(ticker, date) == b.is_in_doubt(ticker, date)
  claim a.could_mean_two_companies(ticker, date) == b.could_mean_two_companies(ticker, date)

  prove every day: Date {
    a.cooling.calendar.is_business_day(day) == b.cooling.calendar.is_business_day(day)
  }

  prove every number: Number, day: Date {
    a.answers_to(number, ticker, day) == b.answers_to(number, ticker, day)
  } by {
    same_answers(a, day, b, day, ticker)
  }

  a.cooling.calendar.counts_as(b.cooling.calendar, date.day_number())
  agree_on_two_companies(a, b, ticker, date)
}
