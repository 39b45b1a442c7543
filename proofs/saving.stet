// Lemmas for the claims in saving.stet.

part of directory

// A history is never empty and has only one order, so its entries say all that there is to it.
proof fn same_entries(a: Directory, b: Directory) {
  require every entry: SavedEntry { a.has_entry(entry) == b.has_entry(entry) }

  claim a.has_same_listings(b)

  prove every id: SecurityId {
    a.number_of(id) == b.number_of(id) and a.history_of(id) == b.history_of(id)
  } by {
    has_entries_of(a, b, id)
    has_entries_of(b, a, id)
    same_members_sorted(a.history_of(id), b.history_of(id), (x, y) => x.date < y.date)
  }
}

proof fn has_entries_of(a: Directory, b: Directory, id: SecurityId) {
  require every entry: SavedEntry {
    if b.has_entry(entry) { a.has_entry(entry) }
  }

  claim b.number_of(id) is none or a.number_of(id) == b.number_of(id)
  claim every entry in b.history_of(id) { a.history_of(id).has(entry) }

  number = b.number_of(id) else return
  prove b.has_entry(SavedEntry(number, b.history_of(id)[0]))
  prove every entry in b.history_of(id) { b.has_entry(SavedEntry(number, entry)) }
}

proof fn same_doubts(a: Directory, b: Directory, ticker: Str, date: Date) {
  require a.has_same_listings(b), a.file_dates == b.file_dates, a.cooling == b.cooling

  claim a.is_in_doubt(ticker, date) == b.is_in_doubt(ticker, date)

  prove every day: Date {
    a.cooling.calendar.is_business_day(day) == b.cooling.calendar.is_business_day(day)
  }

  prove every number: Number, day: Date {
    a.has_ticker(number, ticker, day) == b.has_ticker(number, ticker, day)
  }
}
