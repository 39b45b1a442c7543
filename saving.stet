// Lets a program save a directory with `bytes.encode`, and load it with `bytes.try_decode`.

part of directory

// The indexes aren't saved. Loading records each entry again, so it can't break the type's claims.
pub data Saved {
  cooling: Cooling,
  as_of: Date?,
  journal: List<SavedEntry>,
  file_dates: List<Date>? = none,  // An old save doesn't have them.
}

// An Entry and its listing's number. The id is kept apart, where saves have always had it.
pub data SavedEntry { number: u64, security_id: SecurityId, entry: SavedDetails }
pub data SavedDetails { date: Date, details: Details? }

fn SavedEntry.new(number: Number, entry: Entry) -> SavedEntry {
  Entry { date, security_id, details } = entry
  SavedEntry { number: number.number(), security_id, entry: SavedDetails { date, details } }
}

fn SavedEntry.to_entry(self) -> Entry {
  Entry { date: @entry.date, security_id: @security_id, details: @entry.details }
}

pub Directory is Bytes

pub Directory is StandIn {
  fn stand_in(self) -> Saved {
    claim @is_saved_as(result) and result.file_dates is not none

    var journal = List<SavedEntry>()
    numbers = @all_numbers()
    for at, id in numbers {
      invariant every saved: SavedEntry {
        journal.has(saved)
          == (@has_entry(saved) and numbers[..at].has(Number.from_number(saved.number)))
      }

      listing = @listings.at(id)
      spec before = journal
      for done, entry in listing.history {
        invariant every saved: SavedEntry {
          journal.has(saved)
            == (before.has(saved)
              or (saved.number == id.number() and listing.history[..done].has(saved.to_entry())))
        }

        journal.push(SavedEntry(id, entry))
      }
    }

    // The sort is stable, so each day's new listings stay in the order that they were numbered.
    journal.sort_by(saved => saved.entry.date)
    Saved { cooling: @cooling, as_of: @as_of, journal, file_dates: @file_dates }
  }

  rejection = "must be a directory's history, in order"

  fn from_stand_in(take saved: Saved) -> Directory? {
    claim if result is some(loaded) { loaded.is_saved_as(old saved) }

    var directory = Directory(saved.cooling)
    for at, each_entry in saved.journal {
      invariant identical(directory.cooling, old saved.cooling)
      invariant every entry: SavedEntry {
        (old saved.journal)[..at].has(entry) == directory.has_entry(entry)
      }

      if not directory.restore(each_entry) { return none }
    }

    // So far the directory only has the files that changed something.
    file_dates = saved.dates_of_files()
    if not file_dates.is_sorted() or file_dates.last() != saved.as_of { return none }
    if not Set.of(file_dates).has_all(Set.of(directory.file_dates)) { return none }

    prove every date in directory.file_dates { file_dates.has(date) }
    prove every date in file_dates { saved.as_of is some(latest) and date <= latest }
    prove every number: Number {
      if directory.listing(number) is some(listing) {
        every entry in listing.history {
          any filed in file_dates { filed == entry.date }
        }
      }
    }

    directory.as_of = saved.as_of
    directory.file_dates = file_dates
    directory
  }
}

// An old save counts as having had a file on every day from its earliest entry to its `as_of`.
fn Saved.dates_of_files(self) -> List<Date> {
  if @file_dates is some(dates) { return dates }
  latest = @as_of else return []
  earliest = @journal.first()?.entry.date else latest
  earliest.through(latest)
}

// A number that a trade stored before a restart finds the same listing, with the same history,
// after it. This doesn't say that the save loads at all, which is left to tests.
pub proof fn Directory.loads_as_saved(self) {
  claim if bytes.try_decode<Directory>(bytes.encode(self)) is some(loaded) {
    loaded.has_same_listings(self)
      and loaded.cooling == @cooling
      and loaded.as_of == @as_of
      and loaded.file_dates == @file_dates
  }

  if Directory.from_stand_in(@stand_in()) is some(loaded) { same_entries(loaded, self) }
}

// So after a restart, `find` refuses just what it did before, with the same cause.
pub proof fn Directory.loads_with_same_doubts(self, ticker: Str, date: Date) {
  claim if bytes.try_decode<Directory>(bytes.encode(self)) is some(loaded) {
    loaded.is_in_doubt(ticker, date) == @is_in_doubt(ticker, date)
      and loaded.could_mean_two_companies(ticker, date) == @could_mean_two_companies(ticker, date)
  }

  @loads_as_saved()
  if bytes.try_decode<Directory>(bytes.encode(self)) is some(loaded) {
    same_doubts(loaded, self, ticker, date)
  }
}

// Returns false if the entry is out of order, is its listing's second of the day, has another
// listing's id or live ticker, or would get another number. Cooling isn't checked again, since the
// period may have been shorter at the time.
fn Directory.restore(edit self, saved: SavedEntry) -> Bool {
  claim identical(@cooling, old @cooling)
  claim if result {
    every other: SavedEntry {
      @has_entry(other) == (other == saved or (old self).has_entry(other))
    }
  }

  entry = saved.to_entry()
  number = Number.from_number(saved.number)
  known: Number? = if @listing(number) is none { none } else { number }
  if @number_of(entry.security_id) is some(owner) and owner != number { return false }
  if @as_of is some(latest) and entry.date < latest { return false }
  if @history_of(known).last()?.date == entry.date { return false }
  if not @has_reached(entry.date) { @reach(entry.date) }

  if entry.details is some(details) and @holder_on(details.ticker, entry.date) is some(holder) {
    if known != holder { return false }
  }

  @record(known, entry) == number
}

// The journal has every entry of every history, under its listing's number, and no others.
spec fn Directory.is_saved_as(self, saved: Saved) -> Bool {
  identical(saved.cooling, @cooling)
    and saved.as_of == @as_of
    and (saved.file_dates is none or saved.file_dates == @file_dates)
    and every entry: SavedEntry { saved.journal.has(entry) == @has_entry(entry) }
}

spec fn Directory.has_entry(self, saved: SavedEntry) -> Bool {
  @history_of(Number.from_number(saved.number)).has(saved.to_entry())
}

spec fn Directory.has_same_listings(self, other: Directory) -> Bool {
  (every id: SecurityId { @number_of(id) == other.number_of(id) })
    and every number: Number { @listing(number) == other.listing(number) }
}
