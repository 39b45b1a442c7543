// Lets a program save a directory with `bytes.encode`, and load it with `bytes.try_decode`.

part of directory

// The indexes aren't saved. Loading records each entry again, so it can't break the type's claims.
pub data Saved { cooling: Cooling, as_of: Date?, journal: List<SavedEntry> }
pub data SavedEntry { number: u64, security_id: SecurityId, entry: Entry }

pub Directory is Bytes

pub Directory is StandIn {
  fn stand_in(self) -> Saved {
    var journal = List<SavedEntry>()
    for id in @all_numbers() {
      listing = @listings.at(id)
      for entry in listing.history {
        journal.push(SavedEntry { number: id.number(), security_id: listing.security_id, entry })
      }
    }

    // The sort is stable, so each day's new listings stay in the order that they were numbered.
    journal.sort_by(saved => saved.entry.date)
    Saved { cooling: @cooling, as_of: @as_of, journal }
  }

  rejection = "must be a directory's history, in order"

  fn from_stand_in(take saved: Saved) -> Directory? {
    var directory = Directory(saved.cooling)
    for each_entry in saved.journal {
      if not directory.restore(each_entry) { return none }
    }

    if directory.as_of is some(latest) and not (saved.as_of is some(as_of) and latest <= as_of) {
      return none
    }

    directory.as_of = saved.as_of
    directory
  }
}

// Returns false if the entry is out of order, is its listing's second of the day, shares a live
// ticker or would get another number. Cooling isn't checked again, since the period may have been
// shorter at the time.
fn Directory.restore(edit self, saved: SavedEntry) -> Bool {
  entry = saved.entry
  if @as_of is some(latest) and entry.date < latest { return false }
  if @history_of(saved.security_id).last()?.date == entry.date { return false }
  @as_of = entry.date

  if entry.details is some(details) and @holder_on(details.ticker, entry.date) is some(holder) {
    if @number_of(saved.security_id) != holder { return false }
  }

  @record(saved.security_id, entry).number() == saved.number
}
