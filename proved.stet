// Laws about several calls. This file is only here for its proofs, and users can't import it.
// Each file comes with `is_meant`, so that a law holds whatever is said of its delistings.

import bytes
import time { Date }
import ./directory { Directory, Doubt, NotKnownYet, Number, Unconfirmed }
import ./feed { Feed }
import ./listing { SecurityId, Ticker }
import ./reference { ReferenceFile, Row, are_distinct }
import ./spelling { has_mark, only_marks_differ }

// A file that has been applied is accepted again, reports no changes, and makes none. That
// doesn't depend on which time its delistings were said to be meant.
pub fn apply_twice(
  edit directory: Directory,
  file: ReferenceFile,
  today: Date,
  is_first_meant: Bool,
  is_second_meant: Bool,
) -> ProofOnly<Bool> {
  claim result

  _ = directory.apply(file, today, is_first_meant) catch _ { return proof_only(true) }
  spec once = directory
  changes = directory.apply(file, today, is_second_meant) catch _ { return proof_only(false) }
  proof_only(changes.is_empty() and identical(directory, once))
}

// Once a file is accepted, each of its tickers leads to that row's id and details. Only a
// file that comes after its day was skipped can leave one unconfirmed.
pub fn find_row(
  edit directory: Directory,
  file: ReferenceFile,
  today: Date,
  is_meant: Bool,
  at: Size,
) -> ProofOnly<Bool> {
  require at < file.rows.size

  claim succeeds and result

  spec was_skipped = directory.has_reached(file.date) and not directory.has_file_for(file.date)
  _ = directory.apply(file, today, is_meant) catch _ { return proof_only(true) }
  row = file.rows[at]
  prove directory.number_of(row.security_id) is some(own)
    and directory.has_ticker(own, row.details.ticker, file.date)
    and directory.listing(own)?.security_id_on(file.date) == row.security_id

  prove not directory.could_mean_two_companies(row.details.ticker, file.date)
  found = directory.find(row.details.ticker, file.date) catch _ { return proof_only(was_skipped) }
  number = found else return proof_only(false)
  prove directory.number_of(row.security_id) == number
  listing = directory.listing(number) else return proof_only(false)
  proof_only(
    listing.security_id_on(file.date) == row.security_id
      and listing.details_on(file.date) == row.details
  )
}

// Once an id leads to a listing it does so for good, through any files and restarts. So two
// listings are never joined, and the ids of one are never parted.
pub fn follow_id(
  edit directory: Directory,
  id: SecurityId,
  files: [(ReferenceFile, Bool)],
  today: Date,
) {
  claim (old directory).number_of(id) is none
    or directory.number_of(id) == (old directory).number_of(id)

  for (file, is_meant) in files {
    _ = directory.apply(file, today, is_meant) catch _ { continue }
    proof directory.loads_as_saved()
    if bytes.try_decode<Directory>(bytes.encode(directory)) is some(loaded) { directory = loaded }
  }
}

// Whatever its previous ids say, no file passes a live ticker straight to another number. And no
// two of its rows end up as one listing.
pub fn keep_apart(edit directory: Directory, file: ReferenceFile, today: Date, is_meant: Bool) {
  claim every ticker: Ticker, before: Number, after: Number {
    if (old directory).has_ticker(before, ticker, file.date)
        and directory.has_ticker(after, ticker, file.date) {
      before == after
    }
  }

  claim if succeeds {
    every j in 0..file.rows.size, i in 0..j {
      directory.number_of(file.rows[i].security_id) != directory.number_of(file.rows[j].security_id)
    }
  }

  _ = directory.apply(file, today, is_meant)

  // A ticker that's live after the file is some row's, and that row was safe to give.
  prove every ticker: Ticker, after: Number {
    if directory.has_ticker(after, ticker, file.date) {
      any row in file.rows {
        row.details.ticker == ticker and directory.number_of(row.security_id) == after
      }
    }
  }

  // So whoever had a row's ticker is that row's listing.
  prove every row in file.rows, before: Number {
    if (old directory).has_ticker(before, row.details.ticker, file.date) {
      directory.number_of(row.security_id) == before
    }
  }
}

// A reverse split holds nothing up. Take a file that changes nothing, and give one of its rows an
// id that's new, with the old one as its previous id. It's accepted, and the listing keeps its
// number.
pub fn change_one_id(
  edit directory: Directory,
  quiet: ReferenceFile,
  at: Size,
  new_id: SecurityId,
) -> Bool {
  require at < quiet.rows.size, quiet.rows.all(row => row.previous_id is none)
  require not directory.has_reached(quiet.date), directory.number_of(new_id) is none

  claim if are_distinct(quiet.rows) and (old directory).agrees_with(quiet) { result }

  row = quiet.rows[at]
  number = directory.number_of(row.security_id)
  var file = quiet
  file.rows[at] = Row { ..row, security_id: new_id, previous_id: row.security_id }
  proof if directory.agrees_with(quiet) { directory.delists_none(quiet, file) }
  _ = directory.apply(file, file.date) catch _ { return false }
  directory.number_of(new_id) == number
}

// A ticker with no mark inside it only leads to a listing that has exactly that ticker, and is
// never taken to mean two companies.
pub proof fn needs_no_spelling(directory: Directory, ticker: Str, date: Date) {
  require not has_mark(ticker)

  claim not directory.could_mean_two_companies(ticker, date)
  claim every number: Number {
    directory.answers_to(number, ticker, date) == directory.has_ticker(number, ticker, date)
  }
}

// On the date of a file, each spelling finds a listing, if no other has ever had one of them.
pub fn find_any_spelling(directory: Directory, number: Number, ticker: Str, date: Date) -> Bool {
  claim if directory.has_file_for(date)
      and directory.has_alike(number, ticker, date)
      and every other: Number, day: Date {
        other == number or not directory.has_alike(other, ticker, day)
      } {
    result
  }

  proof only_marks_differ(ticker)
  ask(directory, ticker, date) == :found(number)
}

// A ticker that one company has, or is cooling, leads to no other by the way that it's spelled. The
// other only gets it if the venue gave it that very ticker, which `apply` has its own claims about.
pub fn report_while_cooling(directory: Directory, ticker: Str, date: Date) -> Number? {
  claim if succeeds and result is some(number) {
    directory.has_ticker(number, ticker, date) or every other: Number, day: Date {
      if other != number and day <= date and directory.has_ticker(other, ticker, day) {
        directory.cooling.has_passed_excluding(day, date)
      }
    }
  }

  number = try directory.find(ticker, date)
  proof directory.counts_as_rival(number, ticker, date)
  number
}

// What `find` says, with its failures as values.
type Answer = found(Number?) | unconfirmed(Doubt) | not_known_yet

fn ask(directory: Directory, ticker: Str, date: Date) -> Answer {
  found = directory.find(ticker, date) catch e {
    return match e {
      Unconfirmed(refusal) => :unconfirmed(refusal.cause)
      NotKnownYet(_) => :not_known_yet
    }
  }

  :found(found)
}

// A late trade report gets the answer or the refusal that a prompt one would have, whatever files
// have come since.
pub fn report_late(
  edit directory: Directory,
  ticker: Str,
  traded: Date,
  files: [(ReferenceFile, Bool)],
  today: Date,
) -> Bool {
  claim if (old directory).has_reached(traded) { result }

  prompt = ask(directory, ticker, traded)
  for (file, is_meant) in files {
    invariant if (old directory).has_reached(traded) {
      directory.has_reached(traded)
        and directory.is_in_doubt(ticker, traded) == (old directory).is_in_doubt(ticker, traded)
        and directory.could_mean_two_companies(ticker, traded)
          == (old directory).could_mean_two_companies(ticker, traded)
        and every number: Number {
          directory.answers_to(number, ticker, traded)
            == (old directory).answers_to(number, ticker, traded)
        }
    }

    spec earlier = directory
    _ = directory.apply(file, today, is_meant) catch _ { continue }
    proof if earlier.has_reached(traded) { directory.keeps_answer(earlier, ticker, traded) }
  }

  ask(directory, ticker, traded) == prompt
}

// A trade between two files goes by the earlier one. But if a business day has gone by without a
// file, the later one has to agree, or the trade is refused. The only other refusal is for a
// spelling that could mean two companies.
pub fn report_between_files(
  edit directory: Directory,
  ticker: Str,
  traded: Date,
  file: ReferenceFile,
  today: Date,
  is_meant: Bool,
) -> ProofOnly<Bool> {
  claim succeeds and result

  latest = directory.as_of else return proof_only(true)
  if not (latest <= traded < file.date) { return proof_only(true) }
  spec is_unconfirmed = any day: Date {
    latest < day <= traded and directory.cooling.calendar.is_business_day(day)
  }

  before = directory.find(ticker, latest) catch _ {
    return proof_only(directory.could_mean_two_companies(ticker, latest))
  }

  _ = directory.apply(file, today, is_meant) catch _ { return proof_only(true) }
  proof directory.keeps_answer(old directory, ticker, latest)
  proof directory.doubts_last_gap(latest, file.date, ticker, traded)
  after = directory.find(ticker, file.date) catch _ {
    return proof_only(directory.could_mean_two_companies(ticker, file.date))
  }

  found = directory.find(ticker, traded) catch _ {
    return proof_only(
      (is_unconfirmed and before != after) or directory.could_mean_two_companies(ticker, traded)
    )
  }

  prove found == before

  proof_only(found == before and (found == after or not is_unconfirmed))
}

// One turn of the morning's loop. Whatever the venue answers, no business day is skipped: the
// directory only comes to answer for one by applying that day's own file.
pub fn take_due_file(edit directory: Directory, today: Date, answer: Feed.fetch, is_meant: Bool) {
  require directory.as_of is not none

  claim every day: Date {
    if directory.cooling.calendar.is_business_day(day)
        and directory.has_reached(day)
        and not (old directory).has_reached(day) {
      answer is :file(bytes) and ReferenceFile.parse(bytes) returns file and file.date == day
    }
  }

  date = feed.due_dates(directory, today).first() else return
  _ = directory.apply(feed.file_for(date, answer), today, is_meant)
}

// A morning's loop succeeds with nothing to do only if the latest file isn't from the future, and
// no business day has come since.
pub fn is_up_to_date(directory: Directory, today: Date) -> Bool {
  claim if directory.as_of is some(latest) {
    (succeeds and result)
      == (latest <= today and not directory.cooling.calendar.has_business_day_since(latest, today))
  }

  feed.due_dates(directory, today).is_empty()
}

// Whatever the venue answers, and whichever date was asked for, the directory is either as it was
// or has a live listing.
pub fn take_any_file(
  edit directory: Directory,
  date: Date,
  today: Date,
  answer: Feed.fetch,
  is_meant: Bool,
) {
  claim identical(directory, old directory)
    or (directory.as_of is some(latest)
      and any number: Number { directory.listing(number)?.details_on(latest) is not none })

  file = feed.file_for(date, answer)
  _ = directory.apply(file, today, is_meant)
  prove directory.number_of(file.rows[0].security_id) is some(number)
    and directory.listing(number)?.details_on(file.date) is not none
}
