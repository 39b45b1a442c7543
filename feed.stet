// Gets each morning's reference file from the venue.
//
//     for date in feed.due_dates(directory, today) {
//       file = feed.file_for(date, Feed.fetch("reference.venue.example", date))
//       for change in directory.apply(file, today) { … }
//     }
//
// The program calls `Feed.fetch` itself. A package that picked the host would have to be trusted.

pub module

import net { Host }
import time { Date }
import ./symbols { Directory, ReferenceFile, Rejected }

pub port Feed {
  // Downloads the file that the venue published for a date.
  fetch(venue: Host, date: Date) dials venue within 5m
    -> file(List<u8>) | not_published | unreachable
}

// The failure for a file that's still to come, and is worth asking for again.
pub data NotArrived { date: Date, cause: Cause }

pub type Cause =
  | not_published
  | earlier_file  // The venue sent an old file again.
  | later_file    // The venue sent a file out of turn, or one with a mistyped date.
  | unreachable
  | timed_out
  | canceled
  | broken  // The call broke off.

NotArrived is Shown {
  fn text(self) -> Text { "the file for {@date} hasn't arrived: {describe(@cause)}" }
}

table describe(cause: Cause) -> Str {
  :not_published => "the venue hasn't published it"
  :earlier_file  => "the venue sent an earlier one"
  :later_file    => "the venue sent a later one"
  :unreachable   => "the venue can't be reached"
  :timed_out     => "the venue took too long"
  :canceled      => "the download was canceled"
  :broken        => "the download broke off"
}

// The failure for a directory that has reached a date after today, so one of the two is wrong.
pub data AheadOfToday { as_of: Date, today: Date }

AheadOfToday is Shown {
  fn text(self) -> Text { "the directory has reached {@as_of}, but today is {@today}" }
}

// Returns the business days up to today whose files haven't been applied, oldest first. A new
// directory starts with today's.
pub fn due_dates(directory: Directory, today: Date) -> List<Date> fails AheadOfToday {
  claim fails == (directory.as_of is some(latest) and latest > today)
  claim if fails AheadOfToday(ahead) { ahead.as_of == directory.as_of and ahead.today == today }
  claim if succeeds {
    every date: Date {
      result.has(date)
        == (date <= today
          and directory.cooling.calendar.is_business_day(date)
          and if directory.as_of is some(latest) { date > latest } else { date == today })
    }
  }

  // A file that came out of turn would skip the ones before it for good.
  claim if succeeds {
    every j in 0..result.size, i in 0..j { result[i] < result[j] }
  }

  first = directory.as_of else today
  if first > today { fail AheadOfToday { as_of: first, today } }
  first.through(today).filter(
    date => not directory.has_reached(date) and directory.cooling.calendar.is_business_day(date)
  )
}

// Reads what the feed answered when it was asked for a date. Only that date's file will do, since
// an old one says nothing new, and applying a later one would skip the date for good. An empty
// one is taken for a failed export, since applying it would shut out the real one.
pub fn file_for(date: Date, answer: Feed.fetch) -> ReferenceFile fails NotArrived | Rejected {
  claim if succeeds { answer is :file(_) and result.date == date }
  claim if succeeds and answer is :file(bytes) { result == ReferenceFile.parse(bytes) }
  claim if answer is :file(bytes)
      and ReferenceFile.parse(bytes) returns file
      and file.date == date {
    if file.rows.is_empty() {
      fails Rejected(rejected) and rejected.reasons == [:lists_nothing]
    } else {
      succeeds
    }
  }

  cause: Cause = match answer {
    :file(bytes) => {
      file = ReferenceFile.parse(bytes)
      if file.date == date {
        if file.rows.is_empty() { fail Rejected { reasons: [:lists_nothing] } }
        return file
      }

      if file.date < date { :earlier_file } else { :later_file }
    }
    :not_published => :not_published
    :unreachable => :unreachable
    :timed_out => :timed_out
    :canceled => :canceled
    :malformed | :cut_short(_) => :broken
  }

  fail NotArrived { date, cause }
}
