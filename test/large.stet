// Takes 100,000 listings through 20 business days, and then saves and loads them. Each day, one in
// a hundred moves to a new ticker, and as many are renamed. Then a year is skipped, and
// every id changes at once. Last, all but one are delisted.

import bytes
import time { Date }
import ../feed
import ../symbols { Cooling, Directory, ReferenceFile, Row }

const listings = 100_000

fn file_text(date: Date, day: Int) -> Text {
  rows = List.filled_by(listings, n => {
    ticker = if n % 100 < day { "N{n}" } else { "T{n}" }
    name = if 99 - n % 100 < day { "Company {n}, Inc." } else { "Company {n}" }
    Row("US{n}", ticker, "XNYS", name)
  })

  ReferenceFile { date, rows }.to_csv()
}

fn main() {
  first = Date { year: 2027, month: 3, day: 1 }
  last = Date { ..first, day: 26 }
  var directory = Directory(Cooling { business_days: 5 })
  if directory.apply(ReferenceFile.parse(file_text(first, 0)), first).size != listings {
    panic("every row of the first file is a new listing")
  }

  for at, date in feed.due_dates(directory, last) {
    file = ReferenceFile.parse(file_text(date, at + 1))
    if directory.apply(file, date).size != listings / 50 { panic("the wrong changes on {date}") }
    if not directory.apply(file, date).is_empty() { panic("a repeat changed something on {date}") }
  }

  loaded = bytes.try_decode<Directory>(bytes.encode(directory)) else panic("it was just saved")
  for n in 0..listings {
    number = directory.number_of("US{n}") else panic("US{n} is listed")
    ticker = if n % 100 < 19 { "N{n}" } else { "T{n}" }
    if loaded.find("T{n}", first) != number or loaded.find(ticker, last) != number {
      panic("US{n} has lost its number")
    }
  }

  // Only the tickers that changed during the gap are refused.
  later = Date { ..first, year: 2028 }
  skipped = Date { ..first, month: 12 }
  _ = directory.apply(ReferenceFile.parse(file_text(later, 20)), later)
  for n in 0..listings {
    is_refused = {
      _ = directory.find("T{n}", skipped)
      false
    } catch _ {
      true
    }

    if is_refused != (n % 100 == 19) { panic("the wrong answer for T{n} on {skipped}") }
  }

  change_every_id(edit directory, ReferenceFile.parse(file_text(later, 20)))
  delist_all_but_one(edit directory, Date { ..later, day: 3 })
}

fn change_every_id(edit directory: Directory, latest: ReferenceFile) {
  var file = ReferenceFile { ..latest, date: Date { ..latest.date, day: 2 } }
  for n, edit row in file.rows {
    row.security_id = "XS{n}"
    row.previous_id = "US0"
  }

  // Each row but the first is a second row for US0, and wants another listing's ticker. The last
  // reason is that all of those listings would be delisted.
  reasons = {
    _ = directory.apply(file, file.date)
    0
  } catch e {
    e.reasons.size
  }

  if reasons != 2 * (listings - 1) + 1 {
    panic("{reasons} reasons for rows that are all one listing")
  }

  for n, edit row in file.rows { row.previous_id = "US{n}" }
  changes = directory.apply(ReferenceFile.parse(file.to_csv()), file.date)
  if changes.size != listings { panic("each listing has a new id, and no other change") }

  loaded = bytes.try_decode<Directory>(bytes.encode(directory)) else panic("it was just saved")
  for n in 0..listings {
    number = loaded.number_of("US{n}") else panic("US{n} has lost its number")
    if loaded.number_of("XS{n}") != number { panic("XS{n} isn't the listing that US{n} was") }
  }
}

fn delist_all_but_one(edit directory: Directory, date: Date) {
  file = ReferenceFile { date, rows: [Row("XS0", "N0", "XNYS", "Company 0")] }
  _ = directory.apply(file, date) catch e {
    if e.reasons != [:mass_delisting(listings - 1, listings)] { panic("{e}") }
  }

  changes = directory.apply(file, date, delistings_are_meant: true)
  if changes.size != listings - 1 { panic("it should only be accepted once it's meant") }
}
