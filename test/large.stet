// Takes 100,000 listings through 20 business days, and then saves and loads them. Each day, one in
// a hundred moves to a new ticker, and as many are renamed. Then a year is skipped.

import bytes
import time { Date }
import ../feed
import ../symbols { Cooling, Directory, ReferenceFile, Row }

const listings = 100_000

fn file_text(date: Date, day: Int) -> Text {
  rows = List.filled_by(listings, n => {
    ticker = if n % 100 < day { "N{n}" } else { "T{n}" }
    name = if 99 - n % 100 < day { "Company {n}, Inc." } else { "Company {n}" }
    Row("US{n}", ticker, "XNYS", name)
  })

  ReferenceFile { date, rows }.to_csv()
}

fn main() {
  first = Date { year: 2027, month: 3, day: 1 }
  last = Date { ..first, day: 26 }
  var directory = Directory(Cooling { business_days: 5 })
  if directory.apply(ReferenceFile.parse(file_text(first, 0)), first).size != listings {
    panic("every row of the first file is a new listing")
  }

  for at, date in feed.due_dates(directory, last) {
    file = ReferenceFile.parse(file_text(date, at + 1))
    if directory.apply(file, date).size != listings / 50 { panic("the wrong changes on {date}") }
    if not directory.apply(file, date).is_empty() { panic("a repeat changed something on {date}") }
  }

  loaded = bytes.try_decode<Directory>(bytes.encode(directory)) else panic("it was just saved")
  for n in 0..listings {
    number = directory.number_of("US{n}") else panic("US{n} is listed")
    ticker = if n % 100 < 19 { "N{n}" } else { "T{n}" }
    if loaded.find("T{n}", first) != number or loaded.find(ticker, last) != number {
      panic("US{n} has lost its number")
    }
  }

  // Only the tickers that changed during the gap are refused.
  later = Date { ..first, year: 2028 }
  skipped = Date { ..first, month: 12 }
  _ = directory.apply(ReferenceFile.parse(file_text(later, 20)), later)
  for n in 0..listings {
    is_refused = {
      _ = directory.find("T{n}", skipped)
      false
    } catch _ {
      true
    }

    if is_refused != (n % 100 == 19) { panic("the wrong answer for T{n} on {skipped}") }
  }
}
