// Finds 100,000 share classes by other spellings, and as many whose tickers are all alike.

import bytes
import time { Date }
import ../symbols { Cooling, Directory, ReferenceFile, Row }

const listings = 100_000

fn main() {
  date = Date { year: 2027, month: 3, day: 1 }
  find_share_classes(date)
  find_look_alikes(date)
}

fn listing_all(tickers: [Text], date: Date) -> Directory {
  rows = List.filled_by(tickers.size, n => Row("US{n}", tickers[n], "XNYS", "Company {n}"))
  var directory = Directory(Cooling { business_days: 5 })
  _ = directory.apply(ReferenceFile { date, rows }, date) catch e { panic("{e}") }
  bytes.try_decode<Directory>(bytes.encode(directory)) else panic("it was just saved")
}

fn find_share_classes(date: Date) {
  directory = listing_all(List.filled_by(listings, n => "T{n}.PR.B"), date)
  for n in 0..listings {
    number = directory.number_of("US{n}") else panic("US{n} is listed")
    if directory.find("T{n} PR/B", date) != number { panic("T{n} PR/B isn't found") }
  }
}

// Every listing has a spelling of one ticker, whose nine marks are the digits of n in base four.
fn find_look_alikes(date: Date) {
  marks: List<Str> = [".", " ", "/", "-"]
  tickers = List.filled_by(2 * listings, n => {
    "A{List.filled_by(9, digit => marks[(n >> (2 * digit)) & 3]).join("A")}A"
  })

  directory = listing_all(tickers[..listings], date)
  for n, ticker in tickers {
    found = directory.find(ticker, date) catch _ {
      if n < listings { panic("{ticker} is refused, though it's live") }
      continue
    }

    if n >= listings or found != directory.number_of("US{n}") { panic("a guess for {ticker}") }
  }
}
