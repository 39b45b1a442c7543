// A back office that follows a venue for a week, in which Friday is a holiday. It saves nothing,
// so start a real one from example/main.stet, which saves each number before it prints it.

import net { Host }
import time { Date }
import ../feed { Feed }
import ../symbols { Calendar, Cooling, Directory }

const files = embed "files/"

// A real provider would download the file from `venue`.
type SampleFeed {}

SampleFeed is Feed {
  fn fetch(self, _venue: Host, date: Date) -> Feed.fetch {
    (_, contents) =
      files.first_where(((name, _)) => name == "{date}.csv") else return :not_published
    :file(copy contents)
  }
}

// Applies each file that's due, and fails at the first one that's late or rejected. The earlier
// ones stay applied, so it's safe to call this again later.
fn catch_up(edit directory: Directory, today: Date) {
  for date in feed.due_dates(directory, today) {
    file = feed.file_for(date, Feed.fetch("reference.venue.example", date))
    for change in directory.apply(file, today) {
      Console.print("{date} #{change.number.number()} {change.event}")
    }
  }
}

fn book_trade(directory: Directory, ticker: Str, traded: Date) {
  match directory.find(ticker, traded) {
    some(number) => Console.print("A trade in {ticker} on {traded} goes to #{number.number()}")
    none => Console.print("Nobody had {ticker} on {traded}")
  }
}

fn march(day: time.Day) -> Date { Date { year: 2027, month: 3, day } }

fn main() {
  calendar = Calendar { holidays: Set.of([march(26)]) }
  var directory = Directory(Cooling { business_days: 2, calendar })
  with Feed = SampleFeed {} {
    for today in march(24).through(march(31)) {
      catch_up(edit directory, today) catch e { Console.print("{today} not applied: {e}") }
    }
  }

  for day in [24, 29, 30] { book_trade(directory, "ACME", march(day)) }
}
