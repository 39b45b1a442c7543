import bytes
import io
import net { Host }
import time { Date }
import ../symbols { Calendar, Cooling, Directory }
import ../feed { Feed }

const save_path: Path = "directory.bin"
const good_friday = Date { year: 2027, month: 3, day: 26 }

type Problem = damaged_save | needs_todays_date

fn load() -> Directory {
  if not io.exists(save_path) {
    calendar = Calendar { holidays: Set.of([good_friday]) }
    return Directory(Cooling { business_days: 3, calendar })
  }

  bytes.try_decode<Directory>(io.read(save_path)) else fail Problem.damaged_save
}

// Fails at the first file that's late or rejected. It's safe to call again.
fn catch_up(today: Date) {
  var directory = load()
  for date in feed.due_dates(directory, today) {
    file = feed.file_for(date, Feed.fetch("reference.venue.example", date))
    changes = directory.apply(file, today)

    // A new number is only permanent once it's saved, so nobody may see it before.
    io.save(save_path, bytes.encode(directory))
    for change in changes { Console.print("#{change.number.number()} {change.event}") }
  }
}

fn book_trade(directory: Directory, ticker: Str, traded: Date) {
  match directory.find(ticker, traded) {
    some(number) => Console.print("A trade in {ticker} on {traded} goes to #{number.number()}")
    none => Console.print("Nobody had {ticker} on {traded}")
  }
}

// Your own provider would download the file from the venue.
type SampleFeed {}

SampleFeed is Feed {
  fn fetch(self, _venue: Host, date: Date) -> Feed.fetch {
    row = if date.day == 1 { "US1,ACME,XNYS,Acme" } else { "US1,ZEN,XNYS,Zenith" }
    :file("date,{date}\nsecurity_id,ticker,venue,name\n{row}\nend,1\n".into_bytes())
  }
}

fn main() {
  [argument] = Env.args() else fail Problem.needs_todays_date
  today = Date.parse("{argument}") else fail Problem.needs_todays_date
  with Feed = SampleFeed {} { catch_up(today) }
  book_trade(load(), "ACME", Date { year: 2027, month: 3, day: 1 })
}
