# symbols
This Stet package keeps a back office's directory of listed securities up to date from a venue's daily reference file, and tells you which listing a trade is in. It finds each day's new listings, renames, ticker changes, id changes and delistings. You can rely on these rules:

1. On any date, a ticker belongs to at most one listing.
2. A freed ticker goes to no other company until a cooling period of business days has passed.
3. A listing keeps its internal number and its history for good.
4. A late trade report gets the listing that had the ticker on the day of the trade, or a refusal.
5. A file is applied whole, or rejected with its reasons. A rejected or repeated file changes nothing.

"What's proved" and "Limits" below say where each one stops.

## Start here
Create a program, and add the package to it. The package needs no grants.

    stet new office tool empty
    cd office
    stet add PATH/TO/THIS/FOLDER backoffice/symbols

Put this in src/main.stet. It's a morning's job, which applies each file that's due, saves the directory and then looks up a trade.

```stet
import bytes
import io
import net { Host }
import time { Date }
import backoffice/symbols { Calendar, Cooling, Directory }
import backoffice/symbols/feed { Feed }

const save_path: Path = "directory.bin"
const good_friday = Date { year: 2027, month: 3, day: 26 }

type Problem = damaged_save | needs_todays_date

fn load() -> Directory {
  if not io.exists(save_path) {
    calendar = Calendar { holidays: Set.of([good_friday]) }
    return Directory(Cooling { business_days: 3, calendar })
  }

  bytes.try_decode<Directory>(io.read(save_path)) else fail Problem.damaged_save
}

// Fails at the first file that's late or rejected. It's safe to call again.
fn catch_up(today: Date) {
  var directory = load()
  for date in feed.due_dates(directory, today) {
    file = feed.file_for(date, Feed.fetch("reference.venue.example", date))
    changes = directory.apply(file, today)

    // A new number is only permanent once it's saved, so nobody may see it before.
    io.save(save_path, bytes.encode(directory))
    for change in changes { Console.print("#{change.number.number()} {change.event}") }
  }
}

fn book_trade(directory: Directory, ticker: Str, traded: Date) {
  match directory.find(ticker, traded) {
    some(number) => Console.print("A trade in {ticker} on {traded} goes to #{number.number()}")
    none => Console.print("Nobody had {ticker} on {traded}")
  }
}

// Your own provider would download the file from the venue.
type SampleFeed {}

SampleFeed is Feed {
  fn fetch(self, _venue: Host, date: Date) -> Feed.fetch {
    row = if date.day == 1 { "US1,ACME,XNYS,Acme" } else { "US1,ZEN,XNYS,Zenith" }
    :file("date,{date}\nsecurity_id,ticker,venue,name\n{row}\nend,1\n".into_bytes())
  }
}

fn main() {
  [argument] = Env.args() else fail Problem.needs_todays_date
  today = Date.parse("{argument}") else fail Problem.needs_todays_date
  with Feed = SampleFeed {} { catch_up(today) }
  book_trade(load(), "ACME", Date { year: 2027, month: 3, day: 1 })
}
```
Run `stet needs --fix` to let it write directory.bin, and then run it on two mornings. Monday's trade still finds its listing after the ticker has changed.

```text
$ stet run -- 2027-03-01
#0 listed as ACME (Acme)
A trade in ACME on 2027-03-01 goes to #0
$ stet run -- 2027-03-02
#0 renamed from Acme to Zenith
#0 changed its ticker from ACME to ZEN
A trade in ACME on 2027-03-01 goes to #0
```

**Save before you hand out a number.** New listings are numbered in the order of the file's rows. Suppose that a file adds US2 and then US3, which get 1 and 2, and your program stops before it saves. If the venue then sends those rows in the other order, US3 gets 1, and a trade that you booked to 1 is in the wrong company. Once the directory is saved, that second file changes nothing.

**Stop at the first failure,** as `catch_up` does, since going on to the next date skips the one that failed for good.

That program is example/main.stet. To see a whole week with a holiday, a reused ticker and a rejected file, run `stet run demo/main.stet` in this folder.

## The calls
| Call | What it does |
|-|-|
| `directory.apply(file, today)` | Applies a file and returns its changes, or fails with `Rejected { reasons }`. A repeat returns no changes. |
| `directory.apply(file, today, delistings_are_meant: true)` | Does the same for a file that's meant to delist many listings. |
| `feed.due_dates(directory, today)` | Returns the business days whose files are due, oldest first. For a new directory, only today can be due. It fails with `AheadOfToday { as_of, today }` if the directory has reached a date after today. |
| `feed.file_for(date, answer)` | Reads what your provider of `Feed` fetched, for which it has five minutes. It fails with `NotArrived` if that date's file hasn't come, and with `Rejected` if the file is malformed or empty. |
| `directory.find(ticker, date)` | Returns the number of the listing that had the ticker on that date, however its share class is spelled, or none if nobody had it. It fails with `NotKnownYet` for a date after `directory.as_of`, and with `Unconfirmed` if it's in doubt. That failure's `cause` is `two_companies` if the spelling could mean two on that date, even a skipped one, and otherwise `no_file`. |
| `directory.listing(number)` | Returns a listing, live or delisted, with its latest `security_id`, its `history` and `details_on(date)`. |
| `listing.security_id_on(date)` | Returns the id that a trade of that date settles under, or none if it wasn't listed. |
| `directory.number_of(security_id)`, `all_numbers()` | Return the number of the listing that has ever had an id, or every number. |
| `number.number()`, `Number.from_number(n)` | Turn a number into a u64 to store with a trade, and back. |
| `directory.set_cooling(cooling)` | Changes the period, or adds holidays. If the calendar leaves out a holiday that the directory has, it changes nothing, and fails with `MissingHolidays { dates }`, oldest first. |
| `directory.remove_holiday(date)` | Takes away one holiday, which can end a cooling sooner. Any other date changes nothing. |
| `ReferenceFile.parse(bytes)`, `file.to_csv()` | Read and write a file that doesn't come through the feed. |
| `bytes.encode(directory)`, `bytes.try_decode<Directory>(saved)` | Save and load a directory. Older versions' saves load, but those versions may refuse a new one, and always do once an id has changed. |

Keep the holidays up to date, since one that's missing shortens the cooling. To add some, or to change the period, start from what the directory has.

```stet
var cooling = directory.cooling
cooling.calendar.holidays.extend(next_years_holidays)
directory.set_cooling(cooling)
```

## The reference file
    date,2027-03-01
    security_id,ticker,venue,name
    US1,ACME,XNYS,"Acme, Inc."
    US2,BOLT,XNAS,Bolt
    end,2

It's CSV in UTF-8, and lists every security that's live on its date, so one that's left out is delisted. The `security_id`, such as an ISIN, says which listing a row is. The last line counts the rows, so that a broken download can't pass for a mass delisting. A file can be corrected in a spreadsheet: empty cells at the end of the first and last lines are ignored, and a line of only empty cells is blank, and isn't counted. If your venue has another format, build a `ReferenceFile` from it.

A ticker is freed on the date of the first file without it, and that day counts toward its cooling. With a period of three days and no holidays, one that's freed on Thursday can be used again on Tuesday.

To get past a rejected file, correct its `rows` and apply it again.

`apply` takes a new day's file for a partial export if it would delist more than ten listings, and also more than a tenth of those that are live before it. New rows don't offset that. It's rejected with the reason `mass_delisting`, and its date is still due. If the delistings are real, apply it with `delistings_are_meant: true`, which lifts that reason alone, for that file alone.

`file_for` takes a file with no rows for a failed export, and rejects it with the reason `lists_nothing`. If you do mean to delist everything, parse that file yourself and apply it, saying that it's meant if more than ten listings are live.

NOTES.md has the finer rules.

## Which spellings are found
`find` treats a dot, a space, a slash and a hyphen inside a ticker as the same mark. A ticker may have several, and each may be written in any of the four ways. That goes for every date, and for a directory that's loaded from an old save.

| The venue has | Found | Not found |
|-|-|-|
| `BRK.B` | `BRK.B`, `BRK B`, `BRK/B`, `BRK-B` | `BRKB`, `brk.b`, `BRK..B`, `BRK_B` |
| `AB.PR.C` | `AB PR/C`, `AB-PR-C` and so on | `AB.PRC` |
| `ZED-` | `ZED-` | `ZED.`, or `ZED` and a space |

Nothing else is forgiven. Case matters, a mark can't be left out, and two marks aren't one. The first and last characters have to match exactly, so trim a ticker that's padded with spaces.

Only `find` does this. `has_ticker`, conflicts and cooling are exact, and changes, reasons and histories keep the venue's spelling. A refusal names the ticker as you wrote it.

So the venue can give `BRK.B` to one company and `BRK-B` to another. Each of those finds its own listing, and `BRK/B` fails with `Unconfirmed`, which reads "BRK/B could mean two companies on 2027-03-01". If `BRK.B` is then freed, only `BRK-B` finds the other company until `BRK.B` has cooled, and the other three spellings fail with `Unconfirmed`. For the dates after that, all four find it. An exact spelling always wins, so if you write `BRK-B` for `BRK.B`, and the venue gives `BRK-B` to another company, you get that one.

## When a security id changes
A reverse split gives a company a new ISIN. A file says that it's the same company in a `previous_id` column, whose other cells are empty.

    date,2027-03-02
    security_id,ticker,venue,name,previous_id
    US9,ACME,XNYS,"Acme, Inc.",US1
    US2,BOLT,XNAS,Bolt,
    end,2

The listing keeps its number, its history and its ticker, and both ids lead to it from then on. `apply` reports `id_changed("US1", "US9")`. Later files may repeat the cell, leave it empty, or call off the split by going back to US1.

A heading that differs from `previous_id` only in case, spaces, hyphens or underscores, such as `Previous_ID`, makes the file malformed, and the reason names it.

If the venue leaves the previous id out, the row reads as another company taking a live ticker, and the file is rejected with `ticker_taken`. Once you know that it's the same company, put the id in and apply the file again. Only that one file needs it.

```stet
var file = feed.file_for(date, Feed.fetch("reference.venue.example", date))
for edit row in file.rows {
  if row.security_id == "US9" { row.previous_id = "US1" }
}

changes = directory.apply(file, today)
```
A row that you build can have one too: `Row("US9", "ACME", "XNYS", "Acme", previous_id: "US1")`.

A file is rejected with `joins_listings` if a row's two ids belong to different listings. It's rejected with `duplicate_listing` if two rows with different security ids are the same listing, or one's previous id is the other's security id.

## Days that have no file
A day whose file never comes holds up the later ones. If the venue was closed, add the day to the holidays. Otherwise you can skip it by fetching and applying the next day's file yourself.

A date is *unconfirmed* if a business day comes after the last file applied on or before it, and no later than the date itself. So a skipped Friday is unconfirmed, and so is its weekend. That goes by the calendar as it is when you call `find`.

For such a date, `find` looks at the files on either side. If both give the ticker to the same listing, however each spells it, or both to nobody, that's the answer. Otherwise it fails with `Unconfirmed`, and waiting won't help. It always fails that way for a date before the first file.

**A change that's made and undone within one gap can't be seen.** If a company took a ticker and gave it up between two files, `find` says that nobody had it. If the first holder then took it back, `find` gives that one for the whole gap.

Only `find` refuses. `history`, `details_on`, `security_id_on` and `has_ticker` go by the last file on or before the date.

## Limits
**The directory takes the venue's word.**
- A delisted security id that comes back is the same listing. If the venue reuses an id for another company, that company gets the old one's number, and can take its ticker while it's still cooling.
- A wrong previous id gives another company the listing's number, its history and its ticker, with no cooling. That can't be undone: the listing can go back to its old id, but the other one leads to it for good.
- Two listings can't be joined afterwards. If a company changes both its id and its ticker, and the file has no previous id, that's accepted as a delisting and a new listing. There's no warning for a column with another heading, such as `previous_isin`, or for a previous id that the directory never saw, and neither links anything.
- A partial export still passes if it loses no more than ten listings, or no more than a tenth of them, and it can't be corrected for its day. Those listings come back with their numbers in the next day's file, but that day's trades in them find nobody, for good.
- If the venue reuses a ticker too soon, the whole file is rejected, and so is each later one that does the same. There is no override. If the old holder leaves in that same file, its ticker doesn't start to cool until you apply the file without the newcomer's row.
- Names are printed as they are, even with line breaks, so one change can look like two. Escape them if another program reads your output by lines.
- Venues that publish separately, or that share tickers, need a directory each, and their numbers overlap.

**It only knows the days whose files it applied.**
- It knows nothing of the tickers that were freed before its first file.
- Marking a skipped trading day as a holiday turns a refusal into a guess, since `find` then answers from the earlier file alone. So does a save from before the dates of files were kept, which counts as having had every day's file.
- A file that comes after its day was skipped confirms nothing. Whether it's accepted or rejected, `find` answers and refuses for that day as it did before.
- `apply` takes your word for `today`. If a wrong one lets in a file from the future, the real files until then can't change anything, and `due_dates` fails. Only going back to an earlier save undoes that.

**A period of decades is slow,** since its days are counted one by one. That's paid for each row that asks for a ticker which another listing has freed, and each lookup of a spelling that two companies' tickers have resembled. With 25,000 days, a file of 100,000 such rows takes over a minute, against a second with 250 days.

**A save has no checksum,** so a damaged one may load as a different directory. The program that stores it has to guard it.

**An upgrade can stop your build.** If your program saves a directory and has run `stet accept`, upgrading from a version with an older form of save fails with `old-bytes`. The old saves do still load, so answer with `Directory:same`, and never with `Directory:lost`. If it asks whether `Entry` is the same thing as `SavedDetails`, or `Name` as `RecordedName`, it is. Put all the answers in one command, spelled as the errors spell them, and commit saved/. That can take several minutes. The oldest versions need all three:

    stet accept src/main.stet \
      from_deps/backoffice_symbols/directory.Directory:same \
      from_deps/backoffice_symbols/listing.Entry=from_deps/backoffice_symbols/directory.SavedDetails \
      from_deps/backoffice_symbols/listing.Name=from_deps/backoffice_symbols/listing.RecordedName

## Testing your program against a bad feed
A test that says `with feed` gets a fake venue. Each fetch meets the next fault that you list, and then the file arrives. The faults are `late`, `slow`, `down`, `twice`, `truncated`, `lost_row`, `garbled` and `error_page`, and `Feed.publish_bytes` serves anything else. This src/main.tests tries the program above against each fault.

```stet
import system { FakeDisk }
import backoffice/symbols { ReferenceFile, Row }

with Fs, Disk, FileInfo, FileControl = FakeDisk.new()

test "a bad delivery is put right on the next try" with feed {
  monday = Date { year: 2027, month: 3, day: 1 }
  tuesday = Date { ..monday, day: 2 }
  Feed.publish(ReferenceFile { date: monday, rows: [Row("US1", "ACME", "XNYS", "Acme")] })
  Feed.publish(
    ReferenceFile { date: tuesday, rows: [Row("US1", "ZEN", "XNYS", "Zenith")] },
    faults: [each(feed.Fault.all)],
  )

  catch_up(monday)
  catch_up(tuesday) catch _ {}
  expect load().as_of == monday
  catch_up(tuesday)
  expect load().find("ZEN", tuesday) == load().find("ACME", monday)
}
```

## What's proved
The proofs start from parsed files, and assume the claims of Stet's own libraries. They can't see what happened before the first file or between two, and they take a file's word for which rows are the same company.

1. **A ticker has one listing.** On any date, a ticker, spelled exactly, belongs to at most one listing, even in a directory that was loaded.
2. **A freed ticker cools.** A file only gives a listing a ticker once a whole period has passed since any other listing had that exact spelling, and the ticker isn't refused after that. No file changes the period or the holidays, and only `remove_holiday` takes a holiday away. Whether they're the venue's real ones is up to you.
3. **Numbers and histories last.** Once a listing has had a security id, that id leads to its number for good, and its history is only ever added to. If a save that this version wrote loads, it has the same numbers, histories and answers. That it does load is only tested.
4. **A trade finds its own listing, or is refused.** `find` returns the listing that had the exact ticker on the date, or else the one that had another spelling of it, or else nobody. It refuses just a date that hasn't been reached or is before the first file, an unconfirmed date whose files disagree, and a spelling that could mean two companies. Once a date has been reached, no later file changes its answers or its refusals, though new holidays or a new period can.
5. **A file is applied whole or not at all.** It's accepted unless it has a conflict, is dated after today, or is a mass delisting that you haven't said is meant. The directory then lists exactly its rows, and each change is reported once. A rejection gives every reason that applies, and no other. A rejected file changes nothing, and a repeat is accepted and changes nothing.
6. **A bad feed can't skip a day or empty the directory.** The dates that are due are just the business days after `as_of` and up to today. Whatever the venue sends, passing the oldest through `file_for` and `apply` skips no business day since the first file, and leaves the directory as it was or with a live listing. The loop around them is yours.

It's also proved that no input makes `ReferenceFile.parse`, `apply` or `find` panic. `stet prove --list-claims` prints each claim in full.

## What's only tested
These have tests, but no proof:
- A file is read and written correctly, and a malformed one is rejected with the right reasons. That includes a mistyped `previous_id` heading.
- Changes and reasons come in the right order, and numbers are given out in order from 0.
- Each change and failure has the right words, and a refusal names the ticker as you wrote it.
- Every save loads, including those that earlier versions wrote, and an old one counts the right days as having had a file.
- A file for another date, or a download that failed, gives `NotArrived` with the right cause.
- The fake feed and the example work as this page says.

The package is also compared with a slow model of the spec, on its changes, reasons, numbers, ids, histories and refusals, while ids change, tickers are spelled in several ways, days are skipped, the cooling changes and the program restarts. A second model, with some 200 companies, covers mass delistings. The package is run with 100,000 listings, where a day's file takes about a fifth of a second, with a file that changes all of their ids, with one that delists all but one, and with as many share classes that are found by another spelling.

## What's checked at run time
A ticker, venue, id or name that your own code puts in a `Row` is checked at run time, and a bad one panics. Use `Ticker.of(text)`, `Name.of(text)` and the like for text from outside. The same goes for a period of less than one day, and a `Rejected` that you build with no reasons.

## Where things are
| To change | Read |
|-|-|
| What a program can import | symbols.stet, feed.stet and feed.fakes |
| The directory and its histories | directory.stet and listing.stet |
| How a file is read | reference.stet and columns.stet |
| Whether a file is accepted | applying.stet, and its rules in duplicates.stet, identifying.stet, ticker_holds.stet and mass_delisting.stet |
| What an accepted file does | diffing.stet, advancing.stet and changes.stet |
| When a ticker has cooled | cooling.stet and ticker_holds.stet |
| How a trade is looked up | finding.stet and spelling.stet |
| What's saved | saving.stet. A change to any code that it calls can bring users an `old-bytes` error. |

Each file's tests are beside it, and share helpers.tests and old_saves.tests. The slow models are in models/, the large runs in test/, the laws about several calls in proved.stet, and the lemmas in proofs/. To check a change, run `stet prove --thorough` and then `stet test --thorough --scripts`.
