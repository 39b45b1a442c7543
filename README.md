# symbols
A Stet package that keeps a directory of listed securities up to date from a venue's daily reference file. It finds new listings, renames, ticker changes, id changes and delistings, and gives each listing a permanent number. A freed ticker can't go to another company until it has cooled, so a late trade report can't land on the wrong one. A file that conflicts is rejected whole, with the reasons.

## Start here
Add the package to your program. It needs no grants.

    stet add PATH/TO/THIS/FOLDER backoffice/symbols

```stet
import time { Date }
import backoffice/symbols { Calendar, Cooling, Directory }
import backoffice/symbols/feed { Feed }

fn new_directory(holidays: [Date]) -> Directory {
  Directory(Cooling { business_days: 5, calendar: Calendar { holidays: Set.of(holidays) } })
}

// Fails at the first file that's late or rejected. It's safe to call again.
fn catch_up(edit directory: Directory, today: Date) {
  for date in feed.due_dates(directory, today) {
    file = feed.file_for(date, Feed.fetch("reference.venue.example", date))
    for change in directory.apply(file, today) {
      Console.print("{change.security_id}: {change.event}")
    }
  }
}
```
You write the provider of `Feed` that downloads from your venue, and each fetch has five minutes. demo/main.stet is a whole program with a small one, and `stet run demo/main.stet` runs it.

| Call | What it does |
|-|-|
| `directory.apply(file, today)` | Applies a file and returns its changes, or fails with `Rejected { reasons }`. A repeat returns no changes. |
| `directory.apply(file, today, delistings_are_meant: true)` | The same, for a file that's meant to delist many listings. |
| `feed.due_dates(directory, today)` | Returns the business days whose files are due, oldest first. It fails with `AheadOfToday { as_of, today }` if the directory has reached a date after today. |
| `directory.find(ticker, date)` | Returns the number of the listing that had the ticker on that date, however its share class is spelled. It fails with `NotKnownYet` for a date after `directory.as_of`, and with `Unconfirmed` if it's in doubt. That failure's `cause` is `two_companies` if the spelling could mean two on that date, even a skipped one, and otherwise `no_file`. |
| `directory.listing(number)` | Returns a listing, live or delisted, with its latest `security_id`, its `history` and `details_on(date)`. |
| `listing.security_id_on(date)` | Returns the id that a trade of that date settles under, or none if it wasn't listed. |
| `directory.number_of(security_id)`, `all_numbers()` | Return the number of the listing that has ever had an id, or every number. |
| `number.number()`, `Number.from_number(n)` | Turn a number into a u64 to store with a trade, and back. |
| `directory.set_cooling(cooling)` | Changes the period, or adds holidays. If the calendar leaves out a holiday that the directory has, it changes nothing, and fails with `MissingHolidays { dates }`, oldest first. |
| `directory.remove_holiday(date)` | Takes away one holiday, which can end a cooling sooner. Any other date changes nothing. |
| `ReferenceFile.parse(bytes)`, `file.to_csv()` | Read and write a file that doesn't come through the feed. |
| `bytes.encode(directory)`, `bytes.try_decode<Directory>(saved)` | Save and load. Save before you hand out a new number. Older versions' saves load, but those versions may refuse a new one, and always do once an id has changed. |

Keep the holidays up to date, since one that's missing shortens the cooling. To add some, or to change the period, start from what the directory has.

```stet
var cooling = directory.cooling
cooling.calendar.holidays.extend(next_years_holidays)
directory.set_cooling(cooling)
```

## The reference file
    date,2027-03-01
    security_id,ticker,venue,name
    US1,ACME,XNYS,"Acme, Inc."
    US2,BOLT,XNAS,Bolt
    end,2

It's CSV in UTF-8, and lists every security that's live on its date, so one that's left out is delisted. The `security_id`, such as an ISIN, says which listing a row is. The last line counts the rows, so that a broken download can't pass for a mass delisting. A file can be corrected in a spreadsheet: empty cells at the end of the first and last lines are ignored, and a line of only empty cells is blank, and isn't counted. If your venue has another format, build a `ReferenceFile` from it.

A ticker is freed on the date of the first file without it, and that day counts toward its cooling. With a period of three days and no holidays, one that's freed on Thursday can be used again on Tuesday.

To get past a rejected file, correct its `rows` and apply it again.

`apply` takes a new day's file for a partial export if it would delist more than ten listings, and also more than a tenth of those that are live before it. New rows don't offset that. It's rejected with the reason `mass_delisting`, and its date is still due. If the delistings are real, apply it with `delistings_are_meant: true`, which lifts that reason alone, for that file alone.

`file_for` takes a file with no rows for a failed export, and rejects it with the reason `lists_nothing`. If you do mean to delist everything, parse that file yourself and apply it, saying that it's meant if more than ten listings are live.

NOTES.md has the finer rules.

## Which spellings are found
`find` treats a dot, a space, a slash and a hyphen inside a ticker as the same mark. A ticker may have several, and each may be written in any of the four ways. That goes for every date, and for a directory that's loaded from an old save.

| The venue has | Found | Not found |
|-|-|-|
| `BRK.B` | `BRK.B`, `BRK B`, `BRK/B`, `BRK-B` | `BRKB`, `brk.b`, `BRK..B`, `BRK_B` |
| `AB.PR.C` | `AB PR/C`, `AB-PR-C` and so on | `AB.PRC` |
| `ZED-` | `ZED-` | `ZED.`, or `ZED` and a space |

Nothing else is forgiven. Case matters, a mark can't be left out, and two marks aren't one. The first and last characters have to match exactly, so trim a ticker that's padded with spaces.

Only `find` does this. `has_ticker`, conflicts and cooling are exact, and changes, reasons and histories keep the venue's spelling. A refusal names the ticker as you wrote it.

So the venue can give `BRK.B` to one company and `BRK-B` to another. Each of those finds its own listing, and `BRK/B` fails with `Unconfirmed`, which reads "BRK/B could mean two companies on 2027-03-01". If `BRK.B` is then freed, only `BRK-B` finds the other company until `BRK.B` has cooled, and the other three spellings fail with `Unconfirmed`. For the dates after that, all four find it.

## When a security id changes
A reverse split gives a company a new ISIN. A file says that it's the same company in a `previous_id` column, whose other cells are empty.

    date,2027-03-02
    security_id,ticker,venue,name,previous_id
    US9,ACME,XNYS,"Acme, Inc.",US1
    US2,BOLT,XNAS,Bolt,
    end,2

The listing keeps its number, its history and its ticker, and both ids lead to it from then on. `apply` reports `id_changed("US1", "US9")`. Later files may repeat the cell, leave it empty, or call off the split by going back to US1.

A heading that differs from `previous_id` only in case, spaces, hyphens or underscores, such as `Previous_ID`, makes the file malformed, and the reason names it.

If the venue leaves the previous id out, the row reads as another company taking a live ticker, and the file is rejected with `ticker_taken`. Once you know that it's the same company, put the id in and apply the file again. Only that one file needs it.

```stet
var file = feed.file_for(date, Feed.fetch("reference.venue.example", date))
for edit row in file.rows {
  if row.security_id == "US9" { row.previous_id = "US1" }
}

changes = directory.apply(file, today)
```
A row that you build can have one too: `Row("US9", "ACME", "XNYS", "Acme", previous_id: "US1")`.

A file is rejected with `joins_listings` if a row's two ids belong to different listings. It's rejected with `duplicate_listing` if two rows with different security ids are the same listing, or one's previous id is the other's security id.

## Days that have no file
A day whose file never comes holds up the later ones. If the venue was closed, add the day to the holidays. Otherwise you can skip it by fetching and applying the next day's file yourself.

A date is *unconfirmed* if a business day comes after the last file applied on or before it, and no later than the date itself. So a skipped Friday is unconfirmed, and so is its weekend. That goes by the calendar as it is when you call `find`.

For such a date, `find` looks at the files on either side. If both give the ticker to the same listing, however each spells it, or both to nobody, that's the answer. Otherwise it fails with `Unconfirmed`, and waiting won't help. It always fails that way for a date before the first file.

**A change that's made and undone within one gap can't be seen.** If a company took a ticker and gave it up between two files, `find` says that nobody had it. If the first holder then took it back, `find` gives that one for the whole gap.

Only `find` refuses. `history`, `details_on`, `security_id_on` and `has_ticker` go by the last file on or before the date.

## Limits
- Venues that publish separately, or that share tickers, need a directory each, and their numbers overlap.
- A partial export still passes if it loses no more than ten listings, or no more than a tenth of them, and it can't be corrected for its day. Those listings come back with their numbers in the next day's file, but that day's trades in them find nobody, for good.
- The directory takes the file's word for a previous id. A wrong one gives another company the listing's number, its history and its ticker, with no cooling.
- A wrong link can't be undone. The listing can go back to its old id, but the other one leads to it for good.
- A column with any other heading, such as `previous_isin`, links nothing, and there's no warning. Nor does a previous id that the directory never saw, such as one from a skipped day.
- Two listings can't be joined afterwards. If a company changes both its id and its ticker, and the file has no previous id, that's accepted as a delisting and a new listing, with two numbers.
- If the venue reuses a ticker too soon, the whole file is rejected, and so is each later one that does the same. There is no override. If the old holder leaves in that same file, its ticker doesn't start to cool until you apply the file without the newcomer's row.
- `apply` takes your word for `today`. If a wrong one lets in a file from the future, the real files until then can't change anything, and `due_dates` fails. Only going back to an earlier save undoes that.
- A save has no checksum, so a damaged one may load as a different directory. The program that stores it has to guard it.

## Testing your program against a bad feed
A test that says `with feed` gets a fake venue. Each fetch meets the next fault that you list, and then the file arrives. The faults are `late`, `slow`, `down`, `twice`, `truncated`, `lost_row`, `garbled` and `error_page`, and `Feed.publish_bytes` serves anything else.

```stet
import backoffice/symbols { ReferenceFile, Row }

test "a bad delivery is put right on the next try" with feed {
  monday = Date { year: 2027, month: 3, day: 1 }
  tuesday = Date { ..monday, day: 2 }
  Feed.publish(ReferenceFile { date: monday, rows: [Row("US1", "ACME", "XNYS", "Acme")] })
  Feed.publish(
    ReferenceFile { date: tuesday, rows: [Row("US1", "ZEN", "XNYS", "Zenith")] },
    faults: [each(feed.Fault.all)],
  )

  var directory = new_directory([])
  catch_up(edit directory, monday)
  catch_up(edit directory, tuesday) catch _ {}
  expect directory.as_of == monday
  catch_up(edit directory, tuesday)
  expect directory.find("ZEN", tuesday) == directory.find("ACME", monday)
}
```

## What's proved
These rules go by the files that were applied. They can't see what happened before the first file or between two, and they take a file's word for which rows are the same company.

**Tickers**
- On any date, a ticker, spelled exactly, belongs to at most one listing, and `find` returns that listing unless it fails. That holds for a loaded directory too.
- If nobody has a ticker just as it's spelled, `find` returns the listing whose ticker differs only in how its inner marks are written, or nobody if there's none, unless it fails. A ticker with no mark inside it only matches exactly.
- On the date of a file, every spelling of a live ticker finds its listing, if no other listing has ever had one of them. A file that came after its day was skipped doesn't count.
- The venue's own spelling of a ticker that one company has, or is cooling, never finds another company whose ticker is only alike. Your spelling can: if you write `BRK-B` for `BRK.B`, and the venue gives `BRK-B` to another company, you get that one.
- `find` never panics, and fails in these cases and no others:
  - `NotKnownYet`, for a date that hasn't been reached.
  - `Unconfirmed`, for a date before the first file.
  - `Unconfirmed`, for an unconfirmed date whose files on either side disagree about the ticker.
  - `Unconfirmed`, for a spelling that could mean two companies. Nobody has it exactly, one company has it in another spelling, and a second company has or is cooling it in a spelling that isn't the first company's.
- The cause of an `Unconfirmed` is `two_companies` whenever that last case applies, and otherwise `no_file`. It's never `no_file` for a date whose file was applied in its turn.
- When a file gives a listing a ticker, a whole cooling period of business days has passed since any other listing had it. Once that period has passed, the ticker isn't refused. Only the exact spelling cools, so `BRK-B` can be given out while `BRK.B` is live or cooling.
- The period and the holidays are just those that `set_cooling` last accepted, or the first ones, less any holiday that you've taken away since. No file changes them. Whether they're the venue's real ones is up to you.
- The directory loses a holiday only through `remove_holiday`, which takes just that date. `set_cooling` fails if its calendar leaves one out, and only then. It names just the missing dates, oldest first, and changes nothing.

**Numbers and histories**
- Once a listing has had a security id, that id leads to it for good. No call and no restart moves an id, joins two listings or splits one.
- The ids that lead to a listing are exactly those in its history, and it shows the latest. No later file changes the id that it had on a date that has been reached.
- A history is only ever added to. It's oldest first, with at most one entry for a day.
- Once `find` has answered or refused for a date that has been reached, no later file changes that, or the refusal's cause. Changing the holidays can, and so can changing the period, for a spelling that could mean two companies.
- If a save that this version wrote loads, it has the saved directory's numbers, ids, histories, cooling and `as_of`, and `find` answers and refuses as it did. That it does load is only tested. A save has no checksum, so this says nothing of one that was altered.

**Applying a file**
- A file is accepted if it has no conflict, isn't dated after today and isn't a mass delisting that you haven't said is meant. Otherwise it's rejected. A conflict is a repeated id, ticker or listing, a row whose two ids belong to different listings, a ticker that's taken or cooling, or a change to a date that has been reached. No file makes `apply` panic.
- No file delists more than ten listings and more than a tenth of those that were live, unless you say that it's meant. Saying so lifts no other reason.
- After a file is accepted, the directory lists exactly its rows on its date, each under that row's id. If that date is new, it becomes `as_of`.
- Each row of an accepted file is the listing that had its security id, or else the one that had its previous id, or else a new one. No two rows are one listing, and no id is remembered but the rows' own security ids.
- No previous id passes a live ticker to another number.
- If a new day's file only gives one listing an id that's new, and its only previous id is that listing's old one, it's accepted, and the listing keeps its number.
- `apply` reports each new listing, id change, rename, ticker change, move to another venue and delisting once, with the right number, latest id and details, and reports nothing else.
- A file that has just been accepted is accepted again, and changes nothing, even if only the first time was said to be meant. No file for a date that has already been reached changes anything.
- A rejected file changes nothing. Its rejection has at least one reason, has every one that applies, and has no other. NOTES.md says which apply to a file that's dated in the past or the future, and which pairs are named when several rows are one listing.

**The feed**
- The dates that are due are just the business days after `as_of` and up to today, oldest first. For a new directory, only today can be due. `due_dates` fails if `as_of` is after today, and only then, and gives both dates.
- `file_for` returns a well-formed file as it was parsed, if it's for the date that was asked for and has a row. It returns no other, and rejects an empty one for that date with `lists_nothing`.
- Whatever the venue sends, `file_for` and `apply` leave the directory either as it was or with at least one live listing. A file that leaves out all the others still delists them, if they're ten or fewer or you say that it's meant.
- Once a directory has had a file, passing the oldest due date through `file_for` and `apply` never skips a business day, whatever the venue sends. The loop around them is yours: stop at the first failure, as `catch_up` does, since going on to the next date skips the one that failed.
- No bytes make `ReferenceFile.parse` panic.

The proofs about files start from a parsed `ReferenceFile`. They assume the claims of Stet's own libraries.

## What's only tested
- That a file is read and written correctly, and that a malformed one is rejected with the right reasons. That includes a mistyped `previous_id` heading.
- The order of the changes and of the reasons, their wording, and that numbers are given out in order from 0.
- That a refusal names the ticker as you wrote it, and the wording of each failure.
- That every save loads, including those that earlier versions wrote, and which days an old one counts as having had a file.
- That a file for another date, or a download that failed, gives `NotArrived` with the right cause.
- The fake feed.

The package is also compared with a slow model of the spec, on its changes, reasons, numbers, ids, histories and refusals, while ids change, tickers are spelled in several ways, days are skipped, the cooling changes and the program restarts. A second model, with some 200 companies, covers mass delistings. The package is run with 100,000 listings, where a day's file takes about a fifth of a second, with a file that changes all of their ids, with one that delists all but one, and with as many share classes that are found by another spelling.

## What's checked at run time
A ticker, venue, id or name that your own code puts in a `Row` is checked at run time, and a bad one panics. Use `Ticker.of(text)`, `Name.of(text)` and the like for text from outside. The same goes for a period of less than one day, and a `Rejected` that you build with no reasons.
