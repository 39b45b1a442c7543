# Notes

## Open questions about the spec
None.

## Rules that must always hold
1. On any date, a ticker belongs to at most one listing, and every live ticker leads to its listing. That gives way to rule 4's refusal.
2. A freed ticker goes to no other company until the cooling period has passed, counted in business days against the holiday calendar.
3. A listing keeps its number, its history and every security id that it has had, for good. No file and no restart moves an id, joins two listings or splits one.
4. A late trade report gets the company that had the ticker that day, or a refusal, and once its date has been reached, no later file and no restart changes that. For an unconfirmed date, it gets a listing only if the files on both sides agree. README.md gives the limits of that.
5. Applying the same day's file twice leaves the directory unchanged, even if only the first time was said to be meant.
6. A rejected file changes nothing, and the rejection gives the reasons.
7. After a file is accepted, the directory lists just what that file lists, and each change is reported once.
8. Nothing that the venue sends makes the directory skip a business day, or empties it. Only the caller can choose to.
9. No file delists more than ten listings and more than a tenth of the live ones, unless the caller says that it's meant.
10. The directory keeps and reports every ticker as the venue spelled it. Only `find` takes another spelling, and a ticker with no dot, space, slash or hyphen inside it has no other.
11. The directory loses a holiday only when the caller takes that one away by its date.

## Other rules
**Reading and writing a file**
- Tickers, venues, security ids and previous ids are printable ASCII, and case matters. No cell of those or of a name may be blank, as one of only no-break or zero-width spaces is, but a previous id may be empty.
- Columns may be in any order, but none of the five may be there twice. Other columns, blank lines, and plain spaces and tabs around a cell are ignored. `previous_id` is written last, and only if a row has one.
- A `previous_id` heading counts as mistyped with any kind of space, such as a tab or a no-break space, and with extra marks at an end, as in `_previous_id`. Each such heading is named, after a column that's missing or repeated, and before the rows' flaws.

**Which listing a row is**
- A row is the listing, live or delisted, that has ever had its security id, even when its previous id gets the file rejected. Failing that, it's the one that has ever had its previous id, and failing that, a new one. A previous id that no listing has had isn't remembered.
- A listing takes its row's security id from the file's date, even one that it has had before, and meets the cooling rules as the same listing. One that comes back is reported as `listed`, with its old number.
- A security may have only one row, even if the rows are the same, and so may a ticker, across all venues. A row that repeats both is reported as a duplicate security. For a duplicate listing, each pair of ids is named once, the lower first, and where several rows are one listing, each is paired with the first.
- A file would delist each live listing that none of its rows is, even if it has conflicts. So a listing whose id changes isn't counted toward a mass delisting, but one whose ticker is only in another listing's row is.

**Cooling**
- Cooling applies to ticker changes too. One frees the old ticker to cool, and can't take one that is cooling, so two listings can't swap tickers in a day.
- A listing can take back its own freed ticker at once, unless another listing has it or is still cooling it.
- A new period or calendar applies to tickers that were freed earlier, so it can bring back an earlier holder's cooling, but it takes no live ticker away.
- Saturdays and Sundays are never business days. A new calendar still has to keep a holiday that falls on one, or that's long past.

**Dates**
- A file for a date that has been reached is accepted only if it agrees with what the directory has for that date, in any row order. Its previous ids are ignored, and each row needs the id that its listing had on that date. Its rejection gives just its duplicates and `rewrites_history`.
- A file dated after `today` is rejected, with no other reason. One dated on a weekend or a holiday is accepted, but is never due.
- If the venue answers with another day's file, earlier or later, empty or not, the one that was asked for hasn't arrived.
- A skipped day's changes take the date of the next file, in histories and for cooling.
- A save from before the dates of files were kept counts as having had a file on every day from its earliest history entry to its `as_of`. With no entry, it has had one only on its `as_of`.

**Lookups**
- The files around an unconfirmed date agree if they give the ticker to the same listing, whatever its ids. In each file, an exact spelling comes before the others.
- Whether a spelling could mean two companies goes by the date that's asked about, and by the period and calendar as they are now. A company that freed the very ticker which another now has doesn't count, even if the period has grown since. On a skipped day it goes by the earlier file, so a look-alike that's only in the later one gives `no_file`.

**Changes and reasons**
- Numbers start at 0, and are given out in the order of the file's rows.
- Changes come in the order of the file's rows, and then the delistings by number. A listing's id change comes first, even before it's listed again. Its rename comes before its ticker change, and that before its move. Each change carries the id that its listing has after the file.
- Conflicts are looked for only in a file that's well formed. Its duplicates come first, with those of a listing last among them. Then come its other reasons in the order of the rows, with a row's ids before its ticker, and last a mass delisting. A reason names a ticker's holder by the latest id that the directory has for it.
