# Notes

## Open questions about the spec
None.

## Rules that must always hold
1. On any date, a ticker belongs to at most one listing, and every live ticker leads to its listing. That gives way to rule 4's refusal.
2. A freed ticker goes to no other company until the cooling period has passed, counted in business days against the holiday calendar.
3. A listing keeps its number and its history for good, through renames, ticker changes, id changes, delisting and restarts.
4. A late trade report gets the company that had the ticker that day, or a refusal. For an unconfirmed date, it gets a listing only if the files on both sides agree. README.md gives the limit of that.
5. Applying the same day's file twice leaves the directory unchanged, even if only the first time was said to be meant.
6. A rejected file changes nothing, and the rejection gives the reasons.
7. After a file is accepted, the directory lists just what that file lists.
8. Each change that a file makes is reported once.
9. Nothing that the venue sends makes the directory skip a business day. Only the caller can choose to.
10. Once `find` has answered or refused for a date that has been reached, no later file and no restart changes that.
11. No answer from the venue empties the directory. Only the caller can choose to.
12. Once a listing has had a security id, that id leads to it for good. No file and no restart moves an id, joins two listings or splits one.
13. The directory keeps and reports every ticker as the venue spelled it. Only `find` takes another spelling, and a ticker with no dot, space, slash or hyphen inside it has no other.
14. The directory loses a holiday only when the caller takes that one away by its date.
15. No file delists more than ten listings and more than a tenth of the live ones, unless the caller says that it's meant.

## Other rules
- One file covers all venues, and a ticker is unique across them. A delisted security id that comes back is the same listing, so the venue must never give one to another company.
- A row is the listing, live or delisted, that has ever had its security id. Failing that, it's the one that has ever had its previous id, and failing that, a new one. A previous id that no listing has had is ignored, and isn't remembered.
- If a row's security id isn't its listing's latest, the listing takes it from the file's date, even if it has had it before. It keeps its ticker with no cooling. For another ticker, or on coming back, it meets the usual cooling rules as the same listing.
- A file is rejected if a row's two ids belong to different listings. The row still counts as its security id's listing for the other reasons.
- A file is rejected if two rows with different security ids are the same listing, or one's previous id is the other's security id. That counts as a duplicate. Each pair of ids is named once, the lower first, and where several rows are one listing, each is paired with the first.
- A reason about a ticker names its holder by the latest id that the directory has for it. A change carries the id that its listing has after the file.
- For an unconfirmed date, two files that give a ticker to the same listing agree, whatever its ids and however each spells it. In each file, an exact spelling comes before the others.
- A file may give `BRK.B` and `BRK-B` to different companies, since a share class and a preferred can differ in just that way.
- Whether a spelling could mean two companies goes by the date that's asked about, and by the period and calendar as they are now. A company that freed the very ticker which another now has doesn't count, even if the period has grown since. On a skipped day it goes by the earlier file, so a look-alike that's only in the later one gives `no_file`.
- Cooling applies to ticker changes too. One frees the old ticker to cool, and can't take one that is cooling, so two listings can't swap tickers in a day.
- The cooling period is at least one business day. Saturdays and Sundays are never business days.
- A listing can take back its own freed ticker at once, unless another listing has it or is still cooling it. A security that comes back is reported as `listed`, with its old number.
- A new period or calendar applies to tickers that were freed earlier, but takes no live ticker away. So after the period grows, a listing that has freed a ticker is refused it while an earlier holder's cooling runs.
- A new calendar has to keep every holiday, even one that's long past or falls on a weekend.
- A directory knows nothing of the tickers that were freed before its first file.
- A file for a date that the directory has reached is accepted only if it agrees with what the directory has for that date, in any row order. Its previous ids are ignored, and each row needs the id that its listing had on that date. It confirms nothing, and a correction has to wait for the next day's file. Its rejection gives its duplicates and `rewrites_history`, and says nothing of cooling or delistings.
- A file would delist each live listing that none of its rows is, even if it has conflicts. So a listing whose id changes isn't counted, but one whose ticker is only in another listing's row is.
- A day can be skipped by applying a later file. Its changes then take the later date, in histories and for cooling.
- A save from before the dates of files were kept counts as having had a file on every day from its earliest history entry to its `as_of`. With no entry, it has had one only on its `as_of`.
- If the venue answers with another day's file, earlier or later, empty or not, the one that was asked for hasn't arrived.
- A file dated after `today` is rejected, with no other reason. One dated on a weekend or a holiday is accepted, but is never due.
- A security may have only one row in a file, even if the rows are the same. A row that repeats both a security and a ticker is reported as a duplicate security.
- Tickers, venues and security ids are printable ASCII, and case matters. None of those may be blank, and nor may a name. One that's only no-break or zero-width spaces counts as blank.
- A file's columns may be in any order. Other columns, blank lines, and plain spaces and tabs around a cell are ignored.
- A file may have one `previous_id` column, whose cells are each empty or a valid security id. It's written last, and only if a row has a previous id.
- A heading that's `previous_id` but for its case, spaces, hyphens or underscores is malformed, even if the extra ones are at an end, as in `_previous_id`. Any kind of space counts, such as a tab or a no-break space. Each such heading is named, after a column that's missing or repeated, and before the rows' flaws.
- Conflicts are looked for only in a file that's well formed.
- Numbers start at 0, and are given out in the order of the file's rows.
- Changes come in the order of the file's rows, and then the delistings by number. A listing's id change comes first, even before it's listed again. Its rename comes before its ticker change, and that before its move.
- A rejection's duplicates come first, with those of a listing last among them. Then come its other reasons in the order of the rows, with a row's ids before its ticker. A mass delisting comes last.
