# Notes

## Open questions about the spec
- **Is there one file a day, or one for each venue?** The spec speaks of one file and one calendar, but gives each listing a venue. Here one file covers the whole directory, each row names its venue, and a ticker is unique across all venues. Venues that publish separately, or that share tickers, need a directory each, and their numbers would overlap.
- **What tells a ticker change from a delisting and a new listing?** The spec gives no file format. Here each row has a security id, such as an ISIN, which the venue must never give to another company. A delisted id that comes back is the same listing, with the same number.
- **Does cooling apply to ticker changes?** The spec names only delistings and new listings. But a late report would land on the wrong company just the same, so here a ticker change frees the old ticker to cool, and can't take one that is cooling. Two listings can't swap tickers in a day.
- **What if the venue really does reuse a ticker too soon?** The whole file is rejected, as the spec says, and so is each later one that does the same. If the old holder leaves in that same file, its ticker never starts to cool. Someone has to apply the file without the newcomer's row. There is no override.

## Rules that must always hold
1. On any date, a ticker belongs to at most one listing, and every live ticker leads to its listing.
2. A freed ticker goes to no other company until the cooling period has passed, counted in business days against the holiday calendar.
3. A listing keeps its number for good, through renames, ticker changes and delisting.
4. A late trade report finds the company that had the ticker on the day of the trade, whatever has been applied since.
5. Applying the same day's file twice leaves the directory unchanged.
6. A rejected file changes nothing, and the rejection gives the reasons.
7. After a file is accepted, the directory lists just what that file lists.
