# Reviews

## 2027-01-07, at c58632b
**No bug found.**

### What I tried
All of it went through a program that adds the package as a user would.
- 3,000 random histories against a model of my own, with look-alike tickers, id changes, skipped days, new periods and holidays, repeats and restarts. It agreed on which files are accepted, and on every answer of `find`.
- 30,000 files built from known rows, in odd layouts and with awkward names. By hand: a file twice over, a file inside a name, rows that look like the last line, stray quotes, other line endings and encodings, and bad counts.
- 300 saves written by five earlier versions. All load and answer as before, except that a date before the earliest history entry is now refused for the oldest three, as NOTES.md says.
- The years 0 and 9999, the longest period, and numbers that no listing has.
- A million listings, where a first file takes 3 s and no rejection took over 5 s, and 20 years of daily files.
- README.md's first example and its test, the demo, and every pair of the fake feed's faults.

### For the owner to decide
Each of these follows README.md and NOTES.md, but could hurt a user. The worst is first. Dates are in March 2027, and the period is three days unless it's given.

1. **A look-alike listing takes another company's reports, with no warning.** The 1st has US1 as `BRK.B`, and a system that writes `BRK-B` finds US1. The 2nd adds US3 as `BRK-B`. That system's reports now find US3, though `BRK/B` is refused. The same happens if US1 leaves on the 2nd, so a change of mark gets around the cooling. Should such a file be rejected? This is the open question in NOTES.md.
2. **A partial export with a true row count delists the rest, and can't be corrected.** The 1st has `ACME` and `BOLT`, and the 2nd has only `BOLT`. The venue's corrected file for the 2nd is rejected with `rewrites_history`. `ACME` is back on the 3rd with its number, but `find` says for good that nobody had it on the 2nd. Only a file with no rows is held back. Should a large drop be too, or should the latest day be open to correction?
3. **One wrong previous id joins two companies for good.** The 1st has US1 as `ACME`. The 2nd has another company, US7, as `ACME` with the previous id US1, and it gets US1's number. A later file that lists both is rejected with `duplicate_listing`. Should there be a way to undo a link?
4. **`find` keeps an answer that a late file has contradicted.** With a period of one day, the 1st and the 8th have US1 as `ACME`. The file for the 4th then comes, with US2 as `ACME`, and is rejected. `find` still gives US1 for the 4th. A late file doesn't help when it agrees, either: if `ACME` is in the 1st and not the 3rd, and the 2nd's file then comes with it and is accepted, the 2nd is still refused. Should a late file count for its own date?
5. **An old save guesses about the days that it skipped.** A version that didn't keep the dates of files had US1 as `ACME` on the 1st and as `ZEN` on the 8th, with no file between. Once that's loaded, the 3rd gives US1 for `ACME` and nobody for `ZEN`. The same files applied today refuse both. Is any such save in use?
6. **A ticker that was properly reused during a long gap holds up the whole file.** The 1st has US1 as `ACME`, and the next file, for the 29th, has US3 as `ACME`. It's rejected. Without that row it's accepted, but US3 then can't have `ACME` until April 1st, and `find` says that nobody had it on the 29th. Should there be an override?
7. **A damaged save can load.** Of the 1,096 ways to flip one bit of a small save, 182 loaded. With `ACME` altered to `ACMD`, `find` says that nobody had `ACME`. Should a save have a checksum?

One more isn't in those pages. A huge period, set to mean "never reuse a ticker", makes `find` slow for a spelling that two companies' tickers have resembled. With 1,000,000 days, US1 as `A.B` on the 1st and only US2 as `A-B` on the 2nd, each `find` of `A/B` for the 2nd takes about 35 ms. With 250 days it's under 0.02 ms. It takes two unlikely things at once, so I don't count it as a bug.

## 2027-01-07, at 708e68a
**No bug found.** This review looked where the one above didn't.

### What I tried
All of it but the release went through a program that adds the package as a user would.
- 300,000 files, most of them damaged at random, against a reader of my own. It agreed on every row that was read, on every rejection, and on each reason and its line. For broken quoting and stray CRs, I checked only that the file is rejected and that no earlier line is blamed.
- 10,000 random histories against a model of my own, this time on the wording and order of every change and reason, the numbers and the due dates. They cross a new year, a leap day and 1970.
- Going back a version: 1,000 of today's saves in each of five earlier versions. Each is refused, or loads and saves again byte for byte.
- Upgrading a program from each of those versions after it had run `stet accept`, and loading its saves. See 7 below.
- A directory saved inside a caller's own record, a copy of one, and two saves joined together.
- The fake feed under `simulate`, and a slow fetch beside a good one.
- Files with millions of spaces, quotes, commas, line breaks or bad rows, each done in under a second. 500 days that each replace 2,000 listings, and 5,000 days of renames.
- `stet release` of the package, which passes.

### For the owner to decide
None of these breaks SPEC.md, README.md or NOTES.md, but each could hurt a user. The worst is first. Dates are in March 2027, and the period is three days, unless they're given.

1. **A replayed day can swap two companies' numbers.** The 2nd adds US2 and then US3, which get 1 and 2. The program stops before it saves, and the venue sends the same rows in another order. US3 now gets 1, and US2 gets 2. README.md says to save before handing out a number, but only in its table, and its `catch_up` example never saves. Should the example save?
2. **Giving next year's holidays drops this year's, and cuts a cooling short.** December 24th is a holiday, and `ACME` is freed on the 23rd, so a newcomer is refused it on the 28th. After `set_cooling` with only 2028's holidays, the same file is accepted. The other way round, marking a skipped trading day as a holiday turns a refusal into a guess: with US1 as `ACME` on the 1st and `ZEN` on the 3rd, the 2nd then gives US1 for `ACME` and nobody for `ZEN`. Should `set_cooling` refuse to change days that have been reached, unless it's told to?
3. **A missed previous id splits a company for good, with no warning, if its ticker changes too.** The 1st has US1 as `ACME`. The next file has US9 as `ZEN`, and either heads the column `Previous_ID`, or gives a previous id from a skipped day, which the directory never saw. US1 is delisted, and US9 gets a new number. A later file that links them is rejected with `joins_listings`. Should a header that differs only in case, or an unknown previous id, be reported?
4. **A reused security id hands over a number and a cooling ticker.** US1 has `ACME` on the 1st, and leaves on the 2nd. The 3rd has another company as US1 and `ACME`. It's accepted, and gets the first company's number. Does the venue ever reuse an id?
5. **A wrong `today` shuts out the real files.** The 1st is applied, and then a file dated 2028-03-02, with that date as `today`, as in `apply(file, file.date)`. The real file for the 2nd, which adds a listing, is rejected with `rewrites_history`, and no date is due for a year, so `catch_up` would succeed and do nothing. Only an earlier save undoes it. Should `due_dates` fail when `as_of` is after today?
6. **A huge period makes `apply` slow too,** and not only `find`, for each row that asks for a cooling ticker. With the longest period, 500 such rows take 31 s to reject. With 25,000 days, 100,000 rows take 86 s, against 1 s with 250 days. It needs a period of decades and a mass reuse of tickers, so I don't count it as a bug. Is "never reuse a ticker" a setting that you want?
7. **An upgrade stops the build of a program that saves a directory and has run `stet accept`.** From each of the five earlier versions, `stet build` fails with `old-bytes`, and asks the user whether old data still reads the same or is lost. Answering `Directory:same`, and that the renamed types are the same, works, and the old saves load. It can take several minutes. README.md says only that older saves load. Should it give those answers?
8. **A name may hold line breaks and control characters, and a change prints them as they are.** Renaming US2 to `Bolt`, a line break and `US1: delisted` prints what looks like a second change. Should such a name be rejected, or escaped when it's printed?
