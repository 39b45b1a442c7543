# Reviews

## 2027-01-07, at c58632b
**No bug found.**

### What I tried
All of it went through a program that adds the package as a user would.
- 3,000 random histories against a model of my own, with look-alike tickers, id changes, skipped days, new periods and holidays, repeats and restarts. It agreed on which files are accepted, and on every answer of `find`.
- 30,000 files built from known rows, in odd layouts and with awkward names. By hand: a file twice over, a file inside a name, rows that look like the last line, stray quotes, other line endings and encodings, and bad counts.
- 300 saves written by five earlier versions. All load and answer as before, except that a date before the earliest history entry is now refused for the oldest three, as NOTES.md says.
- The years 0 and 9999, the longest period, and numbers that no listing has.
- A million listings, where a first file takes 3 s and no rejection took over 5 s, and 20 years of daily files.
- README.md's first example and its test, the demo, and every pair of the fake feed's faults.

### For the owner to decide
Each of these follows README.md and NOTES.md, but could hurt a user. The worst is first. Dates are in March 2027, and the period is three days unless it's given.

1. **A look-alike listing takes another company's reports, with no warning.** The 1st has US1 as `BRK.B`, and a system that writes `BRK-B` finds US1. The 2nd adds US3 as `BRK-B`. That system's reports now find US3, though `BRK/B` is refused. The same happens if US1 leaves on the 2nd, so a change of mark gets around the cooling. Should such a file be rejected? This is the open question in NOTES.md.
2. **A partial export with a true row count delists the rest, and can't be corrected.** The 1st has `ACME` and `BOLT`, and the 2nd has only `BOLT`. The venue's corrected file for the 2nd is rejected with `rewrites_history`. `ACME` is back on the 3rd with its number, but `find` says for good that nobody had it on the 2nd. Only a file with no rows is held back. Should a large drop be too, or should the latest day be open to correction?
3. **One wrong previous id joins two companies for good.** The 1st has US1 as `ACME`. The 2nd has another company, US7, as `ACME` with the previous id US1, and it gets US1's number. A later file that lists both is rejected with `duplicate_listing`. Should there be a way to undo a link?
4. **`find` keeps an answer that a late file has contradicted.** With a period of one day, the 1st and the 8th have US1 as `ACME`. The file for the 4th then comes, with US2 as `ACME`, and is rejected. `find` still gives US1 for the 4th. A late file doesn't help when it agrees, either: if `ACME` is in the 1st and not the 3rd, and the 2nd's file then comes with it and is accepted, the 2nd is still refused. Should a late file count for its own date?
5. **An old save guesses about the days that it skipped.** A version that didn't keep the dates of files had US1 as `ACME` on the 1st and as `ZEN` on the 8th, with no file between. Once that's loaded, the 3rd gives US1 for `ACME` and nobody for `ZEN`. The same files applied today refuse both. Is any such save in use?
6. **A ticker that was properly reused during a long gap holds up the whole file.** The 1st has US1 as `ACME`, and the next file, for the 29th, has US3 as `ACME`. It's rejected. Without that row it's accepted, but US3 then can't have `ACME` until April 1st, and `find` says that nobody had it on the 29th. Should there be an override?
7. **A damaged save can load.** Of the 1,096 ways to flip one bit of a small save, 182 loaded. With `ACME` altered to `ACMD`, `find` says that nobody had `ACME`. Should a save have a checksum?

One more isn't in those pages. A huge period, set to mean "never reuse a ticker", makes `find` slow for a spelling that two companies' tickers have resembled. With 1,000,000 days, US1 as `A.B` on the 1st and only US2 as `A-B` on the 2nd, each `find` of `A/B` for the 2nd takes about 35 ms. With 250 days it's under 0.02 ms. It takes two unlikely things at once, so I don't count it as a bug.
