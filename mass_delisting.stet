// Holds back a file that would delist so many listings that it's likely to be a partial export.

part of directory

// A file may delist this many listings, or this share of the live ones, whichever is more.
const allowed_delistings = 10
const allowed_percent_of_live = 10

// Returns a reason if a file's updates would delist too many listings. New ones don't offset that.
fn Directory.reasons_against_delistings(
  self,
  file: ReferenceFile,
  updates: [Update],
) -> List<Reason> {
  proved require not @has_reached(file.date)
  proved require updates.count(update => update.is_delisting()) == @count_left_out(file)

  claim result.is_empty() == not @delists_too_many(file)
  claim every reason: Reason {
    result.has(reason) == @is_reason_against_delistings(file, reason)
  }

  delisted = updates.count(update => update.is_delisting())
  if delisted <= allowed_delistings { return [] }

  live = @listings.ids().count(number => @details_of(number, file.date) is not none)
  proof counts_live_on(self, file.date)
  if delisted * 100 <= live * allowed_percent_of_live { return [] }
  [:mass_delisting(delisted, live)]
}

// The claims are written in terms of these definitions, which are never compiled. They don't use
// the constants above, so that a slip in one of those fails the proof.

pub spec fn Directory.delists_too_many(self, file: ReferenceFile) -> Bool {
  is_over_ten_listings = @count_left_out(file) > 10
  is_over_a_tenth = @count_left_out(file) * 10 > @count_live()
  not @has_reached(file.date) and is_over_ten_listings and is_over_a_tenth
}

spec fn Directory.is_reason_against_delistings(self, file: ReferenceFile, reason: Reason) -> Bool {
  @delists_too_many(file)
    and reason is :mass_delisting(delisted, live)
    and delisted == @count_left_out(file)
    and live == @count_live()
}

// The harm that the rule prevents, judged by what became of an earlier directory's live listings.
spec fn Directory.keeps_most_of(self, earlier: Directory) -> Bool {
  lost = earlier.listings.ids().count(number => earlier.is_live(number) and not @is_live(number))
  is_within_ten_listings = lost <= 10
  is_within_a_tenth = lost <= earlier.count_live() / 10
  is_within_ten_listings or is_within_a_tenth
}

spec fn Directory.count_left_out(self, file: ReferenceFile) -> Int {
  @listings.ids().count(number => @is_left_out(number, file))
}

// The listing is live on the file's date, and none of the rows is that listing.
spec fn Directory.is_left_out(self, number: Number, file: ReferenceFile) -> Bool {
  @details_of(number, file.date) is not none
    and every row in file.rows { @number_for(row, file.date) != number }
}

spec fn Directory.count_live(self) -> Int { @listings.ids().count(number => @is_live(number)) }

spec fn Directory.is_live(self, number: Number) -> Bool {
  @as_of is some(latest) and @details_of(number, latest) is not none
}
