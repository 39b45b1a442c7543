// Why a reference file is rejected.

import csv
import time { Date }
import ./listing { SecurityId, Ticker }

pub data Rejected { reasons: List<Reason> } where not reasons.is_empty()

pub type Reason =
  | not_utf8
  | malformed(line: Int, flaw: Flaw)
  | duplicate_security(SecurityId)
  | duplicate_ticker(ticker: Ticker, first: SecurityId, second: SecurityId)
  // The holder had the ticker until this file. Even if it gives it up now, it has to cool first.
  | ticker_taken(ticker: Ticker, wanted_by: SecurityId, holder: SecurityId)
  // `free_on` is none if the period runs past the year 9999.
  | ticker_cooling(ticker: Ticker, wanted_by: SecurityId, free_on: Date?)
  // The directory has already reached this date, and the file disagrees with what it has for it.
  | rewrites_history(Date)
  | future_date(Date)
  // The venue sent a file with no rows, which would delist everything.
  | lists_nothing
  // The rows with these ids are the same listing, or one's previous id is the other's security id.
  | duplicate_listing(first: SecurityId, second: SecurityId)
  // A row's security id and its previous id belong to different listings.
  | joins_listings(security_id: SecurityId, previous_id: SecurityId)
  // The file would delist more than ten listings, and more than a tenth of those that are live.
  | mass_delisting(delisted: Int, live: Int)

pub type Flaw =
  | bad_csv(csv.ErrorKind)
  | no_date
  | needs_column(Text)
  | wrong_cell_count
  | bad_cell(column: Text)
  | no_end
  | wrong_row_count(declared: Int, found: Int)
  // The heading is `previous_id`, but for its case, spaces, hyphens or underscores.
  | mistyped_heading(Text)

Rejected is Shown {
  fn text(self) -> Text { @reasons.map(reason => "{reason}").join("; ") }
}

Reason is Shown {
  fn text(self) -> Text {
    match self {
      :not_utf8 => "the file isn't UTF-8"
      :malformed(line, flaw) => "line {line}: {flaw}"
      :duplicate_security(security_id) => "{security_id} has more than one row"
      :duplicate_ticker(ticker, first, second) => "{first} and {second} both claim {ticker}"
      :ticker_taken(ticker, wanted_by, holder) =>
        "{wanted_by} can't have {ticker} until {holder} has freed it and it has cooled"
      :ticker_cooling(ticker, wanted_by, some(free_on)) =>
        "{wanted_by} can't have {ticker}, which is cooling until {free_on}"
      :ticker_cooling(ticker, wanted_by, none) =>
        "{wanted_by} can't have {ticker}, which is cooling"
      :rewrites_history(date) => "the file disagrees with what the directory already has for {date}"
      :future_date(date) => "the file is dated {date}, which is still to come"
      :lists_nothing => "the file lists nothing"
      :duplicate_listing(first, second) =>
        "{first} and {second} are one listing, but have a row each"
      :joins_listings(security_id, previous_id) =>
        "{security_id} and its previous id {previous_id} belong to different listings"
      :mass_delisting(delisted, live) => "the file would delist {delisted} of {live} listings"
    }
  }
}

Flaw is Shown {
  fn text(self) -> Text {
    match self {
      :bad_csv(kind) => "{kind.message()}"
      :no_date => "the file has to begin with date,YYYY-MM-DD"
      :needs_column(column) => "there has to be exactly one {column} column"
      :wrong_cell_count => "the row doesn't have one cell for each column"
      :bad_cell(column) => "the {column} is blank, or has a character that isn't allowed"
      :no_end => "the file has to finish with end,ROW_COUNT, and may have been cut short"
      :wrong_row_count(declared, found) => "the row count is {declared}, but the file has {found}"
      :mistyped_heading(heading) => "the heading {heading} has to be written previous_id"
    }
  }
}
