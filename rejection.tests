import ./helpers { march }

// Someone has to correct the file from these words, so each has to name the right things.
fn words_for(reason: Reason) -> Text { "{reason}" }

test words_for {
  :not_utf8                                => "the file isn't UTF-8"
  :duplicate_security("US1")               => "US1 has more than one row"
  :duplicate_ticker("ACME", "US1", "US2")  => "US1 and US2 both claim ACME"
  :ticker_taken("ACME", "US2", "US1")      => "US2 can't have ACME until US1 has freed it and it has cooled"
  :ticker_cooling("ACME", "US2", march(5)) => "US2 can't have ACME, which is cooling until 2027-03-05"
  :ticker_cooling("ACME", "US2", none)     => "US2 can't have ACME, which is cooling"
  :rewrites_history(march(1))              => "the file disagrees with what the directory already has for 2027-03-01"
  :future_date(march(2))                   => "the file is dated 2027-03-02, which is still to come"
  :lists_nothing                           => "the file lists nothing"
  :duplicate_listing("US1", "US9")         => "US1 and US9 are one listing, but have a row each"
  :joins_listings("US2", "US1")            => "US2 and its previous id US1 belong to different listings"
  :mass_delisting(5000, 12_000)            => "the file would delist 5000 of 12000 listings"
}

fn words_for_flaw(flaw: Flaw) -> Text { words_for(:malformed(3, flaw)) }

test words_for_flaw {
  :bad_csv(:bare_quote)            => "line 3: {csv.ErrorKind.bare_quote.message()}"
  :no_date                         => "line 3: the file has to begin with date,YYYY-MM-DD"
  :needs_column("venue")           => "line 3: there has to be exactly one venue column"
  :wrong_cell_count                => "line 3: the row doesn't have one cell for each column"
  :bad_cell("name")                => "line 3: the name is blank, or has a character that isn't allowed"
  :no_end                          => "line 3: the file has to finish with end,ROW_COUNT, and may have been cut short"
  :wrong_row_count(2, 1)           => "line 3: the row count is 2, but the file has 1"
  :mistyped_heading("Previous_ID") => "line 3: the heading Previous_ID has to be written previous_id"
}
