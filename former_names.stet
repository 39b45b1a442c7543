// Earlier names of some definitions. They're kept because an importer's claims may use them.

part of directory

pub spec fn Directory.is_ambiguous(self, ticker: Str, date: Date) -> Bool {
  @could_mean_two_companies(ticker, date)
}

pub spec fn Directory.is_reason_to_refuse(self, row: Row, date: Date, reason: Reason) -> Bool {
  @is_reason_against_ticker(row, date, reason)
}

pub spec fn Directory.is_reason_to_reject(
  self,
  file: ReferenceFile,
  today: Date,
  delistings_are_meant: Bool,
  reason: Reason,
) -> Bool {
  @is_reason_against_file(file, today, delistings_are_meant, reason)
}
