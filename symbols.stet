// Keeps a directory of listed securities up to date from a venue's daily reference files.

pub module

import ./cooling
import ./listing
import ./reference
import ./rejection

pub type BusinessDays = cooling.BusinessDays
pub type Calendar = cooling.Calendar
pub type Cooling = cooling.Cooling

pub type SecurityId = listing.SecurityId
pub type Ticker = listing.Ticker
pub type Venue = listing.Venue
pub type Name = listing.Name
pub type Details = listing.Details

pub type ReferenceFile = reference.ReferenceFile
pub type Row = reference.Row

pub type Rejected = rejection.Rejected
pub type Reason = rejection.Reason
pub type Flaw = rejection.Flaw
