// Keeps a directory of listed securities up to date from a venue's daily reference files.

pub module

import ./cooling
import ./directory
import ./listing
import ./reference
import ./rejection

pub type Directory = directory.Directory
pub type Number = directory.Number
pub type Change = directory.Change
pub type Event = directory.Event
pub type MissingHolidays = directory.MissingHolidays
pub type NotKnownYet = directory.NotKnownYet
pub type Unconfirmed = directory.Unconfirmed
pub type Doubt = directory.Doubt

pub type BusinessDays = cooling.BusinessDays
pub type Calendar = cooling.Calendar
pub type Cooling = cooling.Cooling

pub type Listing = listing.Listing
pub type Entry = listing.Entry
pub type SecurityId = listing.SecurityId
pub type Ticker = listing.Ticker
pub type Venue = listing.Venue
pub type Name = listing.Name
pub type RecordedName = listing.RecordedName
pub type Details = listing.Details

pub type ReferenceFile = reference.ReferenceFile
pub type Row = reference.Row

pub type Rejected = rejection.Rejected
pub type Reason = rejection.Reason
pub type Flaw = rejection.Flaw
