// Keeps a directory of listed securities up to date from a venue's daily reference files.

pub module

import ./cooling

pub type BusinessDays = cooling.BusinessDays
pub type Calendar = cooling.Calendar
pub type Cooling = cooling.Cooling
