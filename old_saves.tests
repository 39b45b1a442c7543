// The bytes that earlier versions of the package saved. Never write them again with a later one.

import bytes
import codec
import ./directory { Directory }

pub fn load_hex(hex: Str) -> Directory {
  saved = codec.from_hex(hex) else panic("it's hex")
  bytes.try_decode<Directory>(saved) else panic("it was a good save")
}

// What the first version of the package saved for `busy()` in saving.tests.
pub const first_version = [
  "83530ee85eff9e1996518294719ea9038162816119a751a503501d766bc375822b08c2aa198e5183661bdf3064f5",
  "44584e415344426f6c7444424f4c540043555332822b08c2aa198e5183661bdf3064f544584e59534441636d6544",
  "41434d450143555331822b08c2aa198f5183661bdf3064f544584e59534441636d65435a454e0143555331822b08",
  "c2aa199551e00043555332822b08c2aa19955183661bdf3064f544584e59534b41636d65204d696e696e67444143",
  "4d450243555333",
].join("")

// What an early version saved on the 1st, for a listing whose name was only a no-break space.
pub const blank_name = [
  "83530ee85eff9e198e518294719ea90381628160a103501d766bc375822b08c2aa198e5183661bdf3064f544584e",
  "595342c2a04441434d450043555331",
].join("")

// What was saved before saves had their files' dates: with no file, and after empty ones on the 1st
// and the 3rd.
pub const with_no_file = "83530ee85eff9ee08294719ea9038162816060"
pub const with_no_listing = "83530ee85eff9e1990518294719ea9038162816060"

// What was saved then after a file for the 1st with Acme and Bolt, and one for the 15th with Bolt.
pub const with_gap = [
  "83530ee85eff9e199c518294719ea90381628160a303501d766bc375822b08c2aa198e5183661bdf3064f544584e",
  "59534441636d654441434d450043555331822b08c2aa198e5183661bdf3064f544584e415344426f6c7444424f4c",
  "540143555332822b08c2aa199c51e00043555331",
].join("")

// What was saved after a file for the 1st with Acme and Bolt, before a listing's id could change.
pub const with_fixed_ids = [
  "84530ee85e127fff9e198e518294719ea9038162816061198e51a203501d766bc375822b08c2aa198e5183661bdf",
  "3064f544584e59534441636d654441434d450043555331822b08c2aa198e5183661bdf3064f544584e415344426f",
  "6c7444424f4c540143555332",
].join("")

// What was saved after a file for the 1st with Berkshire as BRK.B and then Bolt, when only the
// venue's own spelling was found.
pub const with_class_b = [
  "84530ee85e127fff9e198e518294719ea9038162816061198e51a203501d766bc375822b08c2aa198e5183661bdf",
  "3064f544584e5953494265726b73686972654542524b2e420043555331822b08c2aa198e5183661bdf3064f54458",
  "4e415344426f6c7444424f4c540143555332",
].join("")

// The same, with Brickworks as BRK-B in that first file.
pub const with_look_alikes = [
  "84530ee85e127fff9e198e518294719ea9038162816061198e51a303501d766bc375822b08c2aa198e5183661bdf",
  "3064f544584e5953494265726b73686972654542524b2e420043555331822b08c2aa198e5183661bdf3064f54458",
  "4e415344426f6c7444424f4c540143555332822b08c2aa198e5183661bdf3064f544584e59534a427269636b776f",
  "726b734542524b2d420243555333",
].join("")
