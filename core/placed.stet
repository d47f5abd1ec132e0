// Values together with their locations.

import ./edits { Location }
import ./values { Value }

// A value, and where it is in a document.
pub data Placed { location: Location, value: Value }

// One value, as it's placed before an edit or a batch and after it.
pub data Counterparts { before: Placed, after: Placed }

// Which of those two documents a value is in.
pub type Side = before | after
