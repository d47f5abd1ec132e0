// Writes a translator's state as JSON, and reads it back.

import json { Json }
import ./edits { Location, describe, get, parent_of }
import ./memory { Removal }
import ./values { Value }

// The old document isn't saved, since it's the view of the new one.
pub data Saved { document: Value, removals: List<Removal> }

pub Saved is Json

// A save lists a removal from an object or a list that its document doesn't have.
pub data StrayRemoval { location: Location }

pub StrayRemoval is Shown {
  fn text(self) -> Text {
    "the save has a removal from {describe(@location)}, which isn't in its document"
  }
}

// Checks that the place that each removal came from is still there, as it always is in a real save.
pub fn check_removals(document: Value, removals: [Removal]) fails StrayRemoval {
  for Removal { location, value, inside, .. } in removals {
    if not location.is_empty() and get(document, parent_of(location)) is not :list(_) | :object(_) {
      fail StrayRemoval { location }
    }

    check_removals(value, inside)
  }
}
