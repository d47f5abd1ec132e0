// Collects the hidden data that an old edit takes out of the document, and puts it back later.

import ./edits { Edit, Location, Segment, apply, get }
import ./steps { Lens, Misfit }
import ./values { Value }

// A value in which a step was hiding something, in the shape that it had just after that step.
pub data Piece { step: Size, location: Location, value: Value }

// The hidden data that goes in and out during one forward edit.
pub data Exchange {
  // These are removed from the list as they're put back.
  offered: List<Piece> = [],
  displaced: List<Piece> = [],
}

// Looks at an edit that has just crossed a step, and is about to be applied to `target`. Returns it
// with any offered pieces that belong in its value.
pub fn Exchange.handle(edit self, lens: Lens, step: Size, target: Value, take change: Edit) -> Edit
    fails Misfit {
  if change is :set(location, _) | :remove(location) and get(target, location) is some(value) {
    if hides_anything(lens, step, location, value) {
      @displaced.push(Piece { step, location, value })
    }
  }

  if edit change is :set(location, value) | :insert(location, value) {
    @offered.retain(piece => piece.step != step or not put_back(lens, piece, location, edit value))
  }

  change
}

// A value hides something if it can't be made again from its old view.
fn hides_anything(lens: Lens, step: Size, location: Location, value: Value) -> Bool fails Misfit {
  if not lens.steps[step].reaches(location) { return false }
  view = lens.cross(step, :backward, location, value)
  lens.cross(step, :forward, location, view) != value
}

// Puts a piece in a value that's being created, if that makes no difference to the old view. The
// value may be the piece's parent, since a host that has gone since then is created along with it.
fn put_back(lens: Lens, piece: Piece, location: Location, edit value: Value) -> Bool {
  depth = location.size
  if not lens.steps[piece.step].reaches(location) or depth > piece.location.size { return false }

  // The rest of the location may have changed, if something that holds the value has been moved.
  if depth > 0 and not are_alike(location[depth - 1], piece.location[depth - 1]) { return false }

  var restored = copy value
  looks_the_same = {
    apply(edit restored, :set(piece.location[depth..], piece.value))
    lens.cross(piece.step, :backward, location, restored)
      == lens.cross(piece.step, :backward, location, value)
  } catch _ {
    false
  }

  if looks_the_same { value = restored }
  looks_the_same
}

fn are_alike(first: Segment, second: Segment) -> Bool {
  first == second or (first, second) is (:item(_), :item(_))
}
