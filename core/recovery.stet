// Collects the hidden data that an old edit takes out of the document, and puts it back later.

part specs/restoring

import ./cargo { Cargo }
import ./edits { BadLocation, Edit, Location, Segment, apply, get }
import ./labels { diff_in_shape }
import ./placed { Placed }
import ./specs/contents { Change, Data, data_of }
import ./specs/scoping { is_reached }
import ./specs/views { agree_across }
import ./steps { Lens, Misfit, Step }
import ./values { Value }

// A value in which a step was hiding something, in the shape that it had just after that step.
pub data Piece { step: Size, location: Location, value: Value }

// The hidden data that goes in and out during one forward edit.
pub data Exchange {
  // These are removed from the list as they're put back.
  offered: List<Piece> = [],
  // Where the old side is putting their value, unless it's known not to have moved.
  destination: Location = [],
  displaced: List<Piece> = [],
  // What a value brings to other steps. A move that has this is a removal and an insertion.
  cargo: Cargo? = none,
}

// Looks at an edit that has just crossed a step, and is about to be applied to `target`. Returns it
// with any offered pieces and cargo that belong in its value.
pub fn Exchange.handle(edit self, lens: Lens, step: Size, target: Value, take change: Edit) -> Edit
    fails Misfit {
  require step < lens.steps.size
  claim if succeeds {
    looks_like(lens.steps[step], data_of(target), result, old change)
  }

  claim if succeeds and contents.write_below([old change], lens.steps[step].scope.size) {
    data_of(target).after(result) == data_of(target).after(old change)
  }

  if change is :set(location, _) | :remove(location) and get(target, location) is some(value) {
    if hides_anything(lens, step, location, value) {
      @displaced.push(Piece { step, location, value })
    }
  }

  if edit change is :set(location, value) | :insert(location, value) {
    @restore(lens, step, location, edit value)
    if @cargo is some(cargo) { deliver(lens, cargo, step, location, edit value) }
  }

  proof swap_is_unseen(lens.steps[step], data_of(target), change, old change)
  change
}

fn Exchange.restore(edit self, lens: Lens, step: Size, location: Location, edit value: Value) {
  require step < lens.steps.size
  claim can_stand_for(lens.steps[step], location, data_of(value), data_of(old value))

  if @offered.is_empty() { return }

  holder_depth = lens.holder_depth(step, @destination)
  @offered.retain(piece => {
    piece.step != step
      or not piece.belongs_in(location, holder_depth)
      or not put_back(lens, piece, location, edit value)
  })
}

fn deliver(lens: Lens, cargo: Cargo, step: Size, location: Location, edit value: Value)
    fails Misfit {
  require step < lens.steps.size
  claim can_stand_for(lens.steps[step], location, data_of(value), data_of(old value))

  if cargo.parcels.is_empty() or not lens.steps[step].reaches(location) { return }

  var loaded = copy value
  cargo.unpack(lens, step, location, edit loaded)
  if loaded == value { return }
  if not looks_the_same(lens, step, location, loaded, value) {
    panic("a parcel holds only hidden data")
  }

  value = loaded
}

// Whether the old side of a step would take a value for the original.
pub fn looks_the_same(
  lens: Lens,
  step: Size,
  location: [Segment],
  value: Value,
  original: Value,
) -> Bool {
  require step < lens.steps.size
  claim if result {
    can_stand_for(lens.steps[step], location, data_of(value), data_of(original))
  }

  if not lens.steps[step].reaches(location) { return false }

  view = lens.cross(step, :backward, location, original) catch _ { return false }
  proof one_view_is_enough(
    lens.steps[step],
    location,
    data_of(value),
    data_of(original),
    data_of(view),
  )
  lens.cross(step, :backward, location, value).is_same_as(view) catch _ { false }
}

// Whether a location is the piece's, or leads to it. What holds its value may have been moved, so
// only the way from there is compared.
internal fn Piece.belongs_in(self, location: [Segment], holder_depth: Size) -> Bool {
  first = min(holder_depth, max(location.size - 1, 0))
  location.size <= @location.size
    and every depth in first..location.size { are_alike(location[depth], @location[depth]) }
}

// A value hides something if it can't be made again from its old view.
pub fn hides_anything(lens: Lens, step: Size, location: Location, value: Value) -> Bool
    fails Misfit {
  lens.steps[step].reaches(location) and remade(lens, step, location, value) != value
}

fn remade(lens: Lens, step: Size, location: Location, value: Value) -> Value fails Misfit {
  lens.cross(step, :forward, location, lens.cross(step, :backward, location, value))
}

// Puts a piece in a value that's being created, if that makes no difference to the old view. The
// value may be the piece's parent, since a host that has gone since then is created along with it.
fn put_back(lens: Lens, piece: Piece, location: Location, edit value: Value) -> Bool {
  require piece.step < lens.steps.size
  claim can_stand_for(lens.steps[piece.step], location, data_of(value), data_of(old value))

  if not lens.steps[piece.step].reaches(location) { return false }

  inner = piece.location[location.size..]
  var restored = copy value
  var updated = copy piece.value
  if get(value, inner) is some(created) {
    updated = (piece.brought_up_to(lens, created) catch _ { none }) else return false
  }

  _ = apply(edit restored, :set(inner, updated)) catch _ { return false }
  if not looks_the_same(lens, piece.step, location, restored, value) { return false }

  value = restored
  true
}

// What earlier steps hide in a piece's value may have been edited since, if it went along with a
// move. `created` is what the step makes of the value now. Returns none if that has no place for
// some of the piece's hidden data.
fn Piece.brought_up_to(self, lens: Lens, created: Value) -> Value? fails BadLocation | Misfit {
  was = Placed { location: @location, value: remade(lens, @step, @location, @value) }
  difference = diff_in_shape(lens, @step + 1, was, created)
  if difference.departures.any(gone => get(@value, gone.location) != gone.value) { return none }

  var updated = copy @value
  for change in difference.changes { apply(edit updated, change) }
  updated
}

fn are_alike(first: Segment, second: Segment) -> Bool {
  first == second or (first, second) is (:item(_), :item(_))
}
