import random { Rng }
import ./edits { apply, at, children_of }
import ./generators { any_edit, any_object }

test "an overlay makes and refuses just the edits that a document does" (seed: u64) {
  var rng = random.new(seed), document = any_object(edit rng, 3), overlay = Overlay.new(document)
  for _ in 0..20 {
    change = any_edit(edit rng, document)
    _ = apply(edit document, change) catch refusal {
      expect overlay.apply(change) fails BadLocation { location: refusal.location }
      return
    }

    overlay.apply(change)
    expect overlay.value() == document
    for location in change.locations() { expect overlay.get(location) == get(document, location) }
  }
}

test "a value keeps its origin as it moves and its list shifts, and one that's written has none" {
  var overlay = Overlay.new(Value.parse(`[[1,2],[]]`))
  overlay.apply(:remove(at("0/0")))
  overlay.apply(:move(at("0/0"), at("0")))
  overlay.apply(:set(at("2"), :null))
  origins = List.filled_by(3, index => overlay.child(:item(index))?.origin)
  expect origins == [some(at("0/1")), some(at("0")), none]
}

expect "{BadEdit { index: 2, location: at("done/0") }}" == "edit 2 can't be made at /done/0"
