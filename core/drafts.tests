import random { Rng }
import ./edits { apply, at, children_of }
import ./generators { any_edit, any_object }

test "a draft makes and refuses just the edits that a document does" (seed: u64) {
  var rng = random.new(seed), document = any_object(edit rng, 3), draft = Draft.new(document)
  for _ in 0..20 {
    change = any_edit(edit rng, document)
    _ = apply(edit document, change) catch refusal {
      expect draft.apply(change) fails BadLocation { location: refusal.location }
      return
    }

    draft.apply(change)
    expect draft.value() == document
    for location in change.locations() { expect draft.get(location) == get(document, location) }
  }
}

test "a value keeps its origin as it moves and its list shifts, and one that's written has none" {
  var draft = Draft.new(Value.parse(`[[1,2],[]]`))
  draft.apply(:remove(at("0/0")))
  draft.apply(:move(at("0/0"), at("0")))
  draft.apply(:set(at("2"), :null))
  origins = List.filled_by(3, index => draft.child(:item(index))?.origin)
  expect origins == [some(at("0/1")), some(at("0")), none]
}

expect "{BadEdit { index: 2, location: at("done/0") }}" == "edit 2 can't be made at /done/0"
