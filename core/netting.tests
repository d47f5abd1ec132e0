import random
import ./edits { apply, at }
import ./generators { any_edit, any_object }

fn net_of(start: Value, changes: [Edit]) -> List<Edit> {
  var document = copy start
  undoing = changes.map(change => apply(edit document, change)).reversed()
  net = net_changes(document, undoing, Ids { field: "id" }, :forward)

  var redone = copy start
  for change in net { apply(edit redone, change) }
  expect redone == document
  expect net.is_empty() == (document == start)
  net
}

test "the net changes have the effect of any edits, and there are none if those had none" (
  seed: u64,
) {
  var rng = random.new(seed), document = any_object(edit rng, 3), changes = List<Edit>()
  start = copy document
  for _ in 0..12 {
    change = any_edit(edit rng, document)
    _ = apply(edit document, change) catch _ { continue }
    changes.push(change)
    _ = net_of(start, changes)
  }

  expect net_of(start, changes + [Edit.set([], start)]).is_empty()
}

test "items that were shuffled among their lookalikes aren't sent" {
  changes: List<Edit> =
    each([Edit.move(at("0"), at("1"))], [Edit.remove(at("0")), :insert(at("1"), :text("x"))])

  last = Edit.set(at("2"), :null)
  expect net_of(Value.parse(`["x","x","y"]`), changes + [last]) == [last]
}

test "items that were overwritten by the next are found by their ids" {
  start = Value.parse(`[{"id":1},{"id":2},{"id":3},{"id":4},{"id":5}]`)
  changes: List<Edit> = [
    :set(at("0/id"), Value.of_int(2)),
    :set(at("1"), Value.parse(`{"id":3}`)),
    :set(at("2/id"), Value.of_int(4)),
    :remove(at("3")),
    :remove(at("3")),
  ]

  expect net_of(start, changes) == [Edit.remove(at("4")), :remove(at("0"))]
}
