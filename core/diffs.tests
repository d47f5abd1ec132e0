import random
import ./edits { apply, at }
import ./generators { any_value }

fn changes(before: Str, after: Str) -> List<Edit> {
  diff([], Value.parse(before), Value.parse(after), Ids { field: "id" })
}

test "only the fields that differ are touched" {
  expect changes(`{"a":{"b":1,"c":2},"d":3}`, `{"a":{"b":1,"c":null},"e":null}`)
    == [Edit.remove(at("d")), :set(at("a/c"), :null), :set(at("e"), :null)]
}

test "an item that went from one end to the other takes one move" {
  expect changes("[1,2,3,4]", "[2,3,4,1]") == [Edit.move(at("0"), at("3"))]
  expect changes("[1,2,3,4]", "[4,1,2,3]") == [Edit.move(at("3"), at("0"))]
}

test "an item that was moved and edited is edited where it ends up" {
  expect changes(`[{"id":1},2,3]`, `[2,3,{"id":1,"a":null}]`)
    == [Edit.move(at("0"), at("2")), :set(at("2/a"), :null)]
}

test "what leaves is placed as it was, and what arrives as it ends up" {
  before = Value.parse(`[0,{"id":1,"a":[{"id":2},3]}]`)
  found = narrow(
    before,
    :set([], Value.parse(`[{"id":1,"a":[],"b":[4]}]`)),
    Ids { field: "id" },
    :forward,
  )
  expect found.departures == [Placed { location: at("1/a/0"), value: Value.parse(`{"id":2}`) }]
  expect found.arrivals == [Placed { location: at("0/b"), value: Value.parse("[4]") }]
}

test "the edits give the new value, and replace a container only if its id differs" (seed: u64) {
  var rng = random.new(seed)
  for _ in 0..50 {
    var value = any_value(edit rng, 3)
    wanted = any_value(edit rng, 3)
    expect diff([], value, value, Ids { field: "id" }).is_empty()
    for change in diff([], value, wanted, Ids { field: "id" }) {
      if change is :set(location, now) and get(value, location) is some(was) {
        expect (was, now) is not (:list(_), :list(_))
        if (was, now) is (:object(ours), :object(theirs)) {
          ids = [ours["id"], theirs["id"]]
          expect location.last() is :field(_) and ids[0] != ids[1] and not ids.has(:null)
        }
      }

      apply(edit value, change)
    }

    expect value == wanted
  }
}

test "any shuffle is made by moves alone" (seed: u64) {
  var rng = random.new(seed), items = List.filled_by(12, index => Value.of_int(index % 9))
  var value = Value.of_items(items)
  rng.shuffle(edit items)
  for change in diff([], value, Value.of_items(items), Ids { field: "id" }) {
    expect change is :move(_, _)
    apply(edit value, change)
  }

  expect value == Value.of_items(items)
}
