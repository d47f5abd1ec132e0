// A rewrite from the old side gives a list's item an id, or takes its id away.

import lenses { Segment, Value, add, apply, at }
import random { Rng }
import ../support/devices { Devices, set }

fn board(document: Str) -> Devices { Devices.new([add("note").inside("*/*")], document) }

test "a draft keeps its hidden data when a rewrite gives it an id" {
  var devices = board(`{"todo":[{"id":null,"t":"A","note":1}]}`)
  devices.edit_old(each(set("todo/0", `{"id":5,"t":"A"}`), set("todo", `[{"id":5,"t":"A"}]`)))
  devices.expect_new(`{"todo":[{"id":5,"t":"A","note":1}]}`, removals: 0)
}

test "a new draft doesn't get the hidden data of the one that has just been given an id" {
  var devices = board(`{"todo":[{"t":"A","note":1}]}`)
  devices.edit_old(set("todo", `[{"t":"B"},{"id":5,"t":"A"}]`))
  devices.expect_new(`{"todo":[{"t":"B"},{"id":5,"t":"A","note":1}]}`, removals: 0)
}

test "a draft may be given its id by the rewrite that moves its card" {
  var devices = Devices.new(
    [add("note").inside("*/*/subs/*")],
    `{"todo":[{"id":1,"subs":[{"t":"A","note":1}]}]}`,
  )

  devices.edit_old(set("", `{"done":[{"id":1,"subs":[{"id":1,"t":"A"}]}]}`))
  devices.expect_new(`{"done":[{"id":1,"subs":[{"id":1,"t":"A","note":1}]}]}`, removals: 0)
}

test "a deleted card isn't taken for a draft that was created in its place, and comes back" {
  start = `{"todo":[{"id":5,"t":"A","note":1}]}`
  var devices = board(start)
  devices.edit_old(set("todo", `[{"t":"B"}]`))
  devices.expect_new(`{"todo":[{"t":"B"}]}`, removals: 1)
  devices.edit_old(set("todo", `[{"id":5,"t":"A"}]`))
  devices.expect_new(start, removals: 0)
}

type Card { number: Int, list: Text, has_id: Bool, has_note: Bool }

// A card's title, id and note are all its number.
fn board_of(edit rng: Rng, cards: [Card]) -> Value {
  var document = Value.parse(`{"todo":[],"done":[]}`)
  for card in cards {
    number = Value.of_int(card.number)
    var fields: Map<Text, Value> = Map.of_pairs([("t", number)])
    if card.has_id { fields["id"] = number } else if rng.below(2) == 0 { fields["id"] = :null }
    if card.has_note { fields["note"] = number }
    apply(edit document, :insert(at(card.list) + [Segment.item(0)], Value.of_fields(fields)))
  }

  document
}

fn any_card(edit rng: Rng, number: Int) -> Card {
  list = if rng.below(2) == 0 { "todo" } else { "done" }
  Card { number, list, has_id: rng.below(2) == 0, has_note: true }
}

test "each card keeps its own note, whichever of them have ids before and after a rewrite" (
  seed: u64,
) {
  var rng = random.new(seed), before = List<Card>(), after = List<Card>()

  // If a rewrite both deletes a draft and creates a card, the one may be taken for the other.
  creates_cards = rng.below(2) == 0
  for number in 0..rng.below(9) {
    var was = any_card(edit rng, number), now = any_card(edit rng, number)
    if not (was.has_id and now.has_id) { now.list = was.list }
    match rng.below(4) {
      0 if creates_cards => after.push(Card { ..now, has_note: false })
      1 if was.has_id or not creates_cards => before.push(was)
      else => {
        before.push(was)
        after.push(now)
      }
    }
  }

  rng.shuffle(edit after)
  var devices = board(board_of(edit rng, before).json())
  expected = board_of(edit rng, after)
  devices.edit_old(:set([], devices.lens.old_view(expected)))
  expect devices.newer == expected
}
