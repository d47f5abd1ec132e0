// Both sides move cards among lists that each hide something of their own. A ledger has what each
// card held when the old side last took it from each list, which is all that may come back there.

import lenses { Edit, Location, Step, Value, add, apply, at, get }
import random { Rng }
import ../../core/generators { pick }
import ../support/boards { cards_in }
import ../support/devices { Devices, Way }
import ../support/documents { value_at }

const lists: List<Text> = ["a", "b", "c"]

// No two lists share the step that hides `own`, and `c` has none.
fn any_board(edit rng: Rng) -> Devices {
  var steps: List<Step> = [add("own", :bool(false)).inside("a/*"), add("own").inside("b/*")]
  if rng.below(2) == 0 { steps.push(add("note").inside("*/*")) }
  rng.shuffle(edit steps)
  Devices.new(steps, `{"a":[{"id":1,"t":0,"own":1}],"b":[{"id":2,"t":0,"own":2}],"c":[]}`)
}

fn initial_at(card: Location) -> Value? {
  if card[0] == :field("a") { Value.bool(false) } else { none }
}

// The new side hides something new in a card, or the initial value, or nothing.
fn edit_hidden(edit rng: Rng, edit devices: Devices, card: Location) {
  field = card + at("own")
  devices.edit_new(:set(field, pick(edit rng, [Value.of_int(rng.below(1 << 50)), :bool(false)])))
  if rng.below(3) == 0 { devices.edit_new(:remove(field)) }
}

fn move_by_new_side(edit rng: Rng, edit devices: Devices, origin: Location, destination: Location) {
  card = value_at(devices.older, origin)
  devices.edit_new(:set(origin, card))
  var rewritten = copy devices.newer, draft = copy card
  apply(edit rewritten, :move(origin, destination))
  apply(edit draft, :remove(at("id")))
  numbering = Edit.set(destination + at("id"), value_at(card, at("id")))
  changes: List<Edit> = match rng.below(4) {
    0 => [:move(origin, destination), numbering]
    1 => [:set([], rewritten)]
    2 => [:remove(origin), :insert(destination, card)]
    else => [:remove(origin), :insert(destination, draft), numbering]
  }

  if rng.below(2) == 0 {
    devices.batch_new(changes)
  } else {
    for change in changes { devices.edit_new(change) }
  }
}

test "a card only finds what it held when the old side last took it from the list" (seed: u64) {
  set_time_limit(120s)
  var rng = random.new(seed), devices = any_board(edit rng)
  var left = Map<(Text, Location), (Value, Value?)>()

  // A deleted card is only known by how it looked, so no run both cuts cards and retitles them.
  cuts = rng.below(2) == 0
  for _ in 0..40 {
    origin = pick(edit rng, cards_in(devices.older))
    destination = at("{pick(edit rng, lists)}/0")
    if not cuts and rng.below(3) == 0 {
      devices.edit_old(:set(origin + at("t"), Value.of_int(rng.below(2))))
    }

    if origin[0] != :field("c") and rng.below(2) == 0 {
      edit_hidden(edit rng, edit devices, origin)
    }

    if origin[0] == destination[0] {
      devices.restart()
      continue
    }

    if rng.below(3) == 0 {
      move_by_new_side(edit rng, edit devices, origin, destination)
      continue
    }

    card = value_at(devices.older, origin)
    id = value_at(card, at("id")).json()
    left[(id, copy origin[..1])] = (card, copy get(devices.newer, origin + at("own")))
    if cuts and rng.below(3) == 0 {
      for change in [Edit.remove(origin), :insert(destination, card)] { devices.edit_old(change) }
    } else {
      devices.drag(pick(edit rng, Way.all), origin, destination)
    }

    var expected = initial_at(destination)
    if left.get((id, copy destination[..1])) is some((look, held)) and look == card {
      expected = held
      _ = left.swap_remove((id, copy destination[..1]))
    }

    expect get(devices.newer, destination + at("own")) == expected
  }
}
