// Makes up the devices that a random test starts from. Hidden data seldom meets a move in just any
// document, so in a board many objects share their steps, and nearly all of them hide something.

import lenses { Edit, Lens, Location, Segment, Step, Value, apply, at, get }
import random { Rng }
import ../../core/generators { any_object, names, pick }
import ./authors { Author }
import ./devices { Devices }
import ./documents { locations }
import ./secrets { with_secrets }

pub const lists: List<Text> = ["a", "b", "c", "d"]

// Any document, with steps that it fits. It hides nothing yet.
pub fn any_document(edit author: Author) -> Devices {
  older = author.document()
  steps = author.steps(older)
  devices = Devices.new(steps, Lens.new(steps).upgrade(older).json())
  expect devices.older == older
  devices
}

// Two lists of similar cards. A step applies to the cards of both, or now and then of one.
pub fn any_board(edit rng: Rng, edit author: Author) -> Devices {
  (sample, older) = any_cards(edit rng, edit author)
  steps = author.steps(sample).map(step => {
    step.inside(pick(edit rng, ["*/*", "*/*", "a|b/*", "a|b/*", "a|b/*", "a/*"]))
  })

  board_with(edit rng, steps, older)
}

// The same with two more lists. Each step applies to any of the four, and every card has an id.
pub fn any_uneven_board(edit rng: Rng, edit author: Author) -> Devices {
  (sample, cards) = any_cards(edit rng, edit author)
  var older = cards
  for index, card in cards_in(older) {
    apply(edit older, :set(card + at("id"), Value.of_int(index + 2)))
  }

  for list in lists[2..] { apply(edit older, :set(at(list), Value.of_items([]))) }
  steps = author.steps(sample).flat_map(step => scattered(edit rng, step))
  board_with(edit rng, steps, older)
}

// Applies a step to the cards of some lists, as one step or as two that differ in their `inside`.
pub fn scattered(edit rng: Rng, step: Step) -> List<Step> {
  var chosen = copy lists
  rng.shuffle(edit chosen)
  chosen.truncate(1 + rng.below(lists.size))
  others = chosen.split_off(rng.below(chosen.size))
  [chosen, others]
    .filter(group => not group.is_empty())
    .map(group => step.inside("{group.join("|")}/*"))
}

pub fn cards_in(board: Value) -> List<Location> {
  locations(board).filter(location => location.size == 2)
}

// Returns a sample, and an old board whose cards are like it. Nearly all have ids of their own.
fn any_cards(edit rng: Rng, edit author: Author) -> (Value, Value) {
  var sample = any_object(edit rng, 3)
  apply(edit sample, :set(at("a"), any_object(edit rng, 2)))
  apply(edit sample, :set(at(pick(edit rng, ["c", "a/c"])), :text("y")))

  var older = Value.parse(`{"a":[],"b":[]}`)
  for id in 2..6 {
    var card = copy sample
    apply(edit card, :set(at("id"), Value.of_int(id)))
    omitted = at(pick(edit rng, names))
    if get(card, omitted) is not none and author.flip() { apply(edit card, :remove(omitted)) }
    apply(edit older, :insert(at(if id < 4 { "a/0" } else { "b/0" }), card))
  }

  (sample, older)
}

// Leaves out the steps that the board doesn't fit.
fn board_with(edit rng: Rng, candidates: [Step], older: Value) -> Devices {
  var steps = List<Step>(), document = copy older
  for step in candidates {
    document = Lens.new([step]).upgrade(document) catch _ { continue }
    steps.push(step)
  }

  Devices.new(steps, with_secrets(edit rng, steps, older).json())
}

// Moves a value to another container at the same depth, where the same steps may well apply.
pub fn sideways_move(edit rng: Rng, document: Value) -> Edit {
  all = locations(document)
  origin = pick(edit rng, all)
  last = match origin.last() {
    :field(name) => Segment.field(if rng.below(4) == 0 { pick(edit rng, names) } else { name })
    else => Segment.item(0)
  }

  parents = all.filter(
    parent => parent.size == origin.size - 1 and match get(document, parent) {
      :object(fields) => last is :field(name) and not fields.has(name)
      :list(_) => last is :item(_)
      else => false
    }
  )

  :move(origin, if parents.is_empty() { origin } else { pick(edit rng, parents) + [last] })
}
