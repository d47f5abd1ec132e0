// Makes up documents in which many objects share their steps, and nearly all of them hide
// something. Hidden data seldom meets a move in the documents of sessions.tests.

import lenses { Edit, Lens, Segment, Step, Value, apply, at, get }
import random { Rng }
import ../core/generators { any_object, names, pick }
import ./devices { Devices }
import ./hidden { with_secrets }
import ./sessions { Author, locations }

// Two lists of similar cards. A step applies to the cards of both, or now and then of one.
pub fn any_board(edit rng: Rng, edit author: Author) -> Devices {
  var sample = any_object(edit rng, 3)
  apply(edit sample, :set(at("a"), any_object(edit rng, 2)))
  apply(edit sample, :set(at(pick(edit rng, ["c", "a/c"])), :text("y")))

  var older = Value.parse(`{"a":[],"b":[]}`)
  for id in 2..6 {
    var card = copy sample
    apply(edit card, :set(at("id"), Value.of_int(id)))
    omitted = at(pick(edit rng, names))
    if get(card, omitted) is not none and author.flip() { apply(edit card, :remove(omitted)) }
    apply(edit older, :insert(at(if id < 4 { "a/0" } else { "b/0" }), card))
  }

  var steps = List<Step>(), document = copy older
  for step in author.steps(sample) {
    placed = step.inside(pick(edit rng, ["*/*", "*/*", "a|b/*", "a|b/*", "a|b/*", "a/*"]))
    document = Lens.new([placed]).upgrade(document) catch _ { continue }
    steps.push(placed)
  }

  Devices.new(steps, with_secrets(edit rng, steps, older).json())
}

// Moves a value to another container at the same depth, where the same steps may well apply.
pub fn sideways_move(edit rng: Rng, document: Value) -> Edit {
  all = locations(document)
  origin = pick(edit rng, all)
  last = match origin.last() {
    :field(name) => Segment.field(if rng.below(4) == 0 { pick(edit rng, names) } else { name })
    else => Segment.item(0)
  }

  parents = all.filter(
    parent => parent.size == origin.size - 1 and match get(document, parent) {
      :object(fields) => last is :field(name) and not fields.has(name)
      :list(_) => last is :item(_)
      else => false
    }
  )

  :move(origin, if parents.is_empty() { origin } else { pick(edit rng, parents) + [last] })
}
