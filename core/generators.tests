// Random documents and edits, made from so few names and values that they often overlap.

import random { Rng }
import ./edits { Edit, Location, Segment, children_of, get }
import ./values { Fields, Value }

pub const names: List<Text> = ["a", "b", "c", "id"]

pub fn pick<T: Copy>(edit rng: Rng, choices: [T]) -> T { choices[rng.below(choices.size)] }

pub fn any_scalar(edit rng: Rng) -> Value {
  pick(edit rng, [Value.null, :text("x"), :text("y"), Value.of_int(1)])
}

pub fn any_value(edit rng: Rng, depth: Int) -> Value {
  if depth <= 0 { return any_scalar(edit rng) }
  match rng.below(5) {
    0 => any_scalar(edit rng)
    1 | 2 => Value.of_items(List.filled_by(rng.below(5), _ => any_value(edit rng, depth - 1)))
    else => any_object(edit rng, depth)
  }
}

pub fn any_object(edit rng: Rng, depth: Int) -> Value {
  var fields = Fields()
  for name in names {
    if rng.below(2) == 0 { fields[name] = any_value(edit rng, depth - 1) }
  }

  Value.of_fields(fields)
}

// Now and then, its location is bad.
pub fn any_edit(edit rng: Rng, document: Value) -> Edit {
  match rng.below(5) {
    0 | 1 => :set(any_location(edit rng, document), any_value(edit rng, 2))
    2 => :insert(any_opening(edit rng, document), any_value(edit rng, 2))
    3 => :remove(any_location(edit rng, document))
    else => :move(any_location(edit rng, document), any_opening(edit rng, document))
  }
}

fn any_location(edit rng: Rng, value: Value) -> Location {
  (segment, child) = rng.choice(children_of(value)) else return []
  [segment] + if rng.below(3) == 0 { Location() } else { any_location(edit rng, child) }
}

fn any_opening(edit rng: Rng, document: Value) -> Location {
  var parent = any_location(edit rng, document)
  if get(document, parent) is not :list(_) | :object(_) { _ = parent.pop() }
  if get(document, parent) is :list(items) {
    return parent + [Segment.item(rng.below(items.size + 1))]
  }

  parent + [Segment.field(pick(edit rng, names + ["d", "e", "f"]))]
}
