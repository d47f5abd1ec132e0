// Random documents and edits, made from so few names and values that they often overlap.

import random { Rng }
import ./values { Fields, Value }

pub const names: List<Text> = ["a", "b", "c", "id"]

pub fn pick<T: Copy>(edit rng: Rng, choices: [T]) -> T { choices[rng.below(choices.size)] }

pub fn any_scalar(edit rng: Rng) -> Value {
  pick(edit rng, [Value.null, :text("x"), :text("y"), Value.of_int(1)])
}

pub fn any_value(edit rng: Rng, depth: Int) -> Value {
  if depth <= 0 { return any_scalar(edit rng) }
  match rng.below(5) {
    0 => any_scalar(edit rng)
    1 | 2 => Value.of_items(List.filled_by(rng.below(5), _ => any_value(edit rng, depth - 1)))
    else => any_object(edit rng, depth)
  }
}

pub fn any_object(edit rng: Rng, depth: Int) -> Value {
  var fields = Fields()
  for name in names {
    if rng.below(2) == 0 { fields[name] = any_value(edit rng, depth - 1) }
  }

  Value.of_fields(fields)
}
