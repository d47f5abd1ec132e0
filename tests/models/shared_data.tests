// Says which hidden data a value has to keep when it moves to other steps.

import lenses { Lens, Location, Step, Value }
import random
import ../support/devices { Devices }
import ../support/documents { is_within }
import ../support/secrets { with_secrets }
import ./hidden { Hidden, hidden_data }

// A moved value has to keep each kind of hidden data that the new side could write where it lands.
pub fn expect_shared_data_kept(
  before: Devices,
  after: Devices,
  origin: Location,
  destination: Location,
) {
  steps = before.lens.steps
  (ours, theirs) = (possible_data(steps, before.older), possible_data(steps, after.older)) catch _ {
    return
  }

  found = hidden_data(steps, after.newer).map(hidden => hidden.by_rule(steps))
  for hidden in hidden_data(steps, before.newer).map(hidden => hidden.by_rule(steps)) {
    if not is_within(hidden.owner, origin) { continue }

    // If a field is converted twice, it may reach the shared step with another meaning.
    moved = Hidden { ..hidden, owner: destination + hidden.owner[origin.size..] }
    if is_converted_twice(steps, hidden.owner, ours)
        or is_converted_twice(steps, moved.owner, theirs) {
      continue
    }

    // If it's wrapped twice in one place and once in the other, only one wrap is shared.
    if count_like(moved, theirs) >= max(count_like(hidden, ours), 1) { expect found.has(moved) }
  }
}

// Something for each step to hide, wherever it can in this old document.
fn possible_data(steps: [Step], take document: Value) -> List<Hidden> {
  var rng = random.new(0), possible = List<Hidden>()
  for index, step in steps {
    all = hidden_data(steps[..=index], with_secrets(edit rng, [step], document))
    possible.append(
      all.filter(hidden => hidden.step() == index).map(hidden => hidden.by_rule(steps))
    )
    document = Lens.new([step]).upgrade(document)
  }

  possible
}

fn is_converted_twice(steps: [Step], field: Location, all: [Hidden]) -> Bool {
  all.count(
    other => other.owner == field
      and steps[other.step()].rule is :convert(_, _) | :convert_some(_, _)
  ) > 1
}

fn count_like(hidden: Hidden, others: [Hidden]) -> Int {
  others.count(other => other.owner == hidden.owner and other.trail == hidden.trail)
}
