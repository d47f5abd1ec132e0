// Says when an edit from the old side may be refused.

import lenses { Edit, Lens, Misfit, Segment, Value, add, apply, at, get, rename, wrap }
import ../support/devices { Devices, move, remove }
import ./fates { fate_of }
import ./hidden { Hidden, hidden_data, owner_of }

// `after` is what the edit makes of the old document. Either that has no new form, or the misfit
// has to point at some hidden data that really is in the way.
pub fn is_fair_refusal(devices: Devices, change: Edit, after: Value, misfit: Misfit) -> Bool {
  _ = devices.lens.upgrade(after) catch _ { return true }

  erases_later_items(devices, change, after, misfit) or strands_hidden_data(devices, change, misfit)
}

// A move takes hidden data to a place where another step applies to it.
fn strands_hidden_data(devices: Devices, change: Edit, misfit: Misfit) -> Bool {
  steps = devices.lens.steps
  owner = owner_of(steps[..misfit.step], misfit.location)
  change is :move(_, _) and hidden_data(steps, devices.newer).any(hidden => {
    fate = fate_of(steps, devices.older, change, hidden)
    hidden.step() < misfit.step and fate.may_be_deleted and fate.places.has(owner)
  })
}

fn erases_later_items(devices: Devices, change: Edit, after: Value, misfit: Misfit) -> Bool {
  // If a move clears the field that it leaves, the misfit is located before the insertion.
  if change is :move(origin, _) {
    var halfway = copy devices.older
    apply(edit halfway, :remove(origin))
    if erases_later_items(devices, :remove(origin), halfway, misfit) { return true }
  }

  hidden_data(devices.lens.steps, devices.newer).any(hidden => {
    places = fate_of(devices.lens.steps, devices.older, change, hidden).places
    places.any(owner => is_erased(devices.lens, Hidden { ..hidden, owner }, after, misfit))
  })
}

// Whether this is a later item of the misfit's field, and the edit clears that in the wrong way.
fn is_erased(lens: Lens, hidden: Hidden, after: Value, misfit: Misfit) -> Bool {
  (:would_erase, :wrap(_, blank)) = (misfit.problem, lens.steps[misfit.step].rule) else return false
  second = misfit.location + [Segment.item(1)]
  later = Hidden.new(lens.steps, misfit.step, second, hidden.value)
  if hidden.by_rule(lens.steps) != later.by_rule(lens.steps) { return false }

  unwrapped = Lens.new(copy lens.steps[..misfit.step]).upgrade(after)
  (get(unwrapped, misfit.location), blank) is (none, :null) | (:null, :missing)
}

test "a field may only be kept from being cleared by its own later items" {
  devices = Devices.new([wrap("a", blank: :null).inside("*")], `[{"a":[1,2]},{"a":[3]}]`)
  (path, after, is_fair) = each(("0/a", `[{},{"a":3}]`, true), ("1/a", `[{"a":1},{}]`, false))
  misfit = Misfit { step: 0, location: at(path), problem: :would_erase }
  expect is_fair_refusal(devices, remove(path), Value.parse(after), misfit) == is_fair
}

test "a move may only be refused for hidden data that it takes to other steps" {
  var devices = Devices.new(
    [add("x").inside("*/*"), rename("a", "b").inside("done/*/x")],
    `{"todo":[{"x":{"b":1}}],"next":[],"done":[]}`,
  )

  expect devices.edit_old(move("todo/0", "done/0")) fails Misfit { location: at("done/0/x/b"), .. }
  (list, is_fair) = each(("done", true), ("next", false))
  change = move("todo/0", "{list}/0")
  var after = copy devices.older
  apply(edit after, change)
  misfit = Misfit { step: 1, location: at("{list}/0/x/b"), problem: :name_taken }
  expect is_fair_refusal(devices, change, after, misfit) == is_fair
}
