// What it means for one document to be the old view of another. This is README.md's table of steps,
// and uses none of the code that converts documents.

import ../edits { Segment }
import ../rules { Direction, Rule }
import ../steps { Selector, Step }
import ../values { Fields, Value }
import ./contents {
  Data, data_of, data_of_parts, fields_of_object, object_of, same_fields_are_equal,
}

// Whether `older` is how a rule shows the object `newer` to the old side.
pub spec fn shows(rule: Rule, newer: Data, older: Data) -> Bool {
  newer is :object(_)
    and older is :object(_)
    and (every name: Text {
      is_named(rule, name) or older.field(name) == newer.field(name)
    })
    and shows_named_fields(rule, newer, older)
}

pub spec fn is_named(rule: Rule, name: Text) -> Bool {
  match rule {
    :rename(first, second) | :hoist(first, second) | :plunge(first, second) =>
      name == first or name == second
    :add(field, _) | :wrap(field, _) | :convert(field, _) | :convert_some(field, _) => name == field
    :nest(members, host) => name == host or members.has(name)
  }
}

pub spec fn shows_named_fields(rule: Rule, newer: Data, older: Data) -> Bool {
  match rule {
    :rename(old_name, new_name) => newer.field(old_name) is :absent
      and older.field(new_name) is :absent
      and older.field(old_name) == newer.field(new_name)
    :add(field, _) => older.field(field) is :absent
    :hoist(host, field) => is_moved_into(newer, older, host, field)
    :plunge(field, host) =>
      older.field(host) is :object(_) and is_moved_into(older, newer, host, field)
    :nest(members, host) => newer.field(host) is :absent | :null | :object(_)
      and older.field(host) is :absent
      and every member in members {
        newer.field(member) is :absent and older.field(member) == newer.field(host).field(member)
      }
    :wrap(field, blank) => match newer.field(field) {
      :absent | :null => older.field(field) == newer.field(field)
      :list([] | [:null, ..]) => older.field(field)
        == if blank is :null { Data.null } else { :absent }
      :list([first, ..]) => older.field(field) == first
      else => false
    }
    :convert(field, pairs) => (newer.field(field) is :absent and older.field(field) is :absent)
      or any pair in pairs {
        newer.field(field) == data_of(pair.newer) and older.field(field) == data_of(pair.older)
      }
    :convert_some(field, pairs) => (any pair in pairs {
      newer.field(field) == data_of(pair.newer) and older.field(field) == data_of(pair.older)
    })
      or (older.field(field) == newer.field(field)
        and newer.field(field) is not :list(_) | :object(_)
        and every pair in pairs { newer.field(field) != data_of(pair.newer) })
  }
}

// One object has the field beside its host, and the other has it inside.
spec fn is_moved_into(beside: Data, inside: Data, host: Text, field: Text) -> Bool {
  inside.field(field) is :absent
    and beside.field(host) is :absent | :null | :object(_)
    and beside.field(host).field(field) is :absent
    and (if beside.field(field) is :absent and beside.field(host) is not :object(_) {
      inside.field(host) == beside.field(host)
    } else {
      inside.field(host) is :object(_)
    })
    and inside.field(host).field(field) == beside.field(field)
    and every name: Text {
      name == field or inside.field(host).field(name) == beside.field(host).field(name)
    }
}

// The rule applies to every object that the scope leads to, and everything else is the same.
pub spec fn is_view(rule: Rule, scope: [Selector], newer: Data, older: Data) -> Bool {
  decreases scope.size

  match (scope.first(), newer) {
    (none, :object(_)) => shows(rule, newer, older)
    (some(selector), :object(_)) => older is :object(_) and every name: Text {
      if selects(selector, :field(name)) {
        is_view(rule, scope[1..], newer.field(name), older.field(name))
      } else {
        older.field(name) == newer.field(name)
      }
    }
    (:every_child, :list(items)) => older is :list(shown)
      and shown.size == items.size
      and every index in 0..items.size { is_view(rule, scope[1..], items[index], shown[index]) }
    else => older == newer
  }
}

pub spec fn selects(selector: Selector, segment: Segment) -> Bool {
  selector is :every_child
    or (selector is :fields(names) and segment is :field(name) and names.has(name))
}

// Whether two values at some depth agree across a step, which edits cross from source to target.
pub spec fn agree_across(
  step: Step,
  direction: Direction,
  depth: Int,
  source: Data,
  target: Data,
) -> Bool {
  scope = step.scope[depth.clamp(0, step.scope.size)..]
  match direction {
    :forward => is_view(step.rule, scope, target, source)
    :backward => is_view(step.rule, scope, source, target)
  }
}

// Each of these shapes is the old view of the next, by the step between them.
pub spec fn are_in_step(steps: [Step], shapes: [Data]) -> Bool {
  shapes.size == steps.size + 1 and every index, step in steps {
    is_view(step.rule, step.scope, shapes[index + 1], shapes[index])
  }
}

pub proof fn there_is_one_view(
  rule: Rule,
  scope: [Selector],
  newer: Data,
  first: Data,
  second: Data,
) {
  require rule.is_reversible()
  decreases scope.size

  claim if is_view(rule, scope, newer, first) and is_view(rule, scope, newer, second) {
    first == second
  }

  if not (is_view(rule, scope, newer, first) and is_view(rule, scope, newer, second)) { return }
  if scope.is_empty() {
    if newer is :object(_) { an_object_has_one_view(rule, newer, first, second) }
    return
  }

  if newer is :object(_) {
    prove every name: Text { first.field(name) == second.field(name) } by {
      there_is_one_view(rule, scope[1..], newer.field(name), first.field(name), second.field(name))
    }

    same_fields_are_equal(first, second)
  }

  if newer is :list(items) and first is :list(ours) and second is :list(theirs) {
    prove every index in 0..items.size { ours[index] == theirs[index] } by {
      there_is_one_view(rule, scope[1..], items[index], ours[index], theirs[index])
    }
  }
}

pub proof fn view_is_the_only_one(step: Step, newer: Data, view: Data) {
  require step.rule.is_reversible(), is_view(step.rule, step.scope, newer, view)

  claim every other: Data {
    not is_view(step.rule, step.scope, newer, other) or other == view
  } by {
    there_is_one_view(step.rule, step.scope, newer, view, other)
  }
}

proof fn an_object_has_one_view(rule: Rule, newer: Data, first: Data, second: Data) {
  require rule.is_reversible(), shows(rule, newer, first), shows(rule, newer, second)

  claim first == second

  if rule is :hoist(host, _) | :plunge(_, host) and first.field(host) is :object(_) {
    same_fields_are_equal(first.field(host), second.field(host))
  }

  same_fields_are_equal(first, second)
}

// The code that converts an object agrees with the table.

pub proof fn to_old_shows(rule: Rule, newer: Fields) {
  require rule.is_reversible()

  claim if rule.to_old(newer) returns older { shows(rule, object_of(newer), object_of(older)) }

  if rule.to_old(newer) returns older {
    prove every name: Text {
      is_named(rule, name) or identical(older.get(name), newer.get(name))
    } by {
      cases rule
    }

    open_up(rule, newer)
    open_up(rule, older)
    prove shows_named_fields(rule, object_of(newer), object_of(older)) by { cases rule }
  }
}

pub proof fn to_new_is_shown(rule: Rule, older: Fields, prior: Fields?) {
  require rule.is_reversible()

  claim if rule.to_new(older, prior) returns newer {
    shows(rule, object_of(newer), object_of(older))
  }

  if rule is :hoist(_, _) {
    hoist_is_shown(rule, older, prior)
    return
  }

  if rule is :nest(_, _) {
    nest_is_shown(rule, older, prior)
    return
  }

  if rule.to_new(older, prior) returns newer {
    prove every name: Text {
      is_named(rule, name) or identical(older.get(name), newer.get(name))
    } by {
      cases rule
    }

    open_up(rule, newer)
    open_up(rule, older)
    prove shows_named_fields(rule, object_of(newer), object_of(older)) by { cases rule }
  }
}

proof fn hoist_is_shown(rule: Rule, older: Fields, prior: Fields?) {
  require rule is :hoist(_, _), rule.is_reversible()

  claim if rule.to_new(older, prior) returns newer {
    shows(rule, object_of(newer), object_of(older))
  }

  if rule is :hoist(host, field) and rule.to_new(older, prior) returns newer {
    prove every name: Text {
      is_named(rule, name) or identical(older.get(name), newer.get(name))
    }

    prove not older.has(field) and newer.get(host) is none | :null | :object(_)
    prove identical(inner(older, host, field), newer.get(field))
      and inner(newer, host, field) is none
    prove every name: Text {
      name == field or identical(inner(older, host, name), inner(newer, host, name))
    }

    prove if newer.has(field) or newer.get(host) is :object(_) {
      older.get(host) is :object(_)
    } else {
      identical(older.get(host), newer.get(host))
    }

    open_up(rule, newer)
    open_up(rule, older)
  }
}

proof fn nest_is_shown(rule: Rule, older: Fields, prior: Fields?) {
  require rule is :nest(_, _), rule.is_reversible()

  claim if rule.to_new(older, prior) returns newer {
    shows(rule, object_of(newer), object_of(older))
  }

  if rule is :nest(members, host) and rule.to_new(older, prior) returns newer {
    prove every name: Text {
      is_named(rule, name) or identical(older.get(name), newer.get(name))
    }

    prove not older.has(host) and newer.get(host) is :object(_)
    prove every member in members {
      not newer.has(member) and identical(older.get(member), inner(newer, host, member))
    }

    open_up(rule, newer)
    open_up(rule, older)
  }
}

spec fn inner(fields: Fields, host: Text, name: Text) -> Value? {
  if fields.get(host) is :object(own) { own.get(name) } else { none }
}

// Gives an object's data as deep as a rule looks.
proof fn open_up(rule: Rule, fields: Fields) {
  claim every name: Text {
    object_of(fields).field(name) == contents.data_or_absent(fields.get(name))
  }

  claim if rule is :hoist(host, _) | :plunge(_, host) | :nest(_, host)
      and fields.get(host) is :object(own) {
    every name: Text {
      object_of(fields).field(host).field(name) == contents.data_or_absent(own.get(name))
    }
  }

  claim if rule is :wrap(field, _) and fields.get(field) is :list(items) {
    object_of(fields).field(field) == contents.list_of(items.value)
  }

  fields_of_object(fields)
  if rule is :hoist(name, _) | :plunge(_, name) | :nest(_, name) | :wrap(name, _)
      and fields.get(name) is some(value) {
    data_of_parts(value)
  }
}
