// Says just which objects each rule accepts, so that its laws can't be met by refusing them all.
// This file is only here for its proofs.

import ./rules { Rule }
import ./values { Fields, Value }

spec fn can_be_host(value: Value?) -> Bool { value is none | :null | :object(_) }

spec fn holds(host: Value?, name: Text) -> Bool { host is :object(inner) and inner.has(name) }

// The object uses no name that the new shape needs, and has what the rule expects.
spec fn has_old_shape(rule: Rule, fields: Fields) -> Bool {
  match rule {
    :rename(_, name) | :add(name, _) | :nest(_, name) => not fields.has(name)
    :hoist(host, field) => not fields.has(field) and can_be_host(fields.get(host))
    :plunge(field, host) => fields.get(host) is :object(_) and not holds(fields.get(host), field)
    :wrap(_, _) => true
    :convert(field, pairs) =>
      not fields.has(field) or pairs.any(pair => pair.older == fields[field])
    :convert_some(field, pairs) => not fields.has(field)
      or pairs.any(pair => pair.older == fields[field])
      or (fields[field] is not :list(_) | :object(_)
        and pairs.all(pair => pair.newer != fields[field]))
  }
}

spec fn has_new_shape(rule: Rule, fields: Fields) -> Bool {
  match rule {
    :rename(old_name, _) => not fields.has(old_name)
    :add(_, _) => true
    :hoist(host, field) => can_be_host(fields.get(host)) and not holds(fields.get(host), field)
    :plunge(field, host) => not fields.has(field) and fields.get(host) is :object(_)
    :nest(members, host) =>
      can_be_host(fields.get(host)) and not members.any(name => fields.has(name))
    :wrap(field, _) => fields.get(field) is none | :null | :list(_)
    :convert(field, pairs) =>
      not fields.has(field) or pairs.any(pair => pair.newer == fields[field])
    :convert_some(field, _) => fields.get(field) is not :list(_) | :object(_)
  }
}

// A wrapped field has later items, and the old side clears it in a way that no list looks like.
spec fn would_erase(rule: Rule, older: Fields, prior: Fields) -> Bool {
  rule is :wrap(field, blank)
    and prior.get(field) is :list(items)
    and items.size > 1
    and (older.get(field), blank) is (none, :null) | (:null, :missing)
}

pub proof fn new_objects_are_accepted(rule: Rule, newer: Fields) {
  require rule.is_reversible()

  claim (rule.to_old(newer) succeeds) == has_new_shape(rule, newer)

  cases rule
}

pub proof fn old_objects_are_accepted(rule: Rule, older: Fields) {
  require rule.is_reversible()

  claim (rule.to_new(older, none) succeeds) == has_old_shape(rule, older)
}

// Hidden data only stands in the way of an edit that would erase it.
pub proof fn edited_objects_are_accepted(rule: Rule, older: Fields, prior: Fields) {
  require rule.is_reversible(), has_new_shape(rule, prior)

  claim (rule.to_new(older, prior) succeeds)
    == (has_old_shape(rule, older) and not would_erase(rule, older, prior))

  cases rule
}
