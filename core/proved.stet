// Laws of the rules, which hold for every object. This file is only here for its proofs.

import ./rules { Blank, Pair, Rule }
import ./specs/contents { data_of }
import ./steps { Lens }
import ./values { Fields, Value }

// Whatever the old side makes of an object, the data that it can't see is still there.

pub proof fn add_keeps_its_field(field: Text, initial: Value?, older: Fields, prior: Fields) {
  claim if Rule.add(field, initial).to_new(older, prior) returns newer {
    identical(newer.get(field), prior.get(field))
  }
}

pub proof fn nest_keeps_other_fields(
  members: List<Text>,
  host: Text,
  older: Fields,
  prior: Fields,
  name: Text,
) {
  require not members.has(name)

  claim if Rule.nest(members, host).to_new(older, prior) returns newer
      and prior.get(host) is :object(was) {
    newer.get(host) is :object(now) and identical(now.get(name), was.get(name))
  }
}

pub proof fn wrap_keeps_later_items(field: Text, blank: Blank, older: Fields, prior: Fields) {
  claim if Rule.wrap(field, blank).to_new(older, prior) returns newer
      and prior.get(field) is :list(was)
      and was.size > 1 {
    newer.get(field) is :list(now) and now.size == was.size and identical(now[1..], was[1..])
  }
}

pub proof fn unnamed_fields_are_left_alone(rule: Rule, fields: Fields, prior: Fields?, name: Text) {
  require not rule.names().has(name)

  claim if rule.to_new(fields, prior) returns newer { identical(newer.get(name), fields.get(name)) }
  claim if rule.to_old(fields) returns older { identical(older.get(name), fields.get(name)) }
}

// Whatever the old side makes of an object, that's exactly what it sees afterward.

// An object that's directly inside may have been rebuilt, with its fields in another order.
spec fn are_same(first: Fields, second: Fields) -> Bool {
  every name: Text {
    identical(first.get(name), second.get(name))
      or (first.get(name) is :object(ours)
        and second.get(name) is :object(theirs)
        and every inner: Text { identical(ours.get(inner), theirs.get(inner)) })
  }
}

pub proof fn every_step_is_reversible(lens: Lens, step: Size, older: Fields, prior: Fields?) {
  require step < lens.steps.size

  spec rule = lens.steps[step].rule
  claim if rule.to_new(older, prior) returns newer { are_same(rule.to_old(newer), older) }

  rule_is_reversible(rule, older, prior)
}

proof fn rule_is_reversible(rule: Rule, older: Fields, prior: Fields?) {
  require rule.is_reversible()

  claim if rule.to_new(older, prior) returns newer { are_same(rule.to_old(newer), older) }

  if rule is :nest(_, _) { nest_is_reversible(rule, older, prior) }
  cases rule
}

proof fn nest_is_reversible(rule: Rule, older: Fields, prior: Fields?) {
  require rule is :nest(members, host) and not members.has(host)

  claim if rule.to_new(older, prior) returns newer { are_same(rule.to_old(newer), older) }
}

pub proof fn an_upgraded_document_looks_as_it_did(lens: Lens, older: Value) {
  claim if lens.upgrade(older) returns newer and lens.old_view(newer) returns view {
    data_of(view) == data_of(older)
  }
}

// A change to hidden data makes no difference to the old view.

pub proof fn add_hides_its_field(field: Text, initial: Value?, before: Fields, after: Fields) {
  require every name: Text {
    name == field or identical(before.get(name), after.get(name))
  }

  spec rule = Rule.add(field, initial)
  claim are_same(rule.to_old(before), rule.to_old(after))
}

pub proof fn nest_hides_other_fields(
  members: List<Text>,
  host: Text,
  before: Fields,
  after: Fields,
) {
  require every name: Text { name == host or identical(before.get(name), after.get(name)) }
  require before.get(host) is :object(was)
    and after.get(host) is :object(now)
    and every member in members { identical(was.get(member), now.get(member)) }

  spec rule = Rule.nest(members, host)
  claim if rule.to_old(before) returns view { are_same(view, rule.to_old(after)) }
}

pub proof fn wrap_hides_later_items(field: Text, blank: Blank, before: Fields, after: Fields) {
  require every name: Text {
    name == field or identical(before.get(name), after.get(name))
  }

  require before.get(field) is :list(was)
    and after.get(field) is :list(now)
    and identical(was.first(), now.first())

  spec rule = Rule.wrap(field, blank)
  claim are_same(rule.to_old(before), rule.to_old(after))
}

pub proof fn convert_hides_which_value(
  field: Text,
  pairs: List<Pair>,
  pass_others: Bool,
  before: Fields,
  after: Fields,
) {
  spec rule = if pass_others { Rule.convert_some(field, pairs) } else { Rule.convert(field, pairs) }

  require rule.is_reversible()
  require every name: Text {
    name == field or identical(before.get(name), after.get(name))
  }

  require any was in pairs {
    any now in pairs {
      before.get(field) == was.newer and after.get(field) == now.newer and was.older == now.older
    }
  }

  claim are_same(rule.to_old(before), rule.to_old(after))
}

// What the old side creates or overwrites has only the hidden data that the step starts it with.

pub proof fn created_objects_start_afresh(rule: Rule, older: Fields) {
  claim if rule.to_new(older, none) returns newer {
    match rule {
      :add(field, initial) => identical(newer.get(field), initial)
      :nest(members, host) => newer.get(host) is :object(inner)
        and every name: Text { members.has(name) or not inner.has(name) }
      :wrap(field, _) => newer.get(field) is not :list([_, _, ..])
      else => true
    }
  }
}

pub proof fn convert_writes_the_first_listed_value(
  field: Text,
  pairs: List<Pair>,
  pass_others: Bool,
  first: Size,
  older: Fields,
  prior: Fields?,
) {
  spec rule = if pass_others { Rule.convert_some(field, pairs) } else { Rule.convert(field, pairs) }

  require rule.is_reversible(), first < pairs.size, older.get(field) == pairs[first].older
  require every earlier in 0..first { pairs[earlier].older != pairs[first].older }

  claim rule.to_new(older, prior).get(field) == pairs[first].newer
}

// A value that passes through arrives exactly as it was written, and a missing field stays missing.

pub proof fn unlisted_values_pass_through(
  field: Text,
  pairs: List<Pair>,
  fields: Fields,
  prior: Fields?,
) {
  spec rule = Rule.convert_some(field, pairs)
  spec value = fields.get(field)

  require value is not :list(_) | :object(_)
  require every pair in pairs { pair.newer != value }

  claim rule.to_old(fields) returns older and identical(older.get(field), value)
  claim if every pair in pairs { pair.older != value } {
    rule.to_new(fields, prior) returns newer and identical(newer.get(field), value)
  }
}

// The option makes no difference to an object that fits without it.
pub proof fn listed_values_are_converted_as_ever(
  field: Text,
  pairs: List<Pair>,
  fields: Fields,
  prior: Fields?,
) {
  spec strict = Rule.convert(field, pairs)
  spec passing = Rule.convert_some(field, pairs)

  claim if strict.to_old(fields) returns older { identical(passing.to_old(fields), older) }
  claim if strict.to_new(fields, prior) returns newer {
    identical(passing.to_new(fields, prior), newer)
  }
}
