// The old view, written from the README's table of steps. It uses none of the package's logic.

import lenses { Rule, Selector, Step, Value }

data DoesNotFit {}

// Returns none if the document doesn't have the new shape.
pub fn model_view(steps: [Step], document: Value) -> Value? {
  var view = document
  for step in reverse steps {
    view = view_inside(step.scope, step.rule, view) catch DoesNotFit(_) { return none }
  }

  view
}

fn view_inside(scope: [Selector], rule: Rule, value: Value) -> Value {
  match (scope.first(), value) {
    (none, :object(fields)) => Value.of_fields(view_object(rule, fields.value))
    (:every_child, :list(items)) => {
      Value.of_items(items.map(item => view_inside(scope[1..], rule, item)))
    }
    (some(selector), :object(fields)) => Value.of_fields(Map.of_pairs(fields.map((name, child) => {
      is_chosen = if selector is :fields(names) { names.has(name) } else { true }
      (copy name, if is_chosen { view_inside(scope[1..], rule, child) } else { child })
    })))
    else => value
  }
}

fn view_object(rule: Rule, newer: Map<Text, Value>) -> Map<Text, Value> {
  var older = copy newer
  match rule {
    :rename(old_name, new_name) => {
      if newer.has(old_name) { fail DoesNotFit {} }
      if older.swap_remove(new_name) is some(value) { older[old_name] = value }
    }
    :add(field, _) => _ = older.swap_remove(field)
    :hoist(host, field) => {
      var inner = contents(newer.get(host))
      if inner.has(field) { fail DoesNotFit {} }
      if older.swap_remove(field) is some(value) {
        inner[field] = value
        older[host] = Value.of_fields(inner)
      }
    }
    :plunge(field, host) => {
      if newer.has(field) or newer.get(host) is not :object(_) { fail DoesNotFit {} }
      var inner = contents(newer.get(host))
      if inner.swap_remove(field) is some(value) { older[field] = value }
      older[host] = Value.of_fields(inner)
    }
    :nest(members, host) => {
      if members.any(member => newer.has(member)) { fail DoesNotFit {} }
      for name, value in contents(older.swap_remove(host)) {
        if members.has(name) { older[name] = value }
      }
    }
    :wrap(field, blank) => if newer.get(field) is :list(items) {
      older[field] = items.first() else :null
      if older[field] is :null and blank is :missing { _ = older.swap_remove(field) }
    } else if newer.get(field) is not none | :null {
      fail DoesNotFit {}
    }
    :convert(field, pairs) => if newer.has(field) {
      [pair] = pairs.filter(pair => pair.newer == newer[field]) else fail DoesNotFit {}
      older[field] = pair.older
    }
    :convert_some(field, pairs) => {
      if newer.get(field) is :list(_) | :object(_) { fail DoesNotFit {} }
      for pair in pairs {
        if newer.get(field) == pair.newer { older[field] = pair.older }
      }
    }
  }

  older
}

fn contents(host: Value?) -> Map<Text, Value> {
  if host is :object(fields) { return fields.value }
  if host is none | :null { Map() } else { fail DoesNotFit {} }
}
