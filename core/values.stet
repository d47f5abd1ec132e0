// The values that documents are made of, which are those of JSON.

import json { Json }
import ./specs/contents { data_of }

// Objects and lists are Frozen, so that the versions of a document share what they have in common,
// and a copy is cheap. `==` ignores the order of fields, and compares numbers as they're written.
pub type Value =
  | null
  | bool(Bool)
  | number(json.Number)
  | text(Text)
  | list(Frozen<List<Value>>)
  | object(Frozen<Fields>)

pub type Fields = Map<Text, Value>

pub fn Value.of_int(number: Int) -> Value { :number(json.Number.from_int(number)) }

pub fn Value.of_items(take items: List<Value>) -> Value { :list(Frozen.of(items)) }

pub fn Value.of_fields(take fields: Fields) -> Value { :object(Frozen.of(fields)) }

// This is the most that the JSON reader allows. Edits can make a document deeper than its default.
const deepest = 10_000

pub fn Value.parse(source: Str) -> Value fails json.Error {
  from_tree(json.parse_with(source, json.Options { max_depth: deepest }).tree())
}

// Fields are written in order of name, so equal values have the same text.
pub fn Value.json(self) -> Text { to_tree(self).json() }

pub fn Value.is_container(self) -> Bool { self is :list(_) | :object(_) }

// This is `==`, for code whose proof depends on the answer. The prover can't see into `==` on a Map
// of Values.
internal fn Value.is_same_as(self, other: Value) -> Bool {
  claim result == (data_of(self) == data_of(other))

  proof contents.data_of_parts(self)
  proof contents.data_of_parts(other)
  match (self, other) {
    (:list(ours), :list(theirs)) => {
      if ours.size != theirs.size { return false }
      for index, item in ours {
        invariant every done in 0..index { data_of(ours[done]) == data_of(theirs[done]) }

        if not item.is_same_as(theirs[index]) { return false }
      }
    }
    (:object(ours), :object(theirs)) => {
      for name, _ in theirs {
        if not ours.has(name) { return false }
      }

      for name, child in ours {
        if not (theirs.get(name) is some(twin) and child.is_same_as(twin)) { return false }
      }

      proof contents.same_fields_are_equal(data_of(self), data_of(other))
    }
    else => return self == other
  }

  true
}

pub Value is Shown {
  fn text(self) -> Text { @json() }
}

// With a json.Tree in its place, a value more than 100 levels deep would be written and not read
// back.
pub Value is StandIn {
  fn stand_in(self) -> json.RawJson {
    json.RawJson.read_json(@json()) else panic("a value is always written as valid JSON")
  }

  fn from_stand_in(take raw: json.RawJson) -> Value? {
    some(Value.parse(raw.text())) catch _ { none }
  }
}

fn from_tree(tree: json.Tree) -> Value {
  match tree {
    :null => :null
    :bool(truth) => :bool(truth)
    :number(number) => :number(number)
    :text(text) => :text(text)
    :list(items) => Value.of_items(items.map(item => from_tree(item)))
    :object(members) => {
      var fields = Fields()
      for index, name in members.names { fields[name] = from_tree(members.values[index]) }
      Value.of_fields(fields)
    }
  }
}

fn to_tree(value: Value) -> json.Tree {
  match value {
    :null => :null
    :bool(truth) => :bool(truth)
    :number(number) => :number(number)
    :text(text) => :text(text)
    :list(items) => :list(items.map(item => to_tree(item)))
    :object(fields) => {
      json.from_members(fields.keys().sorted().map(name => (name, to_tree(fields[name]))))
    }
  }
}
