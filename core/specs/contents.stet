// What a value holds, without the order of its fields. Claims compare documents in this form, which
// makes two of them the same just if they have the same values in the same places.

part editing, rewriting

import ../edits { Edit, Location, Segment }
import ../values { Fields, Value }

pub spec type Data =
  | absent
  | null
  | bool(Bool)
  | number(Text)
  | text(Text)
  | list(List<Data>)
  | object(Members)

pub spec type Members { names: List<Text>, values: List<Data> }
  claim is_rising(@names) and @values.size == @names.size
  claim every name in @names { is_name(name) }
  claim every value in @values { value is not :absent }

// A proof's texts can be any bytes at all, but a field's name is one that code could hold.
spec fn is_name(name: Text) -> Bool { name.size <= 1 << 48 and is_utf8(name) }

spec fn is_rising(names: [Text]) -> Bool {
  every j in 0..names.size {
    every i in 0..j { names[i] < names[j] }
  }
}

spec fn Members.get(self, name: Text) -> Data {
  opaque

  claim (result is :absent) == not @names.has(name)
  claim every index, other in @names { other != name or result == @values[index] }

  if @names.find(name) is some(index) { @values[index] } else { :absent }
}

spec fn Members.put(self, name: Text, value: Data) -> Members {
  opaque

  require is_name(name)
  claim every other: Text {
    result.get(other) == if other == name { value } else { @get(other) }
  }

  names = renamed(@names, name, value is not :absent)
  Members { names, values: names.map(other => if other == name { value } else { @get(other) }) }
}

spec fn renamed(names: [Text], name: Text, is_member: Bool) -> List<Text> {
  opaque

  require is_rising(names)
  claim is_rising(result)
  claim every other in result { other == name or names.has(other) }
  claim every other: Text {
    result.has(other) == if other == name { is_member } else { names.has(other) }
  }

  own: List<Text> = if is_member { [name] } else { [] }
  names.filter(other => other < name) + own + names.filter(other => other > name)
}

// The first `count` fields.
spec fn members_of(fields: Fields, count: Int) -> Members {
  if count <= 0 or count > fields.size { return Members { names: [], values: [] } }
  entry = fields.entry_list()[count - 1]
  members_of(fields, count - 1).put(entry.key, data_of(entry.value))
}

proof fn members_of_has_each(fields: Fields, count: Int, name: Text) {
  require 0 <= count <= fields.size
  decreases count

  spec found = members_of(fields, count).get(name)
  spec entries = fields.entry_list()
  claim every index in 0..count {
    entries[index].key != name or found == data_of(entries[index].value)
  }

  claim found is :absent or any index in 0..count { entries[index].key == name }

  if count > 0 { members_of_has_each(fields, count - 1, name) }
}

pub spec fn data_of(value: Value) -> Data {
  opaque

  claim match value {
    :null => result is :null
    :bool(truth) => result == :bool(truth)
    :number(number) => result == :number(number.source)
    :text(text) => result == :text(text)
    :list(items) => result is :list(own) and own.size == items.size
    :object(_) => result is :object(_)
  }

  match value {
    :null => :null
    :bool(truth) => :bool(truth)
    :number(number) => :number(number.source)
    :text(text) => :text(text)
    :list(items) => :list(items.map(item => data_of(item)))
    :object(fields) => :object(members_of(fields.value, fields.size))
  }
}

pub spec fn object_of(fields: Fields) -> Data { :object(members_of(fields, fields.size)) }

pub spec fn items_of(items: [Value]) -> List<Data> { items.map(item => data_of(item)) }

pub spec fn list_of(items: [Value]) -> Data { :list(items_of(items)) }

pub spec fn data_or_absent(value: Value?) -> Data {
  if value is some(present) { data_of(present) } else { :absent }
}

pub spec fn Data.field(self, name: Text) -> Data {
  opaque

  claim self is :object(_) or result is :absent

  if self is :object(members) { members.get(name) } else { :absent }
}

pub spec fn Data.with_field(self, name: Text, value: Data) -> Data {
  opaque

  require is_name(name)
  claim if self is :object(_) {
    result is :object(_) and every other: Text {
      result.field(other) == if other == name { value } else { @field(other) }
    }
  }

  if self is :object(members) { :object(members.put(name, value)) } else { self }
}

// Takes the fields with these names from another object.
pub spec fn Data.with_fields(self, names: [Text], source: Data) -> Data {
  opaque

  decreases names.size
  claim if self is :object(_) {
    result is :object(_) and every name: Text {
      result.field(name) == if names.has(name) { source.field(name) } else { @field(name) }
    }
  }

  name = names.first() else return self
  rest = @with_fields(names[1..], source)
  if is_name(name) { rest.with_field(name, source.field(name)) } else { rest }
}

pub proof fn fields_of_object(fields: Fields) {
  claim every name: Text {
    object_of(fields).field(name) == data_or_absent(fields.get(name))
  } by {
    members_of_has_each(fields, fields.size, name)
  }
}

pub proof fn data_of_parts(value: Value) {
  claim if value is :object(fields) {
    data_of(value) == object_of(fields.value) and every name: Text {
      data_of(value).field(name) == data_or_absent(fields.get(name))
    }
  }

  claim if value is :list(items) { data_of(value) == list_of(items.value) }

  if value is :object(fields) { fields_of_object(fields.value) }
}

pub proof fn same_fields_are_equal(first: Data, second: Data) {
  require first is :object(_), second is :object(_)
  require every name: Text { first.field(name) == second.field(name) }

  claim first == second

  if first is :object(ours) and second is :object(theirs) {
    prove every name: Text { ours.names.has(name) == theirs.names.has(name) }

    same_members_sorted(ours.names, theirs.names, (a, b) => a < b)
    prove every index, name in ours.names { ours.values[index] == theirs.values[index] } by {
      prove ours.get(name) == theirs.get(name)
    }
  }
}
