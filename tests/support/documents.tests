// Looks through documents. It uses none of the package's own walks.

import lenses { Location, Segment, Value, get }

// Every location in a value, nearest the top first.
pub fn locations(document: Value) -> List<Location> {
  var found: List<Location> = [[]], next = 0
  while next < found.size {
    parent = found[next]
    match get(document, parent) {
      :object(fields) => for name, _ in fields { found.push(parent + [Segment.field(name)]) }
      :list(items) => for index in 0..items.size { found.push(parent + [Segment.item(index)]) }
      else => {}
    }

    next += 1
  }

  found
}

pub fn value_at(document: Value, location: [Segment]) -> Value {
  get(document, location) else panic("it was chosen from the document")
}

pub fn is_within(location: [Segment], outer: [Segment]) -> Bool {
  location.first_items(outer.size) == outer
}
