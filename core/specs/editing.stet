// What an edit means.

part of contents

pub spec type Change = set(Data) | insert(Data) | remove

// Whether there's a child here, or a field could be added.
pub spec fn Data.has_place(self, segment: Segment) -> Bool {
  match segment {
    :field(_) => self is :object(_)
    :item(index) => self is :list(items) and index < items.size
  }
}

pub spec fn Data.child(self, segment: Segment) -> Data {
  match segment {
    :field(name) => @field(name)
    :item(index) => if self is :list(items) and index < items.size { items[index] } else { :absent }
  }
}

pub spec fn Data.with_child(self, segment: Segment, child: Data) -> Data {
  match segment {
    :field(name) => @with_field(name, child)
    :item(index) => if self is :list(items) and index < items.size {
      :list(items.with_item_at(index, child))
    } else {
      self
    }
  }
}

pub spec fn Data.at(self, location: [Segment]) -> Data {
  decreases location.size
  claim self is not :absent or result is :absent

  if location.is_empty() { self } else { @child(location[0]).at(location[1..]) }
}

// This and the next two return none if an edit can't be made.
pub spec fn Data.changed(self, location: [Segment], action: Change) -> Data? {
  decreases location.size

  if location.is_empty() {
    return match action {
      :set(value) => value
      :insert(value) => if self is :absent { value } else { none }
      :remove => if self is :absent { none } else { Data.absent }
    }
  }

  if location is [:item(index)] and self is :list(items) {
    if action is :insert(value) {
      if index > items.size { return none }
      return Data.list(items[..index] + [value] + items[index..])
    }

    if action is :remove and index < items.size { return Data.list(items.without(index)) }
  }

  if not @has_place(location[0]) { return none }
  @with_child(location[0], try @child(location[0]).changed(location[1..], action))
}

pub spec fn Data.after(self, change: Edit) -> Data? {
  match change {
    :set(location, value) => @changed(location, :set(data_of(value)))
    :insert(location, value) => @changed(location, :insert(data_of(value)))
    :remove(location) => if location.is_empty() { none } else { @changed(location, :remove) }
    :move(origin, destination) => @moved(origin, destination)
  }
}

pub spec fn Data.moved(self, origin: [Segment], destination: [Segment]) -> Data? {
  if origin.is_empty() { return none }
  (try @changed(origin, :remove)).changed(destination, :insert(@at(origin)))
}

// The change that undoes this one, if `previous` was at its location.
pub spec fn Change.inverse(self, previous: Data) -> Change {
  match self {
    :set(_) => if previous is :absent { :remove } else { :set(previous) }
    :insert(_) => :remove
    :remove => :insert(previous)
  }
}

pub proof fn child_is_put_back(parent: Data, segment: Segment, child: Data, other: Data) {
  require parent.has_place(segment)

  spec changed = parent.with_child(segment, child)
  claim changed.has_place(segment) and changed.child(segment) == child
  claim changed.with_child(segment, other) == parent.with_child(segment, other)
  claim parent.with_child(segment, parent.child(segment)) == parent

  if segment is :field(_) {
    same_fields_are_equal(changed.with_child(segment, other), parent.with_child(segment, other))
    same_fields_are_equal(parent.with_child(segment, parent.child(segment)), parent)
  }
}

pub proof fn changes_can_be_undone(before: Value?, location: [Segment], action: Change) {
  require action is not :set(:absent) | :insert(:absent)
  decreases location.size

  spec was = data_or_absent(before)
  claim if was.changed(location, action) is some(now) {
    now.changed(location, action.inverse(was.at(location))) == was
      and (location.is_empty() or now is not :absent)
      and if action is :insert(value) { now.at(location) == value }
  }

  if before is some(parent) and location.first() is some(first) {
    data_of_parts(parent)
    if parent is :object(fields) and first is :field(name) {
      changes_can_be_undone(fields.get(name), location[1..], action)
    }

    if parent is :list(items) and first is :item(index) {
      changes_can_be_undone(items.get(index), location[1..], action)
    }

    if was.has_place(first) and was.child(first).changed(location[1..], action) is some(child) {
      child_is_put_back(was, first, child, was.child(first))
    }
  }
}

// An object's data follows a change to one of its fields.
pub proof fn one_field_changed(before: Value, after: Value, name: Text) {
  require before is :object(was)
    and after is :object(now)
    and every other: Text { other == name or identical(now.get(other), was.get(other)) }

  spec child = data_of(after).field(name)
  claim data_of(after) == data_of(before).with_field(name, child)
  claim if child == data_of(before).field(name) { data_of(after) == data_of(before) }

  data_of_parts(before)
  data_of_parts(after)
  same_fields_are_equal(data_of(after), data_of(before).with_field(name, child))
  child_is_put_back(data_of(before), :field(name), child, child)
}

// Whether the value that's at `location` after a removal was at `earlier` before it.
pub spec fn is_unshifted(earlier: [Segment], location: [Segment], removed: [Segment]) -> Bool {
  depth = removed.size - 1
  if 0 <= depth < location.size
      and location[..depth] == removed[..depth]
      and removed[depth] is :item(gone)
      and location[depth] is :item(index)
      and index >= gone {
    earlier.size == location.size
      and earlier[depth] is :item(was_at)
      and was_at == index + 1
      and earlier == location.with_item_at(depth, earlier[depth])
  } else {
    earlier == location
  }
}

pub proof fn removal_only_shifts(
  was: Data,
  removed: [Segment],
  location: [Segment],
  earlier: [Segment],
) {
  require is_unshifted(earlier, location, removed), not is_below(removed, location)
  decreases location.size

  claim if was.changed(removed, :remove) is some(now) {
    now.at(location) is :absent or now.at(location) == was.at(earlier)
  }

  if removed.is_empty() or location.is_empty() { return }
  if removed.size > 1 and removed[0] == location[0] {
    removal_only_shifts(was.child(location[0]), removed[1..], location[1..], earlier[1..])
  }
}
