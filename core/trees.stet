// Keeps data about some locations in a document. It's arranged like the document, so that it can
// follow a list's items as they shift, at no more cost than the shift has there.

import ./edits { Segment }

// What a tree keeps about one location.
pub trait Payload: Owned {
  blank() -> Self
  is_blank(self) -> Bool
}

pub type Tree<T: Payload> {
  pub own: T,
  fields: Map<Text, Box<Tree<T>>> = Map(),
  items: List<Box<Tree<T>>?> = [],
}

pub fn Tree.new() -> Tree<T> { Tree { own: T.blank() } }

pub fn Tree.is_empty(self) -> Bool { @fields.is_empty() and @items.is_empty() and @own.is_blank() }

pub fn Tree.child(self, segment: Segment) -> edit Tree<T>? {
  match segment {
    :field(name) => (try @fields.get(name)).value
    :item(index) => (try try @items.get(index)).value
  }
}

pub fn Tree.find(self, path: [Segment]) -> read Tree<T>? {
  from self

  var node: read Tree<T> = self
  for segment in path { node = try node.child(segment) }
  node
}

// Visits each node ahead of those inside it. The paths start at this one.
pub fn Tree.visit_all(self, visit: fn([Segment], T)) {
  var path = List<Segment>()
  @visit_from(edit path, visit)
}

fn Tree.visit_from(self, edit path: List<Segment>, visit: fn([Segment], T)) {
  visit(path, @own)
  for name, child in @fields {
    path.push(:field(name))
    child.visit_from(edit path, visit)
    _ = path.pop()
  }

  for index, item in @items {
    child = item else continue
    path.push(:item(index))
    child.visit_from(edit path, visit)
    _ = path.pop()
  }
}

// Changes the node at a path, if there is one.
pub fn Tree.change_existing(edit self, path: [Segment], change: fn(edit Tree<T>)) {
  first = path.first() else return change(edit self)
  edit child = @child(first) else return

  // allow(may-not-terminate): The path is shorter in each call.
  child.change_existing(path[1..], change)
}

// The same, but nodes are made as they're needed, and dropped once they're empty. Each field on the
// path becomes the last that's visited.
pub fn Tree.change_at<T: Payload, R: Owned>(
  edit self,
  path: [Segment],
  change: fn(edit Tree<T>) -> R,
) -> R {
  first = path.first() else return change(edit self)
  var child = @take_child(first) else Box.of(Tree<T>.new())

  // allow(may-not-terminate): The path is shorter in each call.
  answer = child.value.change_at(path[1..], change)
  if not child.value.is_empty() { @put_child(first, child) } else { @trim() }
  answer
}

// Follows the insertion of a child.
pub fn Tree.follow_insertion(edit self, segment: Segment) {
  if segment is :item(index) and index < @items.size { @items.insert(index, none) }
}

// Follows the removal of a child, and returns its node.
pub fn Tree.follow_removal(edit self, segment: Segment) -> Box<Tree<T>>? {
  child = @take_child(segment)
  if segment is :item(index) and index < @items.size { _ = @items.remove(index) }
  child
}

// Drops the unused slots after the last item that has a node.
pub fn Tree.trim(edit self) {
  while @items.last() is some(none) { _ = @items.pop() }
}

fn Tree.take_child(edit self, segment: Segment) -> Box<Tree<T>>? {
  match segment {
    :field(name) => @fields.swap_remove(name)
    :item(index) => if index < @items.size { @items[index].take() } else { none }
  }
}

fn Tree.put_child(edit self, segment: Segment, take child: Box<Tree<T>>) {
  match segment {
    :field(name) => @fields[name] = child
    :item(index) => {
      while @items.size <= index { @items.push(none) }
      @items[index] = child
    }
  }
}
