// Works out which items of a rewritten list are which items of the list that it replaces. Hidden
// data follows an item, so a wrong match would give it to another.

import ./edits { Segment }
import ./values { Value }

// How far ahead to look for the item that an edited one is most like. Without a limit, matching two
// long lists that have nothing in common would take quadratic time.
const lookahead = 64

pub data Ids {
  field: Text,
  // The items whose id is only there before the edit, or only after it, as JSON. Since they haven't
  // moved between lists, they may be the same as an item with no id.
  strangers: Set<Text> = Set(),
}

// Whether no id says which item this was, or which it has become.
pub fn Ids.is_unidentified(self, item: Value) -> Bool {
  id_of(item, @field) is none or (not @strangers.is_empty() and @strangers.has(item.json()))
}

// For each item of `after`, returns the index that it had in `before`, or none if it's new.
pub fn match_items(before: [Value], after: [Value], ids: Ids) -> List<Size?> {
  var sources = List<Size?>.filled(after.size, none)

  // Matching the unchanged ends first keeps identical items in their own places.
  var start: Size = 0, before_end = before.size, after_end = after.size
  while start < min(before_end, after_end) and before[start] == after[start] {
    sources[start] = start
    start += 1
  }

  while start < min(before_end, after_end) and before[before_end - 1] == after[after_end - 1] {
    before_end -= 1
    after_end -= 1
    sources[after_end] = before_end
  }

  var unclaimed = Map<Identity, List<Size>>()
  for index in reverse start..before_end {
    unclaimed.get_or_insert(identity_of(before[index], ids.field), []).push(index)
  }

  for index in start..after_end {
    if edit unclaimed.get(identity_of(after[index], ids.field)) is some(indexes) {
      sources[index] = indexes.pop()
    }
  }

  if sources.any(source => source is none) {
    match_apart_from_ids(edit sources, before, after, ids)
    match_edited_items(edit sources, before, after, ids.field)
  }

  sources
}

// An item is known by its id, or by all of its contents if it has none. Both are held as JSON.
type Identity = id(Text) | contents(Text)

fn identity_of(item: Value, id_field: Str) -> Identity {
  if id_of(item, id_field) is some(id) { :id(id.json()) } else { :contents(item.json()) }
}

pub fn have_different_ids(first: Value, second: Value, id_field: Str) -> Bool {
  (some(one), some(other)) = (id_of(first, id_field), id_of(second, id_field)) else return false
  one != other
}

pub fn id_of(item: Value, id_field: Str) -> read Value? {
  from item

  :object(fields) = item else return none
  id = try fields.get(id_field)
  if id is :null { none } else { id }
}

// Objects are only followed by their ids in lists, so this is none for anything but a list's item.
pub fn item_id(location: [Segment], value: Value, id_field: Str) -> read Value? {
  from value

  if location.last() is :item(_) { id_of(value, id_field) } else { none }
}

// Whether any list in a value has an object with no id.
pub fn has_draft(value: Value, id_field: Str) -> Bool {
  match value {
    :object(fields) => fields.any((_, child) => has_draft(child, id_field))
    :list(items) => items.any(item => {
      (item is :object(_) and id_of(item, id_field) is none) or has_draft(item, id_field)
    })
    else => false
  }
}

// Matches the items that differ only in an id that at least one of them lacks. If more could
// differ, a new draft would get the hidden data of a card that was deleted from its place.
fn match_apart_from_ids(edit sources: List<Size?>, before: [Value], after: [Value], ids: Ids) {
  matched = Set.of(sources.filter_map(source => source))
  var unclaimed = Map<Text, Lookalikes>()
  for index, item in reverse before {
    if matched.has(index) or not ids.is_unidentified(item) { continue }
    edit found = unclaimed.get_or_insert(json_without(item, ids.field), Lookalikes {})
    edit indexes = if id_of(item, ids.field) is none { found.without_id } else { found.with_id }
    indexes.push(index)
  }

  for index, item in after {
    if sources[index] is not none or not ids.is_unidentified(item) { continue }
    edit found = unclaimed.get(json_without(item, ids.field)) else continue
    sources[index] = found.without_id.pop()
    if sources[index] is none and id_of(item, ids.field) is none {
      sources[index] = found.with_id.pop()
    }
  }
}

type Lookalikes { with_id: List<Size> = [], without_id: List<Size> = [] }

fn json_without(take item: Value, field: Str) -> Text {
  if edit item is :object(fields) { _ = fields.edit_value(own => own.swap_remove(field)) }
  item.json()
}

// The unmatched items with no id that follow the same matched item, in each list.
type Gap { before: List<Size> = [], after: List<Size> = [] }

// If items with no id were replaced by others in the same place, they're taken to have been edited.
fn match_edited_items(edit sources: List<Size?>, before: [Value], after: [Value], id_field: Str) {
  var is_matched = List.filled(before.size, false)
  var gaps = Map<Size?, Gap>(), anchor: Size? = none
  for index, source in sources {
    if source is some(matched) {
      is_matched[matched] = true
      anchor = matched
    } else if id_of(after[index], id_field) is none {
      gaps.get_or_insert(anchor, Gap {}).after.push(index)
    }
  }

  anchor = none
  for index, item in before {
    if is_matched[index] {
      anchor = index
    } else if id_of(item, id_field) is none and edit gaps.get(anchor) is some(gap) {
      gap.before.push(index)
    }
  }

  for _, gap in gaps {
    was = gap.before.map(index => before[index])
    now = gap.after.map(index => after[index])
    if was.size >= now.size {
      for index, partner in partners(now, was) { sources[gap.after[index]] = gap.before[partner] }
    } else {
      for index, partner in partners(was, now) { sources[gap.after[partner]] = gap.before[index] }
    }
  }
}

// Gives each of `few` the index of the one of `many` that it's most like, keeping them in order.
fn partners(few: [Value], many: [Value]) -> List<Size> {
  require few.size <= many.size

  var chosen = List<Size>(), next: Size = 0
  for index, item in few {
    spare = (many.size - next) - (few.size - index)
    var best = next
    for other in next + 1..=next + min(spare, lookahead) {
      if shared_fields(item, many[other]) > shared_fields(item, many[best]) { best = other }
    }

    chosen.push(best)
    next = best + 1
  }

  chosen
}

fn shared_fields(first: Value, second: Value) -> Int {
  (:object(ours), :object(theirs)) = (first, second) else return 0
  ours.count((name, value) => theirs.get(name) == value)
}
