// Works out which items of a rewritten list are which items of the list that it replaces. Hidden
// data follows an item, so a wrong match would give it to another.

import ./values { Value }

// How far ahead to look for the item that an edited one is most like. Without a limit, matching two
// long lists that have nothing in common would take quadratic time.
const lookahead = 64

// For each item of `after`, returns the index that it had in `before`, or none if it's new.
pub fn match_items(before: [Value], after: [Value], id_field: Str) -> List<Size?> {
  var sources = List<Size?>.filled(after.size, none)

  // Matching the unchanged ends first keeps identical items in their own places.
  var start: Size = 0, before_end = before.size, after_end = after.size
  while start < min(before_end, after_end) and before[start] == after[start] {
    sources[start] = start
    start += 1
  }

  while start < min(before_end, after_end) and before[before_end - 1] == after[after_end - 1] {
    before_end -= 1
    after_end -= 1
    sources[after_end] = before_end
  }

  var unclaimed = Map<Identity, List<Size>>()
  for index in reverse start..before_end {
    unclaimed.get_or_insert(identity_of(before[index], id_field), []).push(index)
  }

  for index in start..after_end {
    if edit unclaimed.get(identity_of(after[index], id_field)) is some(indexes) {
      sources[index] = indexes.pop()
    }
  }

  match_edited_items(edit sources, before, after, id_field)
  sources
}

// An item is known by its id, or by all of its contents if it has none. Both are held as JSON.
type Identity = id(Text) | contents(Text)

fn identity_of(item: Value, id_field: Str) -> Identity {
  if id_of(item, id_field) is some(id) { :id(id.json()) } else { :contents(item.json()) }
}

pub fn have_different_ids(first: Value, second: Value, id_field: Str) -> Bool {
  (some(one), some(other)) = (id_of(first, id_field), id_of(second, id_field)) else return false
  one != other
}

pub fn id_of(item: Value, id_field: Str) -> read Value? {
  from item

  :object(fields) = item else return none
  id = try fields.get(id_field)
  if id is :null { none } else { id }
}

// The unmatched items with no id that follow the same matched item, in each list.
type Gap { before: List<Size> = [], after: List<Size> = [] }

// If items with no id were replaced by others in the same place, they're taken to have been edited.
fn match_edited_items(edit sources: List<Size?>, before: [Value], after: [Value], id_field: Str) {
  var is_matched = List.filled(before.size, false)
  var gaps = Map<Size?, Gap>(), anchor: Size? = none
  for index, source in sources {
    if source is some(matched) {
      is_matched[matched] = true
      anchor = matched
    } else if id_of(after[index], id_field) is none {
      gaps.get_or_insert(anchor, Gap {}).after.push(index)
    }
  }

  anchor = none
  for index, item in before {
    if is_matched[index] {
      anchor = index
    } else if id_of(item, id_field) is none and edit gaps.get(anchor) is some(gap) {
      gap.before.push(index)
    }
  }

  for _, gap in gaps {
    was = gap.before.map(index => before[index])
    now = gap.after.map(index => after[index])
    if was.size >= now.size {
      for index, partner in partners(now, was) { sources[gap.after[index]] = gap.before[partner] }
    } else {
      for index, partner in partners(was, now) { sources[gap.after[partner]] = gap.before[index] }
    }
  }
}

// Gives each of `few` the index of the one of `many` that it's most like, keeping them in order.
fn partners(few: [Value], many: [Value]) -> List<Size> {
  require few.size <= many.size

  var chosen = List<Size>(), next: Size = 0
  for index, item in few {
    spare = (many.size - next) - (few.size - index)
    var best = next
    for other in next + 1..=next + min(spare, lookahead) {
      if shared_fields(item, many[other]) > shared_fields(item, many[best]) { best = other }
    }

    chosen.push(best)
    next = best + 1
  }

  chosen
}

fn shared_fields(first: Value, second: Value) -> Int {
  (:object(ours), :object(theirs)) = (first, second) else return 0
  ours.count((name, value) => theirs.get(name) == value)
}
