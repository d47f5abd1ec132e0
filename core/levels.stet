// Lists what a batch from the old side may have changed, one list or object at a time. Whatever it
// left in place with the same id is settled at once, so only the rest has to be looked into.

import ./assemblies { Assembly }
import ./chain { Chain }
import ./edits { Location, Segment, children_of, get, parent_or_top }
import ./handovers { can_be_handed_over }
import ./matching { have_different_ids, id_of }
import ./overlays { Overlay }
import ./placed { Counterparts, Placed }
import ./tracing { Trace }
import ./moves { IdCounts, shares_a_step }
import ./values { Value }

// How the children of a list or an object are matched.
pub type Comparison =
  // By what the edits did to them, since the batch only moved or edited it.
  | traced
  // As in a rewrite, apart from those that the edits account for.
  | overwritten
  // As in a rewrite, whatever the edits did, since it's in an item that was matched by its id.
  | identified

// A list or an object that's there both before and after the batch.
pub data Level {
  origin: Location,
  location: Location,
  comparison: Comparison = :traced,
  // The children that it had, and those that it has, apart from the ones that are known to stay.
  gone: List<Placed> = [],
  come: List<Placed> = [],
  items: Items? = none,
  // All that it held and holds, unless it's traced.
  values: (Value, Value)? = none,
}

// How many items a list had, and for each that it has, the index that it had if it's known to stay.
pub data Items { size_before: Size, sources: List<Size?> }

// A list, an object or a moved value, which the edits lead from one place to another.
pub data Track {
  ends: Counterparts,
  // Whether it left its list or field, and didn't just go along with what holds it.
  is_moved: Bool,
  keeps_id: Bool,
}

pub data Survey {
  levels: List<Level> = [],
  // For the values in those levels' `come`, at any depth, outermost first.
  tracks: List<Track> = [],
  // The items among them that were inserted with an id, and then only inserted into.
  assemblies: Map<Location, Assembly> = Map(),
}

pub fn Survey.new(chain: Chain, trace: Trace) -> Survey {
  var surveyor = Surveyor { chain, trace }
  if trace.overlay.origin is not none and trace.overlay.base.is_container() {
    surveyor.visit([], trace.overlay)
  } else {
    // The whole document is treated as a field of an imaginary parent.
    var top = Level { origin: [], location: [] }
    top.gone.push(Placed { location: [], value: chain.oldest() })
    top.come.push(Placed { location: [], value: trace.overlay.value() })
    surveyor.note_tracks(top.come[0], trace.overlay, trace.overlay, is_parent_tracked: false)
    surveyor.survey.levels.push(top)
  }

  take surveyor.survey
}

type Surveyor {
  chain: read Chain,
  trace: read Trace,
  id_counts: IdCounts = IdCounts {},
  survey: Survey = Survey {},
}

// Looks into a list or an object that has stayed in place, as has all that holds it.
fn Surveyor.visit(edit self, location: [Segment], overlay: Overlay) {
  origin = overlay.origin else panic("a value that stays was there before")
  touched = overlay.touched()
  var level = Level { origin, location }, staying = Map<Segment, Segment>()
  for segment in touched {
    child = overlay.child(segment) else continue
    place = location + [segment]
    if child.base.is_container()
        and overlay.first_place_of(segment, @chain.lens.id_field) is some(was_at) {
      staying[segment] = was_at

      // allow(may-not-terminate): Each call is about a value that's inside the last.
      @visit(place, child)
    } else {
      after = Placed { location: place, value: child.value() }
      @note_tracks(after, child, overlay, is_parent_tracked: true)
      level.come.push(after)
    }
  }

  if level.come.is_empty() and touched.size == staying.size and not overlay.has_shifted() { return }

  var left = touched.filter(segment => not staying.has(segment))
  if overlay.base is :list(items) {
    sources = List.filled_by(overlay.size(), index => {
      if overlay.untouched_index(index) is some(was_at) { return some(was_at) }
      if staying.get(:item(index)) is :item(was_at) { some(was_at) } else { none }
    })

    left = missing_from(sources, items.size)
    level.items = Items { size_before: items.size, sources }
  }

  for segment in left {
    value = get(overlay.base, [segment]) else continue
    level.gone.push(Placed { location: origin[..] + [segment], value })
  }

  @survey.levels.push(level)
}

fn missing_from(sources: [Size?], size: Size) -> List<Segment> {
  var is_kept = List.filled(size, false), missing = List<Segment>()
  for source in sources {
    if source is some(index) { is_kept[index] = true }
  }

  for index in 0..size {
    if not is_kept[index] { missing.push(:item(index)) }
  }

  missing
}

// A value that only went along with its parent has no track unless that has one.
fn Surveyor.note_tracks(
  edit self,
  after: Placed,
  overlay: Overlay,
  parent: Overlay,
  is_parent_tracked: Bool,
) {
  var is_tracked = false
  if overlay.origin is some(origin) {
    is_moved =
      parent.origin != copy parent_or_top(origin) or not is_same_place(origin, after.location)
    if (is_moved or (is_parent_tracked and after.value.is_container()))
        and @track_of(origin, after, is_moved) is some(track) {
      @survey.tracks.push(track)
      is_tracked = true
    }
  }

  if overlay.insertions is some(insertions)
      and not insertions.is_empty()
      and @chain.lens.identifies(after.location, overlay.base) {
    @survey.assemblies[after.location] = Assembly {
      start: overlay.base,
      insertions: copy insertions,
    }
  }

  for (segment, value) in children_of(after.value) {
    inner = after.child(segment, value)
    if overlay.child(segment) is some(child) {
      // allow(may-not-terminate): Each call is about a value that's inside the last.
      @note_tracks(inner, child, overlay, is_tracked)
    } else if is_tracked and value.is_container() {
      child = overlay.part([segment]) else panic("its value has a child there")
      @note_tracks(inner, child, overlay, is_tracked)
    }
  }
}

// Returns none if the edits only led there by way of a rewrite that wouldn't count.
fn Surveyor.track_of(edit self, origin: Location, after: Placed, is_moved: Bool) -> Track? {
  value = get(@chain.oldest(), origin) else panic("an origin is in the document")
  id_field = @chain.lens.id_field
  if @trace.numbered_by_rewrite.has(origin) and have_different_ids(value, after.value, id_field) {
    return none
  }

  ends = Counterparts { before: Placed { location: origin, value }, after }
  if is_moved and @trace.moved_by_id.has(origin) and not @would_follow(ends) { return none }

  Track { ends, is_moved, keeps_id: id_of(value, id_field) == id_of(after.value, id_field) }
}

// Whether a rewrite would follow an item from one list to another.
fn Surveyor.would_follow(edit self, ends: Counterparts) -> Bool {
  Counterparts { before, after } = ends
  @chain.lens.identifies(before.location, before.value)
    and @id_counts.is_told_apart(@chain, before)
    and shares_a_step(@chain, before, after.location)
    and can_be_handed_over(@chain, ends, @chain.lens.ids())
}

// Whether two locations would be the same field or list, if they had the same parent.
pub fn is_same_place(first: [Segment], second: [Segment]) -> Bool {
  (first.last(), second.last()) is (:item(_), :item(_)) or first.last() == second.last()
}
