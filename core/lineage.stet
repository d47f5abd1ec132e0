// Decides which value before a batch from the old side is which value after it. Hidden data follows
// that, and not the edits. In order, a value is known by:
// - the edits, if they only moved or edited it and it keeps its id,
// - its id, if it's a list's item,
// - the edits, though they changed its id,
// - its field, or its contents if it's in the same list.

import ./assemblies { Assembly }
import ./chain { Chain }
import ./diffs { Difference }
import ./edits { Edit, Location, Segment, parent_or_top }
import ./levels { Comparison, Items, Level, Survey, Track, is_same_place }
import ./matching { Ids, has_draft, have_different_ids, id_of, match_items }
import ./memory { Memory }
import ./moves { Moves, moves_in_batch, find_strangers }
import ./overlays { BadEdit }
import ./placed { Counterparts, Placed, Side, walk_items }
import ./steps { Misfit }
import ./tracing { Trace }
import ./values { Value }

// How much of the matching is allowed so far. What's only a guess waits for what's surer.
type Stage = within_lists | across_lists | last

pub type Lineage {
  ids: Ids,
  stage: Stage = :within_lists,
  pub readonly levels: List<Level>,
  pub readonly assemblies: Map<Location, Assembly>,
  // How many of the levels have been looked at in this stage.
  levels_done: Size = 0,
  // Each matched value's location before the batch by the one after it, and the other way round.
  sources: Map<Location, Location> = Map(),
  pub readonly heirs: Map<Location, Location> = Map(),
  // The scalars that are matched though they've changed, as they're placed after the batch.
  rewritten: Set<Location> = Set(),
  // The matches that may be between different lists or fields.
  leaps: List<Counterparts> = [],
  // The tracks are listed by where they end, and those places by where they start.
  tracks: Map<Location, Track> = Map(),
  track_ends: Map<Location, Location> = Map(),
  // The items that were matched by id, as they're placed before the batch and after it.
  identified_before: Set<Location> = Set(),
  identified_after: Set<Location> = Set(),
  // The items that leave a list and have their ids turn up in another, as JSON.
  pub readonly moving: Set<Text> = Set(),
}

// The chain is only used to try edits, and is left as it was.
pub fn Lineage.new(edit chain: Chain, changes: [Edit], memory: Memory) -> Lineage
    fails BadEdit | Misfit {
  claim chain.history == old chain.history and identical(chain.lens, old chain.lens)

  var lineage = Lineage.start(Survey.new(chain, Trace.new(chain, changes)), chain.lens.ids())
  leftovers = lineage.leftovers()

  // Following items by id takes time in proportion to their lists, and the edits often say it all.
  may_leave = leftovers.departures.any(placed => lineage.holds_an_open_id(placed, :before))
  may_arrive = leftovers.arrivals.any(placed => lineage.holds_an_open_id(placed, :after))
  if (may_leave or may_arrive)
      and (leftovers.departures + leftovers.arrivals).any(
        placed => holds_a_draft(placed, lineage.ids)
      ) {
    lineage.ids.strangers = find_strangers(chain, leftovers)
  }

  lineage.finish(
    if may_leave and may_arrive {
      moves_in_batch(edit chain, memory, leftovers, lineage.ids)
    } else {
      Moves {}
    }
  )

  lineage
}

// Whether a value is or has an item with an id that the edits don't account for.
fn Lineage.holds_an_open_id(self, placed: Placed, side: Side) -> Bool {
  walk_items(placed, @ids.field, (item, id) => {
    if id is not none and not @is_claimed(item, side) { :stop } else { :look_inside }
  })
}

// Whether a value is or has a list's object with no id.
fn holds_a_draft(placed: Placed, ids: Ids) -> Bool {
  is_item = placed.location.last() is :item(_)
  has_draft(if is_item { Value.of_items([placed.value]) } else { placed.value }, ids.field)
}

// Matches what's sure to stay in its own list or field.
fn Lineage.start(take survey: Survey, take ids: Ids) -> Lineage {
  var lineage = Lineage { ids, levels: take survey.levels, assemblies: take survey.assemblies }
  for level in lineage.levels {
    // The imaginary parent of the whole document isn't a value.
    if level.come.any(child => child.location.is_empty()) { continue }
    lineage.sources[level.location] = level.origin
    lineage.heirs[level.origin] = level.location
  }

  for track in take survey.tracks {
    lineage.track_ends[track.ends.before.location] = track.ends.after.location
    lineage.tracks[copy track.ends.after.location] = track
  }

  lineage.look_at_new_levels()
  lineage
}

// What a rewrite would take out and put in, given the matches so far.
fn Lineage.leftovers(self) -> Difference {
  Difference {
    departures: @levels.flat_map(level => level.gone.filter(child => child.value.is_container())),
    arrivals: @levels.flat_map(level => level.come.filter(child => child.value.is_container())),
  }
}

// Matches the rest. `moves` are those that a rewrite would find among the leftovers.
fn Lineage.finish(edit self, moves: Moves) {
  var by_id = moves.followed()
  by_id.sort_by_int(pair => pair.before.location.size)
  @moving = Set.of(moves.items.map(item => item.json()))

  @match_across_lists(by_id)
  @begin(:across_lists)

  // A value that stays with its parent and keeps its id is matched when that parent is.
  for track in @tracks.values() {
    Counterparts { before, after } = track.ends
    is_due = track.is_moved or (not track.keeps_id and @stays(before.location, after.location))
    if is_due and @holds(track) and @are_free(before, after) { @leap(track.ends, :traced) }
  }

  // Any track that hasn't been followed by now no longer stands in the way.
  @tracks.clear()
  @match_across_lists(by_id)
  @begin(:last)
}

// The values that end up in another list or field.
pub fn Lineage.moves(self) -> List<Counterparts> {
  @leaps.filter(pair => not @is_settled(pair.before.location, pair.after.location))
}

fn Lineage.match_across_lists(edit self, pairs: [Counterparts]) {
  for pair in pairs {
    if @are_free(pair.before, pair.after)
        and not @is_claimed(pair.before, :before)
        and not @is_claimed(pair.after, :after) {
      @note_identified(pair.before, pair.after)
      @leap(pair, :identified)
    }
  }
}

fn Lineage.note_identified(edit self, before: Placed, after: Placed) {
  if @tracks.is_empty() { return }
  @identified_before.add(before.location)
  @identified_after.add(after.location)
}

fn Lineage.leap(edit self, pair: Counterparts, comparison: Comparison) {
  @leaps.push(pair)
  @join(pair.before, pair.after, comparison)
  @look_at_new_levels()
}

// Records a match, and adds the level for its children.
fn Lineage.join(edit self, before: Placed, after: Placed, comparison: Comparison) {
  @sources[after.location] = before.location
  @heirs[before.location] = after.location
  var level = Level { origin: before.location, location: after.location, comparison }
  match (before.value, after.value) {
    (:list(was), :list(now)) => {
      level.items = Items { size_before: was.size, sources: List.filled(now.size, none) }
      if comparison is not :traced { level.values = (before.value, after.value) }
      level.gone = before.children_where((_, _) => true)
      level.come = after.children_where((_, _) => true)
    }
    (:object(was), :object(now)) => {
      unchanged = Set.of(was.filter_map((name, value) => {
        is_same = not value.is_container() and now.get(name) == value
        if is_same and not @may_have_moved(level, name) { some(Segment.field(name)) } else { none }
      }))

      level.gone = before.children_where((name, _) => not unchanged.has(name))
      level.come = after.children_where((name, _) => not unchanged.has(name))
    }
    else => if before.value != after.value { @rewritten.add(after.location) }
  }

  if not (level.gone.is_empty() and level.come.is_empty()) { @levels.push(level) }
}

// Whether the edits took a field's value away, or brought it from somewhere else.
fn Lineage.may_have_moved(self, level: Level, name: Text) -> Bool {
  if @track_ends.is_empty() { return false }

  place = level.location[..] + [Segment.field(name)]
  @tracks.has(place)
    or @sources.has(place)
    or @track_ends.has(level.origin[..] + [Segment.field(name)])
}

fn Lineage.begin(edit self, stage: Stage) {
  @stage = stage
  @levels_done = 0
  @look_at_new_levels()
}

fn Lineage.look_at_new_levels(edit self) {
  // allow(may-not-terminate): Each level that's added is inside one that has been looked at.
  while @levels_done < @levels.size {
    var level = replace(edit @levels[@levels_done], Level { origin: [], location: [] })
    if not level.gone.is_empty() and not level.come.is_empty() {
      @match_children(level)
      @drop_settled(edit level)
    }

    @levels[@levels_done] = level
    @levels_done += 1
  }
}

fn Lineage.match_children(edit self, level: Level) {
  if level.comparison is not :identified {
    for child in level.come {
      track = copy @tracks.get(child.location) else continue
      if track.keeps_id
          and @stays(track.ends.before.location, child.location)
          and @are_free(track.ends.before, child) {
        @join(track.ends.before, child, :traced)
      }
    }
  }

  inner = if level.comparison is :identified { Comparison.identified } else { :overwritten }
  if level.items is none { return @match_fields(level, inner) }

  @match_ids(level)
  if @may_guess(level) {
    @match_as_in_a_rewrite(level, inner)
    @match_equal_items(level, inner)
  }
}

// Whether nothing surer can still come for a list's items.
fn Lineage.may_guess(self, level: Level) -> Bool {
  match (@stage, level.comparison) {
    (:last, _) | (:across_lists, :identified) => true
    (_, :traced) => false
    else => not level.gone.any(item => @is_awaited(item, :before))
      and not level.come.any(item => @is_awaited(item, :after))
  }
}

fn Lineage.is_awaited(self, item: Placed, side: Side) -> Bool {
  @is_free(item, side)
    and (id_of(item.value, @ids.field) is not none or @track_at(item, side) is not none)
}

fn Lineage.match_fields(edit self, level: Level, inner: Comparison) {
  var places = Map<Segment?, Size>()
  for index, before in level.gone { places[before.location.last()] = index }
  for after in level.come {
    before = level.gone[places.get(after.location.last()) else continue]
    is_tracked = @track_at(before, :before) is not none or @track_at(after, :after) is not none
    if (inner is :identified or not is_tracked) and @could_be(before, after) {
      @join(before, after, inner)
    }
  }
}

fn Lineage.match_ids(edit self, level: Level) {
  gone = level.gone.filter(item => @is_open_to_ids(level, item, :before))
  come = level.come.filter(item => @is_open_to_ids(level, item, :after))
  sources = match_items(gone.map(item => item.value), come.map(item => item.value), Ids {
    field: @ids.field,
  })

  for index, source in sources {
    before = gone[source else continue]
    @note_identified(before, come[index])
    @join(before, come[index], :identified)
  }
}

fn Lineage.is_open_to_ids(self, level: Level, item: Placed, side: Side) -> Bool {
  id_of(item.value, @ids.field) is not none
    and @is_free(item, side)
    and (level.comparison is :identified or not @is_claimed(item, side))
}

// The items that have been matched already are compared too, since the guesses go by them.
fn Lineage.match_as_in_a_rewrite(edit self, level: Level, inner: Comparison) {
  some((:list(was), :list(now))) = level.values else return
  if not level.come.any(item => @is_free(item, :after)) { return }

  for index, source in match_items(was.value, now.value, @ids) {
    was_at = source else continue
    before = Placed { location: level.origin[..] + [Segment.item(was_at)], value: was[was_at] }
    after = Placed { location: level.location[..] + [Segment.item(index)], value: now[index] }
    if @could_be(before, after) { @join(before, after, inner) }
  }
}

fn Lineage.match_equal_items(edit self, level: Level, inner: Comparison) {
  come = level.come.filter(item => @is_free(item, :after))
  if come.is_empty() { return }

  var unclaimed = Map<Text, List<Size>>()
  for index, item in reverse level.gone {
    if @is_free(item, :before) { unclaimed.get_or_insert(item.value.json(), []).push(index) }
  }

  for after in come {
    edit indexes = unclaimed.get(after.value.json()) else continue
    if indexes.pop() is some(index) { @join(level.gone[index], after, inner) }
  }
}

// Whether a rewrite could take one value for the other.
fn Lineage.could_be(self, before: Placed, after: Placed) -> Bool {
  @are_free(before, after) and match (before.value, after.value) {
    (:object(_), :object(_)) =>
      after.location.is_empty() or not have_different_ids(before.value, after.value, @ids.field)
    (:list(_), :list(_)) => true
    else => before.value == after.value
  }
}

fn Lineage.drop_settled(self, edit level: Level) {
  level.gone.retain(before => {
    not (@heirs.get(before.location) is some(heir) and @is_settled(before.location, heir))
  })

  for after in take replace(edit level.come, []) {
    if @sources.get(after.location) is some(origin) and @is_settled(origin, after.location) {
      if edit level.items is some(items)
          and after.location.last() is :item(index)
          and origin.last() is :item(was_at) {
        items.sources[index] = was_at
      }
    } else {
      level.come.push(after)
    }
  }
}

// Whether a match leaves nothing to be done but inside the value.
fn Lineage.is_settled(self, origin: Location, location: Location) -> Bool {
  @stays(origin, location) and not @rewritten.has(location)
}

// Whether a place before the batch and one after it are the same field of one object, or are in one
// list.
fn Lineage.stays(self, origin: Location, location: Location) -> Bool {
  is_same_place(origin, location)
    and @sources.get(parent_or_top(location)) is some(holder)
    and holder == parent_or_top(origin)
}

fn Lineage.is_free(self, value: Placed, side: Side) -> Bool {
  not if side is :before { @heirs.has(value.location) } else { @sources.has(value.location) }
}

fn Lineage.are_free(self, before: Placed, after: Placed) -> Bool {
  @is_free(before, :before) and @is_free(after, :after)
}

// Whether the edits say which value this is, ahead of any id.
fn Lineage.is_claimed(self, value: Placed, side: Side) -> Bool {
  @track_at(value, side) is some(track) and track.keeps_id
}

fn Lineage.track_at(self, value: Placed, side: Side) -> read Track? {
  from self

  track = try @tracks.get(
    if side is :after { value.location } else { try @track_ends.get(value.location) }
  )
  if @holds(track) { track } else { none }
}

// A track doesn't count inside an item that was matched by its id, unless it leads out of that.
fn Lineage.holds(self, track: Track) -> Bool {
  not is_in_any(track.ends.after.location, @identified_after)
    and (track.is_moved or not is_in_any(track.ends.before.location, @identified_before))
}

fn is_in_any(location: [Segment], places: Set<Location>) -> Bool {
  not places.is_empty() and any depth in 0..=location.size { places.has(location[..depth]) }
}
