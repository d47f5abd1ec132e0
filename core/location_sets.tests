import random { Rng }
import ./edits { is_within }

fn any_location(edit rng: Rng) -> Location {
  List.filled_by(1 + rng.below(3), _ => if rng.below(3) == 0 {
    Segment.field("a")
  } else {
    :item(rng.below(3))
  })
}

fn shifted(places: Set<Location>, item: Location, distance: Int) -> Set<Location> {
  :item(first) = item.last() else return places
  depth = item.size - 1
  var all = places.keys()
  for edit place in all {
    if place.get(depth) is :item(index) and index >= first and is_within(place, item[..depth]) {
      place[depth] = :item(index + distance)
    }
  }

  Set.of(all)
}

test "a location set agrees with a plain one whose locations are all shifted by hand" (seed: u64) {
  var rng = random.new(seed), places = LocationSet.new(), model = Set<Location>()
  for _ in 0..40 {
    location = any_location(edit rng)
    holders = model.keys().filter(place => place != location and is_within(location, place))
    expect places.outermost_around(location) == holders.min_by(place => place.size)

    match rng.below(6) {
      0 => {
        places.remove(location)
        model.swap_remove(location)
      }
      1 => {
        places.follow_insertion(location)
        model = shifted(model, location, 1)
      }
      2 => {
        inside = model.keys().filter(place => is_within(place, location))
        expect places.follow_removal(location) == inside.map(place => copy place[location.size..])
        for place in inside { model.swap_remove(place) }
        model = shifted(model, location, -1)
      }
      else => {
        places.add(location)
        model.add(location)
      }
    }

    expect places.list() == model.keys()
  }
}
