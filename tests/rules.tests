// Checks the rules in NOTES.md after every edit of long random sessions, through random lenses.

import lenses { Edit, Lens, Location, Misfit, Value, apply, get }
import ./devices { Devices }
import ./model { model_view }
import ./sessions { Author, locations }

fn start(edit author: Author) -> Devices {
  older = author.document()
  steps = author.steps(older)
  devices = Devices.new(steps, Lens.new(steps).upgrade(older).json())
  expect devices.older == older
  devices
}

fn edited(take document: Value, change: Edit) -> Value? {
  _ = apply(edit document, change) catch _ { return none }
  document
}

fn play_new_side(edit devices: Devices, change: Edit) {
  view = if edited(devices.newer, change) is some(after) {
    model_view(devices.lens.steps, after)
  } else {
    none
  }

  view_before = copy devices.older
  sent = devices.edit_new(change) catch _ {
    expect view is none
    return devices.expect_in_step()
  }

  expect view == devices.older
  expect sent.is_empty() == (view == view_before)
}

fn play_old_side(edit devices: Devices, change: Edit) {
  hidden = secrets(devices.newer).filter(secret => not devices.older.json().contains(secret.1))
  overwritten = match change {
    :set(location, _) | :remove(location) => copy get(devices.older, location)
    else => none
  }

  _ = devices.edit_old(change) catch e {
    // Hidden data is only in the way if a move takes it where it doesn't fit, or it would be
    // erased.
    is_excused = change is :move(_, _) or e is Misfit(Misfit { problem: :would_erase, .. })
    if not is_excused and edited(devices.older, change) is some(after) {
      expect devices.lens.upgrade(after) fails _
    }

    return devices.expect_in_step()
  }

  expect model_view(devices.lens.steps, devices.newer) == devices.older
  if overwritten is not :list(_) | :object(_) and change is not :move(_, _) {
    expect hidden.all(secret => devices.newer.json().contains(secret.1))
  }
}

fn secrets(document: Value) -> List<(Location, Text)> {
  locations(document).filter_map(location => match get(document, location) {
    :text(text) if text.starts_with("secret") => (location, copy text)
    else => none
  })
}

test "two versions edit one document" (seed: u64) {
  set_time_limit(120s)
  var author = Author.new(seed), devices = start(edit author)
  for _ in 0..60 {
    if author.flip() {
      play_new_side(edit devices, author.change(devices.newer, writes_secrets: true))
    } else {
      play_old_side(edit devices, author.change(devices.older, writes_secrets: false))
    }
  }
}
