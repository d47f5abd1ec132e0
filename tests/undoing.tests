// The old side makes several edits among values that look the same to it, and undoes them.

import lenses { add }
import ./devices { Devices, insert, move, remove }

test "a deleted column's cards come back though one that looks like it was moved meanwhile" {
  start = `[{"cards":[{"id":1,"note":1}]},{"cards":[]},"other"]`
  var devices = Devices.new([add("note").inside("*/cards/*")], start)
  for change in [remove("0/cards/0"), remove("0"), move("0", "1")] { devices.edit_old(change) }
  for undo in [move("1", "0"), insert("0", `{"cards":[]}`), insert("0/cards/0", `{"id":1}`)] {
    devices.edit_old(undo)
  }

  devices.expect_new(start, removals: 0)
}
