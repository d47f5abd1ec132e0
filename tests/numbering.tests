// A save from the old side gives a list's item an id, or takes its id away.

import lenses { add }
import ./devices { Devices, set }

fn board(document: Str) -> Devices { Devices.new([add("note").inside("*/*")], document) }

test "a draft keeps its hidden data when a save gives it an id" {
  var devices = board(`{"todo":[{"id":null,"t":"A","note":1}]}`)
  devices.edit_old(each(set("todo/0", `{"id":5,"t":"A2"}`), set("todo", `[{"id":5,"t":"A2"}]`)))
  devices.expect_new(`{"todo":[{"id":5,"t":"A2","note":1}]}`, removals: 0)
}
