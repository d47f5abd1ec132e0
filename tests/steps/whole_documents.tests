// What each step does to a whole document.

import lenses { BadStep, Lens, Misfit, Step, Value, add, at, hoist, nest, plunge, rename, wrap }

// Checks both directions.
fn expect_shapes(step: Step, older: Str, newer: Str) {
  lens = Lens.new([step])
  expect lens.upgrade(Value.parse(older)) == Value.parse(newer)
  expect lens.old_view(Value.parse(newer)) == Value.parse(older)
}

fn upgrade(step: Step, older: Str) -> Text { Lens.new([step]).upgrade(Value.parse(older)).json() }

fn old_view(step: Step, newer: Str) -> Text { Lens.new([step]).old_view(Value.parse(newer)).json() }

test "a rename changes a field's name, and refuses a name that's taken" {
  step = rename("name", "title")
  expect_shapes(step, `{"name":"a","x":1}`, `{"title":"a","x":1}`)
  expect_shapes(step, `{}`, `{}`)
  expect upgrade(step, `{"title":1}`) fails Misfit { problem: :name_taken, .. }
  expect old_view(step, `{"name":1}`) fails Misfit { problem: :name_taken, .. }
  expect Lens.new([step, rename("a", "a")]) fails BadStep { step: 1, reason: :repeated_name }
}

test "an add gives a field its initial value, and hides it from the old view" {
  step = add("priority", :text("low"))
  expect_shapes(step, `{}`, `{"priority":"low"}`)
  expect_shapes(add("priority"), `{}`, `{}`)
  expect old_view(step, `{"priority":"high"}`) == `{}`
  expect upgrade(step, `{"priority":1}`) fails Misfit { problem: :name_taken, .. }
}

test "a hoist moves a field out of its host, which may be null or missing" {
  step = hoist("details", "due")
  expect_shapes(step, `{"details":{"due":1,"x":2}}`, `{"due":1,"details":{"x":2}}`)
  expect_shapes(step, `{"details":{"due":1}}`, `{"due":1,"details":{}}`)
  expect_shapes(step, `{"details":null}`, `{"details":null}`)
  expect old_view(step, each(`{"due":1}`, `{"due":1,"details":null}`)) == `{"details":{"due":1}}`
  expect upgrade(step, `{"due":1}`) fails Misfit { problem: :name_taken, .. }
  expect old_view(step, `{"details":{"due":1}}`) fails Misfit { problem: :name_taken, .. }
  expect old_view(step, `{"details":5}`) fails Misfit { problem: :not_an_object, .. }
}

test "a plunge moves a field into its host, which has to be an object" {
  step = plunge("zip", "address")
  expect_shapes(step, `{"zip":1,"address":{"x":2}}`, `{"address":{"x":2,"zip":1}}`)
  expect_shapes(step, `{"address":{}}`, `{"address":{}}`)
  expect upgrade(step, `{"zip":1}`) fails Misfit { problem: :not_an_object, .. }
}

test "a nest gathers fields in a host, and hides the host's other fields" {
  step = nest(["city", "zip"], "address")
  expect_shapes(step, `{"city":1,"zip":2,"x":3}`, `{"address":{"city":1,"zip":2},"x":3}`)
  expect_shapes(step, `{}`, `{"address":{}}`)
  expect old_view(step, `{"address":{"city":1,"floor":2}}`) == `{"city":1}`
  expect old_view(step, each(`{}`, `{"address":null}`)) == `{}`
  expect Lens.new([nest(["a"], "a")]) fails BadStep { reason: :repeated_name, .. }
}

test "a wrap makes a value the first item of a list, and hides the later items" {
  step = wrap("tag", blank: :null)
  expect_shapes(step, `{"tag":"a"}`, `{"tag":["a"]}`)
  expect_shapes(step, `{"tag":[]}`, `{"tag":[[]]}`)
  expect_shapes(step, `{"tag":null}`, `{"tag":[]}`)
  expect_shapes(step, `{}`, `{}`)
  expect old_view(step, `{"tag":["a","b"]}`) == `{"tag":"a"}`
  expect old_view(step, each(`{"tag":[null,"b"]}`, `{"tag":null}`)) == `{"tag":null}`
  expect old_view(step, `{"tag":"a"}`) fails Misfit { problem: :not_a_list, .. }
}

test "a wrap shows an empty list as a missing field, if that's the old shape's blank" {
  step = wrap("tag", blank: :missing)
  expect_shapes(step, `{}`, `{"tag":[]}`)
  expect_shapes(step, `{"tag":null}`, `{"tag":null}`)
  expect old_view(step, `{"tag":[null,"b"]}`) == `{}`
}

test "a step applies to the objects that its scope leads to, and to nothing else" {
  step = rename("a", "b").inside("*").inside("todo|done")
  expect_shapes(
    step,
    `{"a":0,"todo":[{"a":1},null,[{"a":2}]],"done":{"k":{"a":3}},"other":[{"a":4}]}`,
    `{"a":0,"todo":[{"b":1},null,[{"a":2}]],"done":{"k":{"b":3}},"other":[{"a":4}]}`,
  )
}

test "each step starts from the shape that the last one left" {
  lens = Lens.new([rename("name", "title"), add("name", :null), rename("title", "label")])
  expect lens.upgrade(Value.parse(`{"name":1}`)).json() == `{"label":1,"name":null}`
  expect lens.old_view(Value.parse(`{"label":1,"name":2}`)).json() == `{"name":1}`
}

test "a misfit says where it is" {
  expected = Misfit { step: 0, location: at("tasks/1/b"), problem: :name_taken }
  _ = upgrade(rename("a", "b").inside("tasks/*"), `{"tasks":[{},{"b":1}]}`) catch Misfit(misfit) {
    expect misfit == expected
    expect "{misfit}" == "/tasks/1/b doesn't fit step 0: a step uses this name for something else"
    return
  }

  expect false
}
