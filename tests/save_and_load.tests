// Saving a translator, and sending edits as JSON.

import json
import lenses { Edit, Lens, Misfit, StrayRemoval, Translator, Value, add, at, rename }
import ./support/devices { insert, move, remove, set }

fn lens() -> Lens {
  Lens.new([add("email").inside("*"), rename("name", "nick").inside("*")])
}

test "a loaded translator still gives hidden data back" {
  var translator = Translator.from_new(lens(), Value.parse(`[{"nick":"Ann","email":"a@b.c"}]`))
  _ = translator.forward(remove("0"))

  var loaded = Translator.load(lens(), translator.save())
  expect loaded.forward(insert("0", `{"name":"Ann"}`))
    == [insert("0", `{"nick":"Ann","email":"a@b.c"}`)]
}

test "a save from before cards were followed between lists loads, and its stale data stays put" {
  saved = `{"document":{"todo":[],"done":[{"id":1,"priority":"urgent"}]},"removals":[{"location":["todo",0],"value":{"id":1},"hidden":[{"step":0,"location":["todo",0],"value":{"id":1,"priority":"high"}}],"inside":[]}]}`
  var loaded = Translator.load(Lens.new([add("priority").inside("todo|done/*")]), saved)
  removals = loaded.removals()
  _ = loaded.forward(set("", `{"todo":[{"id":1}],"done":[]}`))
  expect loaded.new_document().json() == `{"done":[],"todo":[{"id":1,"priority":"urgent"}]}`
  expect loaded.removals() == removals
}

test "a save from before shared steps were carried loads, and a card replaces its stale data" {
  saved = `{"document":{"todo":[],"done":[{"id":1,"priority":"low"}]},"removals":[{"location":["todo",0],"value":{"id":1},"hidden":[{"step":0,"location":["todo",0],"value":{"id":1,"due":5}},{"step":1,"location":["todo",0],"value":{"id":1,"due":5,"priority":"high"}}],"inside":[]}]}`
  uneven = Lens.new([add("due").inside("todo/*"), add("priority").inside("todo|done/*")])
  var loaded = Translator.load(uneven, saved)
  _ = loaded.forward(each(move("done/0", "todo/0"), set("", `{"todo":[{"id":1}],"done":[]}`)))
  expect loaded.new_document().json() == `{"done":[],"todo":[{"due":5,"id":1,"priority":"low"}]}`
  expect loaded.removals().is_empty()
}

test "a damaged save is refused" {
  expect Translator.load(lens(), `{"document":[]`) fails json.Error { .. }
  expect Translator.load(lens(), `{"document":[{"name":1}],"removals":[]}`) fails Misfit { .. }

  stray = `{"document":[],"removals":[{"location":[7,"a"],"value":1,"hidden":[],"inside":[]}]}`
  expect Translator.load(lens(), stray) fails StrayRemoval { location: at("7/a") }
}

test "a document that edits have made deep can be saved and loaded" {
  var translator = Translator.from_old(lens(), Value.parse("[]")), location = at("")
  for _ in 0..500 {
    location.push(:item(0))
    _ = translator.forward(:insert(location, Value.of_items([])))
  }

  expect Translator.load(lens(), translator.save()).new_document() == translator.new_document()
}

test "an edit reads back from its JSON" {
  expect json.encode(set("tasks/0/title", `"a"`)) == `{"set":[["tasks",0,"title"],"a"]}`
  change = each(
    set("", "null"),
    insert("a/1", `{"b":[1.50]}`),
    move("a", "b"),
    Edit.remove([:field("0"), :field("x/y")]),
  )

  expect json.decode<Edit>(json.encode(change)) == change
  expect json.decode<Edit>(`{"remove":[-1]}`) fails json.Error { .. }
}
