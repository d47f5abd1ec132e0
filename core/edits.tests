const board = `{"name":"Home","tasks":["a","b","c"],"done":[]}`

fn edited(change: Edit) -> Text {
  var document = Value.parse(board)
  apply(edit document, change)
  document.json()
}

test edited {
  :set(at("name"), :null)             => `{"done":[],"name":null,"tasks":["a","b","c"]}`
  :set(at("x"), :null)                => `{"done":[],"name":"Home","tasks":["a","b","c"],"x":null}`
  :set(at("tasks/1"), :null)          => `{"done":[],"name":"Home","tasks":["a",null,"c"]}`
  :set(at(""), :null)                 => `null`
  :insert(at("tasks/3"), :null)       => `{"done":[],"name":"Home","tasks":["a","b","c",null]}`
  :remove(at("tasks/0"))              => `{"done":[],"name":"Home","tasks":["b","c"]}`
  :remove(at("tasks"))                => `{"done":[],"name":"Home"}`
  :move(at("tasks/0"), at("tasks/2")) => `{"done":[],"name":"Home","tasks":["b","c","a"]}`
  :move(at("tasks/1"), at("done/0"))  => `{"done":["b"],"name":"Home","tasks":["a","c"]}`
  :move(at("name"), at("title"))      => `{"done":[],"tasks":["a","b","c"],"title":"Home"}`
}

test "an edit that has nowhere to go is refused" {
  change = each(
    Edit.set(at("tasks/3"), :null),
    Edit.set(at("missing/x"), :null),
    Edit.set(at("name/x"), :null),
    Edit.insert(at("tasks/4"), :null),
    Edit.insert(at("name"), :null),
    Edit.insert(at(""), :null),
    Edit.remove(at("tasks/x")),
    Edit.remove(at("")),
    Edit.move(at("tasks/0"), at("tasks/3")),
    Edit.move(at("tasks"), at("tasks/0")),
  )

  var document = Value.parse(board)
  expect apply(edit document, change) fails BadLocation { .. }
  expect document == Value.parse(board)
}

test "a copy of a document isn't changed by edits to the original" {
  var document = Value.parse(board)
  snapshot = copy document
  apply(edit document, :remove(at("tasks/0")))
  expect snapshot == Value.parse(board) and document != snapshot
}

test "every edit is either undone by its inverse, or refused with no change" {
  paths = ["", "a", "a/0", "a/1", "a/2", "a/1/0", "a/0/0", "b", "b/c", "b/d", "e"]
  here = at(each(paths))
  change = each(
    Edit.set(here, :null),
    Edit.insert(here, :null),
    Edit.remove(here),
    Edit.move(here, at(each(paths))),
  )

  original = Value.parse(`{"a":[1,[2]],"b":{"c":3}}`)
  var document = copy original
  undo = apply(edit document, change) catch _ {
    expect document == original
    return
  }

  apply(edit document, undo)
  expect document == original
}

expect at("tasks/0/-1") == [Segment.field("tasks"), :item(0), :field("-1")]
expect describe(at("tasks/0/title")) == "/tasks/0/title"
