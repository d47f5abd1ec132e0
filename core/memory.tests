import ./edits { at }

fn removal(path: Str, source: Str, secret: Str = "") -> Removal {
  hidden = [Piece { step: 0, location: at(path), value: :text(secret) }]
  Removal { location: at(path), value: Value.parse(source), hidden, inside: [] }
}

test "a field is recalled by its name and value, and an item by its list and value" {
  var memory = Memory.new("id")
  for path in ["", "a", "list/3"] { memory.keep(removal(path, "1")) }
  expect memory.recall(at("b"), Value.of_int(1)) is none
  expect memory.recall(at("a"), Value.of_int(2)) is none
  expect memory.recall(at("other/3"), Value.of_int(1)) is none
  for path in ["", "a", "list/0"] {
    expect memory.recall(at(path), Value.of_int(1)) is not none
    expect memory.recall(at(path), Value.of_int(1)) is none
  }

  expect memory.top.is_empty()
}

test "of two removals that look the same, the later is recalled first" {
  var memory = Memory.new("id")
  for secret in ["first", "second"] { memory.keep(removal("a", "1", secret)) }
  expect memory.recall(at("a"), Value.of_int(1)) == removal("a", "1", "second")
}

test "what's remembered about an item follows it" {
  var memory = Memory.new("id")
  memory.keep(removal("list/1/a", "1"))
  memory.attach(at("list/1"), [])
  expect memory.detach(at("list/3")).is_empty()
  expect memory.list().map(kept => kept.location) == [at("list/2/a")]

  expect memory.detach(at("list/0")).is_empty()
  inside = memory.detach(at("list/1"))
  expect memory.list().is_empty() and memory.top.is_empty()
  memory.attach(at("other"), inside)
  expect memory.list().map(kept => kept.location) == [at("other/a")]
}
