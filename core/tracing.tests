import ./edits { at, describe }
import ./rules { Rule }
import ./steps { Lens, Step }

fn set(path: Str, source: Str) -> Edit { :set(at(path), Value.parse(source)) }

fn traced(changes: [Edit]) -> Trace {
  lens = Lens.new([Step { rule: Rule.add("note", none) }.inside("*/*")])
  document = Value.parse(`{"a":[{"id":1,"boss":{"id":7}},{"t":"x"}],"b":[]}`)
  Trace.new(Chain.new(lens, document), changes)
}

// Where the value that some edits leave at a path came from.
fn origin_of(path: Str, changes: List<Edit>) -> Text {
  traced(changes).overlay.origin_at(at(path)).map(origin => describe(origin)) else "written"
}

test origin_of {
  "a/0", [set("a/0", `{"id":1,"t":"y"}`)]              => "/a/0"
  "a/0", [set("a/0", `{"id":2}`)]                      => "written"
  "a/0", [set("a/0/id", "2")]                          => "/a/0"
  "a/0/boss", [set("a/0", `{"id":1,"boss":{"id":8}}`)] => "written"
  "a/0", [set("a", `[{"t":"y"}]`)]                     => "/a/1"
  "a/1", [set("a", `[{"t":"y"},{"id":5,"t":"x"}]`)]    => "/a/1"
  "b/0", [set("", `{"b":[{"id":1}]}`)]                 => "/a/0"
  "b/0", [set("", `{"b":[{"id":1},{"id":1}]}`)]        => "written"
  "b/0", [set("a", "[]"), set("b", `[{"id":1}]`)]      => "written"
}

test "an id that's set by itself is told from one that a rewrite gives" {
  numbering = set("a/1", `{"id":5}`)
  expect traced([numbering]).numbered_by_rewrite.has(at("a/1"))
  expect traced([numbering, set("a/1/id", "6")]).numbered_by_rewrite.is_empty()
}

expect traced([set("b", "1"), set("b/0", "1")]) fails BadEdit { index: 1, location: at("b/0") }
