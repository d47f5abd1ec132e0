import ./edits { at, describe }
import ./rules { Rule }
import ./steps { Lens, Step }

fn set(path: Str, source: Str) -> Edit { :set(at(path), Value.parse(source)) }

fn insert(path: Str, source: Str) -> Edit { :insert(at(path), Value.parse(source)) }

fn remove(path: Str) -> Edit { :remove(at(path)) }

fn move(origin: Str, destination: Str) -> Edit { :move(at(origin), at(destination)) }

// Where some edits take the value at a path. It has to be one that they put in question.
fn heir_of(path: Str, changes: List<Edit>) -> Text {
  lens = Lens.new([Step { rule: Rule.add("note", none) }.inside("*/*")])
  document = Value.parse(`{"a":[{"id":1,"boss":{}},{"id":2},{"t":"x"}],"b":[]}`)
  var chain = Chain.new(lens, document)
  lineage = Lineage.new(edit chain, changes, Memory.new(lens.id_field))
  lineage.heirs.get(at(path)).map(heir => describe(heir)) else "deleted"
}

test heir_of {
  // What's only moved or edited is itself.
  "a/2", [set("a/2/t", "1"), move("a/2", "b/0")]                  => "/b/0"
  "a/0", [move("a/0", "b/0"), insert("a/0", `{"id":1}`)]          => "/b/0"

  // Other items are matched by id, and then their insides are compared as in a rewrite.
  "a/0", [remove("a/0"), insert("b/0", `{"id":1}`)]               => "/b/0"
  "a/0", [set("a/0/id", "2"), set("a/1/id", "1")]                 => "/a/1"
  "a/0/boss", [set("a/0/id", "2"), set("a/1/id", "1")]            => "deleted"
  "a/0", [set("a/0", "\{\}"), set("a/2", `{"id":1}`)]             => "/a/2"

  // An id that's set by itself doesn't make another object, but two rewrites can.
  "a/0", [set("a/0/id", "9"), move("a/0", "b/0")]                 => "/b/0"
  "a/0", [set("a/0", "\{\}"), set("a/0", `{"id":9}`)]             => "deleted"

  // Of the rest, a field stays, and so does an item that's put back equal.
  "a/0/boss", [remove("a/0/boss"), insert("a/0/boss", `{"n":1}`)] => "/a/0/boss"
  "a/2", [remove("a/2"), insert("a/0", `{"t":"x"}`)]              => "/a/0"
  "a/2", [remove("a/2"), insert("a/2", `{"t":"y"}`)]              => "deleted"
  "a/2", [remove("a/2"), insert("b/0", `{"t":"x"}`)]              => "deleted"
}
