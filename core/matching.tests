// A new item is shown as -1.
fn sources_of(before: Str, after: Str) -> List<Int> {
  (:list(was), :list(now)) = (Value.parse(before), Value.parse(after)) else panic("not lists")
  match_items(was.value, now.value, Ids { field: "id" }).map(source => Int(source else -1))
}

test "unchanged items are matched wherever they went" {
  expect sources_of(`["a","b","c"]`, `["c","a","b"]`) == [2, 0, 1]
  expect sources_of(`["a","a","b"]`, `["b","a","a","a"]`) == [2, 0, 1, -1]
  expect sources_of(`[]`, `["a"]`) == [-1]
}

test "items that both have ids are only ever matched by those" {
  expect sources_of(`[{"id":1,"n":1},{"id":2}]`, `[{"id":2,"n":1},{"id":1}]`) == [1, 0]
  expect sources_of(`[{"id":1,"n":1}]`, `[{"id":2,"n":1}]`) == [-1]
}

test "an item with no id is matched with the one whose place it took" {
  expect sources_of(`[{"n":1},"x",{"n":2}]`, `[{"n":3},"x",{"n":4}]`) == [0, 1, 2]
  expect sources_of(`[{"n":1},"x"]`, `["x",{"n":2}]`) == [1, -1]
  expect sources_of(`[{"id":null,"n":1},{"id":null,"n":2}]`, `[{"id":null,"n":2}]`) == [1]
}

test "an edited item is told from neighbors that were added or removed" {
  one = `[{"title":"c","done":true}]`
  three = `[{"title":"a","done":false},{"title":"b","done":false},{"title":"c","done":false}]`
  expect sources_of(three, one) == [2]
  expect sources_of(one, three) == [-1, -1, 0]
}
