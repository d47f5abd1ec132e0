import json { Sample }

test "the order of fields makes no difference" {
  value = Value.parse(`{"b": [1, null], "a": {"d": true, "c": "x"}}`)
  expect value == Value.parse(`{"a": {"c": "x", "d": true}, "b": [1, null]}`)
  expect value.json() == `{"a":{"c":"x","d":true},"b":[1,null]}`
}

test "a number is never rounded" {
  source = "[12345678901234567890123,0.10,1e400]"
  expect Value.parse(source).json() == source
}

test "text that isn't JSON is refused" {
  expect Value.parse(each("", "[1,", `{"a": 1, "a": 2}`)) fails json.Error { .. }
}

test "any value reads back from its JSON" (sample: Sample) {
  value = from_tree(sample.tree())
  expect Value.parse(value.json()) == value
  expect json.decode<Value>(json.encode(value)) == value
}

test "the deepest value that's allowed reads back, and a deeper one is refused" {
  (open, close) = each(("[", "]"), (`{"a":`, "}"))
  source = open.repeat(deepest) + "1" + close.repeat(deepest)
  expect Value.parse(source).json() == source and Value.parse(source) == Value.parse(source)
  expect Value.parse(source).is_same_as(Value.parse(source))
  expect Value.parse("[{source}]") fails json.Error { .. }
}
