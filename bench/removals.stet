// Checks that what's remembered about a list's items doesn't make edits of that list much slower.

import lenses { Edit, Lens, Translator, Value, add, at }

const task_count = 100_000

fn tasks(other_fields: Str = "") -> List<Value> {
  List.filled_by(task_count, id => Value.parse("\{\"id\":{id}{other_fields}\}"))
}

fn board(take todo: List<Value>, take done: List<Value> = []) -> Value {
  Value.of_fields(Map.of_pairs([("todo", Value.of_items(todo)), ("done", Value.of_items(done))]))
}

fn time(take translator: Translator, changes: [Edit]) -> Duration {
  start = Clock.monotonic()
  for change in changes { _ = translator.forward(change) }
  Clock.monotonic() - start
}

fn main() -> u8 {
  // The old side unassigns every task, so something is remembered about each.
  lens = Lens.new([add("email").inside("*/*/assignee")])
  var remembering = Translator.from_new(lens, board(tasks(`,"assignee":{"email":"a@b.c"}`)))
  _ = remembering.forward(:set([], board(tasks())))
  var forgetting = copy remembering
  forgetting.forget_removals()

  jobs: List<(Str, List<Edit>)> = [
    ("append", List.filled_by(5000, run => Edit.insert(at("todo/{task_count + run}"), :null))),
    ("prepend", List.filled(5000, Edit.insert(at("todo/0"), :null))),
    ("remove", List.filled(5000, Edit.remove(at("todo/0")))),
    ("replace", List.filled_by(5000, run => Edit.set(at("todo/{run}"), :null))),
    ("move", List.filled(5000, Edit.move(at("todo/0"), at("todo/50000")))),
    ("empty the list", [Edit.set([], board([]))]),
    ("rewrite with all in another list", [Edit.set([], board([], done: tasks()))]),
    ("assign them all again", [Edit.set([], board(tasks(`,"assignee":{}`)))]),
  ]

  for (label, changes) in jobs {
    (slower, faster) = (time(copy remembering, changes), time(copy forgetting, changes))
    Console.print("{label}: {slower}, and {faster} with nothing remembered")
    if slower > faster * 10 + 5s { return 1 }
  }

  0
}
