// Times each kind of edit on a board with 100,000 tasks.

import lenses { Edit, Lens, Segment, Translator, Value, add, at, hoist, nest, rename, wrap }

const task_count = 100_000

fn task(id: Int) -> Value {
  Value.parse("\{\"id\":{id},\"name\":\"Task {id}\",\"owner\":\"Ann\",\"details\":\{\"due\":1\}\}")
}

fn board(take tasks: List<Value>, take done: List<Value> = []) -> Value {
  Value.of_fields(Map.of_pairs([("tasks", Value.of_items(tasks)), ("done", Value.of_items(done))]))
}

fn time<E>(label: Str, runs: Int, action: fn(Int) fails E) fails E {
  start = Clock.monotonic()
  for run in 0..runs { action(run) }
  Console.print("{label}: {(Clock.monotonic() - start) / runs}")
}

fn main() {
  steps = [
    rename("name", "title"),
    hoist("details", "due"),
    wrap("owner", blank: :null),
    nest(["due"], "dates"),
    add("priority", :text("normal")),
  ]

  lens = Lens.new(steps.map(step => step.inside("tasks|done/*")))
  var tasks = List.filled_by(task_count, id => task(id))
  var translator = Translator.from_old(lens, board([]))
  time("open", 1, _ => { translator = Translator.from_old(lens, board(tasks)) })

  time("set a field, forward", task_count, run => {
    _ = translator.forward(:set(at("tasks/{run}/owner"), :text("Bo")))
  })

  time("set a hidden field, backward", task_count, run => {
    _ = translator.backward(:set(at("tasks/{run}/priority"), :text("high")))
  })

  time("move a task, backward", 100, run => {
    _ = translator.backward(:move(at("tasks/{run}"), at("tasks/50000")))
  })

  time("remove the first task", 1000, _ => { _ = translator.forward(:remove(at("tasks/0"))) })
  time("save and load", 1, _ => { translator = Translator.load(lens, translator.save()) })
  time("rewrite every task", 1, _ => { _ = translator.forward(:set([], board(tasks))) })

  tasks.reverse()
  time("reverse the list", 1, _ => { _ = translator.forward(:set([], board(tasks))) })
  time("empty the list", 1, _ => { _ = translator.forward(:set([], board([]))) })
  time("fill it again", 1, _ => { _ = translator.forward(:set([], board(tasks))) })

  one_done = board(copy tasks[1..], done: [tasks[0]])
  time("rewrite with one task in another list", 1, _ => {
    _ = translator.forward(:set([], one_done))
  })

  all_done = board([], done: tasks)
  time("rewrite with all in another list", 1, _ => { _ = translator.forward(:set([], all_done)) })

  // Now only one list has the last step, and every task has hidden data to take along.
  uneven = Lens.new(lens.steps + [add("closedBy").inside("done/*")])
  translator = Translator.from_old(uneven, board(tasks))
  for index in 0..task_count {
    _ = translator.backward(:set(at("tasks/{index}/priority"), :text("high")))
  }

  time("move a task to other steps and back", 100, _ => {
    _ = translator.forward(:move(at("tasks/0"), at("done/0")))
    _ = translator.forward(:move(at("done/0"), at("tasks/0")))
  })

  time("rewrite with one task under other steps", 1, _ => {
    _ = translator.forward(:set([], one_done))
  })

  time("rewrite with all under other steps", 1, _ => { _ = translator.forward(:set([], all_done)) })
  _ = translator.forward(:remove(at("tasks")))
  time("move their list to other steps", 1, _ => {
    _ = translator.forward(:move(at("done"), at("tasks")))
  })
}
