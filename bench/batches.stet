// Checks that a batch costs about what it touches, on a board with 100,000 tasks.

import lenses { Edit, Lens, Translator, Value, add, at, get, hoist, nest, rename, wrap }

const task_count = 100_000

fn task(id: Int) -> Value {
  Value.parse("\{\"id\":{id},\"name\":\"Task {id}\",\"owner\":\"Ann\",\"details\":\{\"due\":1\}\}")
}

// Every task has a priority of its own, and there's one more in another list.
fn board() -> Translator {
  steps = [
    rename("name", "title"),
    hoist("details", "due"),
    wrap("owner", blank: :null),
    nest(["due"], "dates"),
    add("priority", :text("normal")),
  ]

  tasks = Value.of_items(List.filled_by(task_count, id => task(id)))
  older = Value.of_fields(Map.of_pairs([("tasks", tasks), ("done", Value.of_items([task(-1)]))]))
  var translator =
    Translator.from_old(Lens.new(steps.map(step => step.inside("tasks|done/*"))), older)
  for id in 0..task_count {
    _ = translator.backward(:set(at("tasks/{id}/priority"), Value.of_int(id)))
  }

  translator
}

type Side = older | newer

// Returns the time that each batch took, and the edits that the last one returned.
fn time(
  label: Str,
  edit translator: Translator,
  side: Side,
  batches: [List<Edit>],
) -> (Duration, List<Edit>) {
  start = Clock.monotonic()
  var sent = List<Edit>()
  for batch in batches {
    sent = if side is :older {
      translator.forward_batch(batch)
    } else {
      translator.backward_batch(batch)
    }
  }

  taken = (Clock.monotonic() - start) / batches.size
  Console.print("{label}, from the {side.name} side: {taken}")
  (taken, sent)
}

// Deletes the first task by setting this part of each to the next one's, and removing the last.
fn overwriting(document: Value, parts: [Str]) -> List<Edit> {
  :list(tasks) = get(document, at("tasks")) else panic("the board has tasks")
  var changes = List<Edit>()
  for index in 1..tasks.size {
    for part in parts {
      value = get(tasks[index], at(part)) else panic("every task has it")
      changes.push(:set(at("tasks/{index - 1}") + at(part), value))
    }
  }

  changes + [Edit.remove(at("tasks/{tasks.size - 1}"))]
}

fn main() -> u8 {
  var translator = board(), are_all_met = true
  start = Clock.monotonic()
  _ = translator.forward(:set([], translator.old_document()))
  rewrite = Clock.monotonic() - start
  Console.print("a rewrite that changes nothing: {rewrite}")

  for side in Side.all {
    name = if side is :older { "name" } else { "title" }
    renamings = List.filled_by(1000, run => {
      ["tasks/{run}", "done/0"].map(
        path => Edit.set(at("{path}/{name}"), :text("{side.name} {run}"))
      )
    })

    (editing, edited) = time("edit two fields", edit translator, side, renamings)
    drags = List.filled_by(100, run => {
      [Edit.move(at("tasks/0"), at("done/0")), :set(at("tasks/50000/{name}"), :text("{run}"))].map(
        change => change
      )
    })

    _ = time("move a task and edit another", edit translator, side, drags)
    are_all_met = are_all_met and editing < rewrite / 50 and edited.size == 2

    whole: List<Str> = [""]
    fields: List<Str> = if side is :older { ["id", name] } else { ["id", name, "priority"] }
    for (way, parts) in [("whole", whole), ("field by field", fields)] {
      changes = overwriting(
        if side is :older { translator.old_document() } else { translator.new_document() },
        parts,
      )
      (taken, sent) =
        time("overwrite every task with the next, {way}", edit translator, side, [changes])
      are_all_met = are_all_met and taken < 30s and sent == [Edit.remove(at("tasks/0"))]
    }
  }

  if are_all_met { 0 } else { 1 }
}
