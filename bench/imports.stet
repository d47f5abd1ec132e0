// Checks that a batch from the new side which builds 100,000 cards in stages, though they don't fit
// in between, returns the same as one that inserts them whole, and isn't much slower.

import lenses { Edit, Lens, Step, Translator, Value, at, convert, plunge }

const card_count = 100_000

// One step, and a field that a card doesn't fit it without.
type Import { step: Step, other_fields: Text, field: Text, value: Text }

fn Import.draft(self, id: Int, path: Str) -> Edit {
  :insert(at(path), Value.parse("\{\"id\":{id}{@other_fields}\}"))
}

fn Import.completion(self, id: Int) -> Edit { :set(at("todo/{id}/{@field}"), Value.parse(@value)) }

fn Import.whole(self, id: Int) -> Edit {
  :insert(at("todo/{id}"), Value.parse("\{\"id\":{id},\"{@field}\":{@value}\}"))
}

fn for_each_card<E>(changes: fn(Int) -> List<Edit> fails E) -> List<Edit> fails E {
  List.filled_by(card_count, id => changes(id)).flat_map(some_changes => some_changes)
}

fn Import.routes(self) -> List<(Text, List<Edit>)> {
  completions = for_each_card(id => [@completion(id)])
  from_inbox = for_each_card(id => [@draft(id, "inbox/0"), :move(at("inbox/0"), at("todo/{id}"))])
  with_extras = for_each_card(id => [
    @draft(-1, "todo/{id}"),
    @draft(id, "todo/{id}"),
    :remove(at("todo/{id + 1}")),
  ])
  [
    ("each completed at once", for_each_card(id => [@draft(id, "todo/{id}"), @completion(id)])),
    ("all completed at the end", for_each_card(id => [@draft(id, "todo/{id}")]) + completions),
    ("moved in from another list", from_inbox + completions),
    ("among others that are removed", with_extras + completions),
  ]
}

fn Import.time(self, route: Str, changes: [Edit]) -> (Duration, List<Edit>) {
  lens = Lens.new([@step.inside("*/*")])
  var translator = Translator.from_new(lens, Value.parse(`{"todo":[],"inbox":[]}`))
  start = Clock.monotonic()
  sent = translator.backward_batch(changes)
  taken = Clock.monotonic() - start
  Console.print("cards that need {@field}, {route}: {taken}")
  (taken, sent)
}

fn main() -> u8 {
  states = convert("status", [(Value.text("wip"), Value.text("doing"))])
  imports = [
    Import { step: plunge("t", "d"), other_fields: "", field: "d", value: `{"t":"x"}` },
    Import { step: states, other_fields: `,"status":null`, field: "status", value: `"doing"` },
  ]

  for job in imports {
    (best, expected) = job.time("inserted whole", for_each_card(id => [job.whole(id)]))
    for (route, changes) in job.routes() {
      (taken, sent) = job.time(route, changes)
      if sent != expected or taken > best * 10 + 5s { return 1 }
    }
  }

  0
}
