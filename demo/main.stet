// A phone with last year's release of a to-do app shares a board with a laptop that's up to date.

import json
import lenses { Edit, Lens, Translator, Value, add, apply, at, hoist, rename, wrap }

// Each device has its own copy of the board, in its own shape.
type Devices { phone: Value, laptop: Value, translator: Translator }

fn Devices.on_phone(edit self, story: Str, change: Edit) {
  sent = @translator.forward(change)
  apply(edit @phone, change)
  for translated in sent { apply(edit @laptop, translated) }
  report("The phone {story}.", "laptop", sent)
}

fn Devices.on_laptop(edit self, story: Str, change: Edit) {
  sent = @translator.backward(change)
  apply(edit @laptop, change)
  for translated in sent { apply(edit @phone, translated) }
  report("The laptop {story}.", "phone", sent)
}

fn report(story: Str, receiver: Str, sent: [Edit]) {
  Console.print(story)
  if sent.is_empty() { Console.print("  The {receiver} has nothing to do.") }
  for change in sent {
    Console.print("  The {receiver} applies {json.encode(change)}")
  }
}

fn main() {
  lens = Lens.new([
    rename("name", "title"),
    hoist("details", "due").inside("tasks/*"),
    wrap("owner", blank: :null).inside("tasks/*"),
    rename("owner", "owners").inside("tasks/*"),
    add("priority", :text("normal")).inside("tasks/*"),
  ])

  board = Value.parse(`{"name":"Home","tasks":[{"id":1,"owner":"Ann","details":{"due":"Friday"}}]}`)
  translator = Translator.from_old(lens, board)
  var devices = Devices { phone: board, laptop: translator.new_document(), translator }

  devices.on_phone("renames the board", :set(at("name"), :text("Cabin")))
  devices.on_laptop("postpones the task", :set(at("tasks/0/due"), :text("Monday")))
  devices.on_laptop("adds a second owner", :insert(at("tasks/0/owners/1"), :text("Bo")))
  devices.on_laptop("raises the priority", :set(at("tasks/0/priority"), :text("high")))

  task = Value.parse(`{"id":1,"owner":"Cy","details":{"due":"Monday"}}`)
  devices.on_phone("saves the whole task, with another owner", :set(at("tasks/0"), task))
  devices.on_phone("deletes the task", :remove(at("tasks/0")))
  devices.on_phone("undoes that", :insert(at("tasks/0"), task))

  Console.print("\nPhone:  {devices.phone}\nLaptop: {devices.laptop}")
}
