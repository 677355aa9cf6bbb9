import ./describe
import ./rooms { Stamp, room, stamped }

fn with_every_sentence(things: [Thing]) -> Exercise {
  var made = Exercise.empty().with_picture(room(things))
  for said in describe.sentences(made.picture, :as_needed) { made.toggle(said) }
  made
}

test "a sheet doesn't tell where things were placed, or in what order" (stamps: List<Stamp>) {
  things = stamped(stamps.first_items(8)).things
  mirrored =
    room(things.reversed().map(thing => Thing { ..thing, column: scene.columns - thing.end() }))

  // Both have just the sentences that are true of both pictures.
  first = with_every_sentence(things).with_picture(mirrored)
  second = first.with_picture(room(things))
  expect Sheet.blank("Ana", first).to_json() == Sheet.blank("Ana", second).to_json()
}
