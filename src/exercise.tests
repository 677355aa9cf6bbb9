import ./describe
import ./rooms { Stamp, a, all, is_at, room, stamped, the }

const cat_on_table = is_at(the(:gato), :on, the(:mesa))
const table_by_lamp = is_at(the(:mesa), :beside, the(:lampara))

fn sample() -> Exercise {
  var made = Exercise.empty().with_picture(room([a(:mesa, 0), a(:gato, 0, 1), a(:lampara, 2)]))
  made.toggle(cat_on_table)
  made.toggle(table_by_lamp)
  made
}

test "picking a sentence again drops it" {
  var made = sample()
  made.toggle(cat_on_table)
  expect made.sentences == [table_by_lamp]
}

test "a sentence is dropped when it stops being true, or a second cat arrives" {
  made = sample()
  expect made.with_picture(made.picture.removing(a(:lampara, 2))).sentences == [cat_on_table]
  expect made.with_picture(made.picture.adding(a(:gato, 6))).sentences == [table_by_lamp]
}

test "any exercise reads back the same" (stamps: List<Stamp>) {
  var made = Exercise.empty().with_picture(stamped(stamps))
  for said in describe.sentences(made.picture, :as_needed) { made.toggle(said) }
  expect Exercise.from_json(made.to_json()) == made
}

fn reason(text: Str) -> Text {
  _ = Exercise.from_json(text) catch e { return "{e.reason}" }
  "it was read"
}

test "an edited file is refused if it makes no sense" {
  good = sample().to_json()
  expect reason(good.replace(`"level": 1`, `"level": 2`))
    == "its things can't stand where it puts them"
  expect reason(good.replace("beside", "under")) == "sentence 2 doesn't describe its picture"
  expect reason(good.replace(`"column": 2`, `"column": 8`)).contains("things[2].column")
  expect reason(good.replace("lampara", "dragon")).contains("things[2].noun")
  expect Exercise.from_json(each("", "[]", "\{}", good[..good.size / 2])) fails Unreadable { .. }
}

test "a file can't bring in a sentence that has two readings" {
  saved = SavedExercise {
    things: [a(:gato, 0), a(:mesa, 1), a(:gato, 3)],
    sentences: [is_at(all(:gato), :beside, the(:mesa))],
  }

  expect reason(json.encode(saved)) == "sentence 1 doesn't describe its picture"
}
