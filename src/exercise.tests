import ./rooms { Stamp, a, all, is_at, room, spare, spares, stamped, the, with_extras }
import ./samples { example, with_every_sentence }
import ./words { Noun }

const the_cat_on_table = is_at(the(:gato), :on, the(:mesa))
const table_by_lamp = is_at(the(:mesa), :beside, the(:lampara))

// With just one cat, it needs no color.
fn one_cat() -> Exercise {
  var made = Exercise.empty().with_picture(room([a(:mesa, 0), a(:gato, 0, 1), a(:lampara, 2)]))
  made.toggle(the_cat_on_table)
  made.toggle(table_by_lamp)
  made
}

test "picking a sentence again drops it" {
  var made = one_cat()
  made.toggle(the_cat_on_table)
  expect made.sentences == [table_by_lamp]
}

test "a sentence is dropped when it stops being true, or a second cat arrives" {
  made = one_cat()
  expect made.with_picture(made.picture.removing(a(:lampara, 2))).sentences == [the_cat_on_table]
  expect made.with_picture(made.picture.adding(a(:gato, 6))).sentences == [table_by_lamp]
}

test "there are at most three extras, and choosing one again takes it out" {
  made = with_extras(one_cat(), [spare(:perro, :azul), spare(:silla), spare(:perro)])
  expect made.extras == [spare(:silla), spare(:perro), spare(:perro, :azul)]
  expect made.picture == one_cat().picture and made.sentences == one_cat().sentences
  expect made.toggling_extra(spare(:flor)) is none
  expect with_extras(made, made.extras) == one_cat()
}

test "an extra cat of any color drops a sentence about the cat" {
  expect with_extras(one_cat(), [spare(:gato, each(:marron, :gris))]).sentences == [table_by_lamp]
}

test "a file from before there were extras has none, and is saved as it was" {
  made = Exercise.from_json(example)
  expect made.extras.is_empty() and made.to_json().bytes == example
}

test "any exercise reads back the same" (stamps: List<Stamp>, extras: List<Stamp>) {
  made = with_every_sentence(stamped(stamps), spares(extras))
  expect Exercise.from_json(made.to_json()) == made
}

fn reason(text: Str) -> Text {
  _ = Exercise.from_json(text) catch e { return "{e.reason}" }
  "it was read"
}

test "an edited file is refused if it makes no sense" {
  good = one_cat().to_json()
  expect reason(good.replace(`"level": 1`, `"level": 2`))
    == "its things can't stand where it puts them"
  expect reason(good.replace("beside", "under")) == "sentence 2 doesn't describe its picture"
  expect reason(good.replace(`"column": 2`, `"column": 8`)).contains("things[2].column")
  expect reason(good.replace("lampara", "dragon")).contains("things[2].noun")
  expect Exercise.from_json(each("", "[]", "\{}", good[..good.size / 2])) fails Unreadable { .. }
}

test "a file can't bring in a sentence that has two readings" {
  saved = SavedExercise {
    things: [a(:gato, 0), a(:mesa, 1), a(:gato, 3)],
    sentences: [is_at(all(:gato), :beside, the(:mesa))],
  }

  expect reason(json.encode(saved)) == "sentence 1 doesn't describe its picture"
}

test "a file can't bring in extras that the teacher couldn't have added" {
  for (nouns, expected) in [
    ("perro pez flor caja", "it has more than 3 extras"),
    ("perro pez perro", "it has the same extra twice"),
    ("perro lampara", "sentence 2 could mean one of its extras"),
    ("flor pez perro", "it was read"),
  ] {
    extras = nouns.words().filter_map(name => Noun.from_name(name)).map(noun => spare(noun))
    saved = SavedExercise {
      things: one_cat().picture.things,
      sentences: one_cat().sentences,
      extras,
    }

    expect reason(json.encode(saved)) == expected
  }
}
