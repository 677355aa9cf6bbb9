import ./rooms { Stamp, a, is_at, room, spare, spares, stamped, the, with_extras }
import ./samples { black_cat_on_table, cat_and_lamp, lamp_right_of_table, with_every_sentence }

test "a sheet doesn't tell where things were placed, or in what order" (stamps: List<Stamp>) {
  things = stamped(stamps.first_items(8)).things
  mirrored =
    room(things.reversed().map(thing => Thing { ..thing, column: scene.columns - thing.end() }))

  // Both have just the sentences that are true of both pictures.
  first = with_every_sentence(room(things)).with_picture(mirrored)
  second = first.with_picture(room(things))
  expect Sheet.blank("Ana", first).to_json() == Sheet.blank("Ana", second).to_json()
}

const anas = Sheet.blank("Ana", cat_and_lamp())

fn reason(text: Str) -> Text {
  _ = Sheet.from_json(text).open_for_marking(cat_and_lamp()) catch e { return "{e.reason}" }
  "it fits"
}

test "a sheet fits with the same objects and each sentence, in any order and among others" {
  sentences = [
    lamp_right_of_table,
    is_at(the(:perro), :on, the(:gato)),
    black_cat_on_table,
    black_cat_on_table,
  ]
  expect reason(Sheet { ..anas, objects: anas.objects.reversed(), sentences }.to_json())
    == "it fits"
}

test "a sheet doesn't fit if it lacks a sentence" {
  expect reason(Sheet { ..anas, sentences: [black_cat_on_table, black_cat_on_table] }.to_json())
    .ends_with("it doesn't have sentence 2")
}

test "a sheet doesn't fit with an object more, less or in another color" {
  objects = each(
    anas.objects + [anas.objects[0]],
    copy anas.objects[1..],
    [Item { noun: :mesa, color: :azul }] + anas.objects[1..],
  )
  expect reason(Sheet { ..anas, objects }.to_json()).ends_with("its objects are different")
}

test "a sheet fits only with the exercise's own extras" {
  extras: List<List<Item>> = [[], [spare(:perro)], [spare(:perro, :azul)], [spare(:gato, :blanco)]]
  (handed_out, graded) =
    (with_extras(cat_and_lamp(), each(extras)), with_extras(cat_and_lamp(), each(extras)))
  blank = Sheet.blank("Ana", handed_out)
  if handed_out == graded {
    expect blank.open_for_marking(graded).tray.size == 4 + graded.extras.size
  } else {
    expect blank.open_for_marking(graded) fails BadSheet { .. }
  }
}

test "a picture has to be one that could be built from the objects" {
  black_cat = a(:gato, 0, 0, :negro)
  for extra in [a(:gato, 1, 0, :negro), a(:gato, 1, 0, :gris), a(:perro, 1)] {
    expect reason(Sheet { ..anas, picture: [black_cat, extra] }.to_json())
      == "its picture couldn't be built from its objects"
  }

  for misplaced in [a(:gato, 0, 0, :blanco), a(:gato, 1, 1, :blanco), a(:mesa, 7)] {
    expect reason(Sheet { ..anas, picture: [black_cat, misplaced] }.to_json())
      == "its things can't stand where it puts them"
  }
}

test "a sheet with a bad name, or that isn't whole, is refused" {
  expect reason(Sheet { ..anas, name: "Ana: 5/5\nLuis" }.to_json()).starts_with("it has a bad name")
  good = anas.to_json()
  for text in ["", "[]", "\{}", good[..good.size / 2], good.replace("picture", "things")] {
    expect reason(text).starts_with("it can't be read as a sheet")
  }
}

test "any sheet that's handed out opens as a quiz, blank or filled in" (stamps: List<Stamp>) {
  made = with_every_sentence(stamped(stamps.first_items(8)))
  if made.sentences.is_empty() { return }
  blank = Sheet.from_json(Sheet.blank("Ana", made).to_json())
  expect blank.open_for_quiz().tray == Attempt.new(made).tray

  filled = Sheet { ..blank, picture: made.picture.things }.open_for_quiz()
  expect filled.tray.is_empty() and filled.is_solved()
}

test "a sheet with extras opens as a quiz, and her picture solves it without them" (
  stamps: List<Stamp>,
  extras: List<Stamp>,
  picks_first: Bool,
) {
  things = stamped(stamps.first_items(8)).things
  made = if picks_first {
    with_extras(with_every_sentence(room(things)), spares(extras))
  } else {
    with_every_sentence(room(things), spares(extras))
  }

  if made.sentences.is_empty() { return }
  filled = Sheet { ..Sheet.from_json(Sheet.blank("Ana", made).to_json()), picture: things }
  for opened in [filled.open_for_quiz(), filled.open_for_marking(made)] {
    expect opened.tray == made.extras and opened.is_solved()
  }
}

test "a quiz needs sentences, and they have to go with its objects" {
  edited = each(
    Sheet { ..anas, sentences: [] },
    Sheet { ..anas, sentences: [is_at(the(:gato), :on, the(:mesa))] },
    Sheet { ..anas, objects: anas.objects + [Item { noun: :gato, color: :negro }] },
    Sheet { ..anas, objects: anas.objects[1..] },
  )

  expect edited.open_for_quiz() fails BadSheet { .. }
}
