import ./describe { ColorWords }
import ./exercise { Exercise }
import ./item { item_of }
import ./keys { building_keys, down, left, right, up }
import ./picture as painter
import ./reader { rows_on, understood }
import ./rooms { Stamp, a, full_room, room, stamped, two_cats }
import ./samples { cat_and_lamp }
import ./scene { Scene, Spot }
import ./sessions

// Returns the text on the screen after these keys are typed.
fn text_after(keys: Str) -> Text { screen(Student.new(cat_and_lamp()), keys, rows: 24) }

fn press(edit student: Student, keys: Str, rows: Size = 24) -> tui.Frame {
  var session = ui.Session.new((80, rows))
  sessions.frame_after(edit session, keys, (edit provider) => with ui.View = edit provider {
    _ = show(edit student, :ansi256)
  })
}

fn screen(start: Student, keys: Str, rows: Size) -> Text {
  var student = copy start
  press(edit student, keys, rows).text()
}

// Places the table, the black cat on it, and the lamp on the wrong side.
const nearly = " {up} {left}n "

test "it starts with an empty room and a full tray" {
  text = text_after("")
  expect text.contains("To place: una mesa marrón (1 of 4)") and not text.contains("█")
  expect text.contains("0 of 2 true") and text.contains("· El gato negro está encima de la mesa.")
}

test "each sentence is marked as the picture changes" {
  text = text_after(nearly)
  expect text.contains("✓ El gato negro está encima de la mesa.")
  expect text.contains("✗ La lámpara está a la derecha de la mesa.")
  expect text.contains("1 of 2 true") and not text.contains("Muy bien")
}

test "it's solved only while every sentence is true" {
  solved = "{nearly}\r{right.repeat(3)}\r"
  expect text_after(solved).contains("¡Muy bien!")
  expect not text_after("{solved}x").contains("¡Muy bien!")
}

test "a lamp that's carried to the wrong side isn't marked right" {
  text = text_after("{nearly}\r{right.repeat(3)}\r\r{left.repeat(4)}")
  expect text.contains("Moving: una lámpara roja") and not text.contains("¡Muy bien!")
  expect text.contains("✗ La lámpara está a la derecha de la mesa.")
}

test "nothing is marked while a thing is held where it can't go" {
  text = text_after("{nearly}\r{right}")
  expect rows_on(text, ["✓", "✗", "·"]).is_empty()
  expect text.contains("La lámpara está a la derecha de la mesa.")
}

test "the tray lists what's left, with its English" {
  expect text_after("w").contains("una lámpara roja        la lámpara   las lámparas   f.  lamp")
  expect text_after("w{down}{down}\r ").contains("Here: un gato blanco")
}

test "nothing more can be placed once the tray is empty" {
  expect text_after("{nearly}{left} {left} ").contains("Everything is placed.")
}

test "help explains the marks" { expect text_after("?").contains("isn't placed yet") }

test "help says what the prepositions mean" {
  expect text_after("?").contains("next to it with no gap")
}

test "help says that some objects may not be needed, even with no extras" {
  help = screen(student_for(two_cats(), :as_needed), "?", rows: 22)
  expect help.contains("Some objects may not be needed.") and help.contains("│ escape close")
}

// Marks each sentence on the screen from its words alone, and compares that with what's shown.
fn expect_marks_to_fit_the_words(student: Student) {
  (things, sentences) = (student.attempt.picture.things, student.attempt.sentences)
  text = screen(student, "", rows: 22 + 2 * sentences.size)
  rows = rows_on(text, ["✓", "✗", "·"])
  expect rows.size == sentences.size
  for i, (mark, words) in rows {
    said = understood(words) else panic("this isn't good Spanish: {words}")
    expect said == sentences[i]
    expect mark
      == if said.is_true_of(things) { "✓" } else if said.has_enough_in(things) { "✗" } else { "·" }
  }

  ticks = rows.count(((mark, _)) => mark == "✓")
  expect text.contains("¡Muy bien!") == (ticks == rows.size)
  expect ticks == rows.size or text.contains("\n{ticks} of {rows.size} true")
}

// Returns a student whose exercise has some 20 sentences, from all through the teacher's list.
fn student_for(picture: Scene, color_words: ColorWords) -> Student {
  var made = Exercise.empty().with_picture(picture)
  offered = describe.sentences(picture, color_words, [])
  for i, said in offered {
    if i % (offered.size / 20 + 1) == 0 { made.toggle(said) }
  }

  Student.new(made)
}

// Places the teacher's things one by one, and then moves them, checking the screen each time.
fn expect_marks_all_along(picture: Scene, color_words: ColorWords, moves: [Spot]) {
  var student = student_for(picture, color_words)
  for thing in picture.things.sorted_by(each_one => each_one.level.abs()) {
    student.chosen = student.attempt.tray.find(item_of(thing)) else panic("it isn't in the tray")

    student.apply(:place(thing.spot()))
    expect_marks_to_fit_the_words(student)
  }

  for to in moves {
    thing = student.attempt.picture.things.first() else return
    student.apply(:move(thing, to))
    expect_marks_to_fit_the_words(student)
  }
}

test "the marks fit the words on the screen, with twins and the longest words" {
  twins = room([
    a(:taburete, 0, 0, :amarillo),
    a(:taburete, 1, 0, :amarillo),
    a(:tortuga, 1, 1, :amarillo),
    a(:tortuga, 2, 0, :verde),
    a(:tortuga, 3, 0, :amarillo),
    a(:tortuga, 4, 0, :amarillo),
    a(:lampara, 5, 0, :amarillo),
  ])

  expect_marks_all_along(twins, :always, [
    Spot { column: 7, level: 0 },
    Spot { column: 6, level: 0 },
  ])
}

test "the marks fit the words on the screen" (
  stamps: List<Stamp>,
  words: ColorWords,
  moves: List<Spot>,
) {
  expect_marks_all_along(stamped(stamps.first_items(7)), words, moves.first_items(3))
}

test "whatever is pressed, the marks are about the picture that's drawn" (choices: List<u8>) {
  var student = student_for(two_cats(), :as_needed)
  _ = press(edit student, "{nearly}\r{right.repeat(4)}")
  for choice in choices.first_items(20) {
    text = press(edit student, building_keys[choice % building_keys.size], rows: 40).text()
    marked = rows_on(text, ["✓", "✗", "·"])

    // It's marked just as it would be with nothing in the hand, or else not at all.
    var settled = copy student
    if student.hand.carried is not none { _ = press(edit settled, "\r") }
    if settled.hand.carried is none {
      expect text.contains(
        painter.paint(settled.attempt.picture, student.hand.cursor, :ansi256).text()
      )
      expect marked == rows_on(screen(settled, "", rows: 40), ["✓", "✗", "·"])
      expect text.contains("¡Muy bien!") == settled.attempt.is_solved()
    } else {
      expect marked.is_empty() and not text.contains("¡Muy bien!")
    }
  }
}

test "a tick is green, and a cross is red" {
  var student = student_for(two_cats(), :as_needed)
  runs = press(edit student, nearly, rows: 40).runs().flat_map(line => line)
  (mark, color) = each(("✓", tui.Color.green), ("✗", tui.Color.red))
  marked = runs.filter(run => run.text.starts_with(mark))
  expect not marked.is_empty() and marked.all(run => run.style.color == color)
}

// An exercise can only be solved if the cursor can get to every spot that the teacher used.
fn expect_solvable_by_keys(picture: Scene) {
  var student = student_for(picture, :as_needed)
  for thing in picture.things.sorted_by(each_one => each_one.level.abs()) {
    at = student.attempt.tray.find(item_of(thing)) else panic("it isn't in the tray")
    choose = "n".repeat((at - student.chosen).floor_mod(student.attempt.tray.size))
    _ = press(edit student, "{choose}{left.repeat(7)}{right.repeat(thing.column)}{down.repeat(3)}")
    _ = press(edit student, "{up.repeat(max(thing.level - student.hand.cursor.level, 0))} ")
  }

  expect Set.of(student.attempt.picture.things) == Set.of(picture.things)
  expect screen(student, "", rows: 24).contains("¡Muy bien!")
}

test "the fullest room can be built with the keys" { expect_solvable_by_keys(full_room()) }

test "any picture can be built with the keys" (stamps: List<Stamp>) {
  expect_solvable_by_keys(stamped(stamps.first_items(12)))
}
