import ./exercise { Exercise }
import ./keys { down, left, right, up }
import ./rooms { is_at, the, two_cats }

// Returns the text on the screen after these keys are typed.
fn text_after(keys: Str) -> Text {
  var made = Exercise.empty().with_picture(two_cats())
  made.toggle(is_at(the(:gato, :negro), :on, the(:mesa)))
  made.toggle(is_at(the(:lampara), :right_of, the(:mesa)))

  var student = Student.new(made), session = ui.Session.new((80, 24))
  session.send_keys(keys)
  frame = session.render((edit provider) => with ui.View = edit provider { _ = show(edit student) })
  frame.text()
}

// Places the table, the black cat on it, and the lamp on the wrong side.
const nearly = " {up} {left}n "

test "it starts with an empty room and a full tray" {
  text = text_after("")
  expect text.contains("To place: una mesa marrón (1 of 4)") and not text.contains("█")
  expect text.contains("0 of 2 true") and text.contains("· El gato negro está encima de la mesa.")
}

test "each sentence is marked as the picture changes" {
  text = text_after(nearly)
  expect text.contains("✓ El gato negro está encima de la mesa.")
  expect text.contains("✗ La lámpara está a la derecha de la mesa.")
  expect text.contains("1 of 2 true") and not text.contains("Muy bien")
}

test "it's solved only while every sentence is true" {
  solved = "{nearly}\r{right.repeat(3)}\r"
  expect text_after(solved).contains("¡Muy bien!")
  expect not text_after("{solved}x").contains("¡Muy bien!")
}

test "the tray lists what's left, with its English" {
  expect text_after("w").contains("una lámpara roja        la lámpara   las lámparas   f.  lamp")
  expect text_after("w{down}{down}\r ").contains("Here: un gato blanco")
}

test "nothing more can be placed once the tray is empty" {
  expect text_after("{nearly}{left} {left} ").contains("Everything is placed.")
}

test "help explains the marks" { expect text_after("?").contains("isn't placed yet") }
