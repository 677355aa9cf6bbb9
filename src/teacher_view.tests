import ./exercise { Exercise }
import ./keys { down, escape, left, right, up }
import ./rooms { a }
import ./scene { Thing }

// Returns the state and the text on the screen after these keys are typed.
fn after(keys: Str, size: (Int, Int) = (80, 24)) -> (Teacher, Text) {
  var teacher = Teacher.new(Exercise.empty()), session = ui.Session.new(size)
  session.send_keys(keys)
  frame = session.render((edit provider) => with ui.View = edit provider { show(edit teacher) })
  (teacher, frame.text())
}

fn things_after(keys: Str) -> List<Thing> { after(keys).0.exercise.picture.things }
fn text_after(keys: Str) -> Text { after(keys).1 }

// Stamps a table, and then a black cat on it.
const cat_on_table = " w{down.repeat(7)}\rc{up} "

test "the word list gives genders and plurals" {
  expect text_after("w").contains("el ratón     los ratones    m.  mouse")
}

test "stamping on and under a table" {
  expect things_after("{cat_on_table}{down}{down}{right}n ")
    == [a(:mesa, 3), a(:gato, 3, 1, :negro), a(:perro, 4, -1, :negro)]
  expect text_after(cat_on_table).contains("Here: un gato negro")
}

test "the cursor stays in the picture, and comes down at the end of a table" {
  expect things_after("{left.repeat(9)}{up}{down}{down} ") == [a(:mesa, 0)]
  expect things_after("{cat_on_table}{up}{right}{right} ").last() == a(:gato, 5, 0, :negro)
}

test "a refusal is shown until the next key" {
  expect text_after("  ").contains("Something is in the way.")
  expect not text_after("  {left}").contains("Something is in the way.")
}

test "a table is carried with its cat, and Esc leaves it where it was" {
  carrying = "{cat_on_table}{down}\r{right}{right}"
  expect text_after(carrying).contains("Moving: una mesa marrón")
  expect things_after("{carrying}\r") == [a(:mesa, 5), a(:gato, 5, 1, :negro)]
  expect things_after("{carrying}{escape}") == things_after(cat_on_table)
}

test "removing, and undoing it" {
  expect things_after("{cat_on_table}x") == [a(:mesa, 3)]
  expect things_after("{cat_on_table}xu") == things_after(cat_on_table)
  expect text_after(" uu").contains("There's nothing to undo.")
}

test "a small window says how large it has to be" {
  expect after("", (70, 24)).1.contains("at least 80 columns")
}
