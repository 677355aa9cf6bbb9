// Tests of building the picture on the teacher's screen, and of its lists, help and trial.
import system { FakeDisk }
import ./dictionary
import ./exercise { Exercise }
import ./keys { down, escape, left, pick_cat_on_table, right, stamp_cat_on_table, up }
import ./picture as painter
import ./reader { rows_on }
import ./rooms { a }
import ./teacher_desk { Desk, after, picked_after, text_after, things_after }

with Fs, Disk, FileInfo, FileControl = FakeDisk.new()

test "the word list gives genders and plurals" {
  expect text_after("w").contains("el ratón     los ratones    m.  mouse")
}

test "each noun is stamped as itself" {
  noun = each(Noun.all)
  keys = "{"n".repeat(Int(noun))}{left.repeat(3)} "
  here = text_after(keys).cut_text("Here: ").1 else panic("nothing was stamped")
  expect here.words().get(1) == dictionary.entry(noun).spanish

  // The cursor moves away, and its brackets are left out.
  margin = if noun.shape.is_furniture { "" } else { " " }
  lines = text_after(keys + right.repeat(7))
    .lines()[1..painter.rows]
    .map(line => line.cut('[').0.trim_prefix(margin).trim_end())
  expect lines.filter(line => not line.is_empty()).join("\n") == dictionary.entry(noun).looks
}

test "each noun's row in the word list has its English" {
  noun = each(Noun.all)
  entry = dictionary.entry(noun)
  text = text_after("w{down.repeat(Int(noun))}")
  rows = text.lines().filter_map(line => line.split_text("│").get(1))
  row = rows.first_where(line => line.words().get(1) == entry.spanish) else panic("it isn't listed")
  expect row.replace("┃", "").trim().ends_with(".  {entry.english}")
}

test "the footer mentions n, and still has room for the other keys" {
  expect text_after(" ")
    .contains("enter move  x remove  space place  n next  w words  c color  tab sentences")
}

test "stamping on and under a table" {
  expect things_after("{stamp_cat_on_table}{down}{down}{right}n ")
    == [a(:mesa, 3), a(:gato, 3, 1, :negro), a(:perro, 4, -1, :negro)]
  expect text_after(stamp_cat_on_table).contains("Here: un gato negro")
}

test "the cursor stays in the picture, and comes down at the end of a table" {
  expect things_after("{left.repeat(9)}{up}{down}{down} ") == [a(:mesa, 0)]
  expect things_after("{stamp_cat_on_table}{up}{right}{right} ").last() == a(:gato, 5, 0, :negro)
}

test "a refusal is shown until the next key" {
  expect text_after("  ").contains("Something is in the way.")
  expect not text_after("  {left}").contains("Something is in the way.")
}

test "a table is carried with its cat, and Esc leaves it where it was" {
  carrying = "{stamp_cat_on_table}{down}\r{right}{right}"
  expect text_after(carrying).contains("Moving: una mesa marrón")
  expect things_after("{carrying}\r") == [a(:mesa, 5), a(:gato, 5, 1, :negro)]
  expect things_after("{carrying}{escape}") == things_after(stamp_cat_on_table)
}

test "a cat is carried under a table, and a box isn't lifted onto itself" {
  expect things_after("{stamp_cat_on_table}\r{right}{down}{down}\r")
    == [a(:mesa, 3), a(:gato, 4, -1, :negro)]
  expect after("pp \r{up}").0.hand.cursor.level == 0
}

test "removing, and undoing it" {
  expect things_after("{stamp_cat_on_table}x") == [a(:mesa, 3)]
  expect things_after("{stamp_cat_on_table}xu") == things_after(stamp_cat_on_table)
  expect text_after(" uu").contains("There's nothing to undo.")
}

test "undo lets go of what she's carrying, which may be gone" {
  expect things_after("{stamp_cat_on_table}\ru{right}\r") == [a(:mesa, 3)]
}

test "a small window says how large it has to be" {
  expect after("", (70, 24)).1.contains("at least 80 columns")
}

test "sentences follow the picture" {
  expect text_after("").contains("Place two things")
  expect text_after(stamp_cat_on_table).contains("[ ] El gato está encima de la mesa.")

  two_cats = text_after("{stamp_cat_on_table}c{right} ")
  expect two_cats.contains("[ ] El gato negro está encima de la mesa.")
  expect not two_cats.contains("El gato está")
}

test "a cat that's carried off the table isn't said to be on it" {
  carrying = "{stamp_cat_on_table}\r{right.repeat(3)}"
  expect not text_after(carrying).contains("El gato está encima de la mesa.")
  expect picked_after("{carrying}\t ").is_empty()
  expect picked_after("{carrying}{escape}\t ") == ["El gato está encima de la mesa."]
}

test "the list can show one relation, or what's picked" {
  under = text_after("{stamp_cat_on_table}\t{right}{right}")
  expect under.contains("La mesa está debajo") and not under.contains("está encima")

  picked = "{pick_cat_on_table}{right.repeat(7)}"
  expect text_after(picked).contains("[x] El gato") and not text_after(picked).contains("[ ]")
  expect text_after("{picked} ").contains("No sentences are picked yet.")
}

test "each preposition's tab lists just the sentences that have its word" {
  row = "{stamp_cat_on_table}{down}{left} {right.repeat(3)}n \t"
  tab = each(1..=6)
  word = filters[tab].1
  listed = after(row + right.repeat(tab)).0.listed
  expect not listed.is_empty()
  expect listed == after(row).0.listed.filter(said => said.spanish().contains(word))
}

test "a names every color" {
  expect picked_after("{stamp_cat_on_table}\taa ") == ["El gato está encima de la mesa."]
  expect picked_after("{stamp_cat_on_table}\ta ")
    == ["El gato negro está encima de la mesa marrón."]
}

test "trying the exercise leaves the teacher's picture alone" {
  expect text_after("t").contains("Pick some sentences first")

  expect text_after("{pick_cat_on_table}t").contains("· El gato está encima de la mesa.")

  trying = "{pick_cat_on_table}t{left} {up} "
  expect text_after(trying).contains("¡Muy bien!")
  expect text_after("{trying}q").contains("[x] El gato está encima de la mesa.")
  expect things_after("{trying}q") == things_after(stamp_cat_on_table)
}

test "help says what the prepositions mean" {
  expect text_after("?").contains("next to it with no gap")
  expect after("?", (80, 22)).1.contains("│ escape close")
  expect not text_after("??").contains("next to it with no gap")
}

test "help explains e" {
  expect after("?", (80, 22)).1.contains("e        add it as an extra")
}

test "help explains [~]" {
  expect after("?", (80, 22)).1.contains("[~] is picked in other words")
}

type Press = stamp | next_noun | next_color | go_left | go_right | go_up | go_down | other(u8)

const other_keys: List<Str> = [
  "\r",
  "\r",
  "\t",
  "x",
  "u",
  "t",
  "q",
  "w",
  "a",
  "e",
  "p",
  "?",
  "s",
  escape,
]

fn Press.bytes(self) -> Text {
  match self {
    :stamp => " "
    :next_noun => "n".repeat(7)
    :next_color => "c"
    :go_left => left
    :go_right => right
    :go_up => up
    :go_down => down
    :other(choice) => other_keys[choice % other_keys.size]
  }
}

test "any keys leave an exercise that reads back" (presses: List<Press>, is_trying: Bool) {
  start = if is_trying { "{pick_cat_on_table}t" } else { stamp_cat_on_table }
  (teacher, _) = after(start + presses.first_items(60).map(press => press.bytes()).join(""))
  expect Exercise.from_json(teacher.exercise.to_json()) == teacher.exercise
}

test "nothing is saved unless she presses s" (presses: List<Press>) {
  keys = presses.first_items(60).map(press => press.bytes()).filter(key => key != "s")
  _ = after(stamp_cat_on_table + keys.join(""))
  expect not Fs.files.has("room.json")
}

const moving_keys: List<Str> = ["\r", left, right, up, down, " ", "\t", "u", "s", escape]

test "whatever is pressed, what's listed or saved is the picture that's drawn" (choices: List<u8>) {
  var desk = Desk.new()
  _ = desk.press("{stamp_cat_on_table}\r{left}")
  for choice in choices.first_items(20) {
    text = desk.press(moving_keys[choice % moving_keys.size])
    if text.contains("Saved") or not rows_on(text, ["[x]", "[ ]"]).is_empty() {
      expect text.contains(
        painter.paint(desk.teacher.exercise.picture, desk.teacher.hand.cursor, :ansi256).text()
      )
    }
  }
}
