// Tests of picking sentences on the teacher's screen, and of which of them are one fact.
import io
import system { FakeDisk }
import ./exercise { Exercise }
import ./exercise_file { ExerciseFile }
import ./item { Item }
import ./keys { down, left, pick_cat_on_table, right, stamp_cat_on_table, up }
import ./reader { rows_on, understood }
import ./report { Report }
import ./rooms { Stamp, a, is_between, room, spare, spares, stamped, the, with_extras }
import ./samples { example }
import ./sentence { Sentence }
import ./sheet { Sheet }
import ./teacher_desk { Desk, after, picked_after, text_after }
import ./words { Color }

with Fs, Disk, FileInfo, FileControl = FakeDisk.new()

test "picking and unpicking" {
  expect picked_after("{stamp_cat_on_table}\t{down} ") == ["La mesa está debajo del gato."]
  expect text_after(pick_cat_on_table).contains("[x] El gato está encima de la mesa.")
  expect picked_after("{pick_cat_on_table} ").is_empty()
  expect picked_after("{pick_cat_on_table}u").is_empty()
  expect picked_after("\t ").is_empty()
}

test "the sentences that show a tick are the ones that are saved, and the longest is shown whole" {
  // Two yellow stools, and two yellow turtles to their right. The list shows "entre", with colors.
  stools = "nnn{"c".repeat(5)} {right} "
  turtles = "{"n".repeat(8)}{right} {right} "
  (teacher, text) = after("{stools}{turtles}\ta{right.repeat(6)} {down}{down} s", (80, 40))
  rows = rows_on(text, ["[x]", "[ ]"])
  expect rows.any(((_, words)) => words.char_count() > 76)
  expect rows.map(((_, words)) => understood(words)) == teacher.listed.map(said => some(said))

  ticked = rows.filter(((mark, _)) => mark == "[x]").filter_map(((_, words)) => understood(words))
  expect ticked == ExerciseFile.open("room.json").saved.sentences and not ticked.is_empty()
}

test "a second cat unpicks a sentence about the cat, and undo brings it back" {
  keys = "{pick_cat_on_table}\t{right} "
  expect picked_after(keys).is_empty() and text_after(keys).contains("Unpicked 1 sentence")
  expect picked_after("{keys}u") == ["El gato está encima de la mesa."]
}

test "the notice counts just the sentences that were unpicked" {
  keys = "{stamp_cat_on_table}{left}n \t {down} {down} {down} \t"
  expect picked_after(keys).size == 4
  expect picked_after("{keys}x").size == 2
    and text_after("{keys}x").contains("Unpicked 2 sentences")
}

const colored_duck = "El pato amarillo está encima del sillón verde."

test "a fact that's picked in other words has [~], and Space rewords it in its place" {
  io.save("room.json", example)
  var desk = Desk.new()
  before = desk.picked()
  listed = desk.press("\ta")
  expect rows_on(listed, ["[x]", "[~]", "[ ]"])[0] == ("[~]", colored_duck)
  expect listed.contains("[ ] El sillón verde está debajo del pato amarillo.")

  reworded = desk.press(" ")
  expect reworded.contains("[x] {colored_duck}") and reworded.contains("5 picked")
  expect reworded.contains("Replaced 1 pick")
  expect rows_on(desk.press(right.repeat(7)), ["[x]"]).map(((_, words)) => words)
    == [colored_duck] + before[1..]

  _ = desk.press("u")
  expect desk.picked() == before
}

test "a pick that still names a color has [~] once the color isn't needed" {
  io.save("room.json", example)
  text = text_after("{right}{down}x")
  expect text.contains("3 picked") and text.contains("[~] El gato está encima de la mesa.")
}

// Moves to the row that has these words, and presses Space.
fn Desk.pick(edit self, words: Str) -> Text {
  at = @teacher.listed.find_where(said => said.spanish() == words) else panic("{words} is missing")
  @press("{up.repeat(@teacher.selected)}{down.repeat(at)} ")
}

test "the black cats aren't the cats while there's a spare gray one" {
  picture = room([a(:gato, 0, 0, :negro), a(:gato, 1, 0, :negro), a(:lampara, 4)])
  made = with_extras(Exercise.empty().with_picture(picture), [spare(:gato, :gris)])
  io.save("room.json", made.to_json())
  facts: List<Text> = [
    "Los gatos negros están a la izquierda de la lámpara.",
    "La lámpara está a la derecha de los gatos.",
    "Los gatos están a la izquierda de la lámpara.",
  ]

  var desk = Desk.new()
  _ = desk.press("\t")
  for words in facts { expect not desk.pick(words).contains("Replaced") }
  expect desk.picked() == facts

  // Without the gray cat, the first and the last are one fact. Both stay until it's reworded.
  expect not desk.press("\t{"n".repeat(7)}ccce\ta").contains("Extras") and desk.picked() == facts
  third_wording = "Los gatos negros están a la izquierda de la lámpara marrón."
  expect desk.pick(third_wording).contains("Replaced 2 picks")
  expect desk.picked() == [third_wording, facts[1]]
}

test "an exercise that already has both wordings keeps both, until one is unpicked" {
  duck = `{"article": "the_only", "noun": "pato", "color": "amarillo"}`
  armchair = `{"article": "the_only", "noun": "sillon", "color": "verde"}`
  sixth = `{"subject": ` + duck + `, "place": {"at": ["on", ` + armchair + "]}}"
  io.save("room.json", concat([example.cut_last(']').0, ",{sixth}]}"]))

  var desk = Desk.new()
  expect desk.press("\t").contains("6 picked")
  both = copy desk.teacher.exercise
  var report = Report.new(both)
  report.add(Sheet { ..Sheet.blank("Ana", both), picture: both.picture.things }, 0)
  expect report.lines()[0] == "Ana: 6/6"

  (keys, words) = each(("", "El pato está encima del sillón."), ("a", colored_duck))
  others = desk.picked().filter(other => other != words)
  expect desk.press("{keys} ").contains("[~] {words}") and desk.picked() == others
}

test "entre with its sides swapped is another fact" {
  var made = Exercise.empty().with_picture(room([a(:silla, 1), a(:gato, 3), a(:flor, 5)]))
  made.toggle(is_between(the(:gato), the(:flor), the(:silla)))
  io.save("room.json", made.to_json())
  swapped = "El gato está entre la silla y la flor."
  var desk = Desk.new()
  expect desk.press("\t{right.repeat(6)}").contains("[ ] {swapped}")
  expect desk.press(" ").contains("2 picked")
  expect rows_on(desk.press(right), ["[x]"]).map(((_, words)) => words)
    == ["El gato está entre la flor y la silla.", swapped]
}

// Returns the sentence's words without its colors, and the objects that each phrase fits.
fn fact(said: Sentence, made: Exercise) -> (Text, List<List<Item>>) {
  text = said.spanish()
  plain = text.trim_suffix(".").words().filter(word => not Color.all.any(color => {
    [color.masculine, color.feminine, color.masculine_plural, color.feminine_plural].has(word)
  }))

  (
    plain.join(" "),
    said.phrases().map(named => made.objects().filter(item => named.fits_item(item))),
  )
}

test "in any room, the marks and Space go by the facts that are picked" (
  stamps: List<Stamp>,
  extras: List<Stamp>,
  choices: List<u8>,
) {
  made = with_extras(Exercise.empty(), spares(extras)).with_picture(stamped(stamps.first_items(5)))
  io.save("room.json", made.to_json())
  var desk = Desk.new(), picks = List<Sentence>()
  _ = desk.press("\t")
  for choice in choices.first_items(12) {
    text = desk.press(["a", "a", down, up, ""][choice % 5])
    for (mark, row) in rows_on(text, ["[x]", "[~]", "[ ]"]) {
      // The last row may be cut short.
      if not row.ends_with(".") { continue }
      said = understood(row) else panic("{row} can't be read")
      is_told = picks.any(pick => fact(pick, made) == fact(said, made))
      expect mark == if picks.has(said) { "[x]" } else if is_told { "[~]" } else { "[ ]" }
    }

    chosen = copy (desk.teacher.listed.get(desk.teacher.selected) else return)
    match picks.find_where(pick => fact(pick, made) == fact(chosen, made)) {
      none => picks.push(chosen)
      some(at) => if picks[at] == chosen { _ = picks.remove(at) } else { picks[at] = chosen }
    }

    _ = desk.press(" ")
    expect desk.teacher.exercise.sentences == picks
  }
}
