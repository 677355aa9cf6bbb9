import system { FakeDisk }
import ./dictionary
import ./exercise { Exercise }
import ./keys { down, escape, left, pick_cat_on_table, right, stamp_cat_on_table, up }
import ./picture as painter
import ./questions { question_columns, question_rows }
import ./reader { rows_on, understood }
import ./report { Report }
import ./rooms { Stamp, a, room, spare, spares, stamped, with_extras }
import ./samples { example }
import ./scene { Thing }
import ./sentence { Sentence }
import ./sessions { conflict_question }
import ./sheet { Sheet }
import ./words { Color }

with Fs, Disk, FileInfo, FileControl = FakeDisk.new()

// A teacher at her screen.
type Desk { teacher: Teacher, file: ExerciseFile, session: ui.Session = ui.Session.new((80, 24)) }

fn Desk.new() -> Desk {
  file = ExerciseFile.open("room.json")
  Desk { teacher: Teacher.new(file.saved), file }
}

// Returns the text on the screen afterwards.
fn Desk.press(edit self, keys: Str) -> Text {
  sessions
    .frame_after(edit @session, keys, (edit provider) => with ui.View = edit provider {
      show(edit @teacher, edit @file, :ansi256)
    })
    .text()
}

// Returns the state and the text on the screen after these keys are typed.
fn after(keys: Str, size: (Int, Int) = (80, 24)) -> (Teacher, Text) {
  var desk = Desk.new()
  desk.session.resize(size)
  text = desk.press(keys)
  (desk.teacher, text)
}

fn things_after(keys: Str) -> List<Thing> { after(keys).0.exercise.picture.things }
fn text_after(keys: Str) -> Text { after(keys).1 }

test "the word list gives genders and plurals" {
  expect text_after("w").contains("el ratón     los ratones    m.  mouse")
}

test "each noun is stamped as itself" {
  noun = each(Noun.all)
  keys = "{"n".repeat(Int(noun))}{left.repeat(3)} "
  here = text_after(keys).cut_text("Here: ").1 else panic("nothing was stamped")
  expect here.words().get(1) == dictionary.entry(noun).spanish

  // The cursor moves away, and its brackets are left out.
  margin = if noun.shape.is_furniture { "" } else { " " }
  lines = text_after(keys + right.repeat(7))
    .lines()[1..painter.rows]
    .map(line => line.cut('[').0.trim_prefix(margin).trim_end())
  expect lines.filter(line => not line.is_empty()).join("\n") == dictionary.entry(noun).looks
}

test "each noun's row in the word list has its English" {
  noun = each(Noun.all)
  entry = dictionary.entry(noun)
  text = text_after("w{down.repeat(Int(noun))}")
  rows = text.lines().filter_map(line => line.split_text("│").get(1))
  row = rows.first_where(line => line.words().get(1) == entry.spanish) else panic("it isn't listed")
  expect row.replace("┃", "").trim().ends_with(".  {entry.english}")
}

test "the footer mentions n, and still has room for the other keys" {
  expect text_after(" ")
    .contains("enter move  x remove  space place  n next  w words  c color  tab sentences")
}

test "stamping on and under a table" {
  expect things_after("{stamp_cat_on_table}{down}{down}{right}n ")
    == [a(:mesa, 3), a(:gato, 3, 1, :negro), a(:perro, 4, -1, :negro)]
  expect text_after(stamp_cat_on_table).contains("Here: un gato negro")
}

test "the cursor stays in the picture, and comes down at the end of a table" {
  expect things_after("{left.repeat(9)}{up}{down}{down} ") == [a(:mesa, 0)]
  expect things_after("{stamp_cat_on_table}{up}{right}{right} ").last() == a(:gato, 5, 0, :negro)
}

test "a refusal is shown until the next key" {
  expect text_after("  ").contains("Something is in the way.")
  expect not text_after("  {left}").contains("Something is in the way.")
}

test "a table is carried with its cat, and Esc leaves it where it was" {
  carrying = "{stamp_cat_on_table}{down}\r{right}{right}"
  expect text_after(carrying).contains("Moving: una mesa marrón")
  expect things_after("{carrying}\r") == [a(:mesa, 5), a(:gato, 5, 1, :negro)]
  expect things_after("{carrying}{escape}") == things_after(stamp_cat_on_table)
}

test "a cat is carried under a table, and a box isn't lifted onto itself" {
  expect things_after("{stamp_cat_on_table}\r{right}{down}{down}\r")
    == [a(:mesa, 3), a(:gato, 4, -1, :negro)]
  expect after("pp \r{up}").0.hand.cursor.level == 0
}

test "removing, and undoing it" {
  expect things_after("{stamp_cat_on_table}x") == [a(:mesa, 3)]
  expect things_after("{stamp_cat_on_table}xu") == things_after(stamp_cat_on_table)
  expect text_after(" uu").contains("There's nothing to undo.")
}

test "undo lets go of what she's carrying, which may be gone" {
  expect things_after("{stamp_cat_on_table}\ru{right}\r") == [a(:mesa, 3)]
}

test "a small window says how large it has to be" {
  expect after("", (70, 24)).1.contains("at least 80 columns")
}

fn picked_after(keys: Str) -> List<Text> {
  after(keys).0.exercise.sentences.map(said => said.spanish())
}

test "sentences follow the picture" {
  expect text_after("").contains("Place two things")
  expect text_after(stamp_cat_on_table).contains("[ ] El gato está encima de la mesa.")

  two_cats = text_after("{stamp_cat_on_table}c{right} ")
  expect two_cats.contains("[ ] El gato negro está encima de la mesa.")
  expect not two_cats.contains("El gato está")
}

test "a cat that's carried off the table isn't said to be on it" {
  carrying = "{stamp_cat_on_table}\r{right.repeat(3)}"
  expect not text_after(carrying).contains("El gato está encima de la mesa.")
  expect picked_after("{carrying}\t ").is_empty()
  expect picked_after("{carrying}{escape}\t ") == ["El gato está encima de la mesa."]
}

test "picking and unpicking" {
  expect picked_after("{stamp_cat_on_table}\t{down} ") == ["La mesa está debajo del gato."]
  expect text_after(pick_cat_on_table).contains("[x] El gato está encima de la mesa.")
  expect picked_after("{pick_cat_on_table} ").is_empty()
  expect picked_after("{pick_cat_on_table}u").is_empty()
  expect picked_after("\t ").is_empty()
}

test "the sentences that show a tick are the ones that are saved, and the longest is shown whole" {
  // Two yellow stools, and two yellow turtles to their right. The list shows "entre", with colors.
  stools = "nnn{"c".repeat(5)} {right} "
  turtles = "{"n".repeat(8)}{right} {right} "
  (teacher, text) = after("{stools}{turtles}\ta{right.repeat(6)} {down}{down} s", (80, 40))
  rows = rows_on(text, ["[x]", "[ ]"])
  expect rows.any(((_, words)) => words.char_count() > 76)
  expect rows.map(((_, words)) => understood(words)) == teacher.listed.map(said => some(said))

  ticked = rows.filter(((mark, _)) => mark == "[x]").filter_map(((_, words)) => understood(words))
  expect ticked == ExerciseFile.open("room.json").saved.sentences and not ticked.is_empty()
}

test "a second cat unpicks a sentence about the cat, and undo brings it back" {
  keys = "{pick_cat_on_table}\t{right} "
  expect picked_after(keys).is_empty() and text_after(keys).contains("Unpicked 1 sentence")
  expect picked_after("{keys}u") == ["El gato está encima de la mesa."]
}

test "the notice counts just the sentences that were unpicked" {
  keys = "{stamp_cat_on_table}{left}n \t {down} {down} {down} \t"
  expect picked_after(keys).size == 4
  expect picked_after("{keys}x").size == 2
    and text_after("{keys}x").contains("Unpicked 2 sentences")
}

test "a sentence that's picked after a save isn't lost without asking" {
  expect text_after("{stamp_cat_on_table}s\t q").contains("Save your changes?")
}

test "a refused save is shown while she tries the exercise, or has a small window" {
  (keys, columns) = each(("t\x03s", 80), ("s", 60), ("qs", 60))
  var desk = Desk.new()
  _ = desk.press(pick_cat_on_table)
  io.save("room.json", "a colleague's work")
  desk.session.resize((columns, 24))
  expect desk.press(keys).contains(conflict_question)
}

test "quitting asks first once she's been told that her saved work was replaced" {
  var desk = Desk.new()
  _ = desk.press("{stamp_cat_on_table}s")
  io.save("room.json", "a colleague's work")
  expect desk.press("s").contains(conflict_question)
  expect desk.press("{escape}q").contains("Save your changes?") and not desk.session.has_quit()
}

test "the list can show one relation, or what's picked" {
  under = text_after("{stamp_cat_on_table}\t{right}{right}")
  expect under.contains("La mesa está debajo") and not under.contains("está encima")

  picked = "{pick_cat_on_table}{right.repeat(7)}"
  expect text_after(picked).contains("[x] El gato") and not text_after(picked).contains("[ ]")
  expect text_after("{picked} ").contains("No sentences are picked yet.")
}

test "each preposition's tab lists just the sentences that have its word" {
  row = "{stamp_cat_on_table}{down}{left} {right.repeat(3)}n \t"
  tab = each(1..=6)
  word = filters[tab].1
  listed = after(row + right.repeat(tab)).0.listed
  expect not listed.is_empty()
  expect listed == after(row).0.listed.filter(said => said.spanish().contains(word))
}

test "a names every color" {
  expect picked_after("{stamp_cat_on_table}\taa ") == ["El gato está encima de la mesa."]
  expect picked_after("{stamp_cat_on_table}\ta ")
    == ["El gato negro está encima de la mesa marrón."]
}

test "trying the exercise leaves the teacher's picture alone" {
  expect text_after("t").contains("Pick some sentences first")

  expect text_after("{pick_cat_on_table}t").contains("· El gato está encima de la mesa.")

  trying = "{pick_cat_on_table}t{left} {up} "
  expect text_after(trying).contains("¡Muy bien!")
  expect text_after("{trying}q").contains("[x] El gato está encima de la mesa.")
  expect things_after("{trying}q") == things_after(stamp_cat_on_table)
}

test "help says what the prepositions mean" {
  expect text_after("?").contains("next to it with no gap")
  expect after("?", (80, 22)).1.contains("│ escape close")
  expect not text_after("??").contains("next to it with no gap")
}

test "help explains e" {
  expect after("?", (80, 22)).1.contains("e        add it as an extra")
}

test "help explains [~]" {
  expect after("?", (80, 22)).1.contains("[~] is picked in other words")
}

fn extras_after(keys: Str) -> List<Item> { after(keys).0.exercise.extras }

test "e adds an extra or takes it out, and u undoes either" {
  expect text_after("nce").contains("\nExtras: una silla negra\n")
    and things_after("nce").is_empty()
  expect not text_after(each("", "ee", "eu")).contains("Extras")
  expect extras_after("eeu") == [spare(:mesa)]
}

test "a fourth extra is refused, and leaves nothing to undo" {
  expect text_after("enenene").contains("at most 3 extras")
  expect extras_after("enenene") == [spare(:mesa), spare(:silla), spare(:cama)]
  expect extras_after("eneneneu") == [spare(:mesa), spare(:silla)]
}

test "the longest extras are listed whole, in the tray's order" {
  (_, text) = after("ccccc{"p".repeat(6)}eppppe{"p".repeat(8)}e", (80, 22))
  expect text.contains("Extras: un taburete amarillo, una tortuga amarilla, una lámpara amarilla")
}

test "saved extras are listed in the smallest window, with room left for the sentences" {
  extras = [spare(:perro), spare(:silla, :verde), spare(:gato, :gris)]
  io.save("room.json", with_extras(Exercise.from_json(example), extras).to_json())
  (_, text) = after("", (80, 22))
  expect text.contains("Extras: una silla verde, un gato gris, un perro marrón")
  expect text.contains("[x] El pato está encima del sillón.") and text.contains("tab sentences")
}

test "extras that were written by hand are listed in the tray's order" {
  extras = `[{"noun": "perro", "color": "gris"}, {"noun": "silla", "color": "azul"}]`
  io.save("room.json", `{"things": [], "sentences": [], "extras": ` + extras + "}")
  expect text_after("").contains("Extras: una silla azul, un perro gris")
}

test "an extra that's added or taken out isn't lost without asking" {
  expect text_after(each("seq", "eseq", "se\x03")).contains("Save your changes?")
}

test "e does nothing in the sentences, a dialog or her trial, or while she carries a thing" {
  expect extras_after("{pick_cat_on_table}\t{each("\t", "w", "?", "q", "t", "\r")}e").is_empty()
}

test "an extra cat unpicks a sentence about the cat, and she's offered one that's clear" {
  (color, clear) =
    each(("c", "El gato negro está encima de la mesa."), ("", "Hay un gato encima de la mesa."))

  keys = "{pick_cat_on_table}\t{color}e"
  expect picked_after(keys).is_empty() and text_after(keys).contains("Unpicked 1 sentence")
  expect picked_after("{keys}u") == ["El gato está encima de la mesa."]
  expect picked_after("{keys}\t ") == [clear] and picked_after("{keys}\t \te") == [clear]
}

test "a table that's placed after an extra one isn't called the table" {
  expect picked_after("e{pick_cat_on_table}") == ["El gato está encima de una mesa."]
}

const colored_duck = "El pato amarillo está encima del sillón verde."

fn Desk.picked(self) -> List<Text> { @teacher.exercise.sentences.map(said => said.spanish()) }

test "a fact that's picked in other words has [~], and Space rewords it in its place" {
  io.save("room.json", example)
  var desk = Desk.new()
  before = desk.picked()
  listed = desk.press("\ta")
  expect rows_on(listed, ["[x]", "[~]", "[ ]"])[0] == ("[~]", colored_duck)
  expect listed.contains("[ ] El sillón verde está debajo del pato amarillo.")

  reworded = desk.press(" ")
  expect reworded.contains("[x] {colored_duck}") and reworded.contains("5 picked")
  expect reworded.contains("Replaced 1 pick")
  expect rows_on(desk.press(right.repeat(7)), ["[x]"]).map(((_, words)) => words)
    == [colored_duck] + before[1..]

  _ = desk.press("u")
  expect desk.picked() == before
}

test "a pick that still names a color has [~] once the color isn't needed" {
  io.save("room.json", example)
  text = text_after("{right}{down}x")
  expect text.contains("3 picked") and text.contains("[~] El gato está encima de la mesa.")
}

// Moves to the row that has these words, and presses Space.
fn Desk.pick(edit self, words: Str) -> Text {
  at = @teacher.listed.find_where(said => said.spanish() == words) else panic("{words} is missing")
  @press("{up.repeat(@teacher.selected)}{down.repeat(at)} ")
}

test "the black cats aren't the cats while there's a spare gray one" {
  picture = room([a(:gato, 0, 0, :negro), a(:gato, 1, 0, :negro), a(:lampara, 4)])
  made = with_extras(Exercise.empty().with_picture(picture), [spare(:gato, :gris)])
  io.save("room.json", made.to_json())
  facts: List<Text> = [
    "Los gatos negros están a la izquierda de la lámpara.",
    "La lámpara está a la derecha de los gatos.",
    "Los gatos están a la izquierda de la lámpara.",
  ]

  var desk = Desk.new()
  _ = desk.press("\t")
  for words in facts { expect not desk.pick(words).contains("Replaced") }
  expect desk.picked() == facts

  // Without the gray cat, the first and the last are one fact. Both stay until it's reworded.
  expect not desk.press("\t{"n".repeat(7)}ccce\ta").contains("Extras") and desk.picked() == facts
  third_wording = "Los gatos negros están a la izquierda de la lámpara marrón."
  expect desk.pick(third_wording).contains("Replaced 2 picks")
  expect desk.picked() == [third_wording, facts[1]]
}

test "an exercise that already has both wordings keeps both, until one is unpicked" {
  duck = `{"article": "the_only", "noun": "pato", "color": "amarillo"}`
  armchair = `{"article": "the_only", "noun": "sillon", "color": "verde"}`
  sixth = `{"subject": ` + duck + `, "place": {"at": ["on", ` + armchair + "]}}"
  io.save("room.json", concat([example.cut_last(']').0, ",{sixth}]}"]))

  var desk = Desk.new()
  expect desk.press("\t").contains("6 picked")
  both = copy desk.teacher.exercise
  var report = Report.new(both)
  report.add(Sheet { ..Sheet.blank("Ana", both), picture: both.picture.things }, 0)
  expect report.lines()[0] == "Ana: 6/6"

  (keys, words) = each(("", "El pato está encima del sillón."), ("a", colored_duck))
  others = desk.picked().filter(other => other != words)
  expect desk.press("{keys} ").contains("[~] {words}") and desk.picked() == others
}

// Returns the sentence's words without its colors, and the objects that each phrase fits.
fn fact(said: Sentence, made: Exercise) -> (Text, List<List<Item>>) {
  text = said.spanish()
  plain = text.trim_suffix(".").words().filter(word => not Color.all.any(color => {
    [color.masculine, color.feminine, color.masculine_plural, color.feminine_plural].has(word)
  }))

  (
    plain.join(" "),
    said.phrases().map(named => made.objects().filter(item => named.fits_item(item))),
  )
}

test "in any room, the marks and Space go by the facts that are picked" (
  stamps: List<Stamp>,
  extras: List<Stamp>,
  choices: List<u8>,
) {
  made = with_extras(Exercise.empty(), spares(extras)).with_picture(stamped(stamps.first_items(5)))
  io.save("room.json", made.to_json())
  var desk = Desk.new(), picks = List<Sentence>()
  _ = desk.press("\t")
  for choice in choices.first_items(12) {
    text = desk.press(["a", "a", down, up, ""][choice % 5])
    for (mark, row) in rows_on(text, ["[x]", "[~]", "[ ]"]) {
      // The last row may be cut short.
      if not row.ends_with(".") { continue }
      said = understood(row) else panic("{row} can't be read")
      is_told = picks.any(pick => fact(pick, made) == fact(said, made))
      expect mark == if picks.has(said) { "[x]" } else if is_told { "[~]" } else { "[ ]" }
    }

    chosen = copy (desk.teacher.listed.get(desk.teacher.selected) else return)
    match picks.find_where(pick => fact(pick, made) == fact(chosen, made)) {
      none => picks.push(chosen)
      some(at) => if picks[at] == chosen { _ = picks.remove(at) } else { picks[at] = chosen }
    }

    _ = desk.press(" ")
    expect desk.teacher.exercise.sentences == picks
  }
}

type Press = stamp | next_noun | next_color | go_left | go_right | go_up | go_down | other(u8)

const other_keys: List<Str> = [
  "\r",
  "\r",
  "\t",
  "x",
  "u",
  "t",
  "q",
  "w",
  "a",
  "e",
  "p",
  "?",
  "s",
  escape,
]

fn Press.bytes(self) -> Text {
  match self {
    :stamp => " "
    :next_noun => "n".repeat(7)
    :next_color => "c"
    :go_left => left
    :go_right => right
    :go_up => up
    :go_down => down
    :other(choice) => other_keys[choice % other_keys.size]
  }
}

test "any keys leave an exercise that reads back" (presses: List<Press>, is_trying: Bool) {
  start = if is_trying { "{pick_cat_on_table}t" } else { stamp_cat_on_table }
  (teacher, _) = after(start + presses.first_items(60).map(press => press.bytes()).join(""))
  expect Exercise.from_json(teacher.exercise.to_json()) == teacher.exercise
}

test "nothing is saved unless she presses s" (presses: List<Press>) {
  keys = presses.first_items(60).map(press => press.bytes()).filter(key => key != "s")
  _ = after(stamp_cat_on_table + keys.join(""))
  expect not Fs.files.has("room.json")
}

const moving_keys: List<Str> = ["\r", left, right, up, down, " ", "\t", "u", "s", escape]

test "whatever is pressed, what's listed or saved is the picture that's drawn" (choices: List<u8>) {
  var desk = Desk.new()
  _ = desk.press("{stamp_cat_on_table}\r{left}")
  for choice in choices.first_items(20) {
    text = desk.press(moving_keys[choice % moving_keys.size])
    if text.contains("Saved") or not rows_on(text, ["[x]", "[ ]"]).is_empty() {
      expect text.contains(
        painter.paint(desk.teacher.exercise.picture, desk.teacher.hand.cursor, :ansi256).text()
      )
    }
  }
}

// Keys that lead to another screen or dialog, or back from one.
const detours: List<Str> = ["", "t", "w", "?", "q", "\x03", "\t", "\r"]

test "whatever screen she's on, she's warned before a colleague's work is replaced" {
  var desk = Desk.new()
  _ = desk.press("{pick_cat_on_table}\t")
  io.save("room.json", "a colleague's work")
  _ = desk.press("{each(detours)}{each(detours)}")
  desk.session.resize(each((80, 24), (60, 20)))

  var is_warned = false
  for key in ["r", "s", "\x03", "s", "\x03", "s", "r"] {
    text = desk.press(key)
    expect is_warned or io.read_text("room.json") == "a colleague's work"
    if text.contains(conflict_question) { is_warned = true }
  }
}

// She has picked a sentence, and a colleague has replaced the file.
fn desk_in_conflict() -> Desk {
  var desk = Desk.new()
  _ = desk.press("{stamp_cat_on_table}s\t \t")
  io.save("room.json", "a colleague's work")
  desk
}

test "a double tap of s leaves a colleague's work alone" {
  var desk = desk_in_conflict()
  text = desk.press(each("ss", "ss\r s", "qss"))
  expect io.read_text("room.json") == "a colleague's work"
  expect text.contains(conflict_question)
}

fn Desk.is_on_disk(self) -> Bool { io.read_text("room.json") == @teacher.exercise.to_json() }

test "the question stays until it's answered, each save asks again, and r replaces the file" {
  var desk = desk_in_conflict()
  for keys in ["ss\r s", "s", "\r", " ", "q", "t"] {
    expect desk.press(keys).contains(conflict_question)
  }

  back = desk.press(escape)
  expect back.contains("1 picked, not saved") and not back.contains(conflict_question)
  expect desk.press("rs").contains("{conflict_question}.")
  expect io.read_text("room.json") == "a colleague's work"

  expect desk.press("r").contains("Saved room.json.")
  expect desk.is_on_disk() and not desk.session.has_quit()
  _ = desk.press("q")
  expect desk.session.has_quit()
}

test "a third version is asked about too, and on the way out she quits once r has succeeded" {
  var desk = desk_in_conflict()
  (keys, quits) = each(("s", false), ("qs", true), ("t\x03s", true))
  _ = desk.press(keys)
  io.save("room.json", "a third version")
  expect desk.press(each("r", "rr")).contains("{conflict_question} again.")
  expect io.read_text("room.json") == "a third version" and not desk.session.has_quit()

  io.save("room.json", "a fourth version")
  expect desk.press("r").contains("{conflict_question} again (3 times).")

  _ = desk.press("r")
  expect desk.is_on_disk() and desk.session.has_quit() == quits
}

test "Esc on the way out goes back to work" {
  var desk = desk_in_conflict()
  for keys in ["qs", escape, "s", "r"] { _ = desk.press(keys) }
  expect desk.is_on_disk() and not desk.session.has_quit()
}

test "if r fails she's told why and doesn't quit, and the next save asks again" {
  var desk = desk_in_conflict()
  _ = desk.press("qs")
  Fs.free_bytes = 0
  failed = desk.press("r")
  expect failed.contains("Not saved: \"room.json\"") and not desk.session.has_quit()

  Fs.free_bytes = 1 << 20
  expect desk.press("s").contains(conflict_question)
    and io.read_text("room.json") == "a colleague's work"
}

test "r replaces the file just if the window shows the whole question" {
  var desk = desk_in_conflict()
  _ = desk.press("qs")
  io.save("room.json", "a third version")
  desk.session.resize(
    (
      each(1, question_columns - 1, question_columns, 80),
      each(1, question_rows - 1, question_rows, 24),
    )
  )
  text = desk.press("r")
  is_whole = "Replace their work? {conflict_question} again. replace and quit".words()
    .all(word => text.contains(word))
  _ = desk.press("r")
  expect desk.is_on_disk() == is_whole
}

// The keys of one burst all arrive before the screen is drawn again.
type Turn = burst(List<u8>) | key(u8) | colleague_saves

const saving_keys: List<Str> = [
  "s",
  "s",
  "s",
  "r",
  "r",
  "r",
  escape,
  " ",
  "\r",
  "q",
  "\x03",
  "t",
  "w",
  "?",
]

test "a colleague's work is replaced only by r, after the question about it was shown" (
  turns: List<Turn>,
) {
  var desk = desk_in_conflict(), theirs: Text? = "a colleague's work"

  // A question that's showing may be about an earlier version than theirs.
  var is_showing = false, is_stale = false
  for at, turn in turns.first_items(30) {
    keys: Text = match turn {
      :burst(choices) =>
        choices.first_items(5).map(choice => saving_keys[choice % saving_keys.size]).join("")
      :key(choice) => saving_keys[choice % saving_keys.size]
      :colleague_saves => {
        io.save("room.json", "version {at}")
        theirs = "version {at}"
        is_stale = is_showing
        continue
      }
    }

    text = desk.press(keys)
    if theirs is some(version) and io.read_text("room.json") != version {
      expect keys.contains("r") and is_showing and not is_stale
      theirs = none
    }

    if desk.session.has_quit() { return }
    is_showing = text.contains(conflict_question)
    if ["r", escape, "\x03"].any(answer => keys.contains(answer)) { is_stale = false }
  }
}
