import file_details
import io
import system { FakeDisk }
import ./dictionary
import ./exercise { Exercise }
import ./keys { building_keys, down, escape, left, right, up }
import ./picture as painter
import ./rooms { a, is_at, room, the }
import ./samples { example }
import ./scene { Thing }
import ./sessions { conflict_question }
import ./sheet { Sheet }
import ./words { Noun }

with Fs, Disk, FileInfo, FileControl = FakeDisk.new()

fn sheet_with(picture: [Thing]) -> Sheet {
  Sheet { ..Sheet.blank("Ana", Exercise.from_json(example)), picture }
}

// Ana at her quiz, which is in Ana.json.
type Sitting { quiz: Quiz, session: ui.Session = ui.Session.new((80, 22)) }

fn Sitting.new(sheet: Sheet) -> Sitting {
  io.save("Ana.json", sheet.to_json())
  Sitting { quiz: Quiz.open("Ana.json") }
}

fn Sitting.frame_after(edit self, keys: Str) -> tui.Frame {
  sessions.frame_after(edit @session, keys, (edit provider) => with ui.View = edit provider {
    show(edit @quiz, :ansi256)
  })
}

fn Sitting.press(edit self, keys: Str) -> Text { @frame_after(keys).text() }

fn on_disk() -> Sheet { Sheet.from_json(io.read("Ana.json")) }

test "the sentences look the same whatever is true, and the count is of what's placed" (
  choices: List<u8>,
) {
  count_row = painter.rows + 2
  var empty = Sitting.new(sheet_with([]))
  unanswered = empty.frame_after("").runs()

  // It starts with every sentence true, and the cursor on the table.
  var sitting = Sitting.new(sheet_with(Exercise.from_json(example).picture.things))
  for key in [""]
      + choices.first_items(20).map(choice => building_keys[choice % building_keys.size]) {
    frame = sitting.frame_after(key)
    expect frame.runs()[0] == unanswered[0]
    expect frame.runs()[count_row + 1..21] == unanswered[count_row + 1..21]

    placed = sitting.quiz.student.attempt.picture.things.size
    rest = frame.text()
      .lines()[count_row]
      .trim_prefix("{placed} of 6 placed")
      .trim_prefix(", not saved")
      .trim()
    expect rest == student_view.instructions or rest == "It can't go there."
  }
}

test "the word list has each noun's gender and plural, and not its English" {
  noun = each(Noun.all)
  var made = Exercise.empty().with_picture(room([a(noun, 0), a(noun, 4, 0, :azul)]))
  made.toggle(is_at(the(noun, :marron), :left_of, the(noun, :azul)))
  var sitting = Sitting.new(Sheet.blank("Ana", made))
  text = sitting.press("w")
  expect text.contains(noun.plural) and text.contains(" {noun.gender.abbreviation} ")
  for shown in [text, sitting.press("\r "), sitting.press("\r"), sitting.press("?")] {
    expect not shown.contains(dictionary.entry(noun).english)
  }
}

test "the help has the keys, and no prepositions or marks" {
  var sitting = Sitting.new(sheet_with([]))
  help = sitting.press("?").lines().filter_map(line => line.split_text("│").get(1)).join("\n")
  expect help.contains("place a thing") and help.contains("save your picture")
  expect help.contains("Some objects may not be needed.")
  for word in ["encima", "debajo", "al lado", "izquierda", "derecha", "entre", "✓", "✗", "·"] {
    expect not help.contains(word)
  }

  expect not sitting.press("?").contains("place a thing")
}

test "the longest name is shown whole" {
  var sitting = Sitting.new(Sheet { ..sheet_with([]), name: "Á".repeat(40) })
  expect sitting.press(" ").contains("Á".repeat(40))
}

test "quitting asks first from any screen, and only s saves" {
  var sitting = Sitting.new(sheet_with([]))
  expect sitting.press(each(" q", " \tq", " \x03", " w\x03", " ?\x03"))
    .contains("Save your changes?")
  answer = each("s", "d", escape)
  expect not sitting.press(answer).contains("Help")
  expect sitting.session.has_quit() == (answer != escape)
  expect on_disk() == if answer == "s" { sheet_with([a(:mesa, 3)]) } else { sheet_with([]) }
}

test "a save puts down what's being carried" {
  var sitting = Sitting.new(sheet_with([]))
  text = sitting.press(" \r{right}s")
  expect text.contains("Saved Ana.json.") and not text.contains("Moving")
  expect on_disk() == sheet_with([a(:mesa, 4)])
}

test "Esc works after a save that says to press it, even from the sentences" {
  var sitting = Sitting.new(sheet_with([a(:mesa, 3)]))
  _ = sitting.press("\r{right.repeat(4)}{each("", "\t")}")
  expect sitting.press(each("s", "qs", "\x03s"))
    .contains("put it down where it can go, or press Esc")
  text = sitting.press(escape)
  expect not text.contains("Moving") and not text.contains("not saved")
  expect on_disk() == sheet_with([a(:mesa, 3)]) and not sitting.session.has_quit()
}

const carrying_keys: List<Str> = [
  "\r",
  "\r",
  left,
  left,
  right,
  right,
  up,
  down,
  escape,
  "x",
  " ",
  "s",
]

test "whatever is pressed, the work counts as saved just when the sheet has what's drawn" (
  choices: List<u8>,
  quits_by_q: Bool,
) {
  // It starts by picking up the table, which has a cat on it and one under it.
  var sitting = Sitting.new(sheet_with(Exercise.from_json(example).picture.things))
  var is_on_disk = true
  for key in ["\r"]
      + choices.first_items(20).map(choice => carrying_keys[choice % carrying_keys.size]) {
    before = on_disk()
    frame = sitting.frame_after(key)
    is_hovering = frame.text().contains("It can't go there.")
    handed_in = painter.paint(room(on_disk().picture), sitting.quiz.student.hand.cursor, :ansi256)
    is_on_disk = not is_hovering and frame.runs()[1..=painter.rows] == handed_in.runs()
    expect frame.text().contains(", not saved") != is_on_disk
    expect if key == "s" and not is_hovering { is_on_disk } else { on_disk() == before }
  }

  _ = sitting.press(if quits_by_q { "q" } else { "\x03" })
  expect sitting.session.has_quit() == is_on_disk
}

test "a save never changes the picture that's drawn" (choices: List<u8>) {
  var sitting = Sitting.new(sheet_with(Exercise.from_json(example).picture.things))
  keys = choices.first_items(20).map(choice => carrying_keys[choice % carrying_keys.size])
  drawn = sitting.frame_after("\r{keys.join("")}").runs()
  expect sitting.frame_after("s").runs()[1..=painter.rows] == drawn[1..=painter.rows]
}

test "a save that fails says why and doesn't quit, even in a small window" {
  var sitting = Sitting.new(sheet_with([]))
  _ = sitting.press(" ")
  sitting.session.resize(each((80, 22), (60, 20)))
  Fs.free_bytes = 0
  expect sitting.press("qs").contains("Not saved: \"Ana.json\"") and not sitting.session.has_quit()
}

test "a save that finds a huge file, a pipe or a device says so, and leaves it there" {
  var sitting = Sitting.new(sheet_with([]))
  io.remove("Ana.json")
  reason = each("too large", "a pipe", "a device")
  match reason {
    "too large" => io.open_to_write("Ana.json").resize(10_000_001)
    "a pipe" => file_details.make_pipe("Ana.json", 0o600)
    else => file_details.make_symlink("/dev/null", "Ana.json")
  }

  before = io.stat("Ana.json")
  text = sitting.press(" qs")
  expect text.contains("Not saved: \"Ana.json\"") and text.contains(reason)
  expect io.stat("Ana.json") == before and not sitting.session.has_quit()

  io.remove("Ana.json")
  expect sitting.press("s").contains("Saved Ana.json.") and on_disk() == sheet_with([a(:mesa, 3)])
}

test "r doesn't replace an exercise that arrives while the question is showing" {
  var sitting = Sitting.new(sheet_with([]))
  io.save("Ana.json", sheet_with([a(:mesa, 0)]).to_json())
  expect sitting.press(" qs").contains(conflict_question)
  io.save("Ana.json", example)
  expect sitting.press("r").contains("now it's an exercise") and not sitting.session.has_quit()
  expect io.read("Ana.json") == example
}

type Turn = key(u8) | save | replace | another_version | another_student | exercise

const other_keys: List<Str> = [escape, " ", "x", "q", "\x03", "w", "sr"]

test "whatever is pressed, only a version of the sheet is replaced, and only by r after the question" (
  turns: List<Turn>,
) {
  var sitting = Sitting.new(sheet_with([])), is_showing = false
  version = sheet_with([a(:lampara, 7, 0, :rojo)]).to_json()
  others = [
    Sheet { ..sheet_with([]), name: "Luis" }.to_json(),
    Exercise.from_json(example).to_json(),
  ]
  for turn in turns.first_items(30) {
    keys = match turn {
      :key(choice) => other_keys[choice % other_keys.size]
      :save => "s"
      :replace => "r"
      :another_version | :another_student | :exercise => {
        io.save(
          "Ana.json",
          if turn is :another_version { version } else { others[Int(turn is :exercise)] },
        )
        continue
      }
    }

    before = io.read_text("Ana.json")
    text = sitting.press(keys)
    if io.read_text("Ana.json") != before {
      expect not others.has(before)
      expect before != version or (keys.contains("r") and is_showing)
      expect on_disk() == sheet_with(sitting.quiz.student.attempt.picture.things)
    }

    if sitting.session.has_quit() { return }
    is_showing = text.contains(conflict_question)
  }
}
