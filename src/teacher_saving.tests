// Tests of saving and quitting on the teacher's screen, and of the questions that she's asked.
import io
import system { FakeDisk }
import ./keys { escape, pick_cat_on_table, stamp_cat_on_table }
import ./questions { question_columns, question_rows }
import ./sessions { conflict_question }
import ./teacher_desk { Desk, text_after }

with Fs, Disk, FileInfo, FileControl = FakeDisk.new()

test "a sentence that's picked after a save isn't lost without asking" {
  expect text_after("{stamp_cat_on_table}s\t q").contains("Save your changes?")
}

test "a refused save is shown while she tries the exercise, or has a small window" {
  (keys, columns) = each(("t\x03s", 80), ("s", 60), ("qs", 60))
  var desk = Desk.new()
  _ = desk.press(pick_cat_on_table)
  io.save("room.json", "a colleague's work")
  desk.session.resize((columns, 24))
  expect desk.press(keys).contains(conflict_question)
}

test "quitting asks first once she's been told that her saved work was replaced" {
  var desk = Desk.new()
  _ = desk.press("{stamp_cat_on_table}s")
  io.save("room.json", "a colleague's work")
  expect desk.press("s").contains(conflict_question)
  expect desk.press("{escape}q").contains("Save your changes?") and not desk.session.has_quit()
}

// Keys that lead to another screen or dialog, or back from one.
const detours: List<Str> = ["", "t", "w", "?", "q", "\x03", "\t", "\r"]

test "whatever screen she's on, she's warned before a colleague's work is replaced" {
  var desk = Desk.new()
  _ = desk.press("{pick_cat_on_table}\t")
  io.save("room.json", "a colleague's work")
  _ = desk.press("{each(detours)}{each(detours)}")
  desk.session.resize(each((80, 24), (60, 20)))

  var is_warned = false
  for key in ["r", "s", "\x03", "s", "\x03", "s", "r"] {
    text = desk.press(key)
    expect is_warned or io.read_text("room.json") == "a colleague's work"
    if text.contains(conflict_question) { is_warned = true }
  }
}

// She has picked a sentence, and a colleague has replaced the file.
fn desk_in_conflict() -> Desk {
  var desk = Desk.new()
  _ = desk.press("{stamp_cat_on_table}s\t \t")
  io.save("room.json", "a colleague's work")
  desk
}

test "a double tap of s leaves a colleague's work alone" {
  var desk = desk_in_conflict()
  text = desk.press(each("ss", "ss\r s", "qss"))
  expect io.read_text("room.json") == "a colleague's work"
  expect text.contains(conflict_question)
}

fn Desk.is_on_disk(self) -> Bool { io.read_text("room.json") == @teacher.exercise.to_json() }

test "the question stays until it's answered, each save asks again, and r replaces the file" {
  var desk = desk_in_conflict()
  for keys in ["ss\r s", "s", "\r", " ", "q", "t"] {
    expect desk.press(keys).contains(conflict_question)
  }

  back = desk.press(escape)
  expect back.contains("1 picked, not saved") and not back.contains(conflict_question)
  expect desk.press("rs").contains("{conflict_question}.")
  expect io.read_text("room.json") == "a colleague's work"

  expect desk.press("r").contains("Saved room.json.")
  expect desk.is_on_disk() and not desk.session.has_quit()
  _ = desk.press("q")
  expect desk.session.has_quit()
}

test "a third version is asked about too, and on the way out she quits once r has succeeded" {
  var desk = desk_in_conflict()
  (keys, quits) = each(("s", false), ("qs", true), ("t\x03s", true))
  _ = desk.press(keys)
  io.save("room.json", "a third version")
  expect desk.press(each("r", "rr")).contains("{conflict_question} again.")
  expect io.read_text("room.json") == "a third version" and not desk.session.has_quit()

  io.save("room.json", "a fourth version")
  expect desk.press("r").contains("{conflict_question} again (3 times).")

  _ = desk.press("r")
  expect desk.is_on_disk() and desk.session.has_quit() == quits
}

test "Esc on the way out goes back to work" {
  var desk = desk_in_conflict()
  for keys in ["qs", escape, "s", "r"] { _ = desk.press(keys) }
  expect desk.is_on_disk() and not desk.session.has_quit()
}

test "if r fails she's told why and doesn't quit, and the next save asks again" {
  var desk = desk_in_conflict()
  _ = desk.press("qs")
  Fs.free_bytes = 0
  failed = desk.press("r")
  expect failed.contains("Not saved: \"room.json\"") and not desk.session.has_quit()

  Fs.free_bytes = 1 << 20
  expect desk.press("s").contains(conflict_question)
    and io.read_text("room.json") == "a colleague's work"
}

test "r replaces the file just if the window shows the whole question" {
  var desk = desk_in_conflict()
  _ = desk.press("qs")
  io.save("room.json", "a third version")
  desk.session.resize(
    (
      each(1, question_columns - 1, question_columns, 80),
      each(1, question_rows - 1, question_rows, 24),
    )
  )
  text = desk.press("r")
  is_whole = "Replace their work? {conflict_question} again. replace and quit".words()
    .all(word => text.contains(word))
  _ = desk.press("r")
  expect desk.is_on_disk() == is_whole
}

// The keys of one burst all arrive before the screen is drawn again.
type Turn = burst(List<u8>) | key(u8) | colleague_saves

const saving_keys: List<Str> = [
  "s",
  "s",
  "s",
  "r",
  "r",
  "r",
  escape,
  " ",
  "\r",
  "q",
  "\x03",
  "t",
  "w",
  "?",
]

test "a colleague's work is replaced only by r, after the question about it was shown" (
  turns: List<Turn>,
) {
  var desk = desk_in_conflict(), theirs: Text? = "a colleague's work"

  // A question that's showing may be about an earlier version than theirs.
  var is_showing = false, is_stale = false
  for at, turn in turns.first_items(30) {
    keys: Text = match turn {
      :burst(choices) =>
        choices.first_items(5).map(choice => saving_keys[choice % saving_keys.size]).join("")
      :key(choice) => saving_keys[choice % saving_keys.size]
      :colleague_saves => {
        io.save("room.json", "version {at}")
        theirs = "version {at}"
        is_stale = is_showing
        continue
      }
    }

    text = desk.press(keys)
    if theirs is some(version) and io.read_text("room.json") != version {
      expect keys.contains("r") and is_showing and not is_stale
      theirs = none
    }

    if desk.session.has_quit() { return }
    is_showing = text.contains(conflict_question)
    if ["r", escape, "\x03"].any(answer => keys.contains(answer)) { is_stale = false }
  }
}
