// Types into the built program, PROGRAM, on a terminal of its own, and checks what it draws.
//
// It uses the largest picture that the room can hold, with every "entre" sentence picked, and then
// adds three extras.
import exec
import io
import json { Json }
import net
import settings
import tasks
import extra/tui

// Plays the program's output on `screen`, which is a terminal emulator, until that shows `text`.
fn wait_for(terminal: net.Conn, edit screen: tui.Pane, text: Str) {
  while not screen.frame(0).text().contains(text) {
    output = tasks.limit_waits(10s, () => terminal.next()) catch _ { none }
    _ = screen.push(output else panic("it didn't show {text}, but {screen.frame(0).text()}"))
  }
}

// Runs the program. Each step has some keys to type, and a text that the screen must then show.
fn session(command: exec.Command, steps: [(Str, Str)]) {
  options = exec.Start {
    input: :terminal,
    output: :terminal,
    rows: 24,
    columns: 80,
    input_permit: exec.any_input(),
  }

  :started(child) = exec.start(command, options) else panic("it didn't start")
  terminal = Exec.stream(child, :input) else panic("it has no terminal")
  var screen = tui.Pane.new(80, 24, 0)
  for (keys, expected) in steps {
    terminal.add(keys.bytes)
    wait_for(terminal, edit screen, expected)
  }

  terminal.add("q".bytes)

  // Read to the end, since it can't end while the terminal's buffer is full.
  while tasks.limit_waits(10s, () => terminal.next()) is not none {}
  if not exec.wait_for_end(child) is :exited(0) { panic("it didn't end cleanly") }
}

const colors: List<Str> = ["marron", "negro", "blanco", "gris", "rojo", "amarillo", "verde", "azul"]
const pile: List<(Str, Int)> = [("tortuga", -1), ("taburete", 0), ("caja", 1), ("lampara", 2)]

data Thing is Json { noun: Text, color: Text, column: Int, level: Int }

fn phrase(thing: Thing) -> Text {
  json.object()
    .put("article", "the_only")
    .put("noun", thing.noun)
    .put("color", thing.color)
    .finish()
}

fn largest_exercise() -> Text {
  var things = List<Thing>(), sentences = List<Text>()
  for column, color in colors {
    for (noun, level) in pile { things.push(Thing { noun, color, column, level }) }
  }

  for middle in things {
    for left in things.filter(thing => thing.column < middle.column) {
      for right in things.filter(thing => thing.column > middle.column) {
        place = "\{\"between\":[{phrase(left)},{phrase(right)}]}"
        sentences.push("\{\"subject\":{phrase(middle)},\"place\":{place}}")
      }
    }
  }

  "\{\"things\":{json.encode(things)},\"sentences\":[{sentences.join(",")}]}"
}

fn main() {
  program = settings.program("PROGRAM") else panic("PROGRAM isn't set")
  io.save("full.json", largest_exercise())
  session("{program} make full.json", [
    ("", "3584 picked"),
    ("x", "Unpicked"),
    ("u\t ", "3585 picked, not saved"),
    ("\tpecece", "Extras: un libro marrón, un libro negro, un libro blanco"),
    ("pe", "at most 3 extras"),
    ("ue", "that the extra makes ambiguous"),
    ("une", "3585 picked, not saved"),
    ("s", "Saved full.json."),
  ])

  session("{program} play full.json", [("", "0 of 3585 true"), (" ", "Here: un taburete marrón")])

  _ = exec.output("{program} handout full.json class Ana Luis")
  session("{program} quiz class/Ana.json", [
    ("", "0 of 35 placed"),
    (" \x1b[C \x1b[C ", "3 of 35 placed"),
    ("s", "Saved class/Ana.json."),
  ])

  // A sheet that never ends doesn't hold up the others.
  graded =
    exec.run("{program} grade full.json class/Ana.json /dev/zero class/Luis.json", timeout: 10s)
  report = graded.unchecked_output.utf8_lossy()
  if graded.status is not :exited(1)
      or not report.starts_with("Ana: 1/3585, unplaced 1 2 ")
      or report.lines().size != 3 + 3585 {
    panic("the report is wrong: {report.first_bytes(200)}")
  }
}
