// These tests add extras to the example, and then play, hand out and grade it, with whole copies of
// the program on one simulated machine.
import server/scenarios { CommandResult, HostProcess, read_file, run_command, write_file }
import ./attempt { Item }
import ./exercise { Exercise }
import ./keys { down, escape, left, right, up }
import ./main
import ./picture
import ./reader { rows_on }
import ./rooms { a, room, spare }
import ./samples { example }
import ./teacher { Teacher }
import ./terminals { frame, press, quit, screen, start }
import ./words { Color, Noun }

const first_choice = spare(:mesa)
const dog = spare(:perro)
const chair = spare(:silla, :verde)
const cat = spare(:gato, :gris)
const flower = spare(:flor, :azul)
const all_three = "Extras: una silla verde, un gato gris, un perro marrón"

// Returns the teacher's keys that change "To place" from one thing to another.
fn choose(from: Item, to: Item) -> Text {
  "n".repeat((Int(to.noun) - Int(from.noun)).floor_mod(Noun.all.size))
    + "c".repeat((Int(to.color) - Int(from.color)).floor_mod(Color.all.size))
}

fn with_example(scene: fn()) {
  scenarios.run(main.main, autostart: false, files: [("e.json", example)], scene: scene)
}

fn text_of(path: Str) -> Text { read_file(path) else panic("{path} is missing") }

test "she adds three extras, but not a fourth, and they're there when she comes back"
    with scenarios {
  with_example(() => {
    app = start("make e.json")
    expect not screen(app).contains("Extras")
    before = frame(app).runs()
    press(app, "{choose(first_choice, dog)}e", "Extras: un perro marrón")
    press(app, "{choose(dog, chair)}e", "Extras: una silla verde, un perro marrón")
    expect screen(app).contains("5 picked")
    expect frame(app).runs()[1..=picture.rows] == before[1..=picture.rows]
    press(app, "q", "Save your changes?")

    press(app, "{escape}{choose(chair, cat)}e", all_three)
    expect screen(app).contains("5 picked")
    press(app, "{choose(cat, flower)}e", "at most 3 extras")
    expect screen(app).contains("{all_three}\n")
    press(app, "{choose(flower, dog)}e", "Extras: una silla verde, un gato gris\n")
    press(app, "u", all_three)
    expect quit(app, "sq") == 0
    press(start("make e.json"), "", all_three)

    // She's offered just the sentences that she was without them.
    expect Teacher.new(Exercise.from_json(text_of("e.json"))).listed
      == Teacher.new(Exercise.from_json(example)).listed
  })
}

fn with_three_extras(scene: fn()) {
  with_example(() => {
    keys = "{choose(first_choice, dog)}e{choose(dog, chair)}e{choose(chair, cat)}e"
    expect quit(start("make e.json"), "{keys}sq") == 0
    scene()
  })
}

const nine_objects: List<Str> = [
  "una mesa marrón",
  "una silla verde",
  "un sillón verde",
  "un gato negro",
  "un gato blanco",
  "un gato gris",
  "un perro marrón",
  "un pato amarillo",
  "una lámpara roja",
]

test "the tray has all nine objects, in play and in her trial, and e does nothing" with scenarios {
  with_three_extras(() => {
    trial = start("make e.json")
    press(trial, "t", "0 of 5 true")
    for app in [start("play e.json"), trial] {
      for at, name in nine_objects {
        press(app, if at == 0 { "e" } else { "en" }, "To place: {name} ({at + 1} of 9)")
        expect not screen(app).contains("Extras")
      }
    }
  })
}

const table_and_cats = "{left} {right}{up}nn {left}{down}{down} {left}{left}"
const duck_and_lamp = "{up}nn {right.repeat(6)} "

// This leaves the cursor on the lamp, and the chair, the gray cat and the dog in the tray.
const answer = "{table_and_cats}p {duck_and_lamp}"

test "the answer is right with the extras left over, or with the dog placed" with scenarios {
  with_three_extras(() => {
    app = start("play e.json")
    press(app, answer, "¡Muy bien!")
    expect screen(app).contains("To place: una silla verde (1 of 3)")
    press(app, "{right}nn ", "Here: un perro marrón")
    expect screen(app).contains("¡Muy bien!")
  })
}

test "an extra cat that's placed is one of the cats" with scenarios {
  with_three_extras(() => {
    app = start("play e.json")
    press(app, "{answer}{right}n ", "Here: un gato gris")
    expect rows_on(screen(app), ["✓", "✗", "·"]).map(((mark, _)) => mark).join(" ") == "✓ ✓ ✓ ✗ ✓"
    press(app, "\r{left}{left}\r", "¡Muy bien!")
  })
}

test "a sheet is the same as if the extras were in her picture" with scenarios {
  with_three_extras(() => {
    plain = Exercise.from_json(example)
    placed = [a(:silla, 7, 0, :verde), a(:gato, 0, 0, :gris), a(:perro, 2)]
    write_file("other.json", plain.with_picture(room(plain.picture.things + placed)).to_json())
    expect run_command("handout e.json class Ana Luis").exit_code == 0
    expect run_command("handout other.json other Ana Luis").exit_code == 0
    for name in ["Ana", "Luis"] {
      expect text_of("other/{name}.json") == text_of("class/{name}.json")
    }
  })
}

test "a chair isn't an armchair, and sheets fit only while she has their extras" with scenarios {
  with_three_extras(() => {
    expect run_command("handout e.json class Ana Luis").exit_code == 0
    for name in ["Ana", "Luis"] {
      app = start("quiz class/{name}.json")
      press(app, "e", "0 of 9 placed")
      seat = if name == "Ana" { "p " } else { "pp n" }
      press(app, "{table_and_cats}{seat}{duck_and_lamp}", "6 of 9 placed")
      expect quit(app, "sq") == 0
    }

    grade_both = "grade e.json class/Ana.json class/Luis.json"
    graded = run_command(grade_both)
    expect graded.exit_code == 0
    expect graded.stdout.starts_with("Ana: 5/5\nLuis: 3/5, unplaced 1 5\n\n")

    expect quit(start("make e.json"), "{choose(first_choice, dog)}esq") == 0
    why = "it doesn't fit the exercise: its objects are different"
    expect run_command(grade_both) == CommandResult {
      exit_code: 1,
      stderr: "escena: left out class/Ana.json: {why}\nescena: left out class/Luis.json: {why}\n",
    }

    expect quit(start("make e.json"), "{choose(first_choice, dog)}esq") == 0
    expect run_command(grade_both) == graded
  })
}

test "a handout names the sheets that it keeps but that can't be graded" with scenarios {
  with_example(() => {
    expect run_command("handout e.json class Ana Luis").exit_code == 0
    before = (text_of("class/Ana.json"), text_of("class/Luis.json"))
    app = start("make e.json")
    press(app, "\t{right.repeat(7)}{down.repeat(4)} s", "Saved e.json.")
    expect screen(app).contains("4 picked")
    expect run_command("handout e.json class Ana Luis")
      == CommandResult { stdout: "Kept class/Ana.json\nKept class/Luis.json\n" }

    expect quit(app, "\t{choose(first_choice, dog)}esq") == 0
    why = "it doesn't fit the exercise: its objects are different"
    expect run_command("handout e.json class Ana Eva Luis") == CommandResult {
      exit_code: 1,
      stdout: "Kept class/Ana.json\nWrote class/Eva.json\nKept class/Luis.json\n",
      stderr: "escena: can't grade class/Ana.json: {why}\nescena: can't grade class/Luis.json: {why}\n",
    }

    expect (text_of("class/Ana.json"), text_of("class/Luis.json")) == before

    write_file("class/Luis.json", text_of("class/Eva.json"))
    expect run_command("handout e.json class Luis") == CommandResult {
      exit_code: 1,
      stdout: "Kept class/Luis.json\n",
      stderr: "escena: can't grade class/Luis.json: it has another name: Eva\n",
    }
  })
}
