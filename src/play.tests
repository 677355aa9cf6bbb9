// Tests of `play`, with whole copies of the program on one simulated machine.
import server/scenarios { read_file, run_command }
import ./class_sheets { after_the_quiz }
import ./classroom { duck_and_lamp, in_class, table_and_cats, text_of, with_three_extras }
import ./keys { down, left, pick_cat_on_table, right, up }
import ./reader { rows_on }
import ./terminals { frame, press, quit, screen, start }

test "students solve the teacher's exercise side by side, and don't change it" with scenarios {
  in_class(() => {
    press(start("make room.json"), "{pick_cat_on_table}s", "Saved room.json.")
    saved = read_file("room.json")

    ana = start("play room.json")
    ben = start("play room.json")
    press(ana, "{right}{right} {up}{right} ", "¡Muy bien!")
    press(ben, " {down} s", "✗ El gato está encima de la mesa.")
    expect quit(ana, "q") == 0 and quit(ben, "q") == 0
    expect read_file("room.json") == saved
  })
}

test "there's nothing to play without a file, or without sentences" with scenarios {
  in_class(() => {
    missing = run_command("play room.json")
    expect missing.exit_code == 1 and missing.stderr.contains("no such file")

    press(start("make room.json"), " s", "Pick some sentences")
    empty = run_command("play room.json")
    expect empty.exit_code == 1 and empty.stderr.contains("no sentences")
  })
}

// The simulated terminal is an xterm with 16 colors.
test "a gray mouse can be seen on a gray sofa" with scenarios {
  in_class(() => {
    teacher = start("make room.json")
    press(teacher, "nnnnccc {up}nnnnn \t s", "Saved room.json.")
    student = start("play room.json")
    press(student, " {up} ", "Here: un ratón gris")
    for app in [teacher, student] {
      edges = frame(app).runs().flat_map(row => row).filter(run => run.text.contains("▄"))
      expect not edges.is_empty() and edges.all(run => run.style.color != run.style.background)
    }
  })
}

test "the example can be solved in a way that isn't the teacher's" with scenarios {
  in_class(() => {
    student = start("play e.json")
    press(student, " {right}{up}n {left}{down}{down} ", "2 of 5 true")
    press(student, "{left}p {up} ", "3 of 5 true")
    press(student, "{right.repeat(5)} ", "¡Muy bien!")
  })
}

const nine_objects: List<Str> = [
  "una mesa marrón",
  "una silla verde",
  "un sillón verde",
  "un gato negro",
  "un gato blanco",
  "un gato gris",
  "un perro marrón",
  "un pato amarillo",
  "una lámpara roja",
]

test "the tray has all nine objects, in play and in her trial, and e does nothing" with scenarios {
  with_three_extras(() => {
    trial = start("make e.json")
    press(trial, "t", "0 of 5 true")
    for app in [start("play e.json"), trial] {
      for at, name in nine_objects {
        press(app, if at == 0 { "e" } else { "en" }, "To place: {name} ({at + 1} of 9)")
        expect not screen(app).contains("Extras")
      }
    }
  })
}

// This leaves the cursor on the lamp, and the chair, the gray cat and the dog in the tray.
const answer = "{table_and_cats}p {duck_and_lamp}"

test "the answer is right with the extras left over, or with the dog placed" with scenarios {
  with_three_extras(() => {
    app = start("play e.json")
    press(app, answer, "¡Muy bien!")
    expect screen(app).contains("To place: una silla verde (1 of 3)")
    press(app, "{right}nn ", "Here: un perro marrón")
    expect screen(app).contains("¡Muy bien!")
  })
}

test "an extra cat that's placed is one of the cats" with scenarios {
  with_three_extras(() => {
    app = start("play e.json")
    press(app, "{answer}{right}n ", "Here: un gato gris")
    expect rows_on(screen(app), ["✓", "✗", "·"]).map(((mark, _)) => mark).join(" ") == "✓ ✓ ✓ ✗ ✓"
    press(app, "\r{left}{left}\r", "¡Muy bien!")
  })
}

test "Luis goes over his mistakes, and his sheet stays as it was" with scenarios {
  after_the_quiz(() => {
    saved = text_of("class/Luis.json")
    luis = start("play e.json class/Luis.json")
    press(luis, "", "1 of 5 true")
    expect screen(luis).contains("To place: una lámpara roja (1 of 1)")
    expect rows_on(screen(luis), ["✓", "✗", "·"]).map(((mark, _)) => mark).join(" ") == "✓ ✗ ✗ · ·"

    swap_cats = "{up}\r{down}{down}\r{left}\r{up}{up}\r"
    press(luis, "{swap_cats}{right.repeat(5)} s", "¡Muy bien!")
    expect quit(luis, "q") == 0 and text_of("class/Luis.json") == saved
  })
}

test "a pile that's taken back goes to the end of the tray" with scenarios {
  in_class(() => {
    app = start("play e.json")
    press(app, " {up}n ", "✓ El gato negro está encima de la mesa.")
    press(app, "{down}x", "To place: un gato blanco (2 of 6)")
    press(app, "w", "Left to place")
    rows = screen(app).lines().filter_map(line => line.split_text("│").get(1))
    expect rows.filter(row => row.contains(".  ")).map(row => row.trim().cut_text("  ").0) == [
      "un sillón verde",
      "un gato blanco",
      "un pato amarillo",
      "una lámpara roja",
      "una mesa marrón",
      "un gato negro",
    ]
  })
}
