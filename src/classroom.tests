// These tests run whole copies of the program on one simulated machine.
import server/scenarios { becomes_true, read_file, run_command, write_file }
import ./keys { down, escape, left, pick_cat_on_table, right, up }
import ./main
import ./samples { example }
import ./terminals { frame, press, quit, screen, start }

test "a saved exercise can be opened again" with scenarios {
  scenarios.run(main.main, autostart: false, () => {
    teacher = start("make room.json")
    press(teacher, pick_cat_on_table, "1 picked, not saved")
    press(teacher, "s", "Saved room.json.")
    expect quit(teacher, "q") == 0
    press(start("make room.json"), "", "[x] El gato está encima de la mesa.")
  })
}

test "quitting asks about changes that aren't saved" with scenarios {
  scenarios.run(main.main, autostart: false, () => {
    careless = start("make room.json")
    press(careless, " q", "Save your changes?")
    expect quit(careless, "d") == 0 and read_file("room.json") is none

    impatient = start("make room.json")
    press(impatient, " w\x03", "Save your changes?")
    expect quit(impatient, "\x03") == 130 and read_file("room.json") is none

    careful = start("make room.json")
    press(careful, " q{escape}{right}{right}n q", "Save your changes?")
    expect quit(careful, "s") == 0
    press(start("make room.json"), "", "La mesa está al lado de la silla.")
  })
}

test "a save that fails doesn't quit" with scenarios {
  scenarios.run(main.main, autostart: false, () => {
    teacher = start("make missing/room.json")
    press(teacher, " qs", "Not saved:")
    expect teacher.exit_code() is none
  })
}

test "of two teachers who save at once, one is warned" with scenarios {
  scenarios.run(main.main, autostart: false, () => {
    teachers = [start("make room.json"), start("make room.json")]
    teachers[0].type_text(" s")
    teachers[1].type_text("n s")
    expect becomes_true(
      3s,
      () => teachers.any(app => screen(app).contains("Saved."))
        and teachers.any(app => screen(app).contains("someone else has changed the file")),
    )

    late = if screen(teachers[0]).contains("Saved.") { 1 } else { 0 }
    nouns = ["mesa", "silla"]
    expect read_file("room.json") is some(kept) and kept.contains(nouns[1 - late])
    press(teachers[late], "r", "Saved.")
    expect read_file("room.json") is some(replaced) and replaced.contains(nouns[late])
  })
}

test "an r that's typed ahead of the question doesn't answer it" with scenarios {
  scenarios.run(main.main, autostart: false, () => {
    teacher = start("make room.json")
    write_file("room.json", "a colleague's work")
    press(teacher, " qssr", "someone else has changed the file.")
    expect read_file("room.json") == "a colleague's work"

    write_file("room.json", "a third version")
    press(teacher, "rr", "someone else has changed the file again.")
    expect read_file("room.json") == "a third version"
    expect quit(teacher, "r") == 0
    expect read_file("room.json") is some(hers) and hers.contains("mesa")
  })
}

test "a file that isn't an exercise is left alone" with scenarios {
  scenarios.run(main.main, autostart: false, () => {
    write_file("grades.txt", "Ana: A")
    refused = run_command("make grades.txt")
    expect refused.exit_code == 1 and refused.stderr.contains("that file isn't an exercise")
    expect read_file("grades.txt") == "Ana: A"
  })
}

test "students solve the teacher's exercise side by side, and don't change it" with scenarios {
  scenarios.run(main.main, autostart: false, () => {
    press(start("make room.json"), "{pick_cat_on_table}s", "Saved room.json.")
    saved = read_file("room.json")

    ana = start("play room.json")
    ben = start("play room.json")
    press(ana, "{right}{right} {up}{right} ", "¡Muy bien!")
    press(ben, " {down} s", "✗ El gato está encima de la mesa.")
    expect quit(ana, "q") == 0 and quit(ben, "q") == 0
    expect read_file("room.json") == saved
  })
}

test "there's nothing to play without a file, or without sentences" with scenarios {
  scenarios.run(main.main, autostart: false, () => {
    missing = run_command("play room.json")
    expect missing.exit_code == 1 and missing.stderr.contains("no such file")

    press(start("make room.json"), " s", "Pick some sentences")
    empty = run_command("play room.json")
    expect empty.exit_code == 1 and empty.stderr.contains("no sentences")
  })
}

// The simulated terminal is an xterm with 16 colors.
test "a gray mouse can be seen on a gray sofa" with scenarios {
  scenarios.run(main.main, autostart: false, () => {
    teacher = start("make room.json")
    press(teacher, "nnnnccc {up}nnnnn \t s", "Saved room.json.")
    student = start("play room.json")
    press(student, " {up} ", "Here: un ratón gris")
    for app in [teacher, student] {
      edges = frame(app).runs().flat_map(row => row).filter(run => run.text.contains("▄"))
      expect not edges.is_empty() and edges.all(run => run.style.color != run.style.background)
    }
  })
}

test "the example can be solved in a way that isn't the teacher's" with scenarios {
  scenarios.run(main.main, autostart: false, files: [("two-cats.json", example)], () => {
    student = start("play two-cats.json")
    table_and_cats = " {right}{up}n {left}{down}{down} "
    press(student, table_and_cats, "2 of 5 true")
    press(student, "{left}p {up} ", "3 of 5 true")
    press(student, "{right.repeat(5)} ", "¡Muy bien!")
  })
}
