// Tests of `make`, with whole copies of the program on one simulated machine.
import server/scenarios { becomes_true, read_file, run_command, write_file }
import ./classroom { cat, chair, choose, dog, first_choice, in_class, text_of }
import ./exercise { Exercise }
import ./keys { escape, left, pick_cat_on_table, right }
import ./picture
import ./rooms { spare }
import ./samples { example }
import ./teacher { Teacher }
import ./terminals { frame, press, quit, screen, start }

test "a saved exercise can be opened again" with scenarios {
  in_class(() => {
    teacher = start("make room.json")
    press(teacher, pick_cat_on_table, "1 picked, not saved")
    press(teacher, "s", "Saved room.json.")
    expect quit(teacher, "q") == 0
    press(start("make room.json"), "", "[x] El gato está encima de la mesa.")
  })
}

test "quitting asks about changes that aren't saved" with scenarios {
  in_class(() => {
    careless = start("make room.json")
    press(careless, " q", "Save your changes?")
    expect quit(careless, "d") == 0 and read_file("room.json") is none

    impatient = start("make room.json")
    press(impatient, " w\x03", "Save your changes?")
    expect quit(impatient, "\x03") == 130 and read_file("room.json") is none

    careful = start("make room.json")
    press(careful, " q{escape}{right}{right}n q", "Save your changes?")
    expect quit(careful, "s") == 0
    press(start("make room.json"), "", "La mesa está al lado de la silla.")
  })
}

test "a save that fails doesn't quit" with scenarios {
  in_class(() => {
    teacher = start("make missing/room.json")
    press(teacher, " qs", "Not saved:")
    expect teacher.exit_code() is none
  })
}

test "of two teachers who save at once, one is warned" with scenarios {
  in_class(() => {
    teachers = [start("make room.json"), start("make room.json")]
    teachers[0].type_text(" s")
    teachers[1].type_text("n s")
    expect becomes_true(
      3s,
      () => teachers.any(app => screen(app).contains("Saved."))
        and teachers.any(app => screen(app).contains("someone else has changed the file")),
    )

    late = if screen(teachers[0]).contains("Saved.") { 1 } else { 0 }
    nouns = ["mesa", "silla"]
    expect read_file("room.json") is some(kept) and kept.contains(nouns[1 - late])
    press(teachers[late], "r", "Saved.")
    expect read_file("room.json") is some(replaced) and replaced.contains(nouns[late])
  })
}

test "an r that's typed ahead of the question doesn't answer it" with scenarios {
  in_class(() => {
    teacher = start("make room.json")
    write_file("room.json", "a colleague's work")
    press(teacher, " qssr", "someone else has changed the file.")
    expect read_file("room.json") == "a colleague's work"

    write_file("room.json", "a third version")
    press(teacher, "rr", "someone else has changed the file again.")
    expect read_file("room.json") == "a third version"
    expect quit(teacher, "r") == 0
    expect read_file("room.json") is some(hers) and hers.contains("mesa")
  })
}

test "a file that isn't an exercise is left alone" with scenarios {
  in_class(() => {
    write_file("grades.txt", "Ana: A")
    refused = run_command("make grades.txt")
    expect refused.exit_code == 1 and refused.stderr.contains("that file isn't an exercise")
    expect read_file("grades.txt") == "Ana: A"
  })
}

const flower = spare(:flor, :azul)
const all_three = "Extras: una silla verde, un gato gris, un perro marrón"

test "she adds three extras, but not a fourth, and they're there when she comes back"
    with scenarios {
  in_class(() => {
    app = start("make e.json")
    expect not screen(app).contains("Extras")
    before = frame(app).runs()
    press(app, "{choose(first_choice, dog)}e", "Extras: un perro marrón")
    press(app, "{choose(dog, chair)}e", "Extras: una silla verde, un perro marrón")
    expect screen(app).contains("5 picked")
    expect frame(app).runs()[1..=picture.rows] == before[1..=picture.rows]
    press(app, "q", "Save your changes?")

    press(app, "{escape}{choose(chair, cat)}e", all_three)
    expect screen(app).contains("5 picked")
    press(app, "{choose(cat, flower)}e", "at most 3 extras")
    expect screen(app).contains("{all_three}\n")
    press(app, "{choose(flower, dog)}e", "Extras: una silla verde, un gato gris\n")
    press(app, "u", all_three)
    expect quit(app, "sq") == 0
    press(start("make e.json"), "", all_three)

    // She's offered just the sentences that she was without them.
    expect Teacher.new(Exercise.from_json(text_of("e.json"))).listed
      == Teacher.new(Exercise.from_json(example)).listed
  })
}

test "a removal and an extra each say what they unpicked, and each is one step to undo"
    with scenarios {
  in_class(() => {
    app = start("make e.json")
    press(
      app,
      "{right.repeat(3)}x",
      "Unpicked 2 sentences that the picture no longer fits. Press u to undo.",
    )
    press(app, "ue", "Unpicked 3 sentences that the extra makes ambiguous. Press u to undo.")
    press(app, "u", "5 picked")
    expect not screen(app).contains("not saved")
    press(app, "u", "There's nothing to undo.")
  })
}

test "a save puts back the lamp that she's carrying" with scenarios {
  in_class(() => {
    app = start("make e.json")
    press(app, "{right.repeat(3)}\r{right}", "Moving: una lámpara roja")
    press(app, "s", "Saved e.json.")
    expect not screen(app).contains("Moving") and not screen(app).contains("Here")
    press(app, left, "Here: una lámpara roja")
    expect quit(app, "q") == 0 and text_of("e.json").bytes == example
  })
}
