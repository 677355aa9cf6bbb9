// Tests of `quiz`, with whole copies of the program on one simulated machine.
import json
import server/scenarios {
  CommandResult, HostProcess, becomes_true, read_file, run_command, write_file,
}
import ./class_sheets {
  after_the_quiz, anas_picture, class_report, damage_two_sheets, grade_all, hand_out, luis_picture,
  with_lamp_at, write_picture,
}
import ./classroom { expect_refusal, in_class, text_of }
import ./keys { down, escape, left, right, up }
import ./rooms { a }
import ./samples { example }
import ./sheet { Sheet }
import ./terminals { press, quit, screen, start }

const armchair_and_duck = "{left.repeat(3)}n {up}nn "

test "Ana takes the quiz in two sittings while Luis takes his, and both are graded" with scenarios {
  in_class(() => {
    hand_out()
    (ana, luis) = (start("quiz class/Ana.json"), start("quiz class/Luis.json"))
    press(ana, armchair_and_duck, "2 of 6 placed")
    expect screen(ana).starts_with("Escena  Ana ")
    press(luis, "{armchair_and_duck}{right}{right}n {down} {right}{up}{up} ", "5 of 6 placed")
    press(ana, "q", "Save your changes?")
    expect quit(ana, "s") == 0

    again = start("quiz class/Ana.json")
    press(again, "", "2 of 6 placed")
    expect screen(again).contains("To place: una mesa marrón (1 of 4)")
    press(again, "{left} {right}{up} {left}{down}{down} {right.repeat(5)} ", "6 of 6 placed")
    expect not screen(again).contains("Muy bien")
    press(again, "s", "Saved class/Ana.json.")
    expect quit(again, "q") == 0 and quit(luis, "sq") == 0

    expect Sheet.from_json(text_of("class/Ana.json")).picture == anas_picture
    expect run_command(grade_all) == CommandResult { stdout: class_report }
  })
}

test "a quiz refuses a damaged or missing sheet, and leaves it as it is" with scenarios {
  after_the_quiz(() => {
    damage_two_sheets()
    for (name, reason) in [
      ("Luis", "couldn't be built"),
      ("María José", "can't be read"),
      ("Zoe", "no such file"),
    ] {
      before = read_file("class/{name}.json")
      expect_refusal("quiz 'class/{name}.json'", reason)
      expect read_file("class/{name}.json") == before
    }
  })
}

test "Luis can replace his own sheet from a second terminal, but not an exercise" with scenarios {
  after_the_quiz(() => {
    (first, second) = (start("quiz class/Luis.json"), start("quiz class/Luis.json"))
    press(first, "{right.repeat(4)} s", "Saved class/Luis.json.")
    press(second, "{right.repeat(2)} sr", "someone else has changed the file.")
    expect Sheet.from_json(text_of("class/Luis.json")).picture.has(a(:lampara, 7, 0, :rojo))
    press(second, "r", "Saved class/Luis.json.")
    expect Sheet.from_json(text_of("class/Luis.json")).picture.has(a(:lampara, 5, 0, :rojo))

    write_file("class/Luis.json", example)
    for keys in ["\r{right}\rs", "r{escape}s", "rqs"] {
      press(second, keys, "Not saved: the file has changed, and now it's an exercise, not a sheet.")
      press(second, "r", "tab sentences")
    }

    expect quit(second, "qd") == 0 and text_of("class/Luis.json").bytes == example
  })
}

test "of two saves of one sheet at once, one is asked about" with scenarios {
  after_the_quiz(() => {
    apps = [start("quiz class/Luis.json"), start("quiz class/Luis.json")]
    for at, app in apps { app.type_text("{right.repeat(at + 1)} s") }
    expect becomes_true(3s, () => apps.any(app => screen(app).contains("Saved class")))
    early = if screen(apps[0]).contains("Saved class") { 0 } else { 1 }
    press(apps[1 - early], "", "someone else has changed the file.")
    expect Sheet.from_json(text_of("class/Luis.json")).picture
      == luis_picture + [a(:lampara, 4 + early, 0, :rojo)]
  })
}

fn anas_grade() -> Text { run_command("grade e.json class/Ana.json").stdout.lines()[0] }

// Ana has saved the lamp on the wrong side of the table, and now picks it up.
fn holding_the_lamp(scene: fn(HostProcess)) {
  after_the_quiz(() => {
    write_picture("class/Ana.json", with_lamp_at(1))
    expect anas_grade() == "Ana: 3/5, wrong 4 5"
    ana = start("quiz class/Ana.json")
    press(ana, "{left}{left}\r", "Moving: una lámpara roja")
    expect not screen(ana).contains("not saved")
    scene(ana)
  })
}

test "Ana hands in the lamp where it's drawn, whether or not she put it down" with scenarios {
  last_key = each("", "\r")
  holding_the_lamp(ana => {
    press(ana, "{right.repeat(5)}{last_key}", "6 of 6 placed, not saved")
    press(ana, "q", "Save your changes?")
    expect quit(ana, "s") == 0 and anas_grade() == "Ana: 5/5"
  })
}

test "once Ana cancels the move, her work is saved again" with scenarios {
  holding_the_lamp(ana => {
    press(ana, right.repeat(5), "6 of 6 placed, not saved")
    ana.type_text(escape)
    expect becomes_true(3s, () => not screen(ana).contains("not saved"))
    expect quit(ana, "q") == 0 and anas_grade() == "Ana: 3/5, wrong 4 5"
  })
}

test "nothing is saved while the lamp is held where it can't go" with scenarios {
  holding_the_lamp(ana => {
    saved = text_of("class/Ana.json")
    press(ana, left, "It can't go there.")
    press(ana, "s", "or press Esc")
    press(ana, "q", "Save your changes?")
    press(ana, "s", "or press Esc")
    expect screen(ana).contains("Moving: una lámpara roja") and text_of("class/Ana.json") == saved

    press(ana, "{right.repeat(6)}s", "Saved class/Ana.json.")
    expect screen(ana).contains("Here: una lámpara roja") and anas_grade() == "Ana: 5/5"
    expect Sheet.from_json(text_of("class/Ana.json")).picture == with_lamp_at(6)
  })
}

test "a sheet with its sentences reordered isn't replaced, and one with a damaged picture can be"
    with scenarios {
  in_class(() => {
    hand_out()
    blank = Sheet.from_json(text_of("class/Ana.json"))
    ana = start("quiz class/Ana.json")
    press(ana, " ", "1 of 6 placed")
    reordered = Sheet { ..blank, sentences: blank.sentences.reversed() }.to_json()
    write_file("class/Ana.json", reordered)
    press(ana, "s", "Not saved: the file has changed, and now it's a sheet for another quiz.")
    expect text_of("class/Ana.json") == reordered

    write_file("class/Ana.json", Sheet { ..blank, picture: [a(:pato, 0, 1, :amarillo)] }.to_json())
    press(ana, "s", "Replace their work?")
    press(ana, "r", "Saved class/Ana.json.")
    expect anas_grade() == "Ana: 0/5, unplaced 1 2 3 4 5"
  })
}

test "a sheet that opens, but would be too large once it's saved, is left as it is" with scenarios {
  in_class(() => {
    hand_out()
    var long = Sheet.from_json(text_of("class/Ana.json"))
    long.sentences.grow_by(50_000, long.sentences[0])
    unspaced = json.encode(long)
    write_file("class/Ana.json", unspaced)
    ana = start("quiz class/Ana.json")
    press(ana, " s", `Not saved: "class/Ana.json": it's too large`)
    expect text_of("class/Ana.json") == unspaced
    press(ana, "q", "Save your changes?")
  })
}
