// These tests add extras to the example, and then hand it out and grade it.
import server/scenarios { CommandResult, run_command, write_file }
import ./classroom {
  choose, dog, duck_and_lamp, first_choice, in_class, table_and_cats, text_of, with_three_extras,
}
import ./exercise { Exercise }
import ./keys { down, right }
import ./rooms { a, room }
import ./samples { example }
import ./terminals { press, quit, screen, start }

test "a sheet is the same as if the extras were in her picture" with scenarios {
  with_three_extras(() => {
    plain = Exercise.from_json(example)
    placed = [a(:silla, 7, 0, :verde), a(:gato, 0, 0, :gris), a(:perro, 2)]
    write_file("other.json", plain.with_picture(room(plain.picture.things + placed)).to_json())
    expect run_command("handout e.json class Ana Luis").exit_code == 0
    expect run_command("handout other.json other Ana Luis").exit_code == 0
    for name in ["Ana", "Luis"] {
      expect text_of("other/{name}.json") == text_of("class/{name}.json")
    }
  })
}

test "a chair isn't an armchair, and sheets fit only while she has their extras" with scenarios {
  with_three_extras(() => {
    expect run_command("handout e.json class Ana Luis").exit_code == 0
    for name in ["Ana", "Luis"] {
      app = start("quiz class/{name}.json")
      press(app, "e", "0 of 9 placed")
      seat = if name == "Ana" { "p " } else { "pp n" }
      press(app, "{table_and_cats}{seat}{duck_and_lamp}", "6 of 9 placed")
      expect quit(app, "sq") == 0
    }

    grade_both = "grade e.json class/Ana.json class/Luis.json"
    graded = run_command(grade_both)
    expect graded.exit_code == 0
    expect graded.stdout.starts_with("Ana: 5/5\nLuis: 3/5, unplaced 1 5\n\n")

    expect quit(start("make e.json"), "{choose(first_choice, dog)}esq") == 0
    why = "it doesn't fit the exercise: its objects are different"
    expect run_command(grade_both) == CommandResult {
      exit_code: 1,
      stderr: "escena: left out class/Ana.json: {why}\nescena: left out class/Luis.json: {why}\n",
    }

    expect quit(start("make e.json"), "{choose(first_choice, dog)}esq") == 0
    expect run_command(grade_both) == graded
  })
}

test "a handout names the sheets that it keeps but that can't be graded" with scenarios {
  in_class(() => {
    expect run_command("handout e.json class Ana Luis").exit_code == 0
    before = (text_of("class/Ana.json"), text_of("class/Luis.json"))
    app = start("make e.json")
    press(app, "\t{right.repeat(7)}{down.repeat(4)} s", "Saved e.json.")
    expect screen(app).contains("4 picked")
    expect run_command("handout e.json class Ana Luis")
      == CommandResult { stdout: "Kept class/Ana.json\nKept class/Luis.json\n" }

    expect quit(app, "\t{choose(first_choice, dog)}esq") == 0
    why = "it doesn't fit the exercise: its objects are different"
    expect run_command("handout e.json class Ana Eva Luis") == CommandResult {
      exit_code: 1,
      stdout: "Kept class/Ana.json\nWrote class/Eva.json\nKept class/Luis.json\n",
      stderr: "escena: can't grade class/Ana.json: {why}\nescena: can't grade class/Luis.json: {why}\n",
    }

    expect (text_of("class/Ana.json"), text_of("class/Luis.json")) == before

    write_file("class/Luis.json", text_of("class/Eva.json"))
    expect run_command("handout e.json class Luis") == CommandResult {
      exit_code: 1,
      stdout: "Kept class/Luis.json\n",
      stderr: "escena: can't grade class/Luis.json: it has another name: Eva\n",
    }
  })
}
