// Tests of `grade`, with whole copies of the program on one simulated machine.
import server/scenarios { CommandResult, run_command, write_file }
import ./class_sheets {
  after_the_quiz, class_report, damage_two_sheets, grade_all, hand_out, report_on_one, with_lamp_at,
  with_lamp_moved, write_picture,
}
import ./classroom {
  choose, dog, duck_and_lamp, expect_refusal, first_choice, in_class, table_and_cats, text_of,
  with_three_extras,
}
import ./exercise { Exercise }
import ./rooms { is_at, the }
import ./samples { example }
import ./scene { Thing }
import ./sheet { Sheet }
import ./terminals { press, quit, start }

test "the class is graded in the order given" with scenarios {
  after_the_quiz(() => {
    expect run_command(grade_all) == CommandResult { stdout: class_report }
  })
}

test "a student who joins late hasn't started, and Ana keeps her grade" with scenarios {
  after_the_quiz(() => {
    expect run_command("handout e.json class Ana Zoe").exit_code == 0
    expect run_command(grade_all) == CommandResult { stdout: class_report }
    expect run_command("grade e.json class/Zoe.json")
      == CommandResult { stdout: report_on_one("Zoe: not started", "0/0") }
  })
}

test "a sentence can be dropped afterwards, but not added" with scenarios {
  after_the_quiz(() => {
    var changed = with_lamp_moved()
    changed.toggle(changed.sentences[1])
    write_file("e.json", changed.to_json())
    graded = run_command(grade_all)
    expect graded.exit_code == 0
      and graded.stdout.starts_with("Luis: 1/4, wrong 2, unplaced 3 4\nAna: 4/4\n")

    changed.toggle(is_at(the(:sillon), :under, the(:pato)))
    write_file("e.json", changed.to_json())
    for name in ["Ana", "Luis", "María José"] { expect_refusal(grade_all, "class/{name}.json") }
    expect_refusal("play e.json class/Ana.json", "it doesn't have sentence 5")

    write_file("e.json", Exercise.empty().with_picture(changed.picture).to_json())
    expect_refusal(grade_all, "no sentences")
  })
}

test "a chair isn't an armchair, and sheets fit only while she has their extras" with scenarios {
  with_three_extras(() => {
    expect run_command("handout e.json class Ana Luis").exit_code == 0
    for name in ["Ana", "Luis"] {
      app = start("quiz class/{name}.json")
      press(app, "e", "0 of 9 placed")
      seat = if name == "Ana" { "p " } else { "pp n" }
      press(app, "{table_and_cats}{seat}{duck_and_lamp}", "6 of 9 placed")
      expect quit(app, "sq") == 0
    }

    grade_both = "grade e.json class/Ana.json class/Luis.json"
    graded = run_command(grade_both)
    expect graded.exit_code == 0
    expect graded.stdout.starts_with("Ana: 5/5\nLuis: 3/5, unplaced 1 5\n\n")

    expect quit(start("make e.json"), "{choose(first_choice, dog)}esq") == 0
    why = "it doesn't fit the exercise: its objects are different"
    expect run_command(grade_both) == CommandResult {
      exit_code: 1,
      stderr: "escena: left out class/Ana.json: {why}\nescena: left out class/Luis.json: {why}\n",
    }

    expect quit(start("make e.json"), "{choose(first_choice, dog)}esq") == 0
    expect run_command(grade_both) == graded
  })
}

test "edited, copied and missing sheets are left out, and the rest are graded" with scenarios {
  after_the_quiz(() => {
    damage_two_sheets()
    write_file("class/Beto.json", text_of("class/Ana.json"))
    graded = run_command(
      `grade e.json class/Ana.json class/Beto.json class/Luis.json "class/María José.json"`
    )
    expect graded.exit_code == 1 and graded.stdout == report_on_one("Ana: 5/5", "1/1")
    [copied, edited, cut_off] = graded.stderr.lines() else panic("it said {graded.stderr}")
    expect copied
      == "escena: left out class/Beto.json: the sheet that counts for Ana is class/Ana.json"
    expect edited
      == "escena: left out class/Luis.json: its picture couldn't be built from its objects"
    expect cut_off.starts_with(`escena: left out "class/María José.json": it can't be read`)
    expect_refusal("play e.json class/Luis.json", "its picture couldn't be built")

    expect run_command("grade e.json class/Zoe.json class/Ana.json") == CommandResult {
      exit_code: 1,
      stdout: graded.stdout,
      stderr: "escena: left out \"class/Zoe.json\": no such file or folder\n",
    }
  })
}

test "Ana's first started sheet counts, and each of her others is named with it" with scenarios {
  in_class(() => {
    hand_out()
    for file in ["blank.json", "done.json", "late.json"] {
      write_file(file, text_of("class/Ana.json"))
    }

    write_picture("done.json", with_lamp_at(6))
    write_picture("late.json", with_lamp_at(1))
    why = "the sheet that counts for Ana is done.json"
    expect run_command("grade e.json class/Ana.json class/Luis.json done.json late.json")
      == CommandResult {
        exit_code: 1,
        stdout: report_on_one("Luis: not started\nAna: 5/5", "1/1"),
        stderr: "escena: left out class/Ana.json: {why}\nescena: left out late.json: {why}\n",
      }

    expect run_command("grade e.json class/Ana.json blank.json done.json") == CommandResult {
      exit_code: 1,
      stdout: report_on_one("Ana: 5/5", "1/1"),
      stderr: "escena: left out class/Ana.json: {why}\nescena: left out blank.json: {why}\n",
    }
  })
}

type Work = blank | wrong | right | impossible | cut_off
data Paper { name: Int where 0 <= it < 3, work: Work }

test "the report is as if only the sheets that count were given" (papers: List<Paper>)
    with scenarios {
  given = [Paper { name: 0, work: :blank }] + papers.first_items(6)
  in_class(() => {
    spellings: List<Text> = ["Ana", "ANA", "Luis"]
    for at, paper in given {
      picture: List<Thing> = match paper.work {
        :blank => []
        :wrong => with_lamp_at(1)
        :right | :cut_off => with_lamp_at(6)
        :impossible => with_lamp_at(0)
      }

      blank = Sheet.blank(spellings[paper.name], Exercise.from_json(example))
      text = Sheet { ..blank, picture }.to_json()
      write_file("{at}.json", if paper.work is :cut_off { text[..200] } else { text })
    }

    everything = List.filled_by(given.size, at => at)
    good = everything.filter(at => given[at].work is :blank | :wrong | :right)
    graded = run_command("grade e.json {everything.map(at => "{at}.json").join(" ")}")
    var command = "grade e.json", left_out = given.size
    for at in good {
      theirs = good.filter(other => (given[other].name == 2) == (given[at].name == 2))
      counts = theirs.first_where(other => given[other].work is not :blank) else theirs[0]
      if counts == at {
        command.add(" {at}.json")
        left_out -= 1
      } else {
        expect graded.stderr.lines()
          .any(line => line.contains("left out {at}.json") and line.ends_with(" {counts}.json"))
      }
    }

    expect run_command(command) == CommandResult { stdout: graded.stdout }
    expect graded.stderr.lines().size == left_out and graded.exit_code == min(left_out, 1)
  })
}

test "a sheet may have 10,000,000 bytes, and one more costs only Luis his grade" with scenarios {
  in_class(() => {
    hand_out()
    write_picture("class/Ana.json", with_lamp_at(6))
    largest = text_of("class/Luis.json").pad_end(10_000_000)
    grade_both = "grade e.json class/Ana.json class/Luis.json"
    write_file("class/Luis.json", largest)
    expect run_command(grade_both)
      == CommandResult { stdout: report_on_one("Ana: 5/5\nLuis: not started", "1/1") }

    write_file("class/Luis.json", "{largest} ")
    graded = run_command(grade_both)
    expect graded.exit_code == 1 and graded.stdout == report_on_one("Ana: 5/5", "1/1")
    expect graded.stderr.contains("class/Luis.json") and graded.stderr.contains("too large")
  })
}
