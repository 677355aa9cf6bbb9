// These tests hand out, take and grade quizzes, with whole copies of the program on one simulated
// machine.
import server/scenarios {
  CommandResult, HostProcess, becomes_true, check_all_or_nothing, check_concurrent, main_host,
  read_file, run_command, write_file,
}
import ./attempt { Item }
import ./classroom { in_class, text_of }
import ./exercise { Exercise }
import ./keys { down, escape, left, right, up }
import ./reader { rows_on }
import ./rooms { a, is_at, room, the }
import ./samples { example }
import ./scene { Column, Spot, Thing }
import ./sentence { Sentence }
import ./sheet { Sheet }
import ./terminals { press, quit, screen, start }

fn hand_out() {
  expect run_command(`handout e.json class Ana Luis "María José"`) == CommandResult {
    stdout: "Wrote class/Ana.json\nWrote class/Luis.json\nWrote class/María José.json\n",
  }
}

fn expect_refusal(command: Str, reason: Str) {
  refused = run_command(command)
  expect refused.exit_code == 1 and refused.stdout.is_empty()
  expect refused.stderr.starts_with("escena: ") and refused.stderr.contains(reason)
}

fn with_lamp_moved() -> Exercise {
  made = Exercise.from_json(example)
  made.with_picture(made.picture.moving(a(:lampara, 6, 0, :rojo), Spot { column: 7, level: 0 }))
}

test "the same objects and sentences give the very same sheets" with scenarios {
  in_class(() => {
    hand_out()
    other = with_lamp_moved()
    write_file("other.json", other.with_picture(room(other.picture.things.reversed())).to_json())
    expect run_command(`handout other.json other Ana Luis "María José"`).exit_code == 0
    for name in ["Ana", "Luis", "María José"] {
      expect text_of("other/{name}.json") == text_of("class/{name}.json")
    }
  })
}

test "a bad or repeated name is refused before anything is written" with scenarios {
  in_class(() => {
    expect_refusal("handout e.json other Ana ana", "ana: that name is repeated")
    for name in ["../e", "-Luis", "''"] {
      expect_refusal("handout e.json other Ana {name}", "a name is 1 to 40 letters")
    }

    expect_refusal("play other", "no such file or folder")
  })
}

test "a handout keeps any file that's already there" with scenarios {
  in_class(() => {
    hand_out()
    write_file("class/Ana.json", "her work")
    kept = run_command("handout e.json class Ana Zoe")
    expect kept.exit_code == 1 and kept.stdout == "Kept class/Ana.json\nWrote class/Zoe.json\n"
    expect kept.stderr.lines() is [line]
      and line.starts_with("escena: can't grade class/Ana.json: it can't be read as a sheet")
    expect run_command("handout e.json class/ Zoe").stdout == "Kept class/Zoe.json\n"
    expect run_command("handout e.json . e") == CommandResult {
      exit_code: 1,
      stdout: "Kept ./e.json\n",
      stderr: "escena: can't grade ./e.json: it's an exercise, not a sheet\n",
    }

    expect text_of("class/Ana.json") == "her work" and text_of("e.json").bytes == example
  })
}

test "a handout needs sentences, a folder and room on the disk" with scenarios {
  in_class(() => {
    write_file("empty.json", Exercise.empty().to_json())
    expect_refusal("handout empty.json class Ana", "no sentences")
    expect_refusal("handout e.json e.json Ana", "e.json")
    main_host().edit_disk(disk => disk.free_bytes = 100)
    expect_refusal("handout e.json class Ana", "class/Ana.json")
    expect read_file("class/Ana.json") is none and text_of("e.json").bytes == example
  })
}

test "a handout that's cut short leaves a whole sheet or none" with scenarios {
  in_class(() => check_all_or_nothing("handout e.json class Ana"))
}

test "of two handouts at once, one writes the sheet and the other keeps it" with scenarios {
  in_class(() => {
    var other = Exercise.from_json(example)
    other.toggle(other.sentences[0])
    write_file("other.json", other.to_json())
    check_concurrent("handout e.json class Ana", "handout other.json class Ana")
  })
}

const furniture_and_duck: List<Thing> = [
  a(:sillon, 0, 0, :verde),
  a(:pato, 0, 1, :amarillo),
  a(:mesa, 2),
]

// This is right if the lamp is anywhere to the right of the table.
fn with_lamp_at(column: Column) -> List<Thing> {
  furniture_and_duck
    + [a(:gato, 3, 1, :negro), a(:gato, 2, -1, :blanco), a(:lampara, column, 0, :rojo)]
}

const anas_picture = with_lamp_at(7)

const luis_picture = furniture_and_duck + [a(:gato, 3, 1, :blanco), a(:gato, 2, -1, :negro)]

fn write_picture(path: Str, picture: [Thing]) {
  write_file(path, Sheet { ..Sheet.from_json(text_of(path)), picture }.to_json())
}

// Ana has it all right. Luis has swapped the cats, and left the lamp in the tray.
fn after_the_quiz(scene: fn()) {
  in_class(() => {
    hand_out()
    write_picture("class/Ana.json", anas_picture)
    write_picture("class/Luis.json", luis_picture)
    scene()
  })
}

test "Luis goes over his mistakes, and his sheet stays as it was" with scenarios {
  after_the_quiz(() => {
    saved = text_of("class/Luis.json")
    luis = start("play e.json class/Luis.json")
    press(luis, "", "1 of 5 true")
    expect screen(luis).contains("To place: una lámpara roja (1 of 1)")
    expect rows_on(screen(luis), ["✓", "✗", "·"]).map(((mark, _)) => mark).join(" ") == "✓ ✗ ✗ · ·"

    swap_cats = "{up}\r{down}{down}\r{left}\r{up}{up}\r"
    press(luis, "{swap_cats}{right.repeat(5)} s", "¡Muy bien!")
    expect quit(luis, "q") == 0 and text_of("class/Luis.json") == saved
  })
}

test "a sheet isn't taken for an exercise, or an exercise for a sheet" with scenarios {
  after_the_quiz(() => {
    saved = text_of("class/Luis.json")
    for command in [
      "play class/Luis.json",
      "make class/Luis.json",
      "handout class/Luis.json other Ana",
      "grade class/Luis.json class/Ana.json",
    ] {
      expect_refusal(command, "that file isn't an exercise: it's a student's sheet")
    }

    for command in ["quiz e.json", "play e.json e.json", "grade e.json e.json"] {
      expect_refusal(command, "it's an exercise, not a sheet")
    }

    expect text_of("class/Luis.json") == saved and text_of("e.json").bytes == example
  })
}

const grade_all = `grade e.json class/Luis.json class/Ana.json "class/María José.json"`

const class_report = """
  Luis: 1/5, wrong 2 3, unplaced 4 5
  Ana: 5/5
  María José: not started

  1. 2/2 El pato está encima del sillón.
  2. 1/2 El gato negro está encima de la mesa.
  3. 1/2 El gato blanco está debajo de la mesa.
  4. 1/2 La lámpara está a la derecha de los gatos.
  5. 1/2 La mesa está entre el sillón y la lámpara.

  """

test "the class is graded in the order given" with scenarios {
  after_the_quiz(() => {
    expect run_command(grade_all) == CommandResult { stdout: class_report }
  })
}

// Returns the report on one student, which has the same count for each sentence.
fn report_on_one(line: Str, count: Str) -> Text {
  sentences = class_report.cut_text("\n\n").1 else panic("it has no blank line")
  "{line}\n\n{sentences.replace("2/2", count).replace("1/2", count)}"
}

test "a student who joins late hasn't started, and Ana keeps her grade" with scenarios {
  after_the_quiz(() => {
    expect run_command("handout e.json class Ana Zoe").exit_code == 0
    expect run_command(grade_all) == CommandResult { stdout: class_report }
    expect run_command("grade e.json class/Zoe.json")
      == CommandResult { stdout: report_on_one("Zoe: not started", "0/0") }
  })
}

test "a sentence can be dropped afterwards, but not added" with scenarios {
  after_the_quiz(() => {
    var changed = with_lamp_moved()
    changed.toggle(changed.sentences[1])
    write_file("e.json", changed.to_json())
    graded = run_command(grade_all)
    expect graded.exit_code == 0
      and graded.stdout.starts_with("Luis: 1/4, wrong 2, unplaced 3 4\nAna: 4/4\n")

    changed.toggle(is_at(the(:sillon), :under, the(:pato)))
    write_file("e.json", changed.to_json())
    for name in ["Ana", "Luis", "María José"] { expect_refusal(grade_all, "class/{name}.json") }
    expect_refusal("play e.json class/Ana.json", "it doesn't have sentence 5")

    write_file("e.json", Exercise.empty().with_picture(changed.picture).to_json())
    expect_refusal(grade_all, "no sentences")
  })
}

fn damage_two_sheets() {
  write_picture("class/Luis.json", luis_picture + [a(:gato, 6, 0, :negro)])
  whole = text_of("class/María José.json")
  write_file("class/María José.json", whole.first_bytes(whole.size / 2))
}

test "edited, copied and missing sheets are left out, and the rest are graded" with scenarios {
  after_the_quiz(() => {
    damage_two_sheets()
    write_file("class/Beto.json", text_of("class/Ana.json"))
    graded = run_command(
      `grade e.json class/Ana.json class/Beto.json class/Luis.json "class/María José.json"`
    )
    expect graded.exit_code == 1 and graded.stdout == report_on_one("Ana: 5/5", "1/1")
    [copied, edited, cut_off] = graded.stderr.lines() else panic("it said {graded.stderr}")
    expect copied
      == "escena: left out class/Beto.json: the sheet that counts for Ana is class/Ana.json"
    expect edited
      == "escena: left out class/Luis.json: its picture couldn't be built from its objects"
    expect cut_off.starts_with(`escena: left out "class/María José.json": it can't be read`)
    expect_refusal("play e.json class/Luis.json", "its picture couldn't be built")

    expect run_command("grade e.json class/Zoe.json class/Ana.json") == CommandResult {
      exit_code: 1,
      stdout: graded.stdout,
      stderr: "escena: left out \"class/Zoe.json\": no such file or folder\n",
    }
  })
}

test "a folder that's given as a sheet is called a folder" with scenarios {
  after_the_quiz(() => {
    expect run_command("grade e.json class class/Ana.json") == CommandResult {
      exit_code: 1,
      stdout: report_on_one("Ana: 5/5", "1/1"),
      stderr: "escena: left out \"class\": it's a folder\n",
    }

    for command in ["play e.json class", "quiz class"] {
      expect_refusal(command, `"class": it's a folder`)
    }
  })
}

const armchair_and_duck = "{left.repeat(3)}n {up}nn "

test "Ana takes the quiz in two sittings while Luis takes his, and both are graded" with scenarios {
  in_class(() => {
    hand_out()
    (ana, luis) = (start("quiz class/Ana.json"), start("quiz class/Luis.json"))
    press(ana, armchair_and_duck, "2 of 6 placed")
    expect screen(ana).starts_with("Escena  Ana ")
    press(luis, "{armchair_and_duck}{right}{right}n {down} {right}{up}{up} ", "5 of 6 placed")
    press(ana, "q", "Save your changes?")
    expect quit(ana, "s") == 0

    again = start("quiz class/Ana.json")
    press(again, "", "2 of 6 placed")
    expect screen(again).contains("To place: una mesa marrón (1 of 4)")
    press(again, "{left} {right}{up} {left}{down}{down} {right.repeat(5)} ", "6 of 6 placed")
    expect not screen(again).contains("Muy bien")
    press(again, "s", "Saved class/Ana.json.")
    expect quit(again, "q") == 0 and quit(luis, "sq") == 0

    expect Sheet.from_json(text_of("class/Ana.json")).picture == anas_picture
    expect run_command(grade_all) == CommandResult { stdout: class_report }
  })
}

test "a quiz refuses a damaged or missing sheet, and leaves it as it is" with scenarios {
  after_the_quiz(() => {
    damage_two_sheets()
    for (name, reason) in [
      ("Luis", "couldn't be built"),
      ("María José", "can't be read"),
      ("Zoe", "no such file"),
    ] {
      before = read_file("class/{name}.json")
      expect_refusal("quiz 'class/{name}.json'", reason)
      expect read_file("class/{name}.json") == before
    }
  })
}

test "Luis can replace his own sheet from a second terminal, but not an exercise" with scenarios {
  after_the_quiz(() => {
    (first, second) = (start("quiz class/Luis.json"), start("quiz class/Luis.json"))
    press(first, "{right.repeat(4)} s", "Saved class/Luis.json.")
    press(second, "{right.repeat(2)} sr", "someone else has changed the file.")
    expect Sheet.from_json(text_of("class/Luis.json")).picture.has(a(:lampara, 7, 0, :rojo))
    press(second, "r", "Saved class/Luis.json.")
    expect Sheet.from_json(text_of("class/Luis.json")).picture.has(a(:lampara, 5, 0, :rojo))

    write_file("class/Luis.json", example)
    for keys in ["\r{right}\rs", "r{escape}s", "rqs"] {
      press(second, keys, "Not saved: the file has changed, and now it's an exercise, not a sheet.")
      press(second, "r", "tab sentences")
    }

    expect quit(second, "qd") == 0 and text_of("class/Luis.json").bytes == example
  })
}

test "of two saves of one sheet at once, one is asked about" with scenarios {
  after_the_quiz(() => {
    apps = [start("quiz class/Luis.json"), start("quiz class/Luis.json")]
    for at, app in apps { app.type_text("{right.repeat(at + 1)} s") }
    expect becomes_true(3s, () => apps.any(app => screen(app).contains("Saved class")))
    early = if screen(apps[0]).contains("Saved class") { 0 } else { 1 }
    press(apps[1 - early], "", "someone else has changed the file.")
    expect Sheet.from_json(text_of("class/Luis.json")).picture
      == luis_picture + [a(:lampara, 4 + early, 0, :rojo)]
  })
}

fn anas_grade() -> Text { run_command("grade e.json class/Ana.json").stdout.lines()[0] }

// Ana has saved the lamp on the wrong side of the table, and now picks it up.
fn holding_the_lamp(scene: fn(HostProcess)) {
  after_the_quiz(() => {
    write_picture("class/Ana.json", with_lamp_at(1))
    expect anas_grade() == "Ana: 3/5, wrong 4 5"
    ana = start("quiz class/Ana.json")
    press(ana, "{left}{left}\r", "Moving: una lámpara roja")
    expect not screen(ana).contains("not saved")
    scene(ana)
  })
}

test "Ana hands in the lamp where it's drawn, whether or not she put it down" with scenarios {
  last_key = each("", "\r")
  holding_the_lamp(ana => {
    press(ana, "{right.repeat(5)}{last_key}", "6 of 6 placed, not saved")
    press(ana, "q", "Save your changes?")
    expect quit(ana, "s") == 0 and anas_grade() == "Ana: 5/5"
  })
}

test "once Ana cancels the move, her work is saved again" with scenarios {
  holding_the_lamp(ana => {
    press(ana, right.repeat(5), "6 of 6 placed, not saved")
    ana.type_text(escape)
    expect becomes_true(3s, () => not screen(ana).contains("not saved"))
    expect quit(ana, "q") == 0 and anas_grade() == "Ana: 3/5, wrong 4 5"
  })
}

test "nothing is saved while the lamp is held where it can't go" with scenarios {
  holding_the_lamp(ana => {
    saved = text_of("class/Ana.json")
    press(ana, left, "It can't go there.")
    press(ana, "s", "or press Esc")
    press(ana, "q", "Save your changes?")
    press(ana, "s", "or press Esc")
    expect screen(ana).contains("Moving: una lámpara roja") and text_of("class/Ana.json") == saved

    press(ana, "{right.repeat(6)}s", "Saved class/Ana.json.")
    expect screen(ana).contains("Here: una lámpara roja") and anas_grade() == "Ana: 5/5"
    expect Sheet.from_json(text_of("class/Ana.json")).picture == with_lamp_at(6)
  })
}

test "Ana's first started sheet counts, and each of her others is named with it" with scenarios {
  in_class(() => {
    hand_out()
    for file in ["blank.json", "done.json", "late.json"] {
      write_file(file, text_of("class/Ana.json"))
    }

    write_picture("done.json", with_lamp_at(6))
    write_picture("late.json", with_lamp_at(1))
    why = "the sheet that counts for Ana is done.json"
    expect run_command("grade e.json class/Ana.json class/Luis.json done.json late.json")
      == CommandResult {
        exit_code: 1,
        stdout: report_on_one("Luis: not started\nAna: 5/5", "1/1"),
        stderr: "escena: left out class/Ana.json: {why}\nescena: left out late.json: {why}\n",
      }

    expect run_command("grade e.json class/Ana.json blank.json done.json") == CommandResult {
      exit_code: 1,
      stdout: report_on_one("Ana: 5/5", "1/1"),
      stderr: "escena: left out class/Ana.json: {why}\nescena: left out blank.json: {why}\n",
    }
  })
}

type Work = blank | wrong | right | impossible | cut_off
data Paper { name: Int where 0 <= it < 3, work: Work }

test "the report is as if only the sheets that count were given" (papers: List<Paper>)
    with scenarios {
  given = [Paper { name: 0, work: :blank }] + papers.first_items(6)
  in_class(() => {
    spellings: List<Text> = ["Ana", "ANA", "Luis"]
    for at, paper in given {
      picture: List<Thing> = match paper.work {
        :blank => []
        :wrong => with_lamp_at(1)
        :right | :cut_off => with_lamp_at(6)
        :impossible => with_lamp_at(0)
      }

      blank = Sheet.blank(spellings[paper.name], Exercise.from_json(example))
      text = Sheet { ..blank, picture }.to_json()
      write_file("{at}.json", if paper.work is :cut_off { text[..200] } else { text })
    }

    everything = List.filled_by(given.size, at => at)
    good = everything.filter(at => given[at].work is :blank | :wrong | :right)
    graded = run_command("grade e.json {everything.map(at => "{at}.json").join(" ")}")
    var command = "grade e.json", left_out = given.size
    for at in good {
      theirs = good.filter(other => (given[other].name == 2) == (given[at].name == 2))
      counts = theirs.first_where(other => given[other].work is not :blank) else theirs[0]
      if counts == at {
        command.add(" {at}.json")
        left_out -= 1
      } else {
        expect graded.stderr.lines()
          .any(line => line.contains("left out {at}.json") and line.ends_with(" {counts}.json"))
      }
    }

    expect run_command(command) == CommandResult { stdout: graded.stdout }
    expect graded.stderr.lines().size == left_out and graded.exit_code == min(left_out, 1)
  })
}

type Alteration =
  | name(u8)
  | drop_object(u8)
  | add_object(Item)
  | drop_sentence(u8)
  | add_sentence(Sentence)
  | place(Thing)
  | answer
  | reverse

const some_names: List<Text> = ["ANA", "Ana ", "Aná", "Luis", "Ana!"]

fn Sheet.alter(edit self, alteration: Alteration) {
  match alteration {
    :name(choice) => @name = some_names[choice % some_names.size]
    :drop_object(choice) => _ = @objects.remove(choice % @objects.size)
    :add_object(item) => @objects.push(item)
    :drop_sentence(choice) => _ = @sentences.remove(choice % @sentences.size)
    :add_sentence(said) => @sentences.push(said)
    :place(thing) => @picture.push(thing)
    :answer => @picture = anas_picture
    :reverse => (@objects, @sentences) = (@objects.reversed(), @sentences.reversed())
  }
}

test "a handout is quiet about a kept file just if it would be graded as that student's" (
  alterations: List<Alteration>,
  cut_at: u8?,
) with scenarios {
  var hers = Sheet.blank("Ana", Exercise.from_json(example))
  for alteration in alterations.first_items(2) { hers.alter(alteration) }
  whole = hers.to_json()
  text = if cut_at is some(size) { whole.first_bytes(size) } else { whole }
  in_class(() => {
    write_file("class/Ana.json", text)
    graded = run_command("grade e.json class/Ana.json")
    is_hers = graded.stdout.cut(':').0.trim().lower_ascii() == "ana"
    handed = run_command("handout e.json class Ana Zoe")
    expect handed.stdout == "Kept class/Ana.json\nWrote class/Zoe.json\n"
    expect handed.exit_code == Int(not is_hers) and text_of("class/Ana.json") == text
    if is_hers or graded.exit_code == 1 {
      expect handed.stderr == graded.stderr.replace("left out", "can't grade")
    } else {
      expect handed.stderr.contains("class/Ana.json: it has another name")
    }
  })
}

test "a sheet may have 10,000,000 bytes, and one more costs only Luis his grade" with scenarios {
  in_class(() => {
    hand_out()
    write_picture("class/Ana.json", with_lamp_at(6))
    largest = text_of("class/Luis.json").pad_end(10_000_000)
    grade_both = "grade e.json class/Ana.json class/Luis.json"
    write_file("class/Luis.json", largest)
    expect run_command(grade_both)
      == CommandResult { stdout: report_on_one("Ana: 5/5\nLuis: not started", "1/1") }

    write_file("class/Luis.json", "{largest} ")
    graded = run_command(grade_both)
    expect graded.exit_code == 1 and graded.stdout == report_on_one("Ana: 5/5", "1/1")
    expect graded.stderr.contains("class/Luis.json") and graded.stderr.contains("too large")
  })
}
