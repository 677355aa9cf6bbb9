// Tests of `handout`, with whole copies of the program on one simulated machine.
import server/scenarios {
  CommandResult, check_all_or_nothing, check_concurrent, main_host, read_file, run_command,
  write_file,
}
import ./class_sheets { anas_picture, hand_out, report_on_one, with_lamp_moved }
import ./classroom {
  choose, dog, expect_refusal, first_choice, in_class, text_of, with_three_extras,
}
import ./exercise { Exercise }
import ./item { Item }
import ./keys { down, right }
import ./rooms { a, room }
import ./samples { example }
import ./scene { Thing }
import ./sentence { Sentence }
import ./sheet { Sheet }
import ./terminals { press, quit, screen, start }

test "the same objects and sentences give the very same sheets" with scenarios {
  in_class(() => {
    hand_out()
    other = with_lamp_moved()
    write_file("other.json", other.with_picture(room(other.picture.things.reversed())).to_json())
    expect run_command(`handout other.json other Ana Luis "María José"`).exit_code == 0
    for name in ["Ana", "Luis", "María José"] {
      expect text_of("other/{name}.json") == text_of("class/{name}.json")
    }
  })
}

test "a sheet is the same as if the extras were in her picture" with scenarios {
  with_three_extras(() => {
    plain = Exercise.from_json(example)
    placed = [a(:silla, 7, 0, :verde), a(:gato, 0, 0, :gris), a(:perro, 2)]
    write_file("other.json", plain.with_picture(room(plain.picture.things + placed)).to_json())
    expect run_command("handout e.json class Ana Luis").exit_code == 0
    expect run_command("handout other.json other Ana Luis").exit_code == 0
    for name in ["Ana", "Luis"] {
      expect text_of("other/{name}.json") == text_of("class/{name}.json")
    }
  })
}

test "a bad or repeated name is refused before anything is written" with scenarios {
  in_class(() => {
    expect_refusal("handout e.json other Ana ana", "ana: that name is repeated")
    for name in ["../e", "-Luis", "''"] {
      expect_refusal("handout e.json other Ana {name}", "a name is 1 to 40 letters")
    }

    expect_refusal("play other", "no such file or folder")
  })
}

test "names that only look alike are different students" with scenarios {
  in_class(() => {
    students: List<Text> = ["Işık", "IŞIK", "O'Brien", "O’Brien"]
    expect run_command(`handout e.json other Işık IŞIK "O'Brien" "O’Brien"`)
      == CommandResult { stdout: students.map(name => "Wrote other/{name}.json\n").join("") }

    files = students.map(name => "\"other/{name}.json\"").join(" ")
    lines = students.map(name => "{name}: not started").join("\n")
    expect run_command("grade e.json {files}")
      == CommandResult { stdout: report_on_one(lines, "0/0") }
  })
}

test "a handout keeps any file that's already there" with scenarios {
  in_class(() => {
    hand_out()
    write_file("class/Ana.json", "her work")
    kept = run_command("handout e.json class Ana Zoe")
    expect kept.exit_code == 1 and kept.stdout == "Kept class/Ana.json\nWrote class/Zoe.json\n"
    expect kept.stderr.lines() is [line]
      and line.starts_with("escena: can't grade class/Ana.json: it can't be read as a sheet")
    expect run_command("handout e.json class/ Zoe").stdout == "Kept class/Zoe.json\n"
    expect run_command("handout e.json . e") == CommandResult {
      exit_code: 1,
      stdout: "Kept ./e.json\n",
      stderr: "escena: can't grade ./e.json: it's an exercise, not a sheet\n",
    }

    expect text_of("class/Ana.json") == "her work" and text_of("e.json").bytes == example
  })
}

test "a handout names the sheets that it keeps but that can't be graded" with scenarios {
  in_class(() => {
    expect run_command("handout e.json class Ana Luis").exit_code == 0
    before = (text_of("class/Ana.json"), text_of("class/Luis.json"))
    app = start("make e.json")
    press(app, "\t{right.repeat(7)}{down.repeat(4)} s", "Saved e.json.")
    expect screen(app).contains("4 picked")
    expect run_command("handout e.json class Ana Luis")
      == CommandResult { stdout: "Kept class/Ana.json\nKept class/Luis.json\n" }

    expect quit(app, "\t{choose(first_choice, dog)}esq") == 0
    why = "it doesn't fit the exercise: its objects are different"
    expect run_command("handout e.json class Ana Eva Luis") == CommandResult {
      exit_code: 1,
      stdout: "Kept class/Ana.json\nWrote class/Eva.json\nKept class/Luis.json\n",
      stderr: "escena: can't grade class/Ana.json: {why}\nescena: can't grade class/Luis.json: {why}\n",
    }

    expect (text_of("class/Ana.json"), text_of("class/Luis.json")) == before

    write_file("class/Luis.json", text_of("class/Eva.json"))
    expect run_command("handout e.json class Luis") == CommandResult {
      exit_code: 1,
      stdout: "Kept class/Luis.json\n",
      stderr: "escena: can't grade class/Luis.json: it has another name: Eva\n",
    }
  })
}

test "a handout needs sentences, a folder and room on the disk" with scenarios {
  in_class(() => {
    write_file("empty.json", Exercise.empty().to_json())
    expect_refusal("handout empty.json class Ana", "no sentences")
    expect_refusal("handout e.json e.json Ana", "e.json")
    main_host().edit_disk(disk => disk.free_bytes = 100)
    expect_refusal("handout e.json class Ana", "class/Ana.json")
    expect read_file("class/Ana.json") is none and text_of("e.json").bytes == example
  })
}

test "a handout that's cut short leaves a whole sheet or none" with scenarios {
  in_class(() => check_all_or_nothing("handout e.json class Ana"))
}

test "of two handouts at once, one writes the sheet and the other keeps it" with scenarios {
  in_class(() => {
    var other = Exercise.from_json(example)
    other.toggle(other.sentences[0])
    write_file("other.json", other.to_json())
    check_concurrent("handout e.json class Ana", "handout other.json class Ana")
  })
}

type Alteration =
  | name(u8)
  | drop_object(u8)
  | add_object(Item)
  | drop_sentence(u8)
  | add_sentence(Sentence)
  | place(Thing)
  | answer
  | reverse

const some_names: List<Text> = ["ANA", "Ana ", "Aná", "Luis", "Ana!"]

fn Sheet.alter(edit self, alteration: Alteration) {
  match alteration {
    :name(choice) => @name = some_names[choice % some_names.size]
    :drop_object(choice) => _ = @objects.remove(choice % @objects.size)
    :add_object(item) => @objects.push(item)
    :drop_sentence(choice) => _ = @sentences.remove(choice % @sentences.size)
    :add_sentence(said) => @sentences.push(said)
    :place(thing) => @picture.push(thing)
    :answer => @picture = anas_picture
    :reverse => (@objects, @sentences) = (@objects.reversed(), @sentences.reversed())
  }
}

test "a handout is quiet about a kept file just if it would be graded as that student's" (
  alterations: List<Alteration>,
  cut_at: u8?,
) with scenarios {
  var hers = Sheet.blank("Ana", Exercise.from_json(example))
  for alteration in alterations.first_items(2) { hers.alter(alteration) }
  whole = hers.to_json()
  text = if cut_at is some(size) { whole.first_bytes(size) } else { whole }
  in_class(() => {
    write_file("class/Ana.json", text)
    graded = run_command("grade e.json class/Ana.json")
    is_hers = graded.stdout.cut(':').0.trim().lower_ascii() == "ana"
    handed = run_command("handout e.json class Ana Zoe")
    expect handed.stdout == "Kept class/Ana.json\nWrote class/Zoe.json\n"
    expect handed.exit_code == Int(not is_hers) and text_of("class/Ana.json") == text
    if is_hers or graded.exit_code == 1 {
      expect handed.stderr == graded.stderr.replace("left out", "can't grade")
    } else {
      expect handed.stderr.contains("class/Ana.json: it has another name")
    }
  })
}
