// Tests that every command says so when it's given the wrong kind of file.
import server/scenarios { CommandResult, run_command }
import ./class_sheets { after_the_quiz, report_on_one }
import ./classroom { expect_refusal, text_of }
import ./samples { example }

test "a sheet isn't taken for an exercise, or an exercise for a sheet" with scenarios {
  after_the_quiz(() => {
    saved = text_of("class/Luis.json")
    for command in [
      "play class/Luis.json",
      "make class/Luis.json",
      "handout class/Luis.json other Ana",
      "grade class/Luis.json class/Ana.json",
    ] {
      expect_refusal(command, "that file isn't an exercise: it's a student's sheet")
    }

    for command in ["quiz e.json", "play e.json e.json", "grade e.json e.json"] {
      expect_refusal(command, "it's an exercise, not a sheet")
    }

    expect text_of("class/Luis.json") == saved and text_of("e.json").bytes == example
  })
}

test "a folder that's given as a sheet is called a folder" with scenarios {
  after_the_quiz(() => {
    expect run_command("grade e.json class class/Ana.json") == CommandResult {
      exit_code: 1,
      stdout: report_on_one("Ana: 5/5", "1/1"),
      stderr: "escena: left out \"class\": it's a folder\n",
    }

    for command in ["play e.json class", "quiz class"] {
      expect_refusal(command, `"class": it's a folder`)
    }
  })
}
