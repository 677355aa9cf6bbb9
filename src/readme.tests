// Follows the example in README.md, key by key.
import server/scenarios { CommandResult, main_host, run_command }
import ./classroom { in_class }
import ./keys { up }
import ./terminals { press, quit, start }

test "a cat is stamped on a table, handed out, placed and graded" with scenarios {
  in_class(() => {
    // `stet build` makes this folder.
    main_host().edit_disk(disk => disk.folders["tmp"] = true)
    teacher = start("make tmp/cat.json")
    press(teacher, " {"n".repeat(7)}", "To place: un gato marrón")
    press(teacher, "{up} \t ", "[x] El gato está encima de la mesa.")
    expect quit(teacher, "sq") == 0

    expect run_command("handout tmp/cat.json tmp/class Ana Luis").exit_code == 0
    expect quit(start("quiz tmp/class/Ana.json"), " {up} sq") == 0
    expect run_command("grade tmp/cat.json tmp/class/Ana.json tmp/class/Luis.json")
      == CommandResult {
        stdout: "Ana: 1/1\nLuis: not started\n\n1. 1/1 El gato está encima de la mesa.\n",
      }
  })
}
