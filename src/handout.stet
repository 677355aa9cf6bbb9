// The command `handout`, which writes a blank sheet for each student.
import io
import ./exercise { Exercise }
import ./exercise_file
import ./names
import ./sheet { BadSheet, Sheet }
import ./sheet_file

pub data BadName { name: Text, reason: LogLine }

// Returns the exit code.
pub fn run(path: Path, folder: Path, students: [Text]) -> u8 {
  // It only adds files, each in one step, and never replaces one.
  claim never uses files except [files.read, io.make_folders, io.save_new, io.sync]

  exercise = exercise_file.read(path)
  check_names(students)
  io.make_folders(folder)
  var exit_code: u8 = 0
  for name in students {
    file: Path = "{folder}/{name}.json"
    shown = "{folder.display().trim_suffix("/")}/{name}.json"
    sheet_file.create(file, Sheet.blank(name, exercise)) catch io.Error { reason: :exists, .. } {
      Console.print("Kept {shown}")
      if why_ungradable(file, name, exercise) is some(why) { exit_code = io.report(1, why) }
      continue
    }

    Console.print("Wrote {shown}")
  }

  // A sheet that was kept may be from a run that failed before its name had reached the disk.
  io.sync(folder)
  exit_code
}

fn check_names(students: [Text]) {
  var seen = Set<Text>()
  for name in students {
    if not names.is_valid(name) { fail BadName { name, reason: names.rule() } }
    if not seen.add(names.key(name)) { fail BadName { name, reason: "that name is repeated" } }
  }
}

// Returns the line that says why `grade` wouldn't accept this file as the student's, if it
// wouldn't.
fn why_ungradable(kept: Path, student: Str, exercise: Exercise) -> LogLine? {
  // `grade` would follow a link, even out of the folder.
  sheet_file.read(kept.any_links()).check_kept_by_handout(student, exercise) catch e {
    match e {
      io.Error(error) => return "escena: can't grade {error}"
      BadSheet(error) => return "escena: can't grade {kept.display()}: {error.reason}"
    }
  }

  none
}
