// escena make FILE
// escena play EXERCISE [SHEET]
// escena handout EXERCISE FOLDER NAME...
// escena quiz SHEET
// escena grade EXERCISE SHEET...
//
// Spanish sentences about where things are in a picture.
import cli
import io
import screen_io { ScreenIo }
import terminal
import extra/term_ui as ui
import ./exercise { Unreadable }
import ./exercise_file { ExerciseFile, NoSentences }
import ./grade
import ./handout { BadName }
import ./quiz_view { Quiz }
import ./sentence { Sentence }
import ./sheet { BadSheet }
import ./sheet_file { SheetFile }
import ./student { Student }
import ./student_view
import ./teacher { Teacher }
import ./teacher_view

// Arranges things in a picture, while Spanish sentences say where they are.
type Command =
  // make or change an exercise, as a teacher
  | make(file: cli.File)
  // build the picture from an exercise's sentences, as a student
  | play(exercise: cli.File, sheet: cli.File?)
  // write a quiz sheet for each student
  | handout(exercise: cli.File, folder: cli.File, name: Names)
  // fill in a sheet, as a student
  | quiz(sheet: cli.File)
  // print each student's score, and how the class did on each sentence
  | grade(exercise: cli.File, sheet: Files)

// A name that begins with a dash is a bad name, and not an unknown option.
type Names = List<cli.AnyText> where it.size > 0
type Files = List<cli.File> where it.size > 0

Command is cli.Cli

// Nothing but a save or a handout ever writes a file.
claim never uses files except [files.read, ExerciseFile.save, SheetFile.save, handout.run]

// A sheet is read only by `read_bytes` or a quiz's save, which refuse a huge or endless one.
claim never uses files except [
  sheet_file.read_bytes,
  SheetFile.save,
  exercise_file.read,
  ExerciseFile.open,
  ExerciseFile.save,
  io.make_folders,
  io.save_new,
  io.sync,
]

// How long the program has to finish after a signal such as SIGTERM.
const time_to_stop = 5s

data NoTerminal { reason: LogLine }

// Takes over the terminal, runs the view until it ends, and then puts the terminal back. Returns
// the exit code.
fn on_screen<S: Copy + Owned>(
  take initial: S,
  view: concurrent fn(edit S, edit ui.ViewProvider),
) -> u8 {
  var state = initial

  // No key uses Alt, so a key that's typed right after Esc is a key of its own.
  options = ui.Options { uses_mouse: false, uses_alt: false }
  (ending, received) = terminal.full_screen(time_to_stop, screen => with ScreenIo = screen.io() {
    // A view hands over just to drop the keys that were typed ahead, so there's nothing to run.
    ui.run_with_hand_over(edit state, options, view, on_hand_over: _ => {})
  }) catch e {
    fail NoTerminal { reason: "{e}" }
  }

  // If a signal stopped the program, it exits by that signal once main has returned.
  if received is some(signal) { Signals.exit_with_signal(signal) }
  match ending {
    :quit => 0
    :interrupted => 130  // as a shell reports Ctrl-C
  }
}

data Making { teacher: Teacher, file: ExerciseFile }

fn make(path: Path) -> u8 {
  file = ExerciseFile.open(path)
  making = Making { teacher: Teacher.new(file.saved), file }
  palette = terminal.palette(:output)
  on_screen(making, (edit draft, edit provider) => with ui.View = edit provider {
    teacher_view.show(edit draft.teacher, edit draft.file, palette)
  })
}

fn play(path: Path, sheet: Path?) -> u8 {
  // A student can't change the exercise, or their sheet.
  claim never uses files except [files.read]

  exercise = exercise_file.read(path)
  student = if sheet is some(theirs) {
    Student.resume(sheet_file.read(theirs).open_for_marking(exercise))
  } else {
    Student.new(exercise)
  }

  palette = terminal.palette(:output)
  on_screen(student, (edit draft, edit provider) => with ui.View = edit provider {
    if student_view.show(edit draft, palette) { ui.quit() }
  })
}

fn quiz(path: Path) -> u8 {
  // It can't show whether a sentence is true, since it never works that out.
  claim never uses Sentence.is_true_of
  claim never uses files except [files.read, SheetFile.save]

  palette = terminal.palette(:output)
  on_screen(Quiz.open(path), (edit draft, edit provider) => with ui.View = edit provider {
    quiz_view.show(edit draft, palette)
  })
}

fn main() -> u8 {
  command = cli.read<Command>("escena") catch e { return cli.report(e) }
  match command {
    :make(file) => make(file.path())
    :play(file, sheet) => play(file.path(), sheet?.path())
    :handout(file, folder, students) =>
      handout.run(file.path(), folder.path(), students.map(name => name.text()))
    :quiz(sheet) => quiz(sheet.path())
    :grade(file, sheets) => grade.run(file.path(), sheets.map(sheet => sheet.path()))
  } catch e {
    return match e {
      io.Error(error) => io.report(1, "escena: {error}")
      Unreadable(error) => io.report(1, "escena: that file isn't an exercise: {error.reason}")
      NoSentences(_) => io.report(1, "escena: that exercise has no sentences picked yet")
      BadSheet(error) => io.report(1, "escena: can't use that sheet: {error.reason}")
      BadName(error) => io.report(1, "escena: {error.name}: {error.reason}")
      NoTerminal(error) => io.report(1, "escena: can't use the terminal: {error.reason}")
    }
  }
}
