// escena make FILE
// escena play FILE
//
// Spanish sentences about where things are in a picture.
import cli
import io
import screen_io { ScreenIo }
import terminal
import extra/term_ui as ui
import ./exercise { Exercise, Unreadable }
import ./exercise_file { ExerciseFile }
import ./student { Student }
import ./student_view
import ./teacher { Teacher }
import ./teacher_view

// Arranges things in a picture, while Spanish sentences say where they are.
type Command =
  | make(file: cli.File)  // make or change an exercise, as a teacher
  | play(file: cli.File)  // build the picture from an exercise's sentences, as a student

Command is cli.Cli

// Nothing but a teacher's save ever writes a file.
claim never uses files except [files.read, ExerciseFile.save]

// How long the program has to finish after a signal such as SIGTERM.
const time_to_stop = 5s

data NoTerminal { reason: LogLine }

// Takes over the terminal, runs the view until it ends, and then puts the terminal back.
fn on_screen<S: Copy + Owned>(
  take initial: S,
  view: concurrent fn(edit S, edit ui.ViewProvider),
) -> ui.Ending {
  var state = initial

  // No key uses Alt, so a key that's typed right after Esc is a key of its own.
  options = ui.Options { uses_mouse: false, uses_alt: false }
  (ending, received) = terminal.full_screen(time_to_stop, screen => with ScreenIo = screen.io() {
    // A view hands over just to drop the keys that were typed ahead, so there's nothing to run.
    ui.run_with_hand_over(edit state, options, view, on_hand_over: _ => {})
  }) catch e {
    fail NoTerminal { reason: "{e}" }
  }

  // If a signal stopped the program, it exits by that signal once main has returned.
  if received is some(signal) { Signals.exit_with_signal(signal) }
  ending
}

data Making { teacher: Teacher, file: ExerciseFile }

fn make(path: Path) -> ui.Ending {
  file = ExerciseFile.open(path)
  making = Making { teacher: Teacher.new(file.saved), file }
  palette = terminal.palette(:output)
  on_screen(making, (edit draft, edit provider) => with ui.View = edit provider {
    teacher_view.show(edit draft.teacher, edit draft.file, palette)
  })
}

data NoSentences {}

fn play(path: Path) -> ui.Ending {
  // A student can't change the exercise.
  claim never uses files except [files.read]

  exercise = Exercise.from_json(io.read(path))
  if exercise.sentences.is_empty() { fail NoSentences {} }
  palette = terminal.palette(:output)
  on_screen(Student.new(exercise), (edit draft, edit provider) => with ui.View = edit provider {
    if student_view.show(edit draft, palette) { ui.quit() }
  })
}

fn main() -> u8 {
  command = cli.read<Command>("escena") catch e { return cli.report(e) }
  ending = match command {
    :make(file) => make(file.path())
    :play(file) => play(file.path())
  } catch e {
    return match e {
      io.Error(error) => io.report(1, "escena: {error}")
      Unreadable(error) => io.report(1, "escena: that file isn't an exercise: {error.reason}")
      NoSentences(_) => io.report(1, "escena: that exercise has no sentences picked yet")
      NoTerminal(error) => io.report(1, "escena: can't use the terminal: {error.reason}")
    }
  }

  match ending {
    :quit => 0
    :interrupted => 130  // as a shell reports Ctrl-C
  }
}
