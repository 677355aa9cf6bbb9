// A teacher at her screen, with room.json open, for the tests of that screen.
import extra/term_ui as ui
import ./exercise_file { ExerciseFile }
import ./scene { Thing }
import ./sessions
import ./teacher { Teacher }
import ./teacher_view

pub data Desk {
  teacher: Teacher,
  file: ExerciseFile,
  session: ui.Session = ui.Session.new((80, 24)),
}

pub fn Desk.new() -> Desk {
  file = ExerciseFile.open("room.json")
  Desk { teacher: Teacher.new(file.saved), file }
}

// Returns the text on the screen afterwards.
pub fn Desk.press(edit self, keys: Str) -> Text {
  sessions
    .frame_after(edit @session, keys, (edit provider) => with ui.View = edit provider {
      teacher_view.show(edit @teacher, edit @file, :ansi256)
    })
    .text()
}

pub fn Desk.picked(self) -> List<Text> { @teacher.exercise.sentences.map(said => said.spanish()) }

// Returns the state and the text on the screen after these keys are typed.
pub fn after(keys: Str, size: (Int, Int) = (80, 24)) -> (Teacher, Text) {
  var desk = Desk.new()
  desk.session.resize(size)
  text = desk.press(keys)
  (desk.teacher, text)
}

pub fn things_after(keys: Str) -> List<Thing> { after(keys).0.exercise.picture.things }

pub fn text_after(keys: Str) -> Text { after(keys).1 }

pub fn picked_after(keys: Str) -> List<Text> {
  after(keys).0.exercise.sentences.map(said => said.spanish())
}
