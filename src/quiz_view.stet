// The student's screen in a quiz, which has no marks and translates nothing.
import colors { ColorSupport }
import extra/term_ui as ui
import extra/tui { Style }
import ./picture
import ./questions { Question, Save }
import ./sheet { BadSheet }
import ./sheet_file { SheetFile }
import ./student { Student }
import ./student_view
import ./widgets

pub type Quiz { student: Student, file: SheetFile, question: Question? = none }

pub fn Quiz.open(path: Path) -> Quiz {
  file = SheetFile.open(path)
  Quiz { student: Student.resume(file.saved.open_for_quiz()), file }
}

// Returns whether the student could quit now without losing anything that's on the screen.
fn Quiz.is_saved(self) -> Bool {
  claim if result { @student.sees(@file.saved.picture) }

  @student.as_drawn() is some(drawn) and @file.holds(drawn.picture)
}

const more_help = "s        save your picture, for your teacher to grade"

pub fn show(edit quiz: Quiz, palette: ColorSupport) {
  is_saved = quiz.is_saved()
  question_fits = questions.fit_over(() => widgets.page(copy quiz.student.notice, () => {
    widgets.title(quiz.file.saved.name, "s save  ? help  q quit")

    // The caption keeps its row even when it's empty, so that the sentences don't jump.
    ui.column(height: :fixed(picture.rows + 1), () => {
      student_view.picture(edit quiz.student, palette)
    })

    progress(quiz.student, is_saved)
    student_view.sentence_list(edit quiz.student, said => widgets.sentence_row(" ", said, Style {}))
    widgets.footer(edit quiz.student.notice)
  }))

  if ui.is_pressed(:char('s')) { save(edit quiz, Save {}) }
  if ui.is_pressed(:char('q')) { questions.quit_or_ask(edit quiz.question, is_saved) }

  if questions.show(edit quiz.question, is_saved, question_fits) is some(asked) {
    save(edit quiz, asked)
  }

  if quiz.question is not none { quiz.student.dialog = none }
  student_view.tray_dialog(edit quiz.student, widgets.word_entry)
  student_view.help_dialog(edit quiz.student, more_help, glossary: none)
}

fn progress(student: Student, is_saved: Bool) {
  placed = student.attempt.picture.things.size
  count = "{placed} of {placed + student.attempt.tray.size} placed"
  ui.row(gap: 2, () => {
    ui.label(
      "{count}{if is_saved { "" } else { ", not saved" }}",
      style: Style { bold: true },
      width: :fill,
    )
    student_view.status(student.as_drawn(), _ => {
      ui.label(student_view.instructions, style: Style { dim: true })
    })
  })
}

fn save(edit quiz: Quiz, asked: Save) {
  // What's handed in is what was drawn when the student asked.
  claim before SheetFile.save(_, handed_in, _) { (old quiz.student).sees(handed_in.things) }

  // What the student is carrying is put down where it's drawn, and doesn't go back.
  edit student = quiz.student
  if not student.put_down() {
    student.notice = "Not saved: put it down where it can go, or press Esc."

    // Those keys do nothing in the sentences.
    ui.focus("picture")
    return
  }

  student.notice = asked.carry_out(edit quiz.question, replacing => {
    quiz.file.save(student.attempt.picture, replacing)
    "Saved {quiz.file.path.display()}."
  }) catch BadSheet(other) {
    "Not saved: the file has changed, and now {other.reason}."
  }
}
