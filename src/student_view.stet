// The student's screen and its keys.
import colors { ColorSupport }
import unicode
import extra/term_ui as ui
import extra/tui { Style }
import ./attempt { Attempt, Mark }
import ./sentence { Sentence }
import ./student { Student }
import ./widgets
import ./words { Noun }

table symbol(mark: Mark) -> Str {
  :right   => "✓"
  :wrong   => "✗"
  :waiting => "·"
}

table style(mark: Mark) -> Style {
  :right   => Style { color: :green }
  :wrong   => Style { color: :red }
  :waiting => Style {}
}

pub const instructions = "Build the picture that the sentences describe."
const marks_help = "✓ true   ✗ false   · it names something that isn't placed yet"

// Every student sees this, so it doesn't tell whether there are extras.
const extras_help = "Some objects may not be needed."

// Returns true when q is pressed. `q_does` says what that will do.
pub fn show(edit student: Student, palette: ColorSupport, q_does: Str = "quit") -> Bool {
  widgets.page(copy student.notice, () => {
    widgets.title(instructions, "? help  q {q_does}")
    picture(edit student, palette)
    drawn = student.as_drawn()
    status(drawn, score)
    sentence_list(edit student, said => {
      mark = drawn?.mark(said) else return widgets.sentence_row(" ", said, Style {})
      widgets.sentence_row(symbol(mark), said, style(mark))
    })

    widgets.footer(edit student.notice)
  })

  tray_dialog(edit student, widgets.translated_entry)
  help_dialog(edit student, marks_help, widgets.prepositions)
  ui.is_pressed(:char('q'))
}

// Draws the help if it's open, and opens it at ?.
pub fn help_dialog(edit student: Student, more_help: Str, glossary: Str?) {
  if student.dialog == :help and widgets.help_dialog("{more_help}\n{extras_help}", glossary) {
    student.dialog = none
  }

  if ui.is_pressed(:char('?')) { student.dialog = :help }
}

pub fn picture(edit student: Student, palette: ColorSupport) {
  ui.component("placing", () => {
    if widgets.room(student.attempt.picture, edit student.hand, palette) is some(change) {
      student.apply(change)
    }

    if not student.attempt.tray.is_empty() {
      if ui.is_pressed(:char('n'), help: "next") { student.step_item(1) }
      if ui.is_pressed(:char('p')) { student.step_item(-1) }
      if ui.is_pressed(:char('w'), help: "words") { student.dialog = :tray }
    }

    if ui.is_pressed(:tab, help: "sentences") { ui.focus("sentences") }
  })

  next = student.chosen_item().map(item => {
    "{widgets.name(item.noun, item.color)} ({student.chosen + 1} of {student.attempt.tray.size})"
  })

  widgets.caption(student.attempt.picture, student.hand, next)
}

// Says so if a thing is held where it can't go, and otherwise draws the usual label.
pub fn status(drawn: Attempt?, usual: fn(Attempt)) {
  attempt = drawn else return ui.label("It can't go there.", style: Style { bold: true })
  usual(attempt)
}

fn score(attempt: Attempt) {
  if attempt.is_solved() {
    banner = Style { color: :green, bold: true, reverse: true }
    return ui.label(" ¡Muy bien! Your picture makes every sentence true. ", style: banner)
  }

  right = attempt.sentences.count(said => attempt.mark(said) is :right)
  ui.label("{right} of {attempt.sentences.size} true", style: Style { bold: true })
}

pub fn sentence_list(edit student: Student, row: fn(Sentence)) {
  ui.component("reading", () => {
    sentences = student.attempt.sentences
    student.selected_sentence =
      ui.list("sentences", sentences.size, student.selected_sentence, i => row(sentences[i]))

    if ui.is_pressed(:tab, help: "picture") { ui.focus("picture") }
  })
}

// Draws the list of what's left to place, if it's open.
pub fn tray_dialog(edit student: Student, entry: fn(Noun) -> Text) {
  if student.dialog != :tray { return }
  ui.dialog("tray", "Left to place", width: :fixed(72), height: :percent(60), () => {
    tray = student.attempt.tray
    student.chosen = ui.list("tray", tray.size, student.chosen, i => {
      name = widgets.name(tray[i].noun, tray[i].color)
      ui.label("{unicode.pad_end(name, 24)}{entry(tray[i].noun)}")
    })

    if ui.is_pressed(:enter, help: "choose") or ui.is_pressed(:escape) { student.dialog = none }
    ui.key_help()
  })
}
