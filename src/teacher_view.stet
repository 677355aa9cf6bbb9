// The teacher's screen and its keys.
import extra/term_ui as ui
import extra/tui { Style }
import ./teacher { Teacher }
import ./widgets
import ./words { Noun }

pub fn show(edit teacher: Teacher) {
  widgets.page(() => {
    ui.label("Spanish Scene Builder", style: Style { bold: true })
    picture(edit teacher)
    ui.spacer()
    widgets.footer(edit teacher.notice)
  })

  if ui.is_pressed(:char('w'), help: "words") { teacher.dialog = :words }
  if ui.is_pressed(:char('n')) { teacher.step_noun(1) }
  if ui.is_pressed(:char('p')) { teacher.step_noun(-1) }
  if ui.is_pressed(:char('c'), help: "color") { teacher.next_color() }
  if ui.is_pressed(:char('u')) { teacher.undo() }
  if ui.is_pressed(:char('q')) { ui.quit() }
  if teacher.dialog is :words { word_list(edit teacher) }
}

fn picture(edit teacher: Teacher) {
  if widgets.room(teacher.exercise.picture, edit teacher.hand) is some(change) {
    teacher.apply(change)
  }

  widgets.caption(teacher.exercise.picture, teacher.hand, widgets.name(teacher.noun, teacher.color))
}

fn word_list(edit teacher: Teacher) {
  ui.dialog("words", "Word list", height: :percent(90), () => {
    chosen = ui.list("words", Noun.all.size, Int(teacher.noun), i => {
      ui.label(widgets.word_entry(Noun.all[i]))
    })

    teacher.noun = Noun.all[chosen]
    if ui.is_pressed(:enter, help: "choose") or ui.is_pressed(:escape) { teacher.dialog = none }
    ui.key_help()
  })
}
