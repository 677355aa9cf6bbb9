// The teacher's screen and its keys.
import colors { ColorSupport }
import extra/term_ui as ui
import extra/tui { Style }
import ./exercise { PickState }
import ./exercise_file { ExerciseFile }
import ./item { Item, in_order }
import ./questions { Save }
import ./student_view
import ./teacher { Filter, Teacher }
import ./widgets
import ./words { Noun }

const filters: List<(Filter, Str)> = [
  (:all, "all"),
  (:only(:on), "encima"),
  (:only(:under), "debajo"),
  (:only(:beside), "al lado"),
  (:only(:left_of), "izquierda"),
  (:only(:right_of), "derecha"),
  (:between, "entre"),
  (:picked, "picked"),
]

const more_help = """
  c        change the color of what you place next
  e        add it as an extra (a spare in the tray), or take it out
  In the sentences, Space picks one, Left and Right filter them, and
  a names every color, to practice adjectives.
  [~] is picked in other words, and Space changes it to this wording.
  """

pub fn show(edit teacher: Teacher, edit file: ExerciseFile, palette: ColorSupport) {
  is_saved = file.holds(teacher.exercise)
  question_fits = questions.fit_over(() => {
    if edit teacher.trial is some(student) {
      if student_view.show(edit student, palette, q_does: "back") { teacher.trial = none }
    } else {
      editor(edit teacher, edit file, is_saved, palette)
    }
  })

  if questions.show(edit teacher.question, is_saved, question_fits) is some(asked) {
    // If it fails, she goes back to the editor, which says why.
    teacher.trial = none
    save(edit teacher, edit file, asked)
  }

  if teacher.question is not none { teacher.dialog = none }
  match teacher.dialog {
    some(:words) => word_list(edit teacher)
    some(:help) => if widgets.help_dialog(more_help, widgets.prepositions) { teacher.dialog = none }
    none => {}
  }
}

fn editor(edit teacher: Teacher, edit file: ExerciseFile, is_saved: Bool, palette: ColorSupport) {
  widgets.page(copy teacher.notice, () => {
    status = "{teacher.exercise.sentences.size} picked{if is_saved { "" } else { ", not saved" }}"
    widgets.title(status, "s save  t try  u undo  ? help  q quit")
    picture(edit teacher, palette)
    extras_line(teacher.exercise.extras)

    // A carried thing is drawn at the cursor, but her exercise still has it where it was.
    if teacher.hand.carried is none {
      sentence_list(edit teacher)
    } else {
      ui.label("Put it down to see the sentences.", style: Style { dim: true })
      ui.spacer()
    }

    widgets.footer(edit teacher.notice)
  })

  if ui.is_pressed(:char('s')) { save(edit teacher, edit file, Save {}) }
  if ui.is_pressed(:char('t')) { teacher.start_trial() }
  if ui.is_pressed(:char('?')) { teacher.dialog = :help }
  if ui.is_pressed(:char('u')) { teacher.undo() }
  if ui.is_pressed(:char('q')) { questions.quit_or_ask(edit teacher.question, is_saved) }
}

fn save(edit teacher: Teacher, edit file: ExerciseFile, asked: Save) {
  // What she's carrying goes back, so that the screen shows the picture that's saved.
  teacher.hand.let_go(teacher.exercise.picture)
  teacher.notice = asked.carry_out(edit teacher.question, replacing => {
    file.save(teacher.exercise, replacing)
    if teacher.exercise.sentences.is_empty() {
      "Saved. Pick some sentences before you give it to students."
    } else {
      "Saved {file.path.display()}."
    }
  })
}

fn picture(edit teacher: Teacher, palette: ColorSupport) {
  ui.component("stamping", () => {
    if widgets.room(teacher.exercise.picture, edit teacher.hand, palette) is some(change) {
      teacher.apply(change)
    }

    if ui.is_pressed(:char('n'), help: "next") { teacher.step_noun(1) }
    if ui.is_pressed(:char('p')) { teacher.step_noun(-1) }
    if ui.is_pressed(:char('w'), help: "words") { teacher.dialog = :words }
    if ui.is_pressed(:char('c'), help: "color") { teacher.next_color() }

    // While she carries a thing, "To place" isn't shown.
    if teacher.hand.carried is none and ui.is_pressed(:char('e')) { teacher.toggle_extra() }
    if teacher.hand.carried is none and ui.is_pressed(:tab, help: "sentences") {
      ui.focus("sentences")
    }
  })

  widgets.caption(teacher.exercise.picture, teacher.hand, widgets.name(teacher.noun, teacher.color))
}

fn extras_line(extras: [Item]) {
  if extras.is_empty() { return }

  // A file that was edited by hand may have them in any order.
  names = in_order(extras).map(extra => widgets.name(extra.noun, extra.color))
  widgets.field("Extras", names.join(", "))
}

fn sentence_list(edit teacher: Teacher) {
  ui.component("picking", () => {
    var tab: Size = filters.find_where(((filter, _)) => filter == teacher.filter)
      else panic("every filter has a tab")
    ui.tabs("filter", filters.map(((_, title)) => title), edit tab, takes_focus: false)
    teacher.set_filter(filters[tab].0)

    if teacher.listed.is_empty() { ui.label(why_empty(teacher), style: Style { dim: true }) }
    teacher.selected = ui.list("sentences", teacher.listed.size, teacher.selected, i => {
      said = teacher.listed[i]
      (mark, color) = pick_mark(teacher.exercise.pick_state(said))
      widgets.sentence_row(mark, said, Style { color })
    })

    if ui.is_pressed(:char(' '), help: "pick") or ui.is_pressed(:enter) {
      teacher.toggle_selected()
    }

    if ui.is_pressed(:char('a'), help: "adjectives") { teacher.toggle_color_words() }
    if ui.is_pressed(:tab, help: "picture") { ui.focus("picture") }
  })
}

table pick_mark(state: PickState) -> (Str, tui.Color) {
  :picked            => ("[x]", :green)
  :in_other_words(_) => ("[~]", :green)
  :unpicked          => ("[ ]", :usual)
}

fn why_empty(teacher: Teacher) -> Str {
  match teacher.filter {
    :all => "Place two things, and sentences about them appear here."
    :only(_) | :between => "Nothing in the picture is placed like that."
    :picked => "No sentences are picked yet."
  }
}

fn word_list(edit teacher: Teacher) {
  ui.dialog("words", "Word list", height: :percent(90), () => {
    chosen = ui.list("words", Noun.all.size, Int(teacher.noun), i => {
      ui.label(widgets.translated_entry(Noun.all[i]))
    })

    teacher.noun = Noun.all[chosen]
    if ui.is_pressed(:enter, help: "choose") or ui.is_pressed(:escape) { teacher.dialog = none }
    ui.key_help()
  })
}
