// The teacher's screen and its keys.
import colors { ColorSupport }
import io
import extra/term_ui as ui
import extra/tui { Style }
import ./exercise_file { ChangedElsewhere, ExerciseFile }
import ./student_view
import ./teacher { Conflict, Filter, Teacher }
import ./widgets
import ./words { Noun }

const filters: List<(Filter, Str)> = [
  (:all, "all"),
  (:only(:on), "encima"),
  (:only(:under), "debajo"),
  (:only(:beside), "al lado"),
  (:only(:left_of), "izquierda"),
  (:only(:right_of), "derecha"),
  (:between, "entre"),
  (:picked, "picked"),
]

const more_help = """
  c        change the color of what you place next
  In the sentences, Space picks one, Left and Right filter them, and
  a names every color, to practice adjectives.
  """

// The smallest window that shows all of the question about replacing a file.
const question_columns = 30
const question_rows = 10

pub fn show(edit teacher: Teacher, edit file: ExerciseFile, palette: ColorSupport) {
  is_saved = file.holds(teacher.exercise)
  var question_fits = false
  ui.with_size((columns, rows) => {
    question_fits = columns >= question_columns and rows >= question_rows
    if edit teacher.trial is some(student) {
      if student_view.show(edit student, palette, q_does: "back") { teacher.trial = none }
    } else {
      editor(edit teacher, edit file, is_saved, palette)
    }
  })

  // Ctrl-C asks first too, even in another dialog. A second one quits.
  ui.intercept_keys(event => {
    asks = event is :key(:char('c'), :ctrl) and not is_saved and teacher.dialog != :unsaved
    if asks { teacher.dialog = :unsaved }
    asks
  })

  match teacher.dialog {
    some(:words) => word_list(edit teacher)
    some(:help) => if widgets.help_dialog(more_help) { teacher.dialog = none }
    some(:unsaved) => unsaved_dialog(edit teacher, edit file)
    some(:replace(conflict)) => replace_dialog(edit teacher, edit file, conflict, question_fits)
    none => {}
  }
}

fn editor(edit teacher: Teacher, edit file: ExerciseFile, is_saved: Bool, palette: ColorSupport) {
  widgets.page(copy teacher.notice, () => {
    status = "{teacher.exercise.sentences.size} picked{if is_saved { "" } else { ", not saved" }}"
    widgets.title(status, "s save  t try  u undo  ? help  q quit")
    picture(edit teacher, palette)

    // A carried thing is drawn at the cursor, but her exercise still has it where it was.
    if teacher.hand.carried is none {
      sentence_list(edit teacher)
    } else {
      ui.label("Put it down to see the sentences.", style: Style { dim: true })
      ui.spacer()
    }

    widgets.footer(edit teacher.notice)
  })

  if ui.is_pressed(:char('s')) { save(edit teacher, edit file, then_quits: false) }
  if ui.is_pressed(:char('t')) { teacher.start_trial() }
  if ui.is_pressed(:char('?')) { teacher.dialog = :help }
  if ui.is_pressed(:char('u')) { teacher.undo() }
  if ui.is_pressed(:char('q')) {
    if is_saved { ui.quit() } else { teacher.dialog = :unsaved }
  }
}

fn save(
  edit teacher: Teacher,
  edit file: ExerciseFile,
  then_quits: Bool,
  answered: Conflict? = none,
) {
  // What she's carrying goes back, so that the screen shows the picture that's saved.
  teacher.hand.let_go(teacher.exercise.picture)
  file.save(teacher.exercise, replacing: answered?.theirs) catch e {
    match e {
      ChangedElsewhere(found) => {
        teacher.notice = "Not saved."
        teacher.dialog = :replace(Conflict {
          theirs: found.theirs,
          times: (answered?.times else 0) + 1,
          then_quits,
        })

        // This drops the keys that were typed ahead, so that none of them answers the question.
        ui.hand_over()
      }
      io.Error(reason) => teacher.notice = "Not saved: {reason}"
    }

    return
  }

  teacher.notice = if teacher.exercise.sentences.is_empty() {
    "Saved. Pick some sentences before you give it to students."
  } else {
    "Saved {file.path.display()}."
  }

  if then_quits { ui.quit() }
}

fn replace_dialog(edit teacher: Teacher, edit file: ExerciseFile, conflict: Conflict, fits: Bool) {
  ui.dialog("replace", "Replace their work?", width: :fixed(68), () => {
    if fits {
      again = match conflict.times {
        1 => ""
        2 => " again"
        else => " again ({conflict.times} times)"
      }

      ui.text("Not saved: someone else has changed the file{again}.")
      if ui.is_pressed(
        :char('r'),
        help: if conflict.then_quits { "replace and quit" } else { "replace" },
      ) {
        teacher.dialog = none
        save(edit teacher, edit file, conflict.then_quits, answered: conflict)
      }
    } else {
      ui.text("Make this window larger.")
    }

    if ui.is_pressed(:escape, help: "go back") { teacher.dialog = none }
    ui.key_help()
  })
}

fn unsaved_dialog(edit teacher: Teacher, edit file: ExerciseFile) {
  ui.dialog("unsaved", "Save your changes?", () => {
    if ui.is_pressed(:char('s'), help: "save and quit") {
      // If it fails, she goes back to the editor, which says why.
      (teacher.dialog, teacher.trial) = (none, none)
      save(edit teacher, edit file, then_quits: true)
    }

    if ui.is_pressed(:char('d'), help: "discard") { ui.quit() }
    if ui.is_pressed(:escape, help: "go back") { teacher.dialog = none }
    ui.key_help()
  })
}

fn picture(edit teacher: Teacher, palette: ColorSupport) {
  ui.component("stamping", () => {
    if widgets.room(teacher.exercise.picture, edit teacher.hand, palette) is some(change) {
      teacher.apply(change)
    }

    if ui.is_pressed(:char('n'), help: "next") { teacher.step_noun(1) }
    if ui.is_pressed(:char('p')) { teacher.step_noun(-1) }
    if ui.is_pressed(:char('w'), help: "words") { teacher.dialog = :words }
    if ui.is_pressed(:char('c'), help: "color") { teacher.next_color() }
    if teacher.hand.carried is none and ui.is_pressed(:tab, help: "sentences") {
      ui.focus("sentences")
    }
  })

  widgets.caption(teacher.exercise.picture, teacher.hand, widgets.name(teacher.noun, teacher.color))
}

fn sentence_list(edit teacher: Teacher) {
  ui.component("picking", () => {
    var tab: Size = filters.find_where(((filter, _)) => filter == teacher.filter)
      else panic("every filter has a tab")
    ui.tabs("filter", filters.map(((_, title)) => title), edit tab, takes_focus: false)
    teacher.set_filter(filters[tab].0)

    if teacher.listed.is_empty() { ui.label(why_empty(teacher), style: Style { dim: true }) }
    teacher.selected = ui.list("sentences", teacher.listed.size, teacher.selected, i => {
      said = teacher.listed[i]
      is_picked = teacher.exercise.sentences.has(said)
      widgets.sentence_row(if is_picked { "[x]" } else { "[ ]" }, said, Style {
        color: if is_picked { :green } else { :usual },
      })
    })

    if ui.is_pressed(:char(' '), help: "pick") or ui.is_pressed(:enter) {
      teacher.toggle_selected()
    }

    if ui.is_pressed(:char('a'), help: "adjectives") { teacher.toggle_color_words() }
    if ui.is_pressed(:tab, help: "picture") { ui.focus("picture") }
  })
}

fn why_empty(teacher: Teacher) -> Str {
  match teacher.filter {
    :all => "Place two things, and sentences about them appear here."
    :only(_) | :between => "Nothing in the picture is placed like that."
    :picked => "No sentences are picked yet."
  }
}

fn word_list(edit teacher: Teacher) {
  ui.dialog("words", "Word list", height: :percent(90), () => {
    chosen = ui.list("words", Noun.all.size, Int(teacher.noun), i => {
      ui.label(widgets.word_entry(Noun.all[i]))
    })

    teacher.noun = Noun.all[chosen]
    if ui.is_pressed(:enter, help: "choose") or ui.is_pressed(:escape) { teacher.dialog = none }
    ui.key_help()
  })
}
