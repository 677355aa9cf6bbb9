// What's asked before work is lost: whether to save it on the way out, and whether to replace
// someone else's. The teacher's screen and a quiz's both save and quit through here.
import io
import extra/term_ui as ui
import ./saving { ChangedElsewhere }

pub type Question = unsaved | replace(Conflict)

// A save that found someone else's work in the file, and is waiting for an answer. `times` counts
// the versions that it has found, so that the question about each one looks new.
pub data Conflict { theirs: List<u8>, times: Int, then_quits: Bool }

// A save that a key has asked for.
pub data Save { then_quits: Bool = false, answered: Conflict? = none }

// The smallest window that shows all of the question about replacing a file.
pub const question_columns = 30
pub const question_rows = 10

// Draws the screen, and returns whether there's room for that question over it.
pub fn fit_over(screen: fn()) -> Bool {
  var fits = false
  ui.with_size((columns, rows) => {
    fits = columns >= question_columns and rows >= question_rows
    screen()
  })

  fits
}

// Makes the save, and returns the notice that says how it went. `write` is given the version that
// it may replace, if any, and returns the notice for a success.
pub fn Save.carry_out<E>(
  self,
  edit question: Question?,
  write: fn(List<u8>?) -> Text fails ChangedElsewhere | io.Error | E,
) -> Text fails E {
  notice = write(@answered?.theirs) catch e {
    match e {
      ChangedElsewhere(found) => {
        question = @ask_about(found.theirs)
        return "Not saved."
      }
      io.Error(reason) => return "Not saved: {reason}"
      else => fail e
    }
  }

  if @then_quits { ui.quit() }
  notice
}

// Returns the question for a save that has found someone else's work.
fn Save.ask_about(self, theirs: [u8]) -> Question {
  // This drops the keys that were typed ahead, so that none of them answers the question.
  ui.hand_over()
  :replace(Conflict { theirs, times: (@answered?.times else 0) + 1, then_quits: @then_quits })
}

pub fn quit_or_ask(edit question: Question?, is_saved: Bool) {
  if is_saved { ui.quit() } else { question = :unsaved }
}

// Draws the question, if there is one, and returns the save that its answer asks for.
pub fn show(edit question: Question?, is_saved: Bool, fits: Bool) -> Save? {
  // Ctrl-C asks first too, even in another dialog. A second one quits.
  ui.intercept_keys(event => {
    asks = event is :key(:char('c'), :ctrl) and not is_saved and question != :unsaved
    if asks { question = :unsaved }
    asks
  })

  match try copy question {
    :unsaved => unsaved_dialog(edit question)
    :replace(conflict) => replace_dialog(edit question, conflict, fits)
  }
}

fn replace_dialog(edit question: Question?, conflict: Conflict, fits: Bool) -> Save? {
  var asked: Save? = none
  ui.dialog("replace", "Replace their work?", width: :fixed(68), () => {
    if fits {
      again = match conflict.times {
        1 => ""
        2 => " again"
        else => " again ({conflict.times} times)"
      }

      ui.text("Not saved: someone else has changed the file{again}.")
      if ui.is_pressed(
        :char('r'),
        help: if conflict.then_quits { "replace and quit" } else { "replace" },
      ) {
        question = none
        asked = Save { then_quits: conflict.then_quits, answered: conflict }
      }
    } else {
      ui.text("Make this window larger.")
    }

    if ui.is_pressed(:escape, help: "go back") { question = none }
    ui.key_help()
  })

  asked
}

fn unsaved_dialog(edit question: Question?) -> Save? {
  var asked: Save? = none
  ui.dialog("unsaved", "Save your changes?", () => {
    if ui.is_pressed(:char('s'), help: "save and quit") {
      question = none
      asked = Save { then_quits: true }
    }

    if ui.is_pressed(:char('d'), help: "discard") { ui.quit() }
    if ui.is_pressed(:escape, help: "go back") { question = none }
    ui.key_help()
  })

  asked
}
