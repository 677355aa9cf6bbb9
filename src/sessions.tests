// Types at a view that has no terminal, and reads its screen.
import extra/term_ui as ui
import extra/tui

// What the screen says when a save finds someone else's work.
pub const conflict_question = "someone else has changed the file"

// Returns what's drawn after these keys are typed.
pub fn frame_after(
  edit session: ui.Session,
  keys: Str,
  view: fn(edit ui.ViewProvider),
) -> tui.Frame {
  session.send_keys(keys, uses_alt: false)
  var frame = session.render(view)

  // As in the real program, the screen is drawn again after a hand-over.
  while session.take_hand_over() { frame = session.render(view) }
  frame
}
