// Types at a copy of the program on a simulated machine, and reads its screen.
import extra/tui
import server/scenarios { HostProcess, becomes_true, start_command }

pub fn frame(app: HostProcess) -> tui.Frame {
  var pane = tui.Pane.new(80, 24, 0)
  _ = pane.push(app.terminal_output().bytes)
  pane.frame(0)
}

pub fn screen(app: HostProcess) -> Text { frame(app).text() }

// Types the keys, and waits for the screen to show the text.
pub fn press(app: HostProcess, keys: Str, expected: Str) {
  app.type_text(keys)
  expect becomes_true(3s, () => screen(app).contains(expected))
}

pub fn start(arguments: Str) -> HostProcess {
  app = start_command(arguments, has_terminal: true)
  press(app, "", "Escena")
  app
}

pub fn quit(app: HostProcess, keys: Str) -> Int? {
  app.type_text(keys)
  app.wait_for_exit(3s)
}
