test "the word list gives genders and plurals" {
  var app = App {}, session = ui.Session.new((80, 24))
  frame = session.render((edit provider) => with ui.View = edit provider { show(edit app) })
  expect frame.text().contains("el ratón, los ratones (m.) mouse")
}
