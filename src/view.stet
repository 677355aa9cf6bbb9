// What the screen shows, and what each key does.
import extra/term_ui as ui
import ./app { App }
import ./phrase { Phrase }
import ./words { Noun }

pub fn show(edit app: App) {
  ui.panel("Word list", () => {
    app.selected = ui.list("words", Noun.all.size, app.selected, i => ui.label(entry(Noun.all[i])))
  })

  if ui.is_pressed(:char('q'), help: "quit") { ui.quit() }
  ui.key_help()
}

fn entry(noun: Noun) -> Text {
  singular = Phrase { article: :the_only, noun }.spanish()
  plural = Phrase { article: :all_of, noun }.spanish()
  "{singular}, {plural} ({noun.gender.abbreviation}) {noun.english}"
}
