// The parts of the screen that the teacher and the student both have.
import colors { ColorSupport }
import unicode
import extra/term_ui as ui
import extra/tui { Run, Style }
import ./hand { Change, Hand }
import ./phrase { Phrase }
import ./picture
import ./scene { Scene, Thing }
import ./sentence { Sentence }
import ./words { Color, Noun }

const min_rows = 22
const notice_style = Style { color: :yellow, bold: true }

// Draws the children in the middle of the screen, if there's room for them. If there isn't, the
// notice is still shown, since it may say that a save has failed.
pub fn page(notice: Str, children: fn()) {
  ui.with_size((columns, rows) => {
    if columns < picture.width or rows < min_rows {
      if not notice.is_empty() { ui.text(notice, style: notice_style) }
      return ui.text("Please make this window at least {picture.width} columns by {min_rows} rows.")
    }

    ui.column(height: :fill, padding: ((columns - picture.width) / 2, 0), children: children)
  })
}

pub fn title(status: Str, keys: Str) {
  ui.row(gap: 2, () => {
    ui.label("Escena", style: Style { bold: true })
    ui.label(status, width: :fill)
    ui.label(keys, style: Style { dim: true })
  })
}

// Draws the picture, and returns the change that a key asks for.
pub fn room(shown: Scene, edit hand: Hand, palette: ColorSupport) -> Change? {
  var change: Change? = none
  ui.control("picture", _ => {
    ui.canvas(
      height: :fixed(picture.rows),
      (edit frame) => frame.put_frame(0, 0, paint(shown, hand, palette)),
    )
    if ui.is_pressed(:left) { hand.step(-1, 0, shown) }
    if ui.is_pressed(:right) { hand.step(1, 0, shown) }
    if ui.is_pressed(:up) { hand.step(0, 1, shown) }
    if ui.is_pressed(:down) { hand.step(0, -1, shown) }

    if hand.carried is some(thing) {
      if ui.is_pressed(:enter, help: "put down") or ui.is_pressed(:char(' ')) {
        if hand.cursor == thing.spot() {
          hand.let_go(shown)
        } else {
          change = :move(thing, hand.cursor)
        }
      }

      if ui.is_pressed(:escape, help: "cancel") { hand.let_go(shown) }
    } else {
      if shown.thing_at(hand.cursor) is some(thing) {
        if ui.is_pressed(:enter, help: "move") { hand.pick_up(thing) }
        if ui.is_pressed(:char('x'), help: "remove") { change = :remove(thing) }
      }

      if ui.is_pressed(:char(' '), help: "place") { change = :place(hand.cursor) }
    }
  })

  change
}

// A carried thing that can't be put down hovers at the cursor, over the rest.
fn paint(shown: Scene, hand: Hand, palette: ColorSupport) -> tui.Frame {
  if hand.as_drawn(shown) is some(drawn) { return picture.paint(drawn, hand.cursor, palette) }
  hovering = hand.carried.map(thing => Thing {
    ..thing,
    column: hand.cursor.column,
    level: hand.cursor.level,
  })

  picture.paint(hand.left_behind(shown), hand.cursor, palette, hovering)
}

pub fn name(noun: Noun, color: Color) -> Text { Phrase { article: :one_of, noun, color }.spanish() }

// The line below the picture, which says what Space would place and what's at the cursor.
pub fn caption(shown: Scene, hand: Hand, next_to_place: Text?) {
  ui.row(() => {
    if hand.carried is some(thing) { return field("Moving", name(thing.noun, thing.color)) }
    if next_to_place is some(next) { field("To place", next) }
    ui.spacer()
    if shown.thing_at(hand.cursor) is some(thing) { field("Here", name(thing.noun, thing.color)) }
  })
}

pub fn field(title: Str, value: Str) {
  ui.styled_text(
    [
      Run { text: "{title}: ", style: Style { dim: true } },
      Run { text: value, style: Style { bold: true } },
    ],
    wraps: false,
  )
}

pub fn sentence_row(mark: Str, said: Sentence, style: Style) {
  ui.row(gap: 1, style: style, () => {
    ui.label(mark)
    ui.text(said.spanish(), width: :fill)
  })
}

// A line of the word list, in Spanish alone.
pub fn word_entry(noun: Noun) -> Text {
  singular = Phrase { article: :the_only, noun }.spanish()
  plural = Phrase { article: :all_of, noun }.spanish()
  "{unicode.pad_end(singular, 13)}{unicode.pad_end(plural, 15)}{noun.gender.abbreviation}"
}

pub fn translated_entry(noun: Noun) -> Text { "{word_entry(noun)}  {noun.english}" }

// The last rows, which have the keys, or a notice until the next key is pressed.
pub fn footer(edit notice: Text) {
  ui.intercept_keys(_ => {
    notice.clear()
    false
  })

  if notice.is_empty() { return ui.key_help() }
  ui.text(notice, style: notice_style)
}

const picture_keys = """
  Arrows   move the cursor: up onto a top, and down under legs
  Space    place a thing       Enter  pick one up, and put it down
  n  p  w  choose what to place: next, previous, or from a list
  x        remove a thing      Tab    go to the sentences, and back
  """

pub const prepositions = """
  encima de          on it, or on a pile that's on it
  debajo de          anywhere directly below it
  al lado de         next to it with no gap: at the same level in a
                     pile, or at least partly at the same height.
                     Backs, arms and headboards don't count
  a la izquierda de  anywhere to the left of it, as you see it
  a la derecha de    anywhere to the right of it
  entre              with one to the left and the other to the right
  """

// Returns true when it's closed.
pub fn help_dialog(more_keys: Str, glossary: Str?) -> Bool {
  var is_closed = false
  ui.dialog("help", "Help", width: :fixed(74), gap: 1, () => {
    ui.text("{picture_keys}\n{more_keys}")
    if glossary is some(text) { ui.text(text) }
    is_closed =
      ui.is_pressed(:escape, help: "close") or ui.is_pressed(:enter) or ui.is_pressed(:char('?'))
    ui.key_help()
  })

  is_closed
}
