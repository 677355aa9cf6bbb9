// Paints a scene, with a cursor on one spot.
import colors { ColorSupport }
import extra/tui { Frame, Style }
import ./art
import ./scene { Scene, Spot, Thing }

// These are in pixels. A pixel is one character wide, and half a row tall.
const column_width = 10
const small_width = 8
const small_height = 7
const floor_y = 22

pub const width = scene.columns * column_width
pub const rows = floor_y / 2 + 1

const wall: tui.Color = :numbered(109)
const lit_wall: tui.Color = :numbered(116)
const floorboards = Style { color: :numbered(94), background: :numbered(180) }
const bracket = Style { color: :numbered(16), background: :numbered(226), bold: true }

// Ink is drawn with block characters, and paper as their background. So a terminal without colors
// still shows the shapes.
data Pixel { ink: tui.Color? = none, paper: tui.Color = wall }
data Area { x: Int, y: Int, width: Int, height: Int }

type Bitmap { pixels: List<Pixel> = List.filled(width * floor_y, Pixel {}) }

// `carried` is drawn over the rest, wherever it is, since it hasn't been put down yet.
pub fn paint(shown: Scene, cursor: Spot, palette: ColorSupport, carried: Thing? = none) -> Frame {
  at_cursor = carried else shown.thing_at(cursor)
  lit = if at_cursor is some(thing) { area_of(thing, shown) } else { empty_area(cursor, shown) }

  var bitmap = Bitmap {}
  bitmap.light(lit)
  for thing in shown.things { bitmap.stamp(thing, area_of(thing, shown), palette) }
  if carried is some(thing) { bitmap.stamp(thing, lit, palette) }

  var frame = bitmap.to_frame()
  frame.put(0, rows - 1, "▔".repeat(width), floorboards)
  draw_brackets(edit frame, lit)
  frame
}

fn draw_brackets(edit frame: Frame, around: Area) {
  row = (around.y + around.height / 2) / 2
  frame.put(max(around.x - 1, 0), row, "[", bracket)
  frame.put(min(around.x + around.width, width - 1), row, "]", bracket)
}

// Returns the y just below whatever stands at this spot.
fn ground(spot: Spot, shown: Scene) -> Int { floor_y - spot.elevation(shown.things) }

fn area_of(thing: Thing, shown: Scene) -> Area {
  lines = art.drawing(thing.noun).rows()
  margin = (thing.noun.shape.width * column_width - lines[0].size) / 2
  Area {
    x: thing.column * column_width + margin,
    y: ground(thing.spot(), shown) - lines.size,
    width: lines[0].size,
    height: lines.size,
  }
}

fn empty_area(spot: Spot, shown: Scene) -> Area {
  Area {
    x: spot.column * column_width + (column_width - small_width) / 2,
    y: ground(spot, shown) - small_height,
    width: small_width,
    height: small_height,
  }
}

// Carried furniture may stick out of the picture, and that part isn't drawn.
fn Bitmap.change(edit self, x: Int, y: Int, change: fn(edit Pixel)) {
  if 0 <= x < width and 0 <= y < floor_y { change(edit @pixels[y * width + x]) }
}

// A cell has one background, so this lights whole cells.
fn Bitmap.light(edit self, area: Area) {
  for y in area.y.floor_div(2) * 2..(area.y + area.height).round_up(2) {
    for x in area.x..area.x + area.width { @change(x, y, pixel => pixel.paper = lit_wall) }
  }
}

fn Bitmap.stamp(edit self, thing: Thing, area: Area, palette: ColorSupport) {
  for dy, line in art.drawing(thing.noun).rows() {
    for dx, mark in line.bytes {
      @change(area.x + dx, area.y + dy, pixel => {
        if mark == '#' { pixel.ink = art.ink(thing.color) }
        if mark == '+' { pixel.paper = art.tint(palette, thing.color) }
      })
    }
  }
}

fn Bitmap.to_frame(self) -> Frame {
  var frame = Frame.new((width, rows))
  for row in 0..floor_y / 2 {
    for x in 0..width {
      (glyph, style) = cell(@pixels[row * 2 * width + x], @pixels[(row * 2 + 1) * width + x])
      frame.put(x, row, glyph, style)
    }
  }

  frame
}

fn cell(upper: Pixel, lower: Pixel) -> (Str, Style) {
  match (upper.ink, lower.ink) {
    (none, none) => (" ", Style { background: upper.paper })
    (none, some(color)) => ("▄", Style { color, background: upper.paper })
    (some(color), none) => ("▀", Style { color, background: lower.paper })
    (some(color), some(background)) =>
      (if color == background { "█" } else { "▀" }, Style { color, background })
  }
}
