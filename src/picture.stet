// Paints a scene, with a cursor on one spot.
import colors { ColorSupport }
import extra/tui { Frame, Style }
import ./art
import ./scene { Scene, Spot, Thing }

// These are in pixels. A pixel is one character wide, and half a row tall.
const column_width = 10
const small_width = 8
const small_height = 7
const floor_y = 22

pub const width = scene.columns * column_width
pub const rows = floor_y / 2 + 1

const wall: tui.Color = :numbered(109)
const lit_wall: tui.Color = :numbered(116)
const bracket = Style { color: :numbered(16), background: :numbered(226), bold: true }

// With 16 colors the floor's tan would come out bright red, so it's the terminal's light gray.
fn floorboards(palette: ColorSupport) -> Style {
  Style {
    color: :numbered(94),
    background: if palette is :ansi16 { :white } else { :numbered(180) },
  }
}

// Ink is drawn with block characters, and paper as their background. So a terminal without colors
// still shows the shapes. `layer` says whose ink it is, counting things as they're drawn.
data Pixel { ink: tui.Color? = none, layer: Int = 0, paper: tui.Color = wall }
data Area { x: Int, y: Int, width: Int, height: Int }

type Bitmap { pixels: List<Pixel> = List.filled(width * floor_y, Pixel {}) }

// `carried` is drawn over the rest, wherever it is, since it hasn't been put down yet.
pub fn paint(shown: Scene, cursor: Spot, palette: ColorSupport, carried: Thing? = none) -> Frame {
  at_cursor = carried else shown.thing_at(cursor)
  lit = if at_cursor is some(thing) { area_of(thing, shown) } else { empty_area(cursor, shown) }

  var layers = shown.things
    .sorted_by(thing => (thing.level, thing.column))
    .map(thing => (thing, area_of(thing, shown)))
  if carried is some(thing) { layers.push((thing, lit)) }

  var bitmap = Bitmap {}
  bitmap.light(lit)
  for layer, (thing, area) in layers { bitmap.stamp(thing, area, layer, palette) }

  // Going backward, a leg that has become an edge doesn't get a second edge beside it.
  for layer, (thing, area) in reverse layers { bitmap.outline(thing, area, layer, palette) }

  var frame = bitmap.to_frame()
  frame.put(0, rows - 1, "▔".repeat(width), floorboards(palette))
  draw_brackets(edit frame, lit)
  frame
}

fn draw_brackets(edit frame: Frame, around: Area) {
  row = (around.y + around.height / 2) / 2
  frame.put(max(around.x - 1, 0), row, "[", bracket)
  frame.put(min(around.x + around.width, width - 1), row, "]", bracket)
}

// Returns the y just below whatever stands at this spot.
fn ground(spot: Spot, shown: Scene) -> Int { floor_y - spot.elevation(shown.things) }

fn area_of(thing: Thing, shown: Scene) -> Area {
  lines = art.drawing(thing.noun).rows()
  margin = (thing.noun.shape.width * column_width - lines[0].size) / 2
  Area {
    x: thing.column * column_width + margin,
    y: ground(thing.spot(), shown) - lines.size,
    width: lines[0].size,
    height: lines.size,
  }
}

fn empty_area(spot: Spot, shown: Scene) -> Area {
  Area {
    x: spot.column * column_width + (column_width - small_width) / 2,
    y: ground(spot, shown) - small_height,
    width: small_width,
    height: small_height,
  }
}

// Carried furniture may stick out of the picture, and that part isn't drawn.
fn Bitmap.change(edit self, x: Int, y: Int, change: fn(edit Pixel)) {
  if 0 <= x < width and 0 <= y < floor_y { change(edit @pixels[y * width + x]) }
}

// A cell has one background, so this lights whole cells.
fn Bitmap.light(edit self, area: Area) {
  for y in area.y.floor_div(2) * 2..(area.y + area.height).round_up(2) {
    for x in area.x..area.x + area.width { @change(x, y, pixel => pixel.paper = lit_wall) }
  }
}

fn Bitmap.stamp(edit self, thing: Thing, area: Area, layer: Int, palette: ColorSupport) {
  for dy, line in art.drawing(thing.noun).rows() {
    for dx, mark in line.bytes {
      @change(area.x + dx, area.y + dy, pixel => {
        if mark == '#' { (pixel.ink, pixel.layer) = (art.ink(thing.color), layer) }
        if mark == '+' { pixel.paper = art.tint(palette, thing.color) }
      })
    }
  }
}

// Draws an edge on each earlier thing of the same color, where this one touches it. So the edge
// goes on a table, and not on the mouse that's on it, which has few pixels to spare.
fn Bitmap.outline(edit self, thing: Thing, area: Area, layer: Int, palette: ColorSupport) {
  ink = art.ink(thing.color)
  for y in max(area.y, 0)..area.y + area.height {
    for x in area.x..min(area.x + area.width, width) {
      own = @pixels[y * width + x]
      if own.layer != layer or own.ink != ink { continue }
      for (dx, dy) in [(-1, 0), (1, 0), (0, -1), (0, 1)] {
        @change(x + dx, y + dy, next => {
          if next.layer < layer and next.ink == ink { next.ink = art.edge(palette, thing.color) }
        })
      }
    }
  }
}

fn Bitmap.to_frame(self) -> Frame {
  var frame = Frame.new((width, rows))
  for row in 0..floor_y / 2 {
    for x in 0..width {
      (glyph, style) = cell(@pixels[row * 2 * width + x], @pixels[(row * 2 + 1) * width + x])
      frame.put(x, row, glyph, style)
    }
  }

  frame
}

fn cell(upper: Pixel, lower: Pixel) -> (Str, Style) {
  match (upper.ink, lower.ink) {
    (none, none) => (" ", Style { background: upper.paper })
    (none, some(color)) => ("▄", Style { color, background: upper.paper })
    (some(color), none) => ("▀", Style { color, background: lower.paper })
    (some(color), some(background)) =>
      (if color == background { "█" } else { "▀" }, Style { color, background })
  }
}
