import colors { ColorSupport }
import ./rooms { Stamp, a, is_at, room, stamped, the, two_cats }
import ./words { Color, Noun }

test "each drawing fills its columns, or fits under a table" {
  noun = each(Noun.all)
  lines = art.drawing(noun).rows()
  if noun.shape.is_furniture {
    expect lines.all(line => line.size == noun.shape.width * column_width)
  } else {
    expect lines.all(line => line.size == small_width) and lines.size <= small_height
  }

  expect not noun.shape.has_legs or noun.height > small_height
}

test "the tallest pile fits in the picture" {
  pile = room([a(each(Noun.all.filter(noun => noun.shape.has_top)), 0), a(:caja, 0, 1)])
  expect area_of(a(:gato, 0, 2), pile).y >= 0
}

test "a cat is drawn on the table, and another under it" {
  lines = paint(two_cats(), Spot { column: 3, level: 1 }, :ansi256).text().lines()
  expect lines[3..11].map(line => line.trim_prefix(" ".repeat(20))) == [
    " █▄▄▄█",
    " █▄█▄█  █ [        ]",
    "  ███▄▄ █",
    "▄▄▀▀▀▀▀▀▄▄▄▄▄▄▄▄▄▄▄▄",
    "█▀▀▀▀▀▀▀▀▀▀▀▀▀▀▀▀▀▀█                       ▄▄▄▄",
    "█          █▀█▀█  ▄█                     ▄██████▄",
    "█          ▀███▀  ██                        ██",
    "█           █████▄▀█                       ▄██▄",
  ]
}

test "furniture that's carried off the edge is cut off" {
  frame = paint(room([]), Spot { column: 7, level: 0 }, :ansi256, carried: a(:mesa, 7))
  expect frame.text().lines()[7] == "{" ".repeat(70)}█▀▀▀▀▀▀▀▀▀"
}

// Returns the color of each pixel of the frame, by its (x, y).
fn shades_of(frame: Frame) -> Map<(Int, Int), tui.Color> {
  var shades = Map<(Int, Int), tui.Color>()
  for row, runs in frame.runs()[..rows - 1] {
    var x = 0
    for run in runs {
      for glyph in run.text.chars {
        shades[(x, row * 2)] = if glyph is '▀' | '█' {
          run.style.color
        } else {
          run.style.background
        }

        shades[(x, row * 2 + 1)] = if glyph is '▄' | '█' {
          run.style.color
        } else {
          run.style.background
        }

        x += 1
      }
    }
  }

  shades
}

// Returns the pixels of the frame that show this color, as (x, y), from the top down.
fn pixels_in(frame: Frame, color: Color) -> List<(Int, Int)> {
  shades_of(frame)
    .filter_map((at, shade) => if shade == art.ink(color) { at } else { none })
    .sorted_by(((_, y)) => y)
}

// The cursor is out of the way, so that its brackets hide nothing.
fn painted(things: [Thing], palette: ColorSupport = :ansi256) -> Frame {
  paint(room(things), Spot { column: 7, level: 0 }, palette)
}

// Gives each thing a color of its own, to find it by.
fn told_apart(things: [Thing]) -> List<Thing> {
  List.filled_by(things.size, i => Thing { ..things[i], color: Color.all[i] })
}

// A student judges by what's drawn.
fn expect_drawn_where_they_are(placed: [Thing]) {
  things = told_apart(placed)
  frame = painted(things)
  drawn = things.map(thing => pixels_in(frame, thing.color))

  for i, thing in things {
    // All of it can be seen, in its own columns, just as if it stood alone.
    alone = pixels_in(painted([Thing { ..thing, level: scene.floor }]), thing.color)
    expect alone.size == art.drawing(thing.noun).pixels.count("#")
    expect alone.all(((x, _)) => thing.covers(x / column_width))
    feet = drawn[i].map(((_, y)) => y).max() else panic("it isn't drawn")
    lifted = alone.map(((x, y)) => (x, y + feet - (floor_y - 1)))
    expect Set.of(drawn[i]) == Set.of(lifted)

    // It touches the floor, or the thing that's just below it.
    if thing.level <= scene.floor {
      expect feet == floor_y - 1
    } else {
      base = things.find_where(
        other => other.level == thing.level - 1 and other.covers(thing.column)
      ) else panic("it has no base")
      expect drawn[i].any(((x, y)) => y == feet and drawn[base].has((x, y + 1)))
    }
  }
}

test "everything is drawn whole, on and under everything that it can be" {
  base = each(Noun.all.filter(noun => noun.shape.has_top))
  for noun in Noun.all.filter(noun => not noun.shape.is_furniture) {
    for column in 0..base.shape.width {
      below: List<Thing> = if base.shape.has_legs { [a(noun, column, -1)] } else { [] }
      expect_drawn_where_they_are([a(base, 0), a(noun, column, 1)] + below)
    }
  }
}

test "any picture is drawn as it is" (stamps: List<Stamp>) {
  on_the_left = stamps.filter(stamp => stamp.column < 5)
  expect_drawn_where_they_are(stamped(on_the_left.first_items(Color.all.size)).things)
}

// Returns the y of each row of pixels that a thing is drawn in. Furniture begins at its surface,
// which is the first row that it mostly fills.
fn heights_in(frame: Frame, thing: Thing) -> Set<Int> {
  ys = pixels_in(frame, thing.color).map(((_, y)) => y)
  if not thing.noun.shape.is_furniture { return Set.of(ys) }
  surface = ys.first_where(y => ys.count(other => other == y) > column_width / 2)
    else panic("it has no surface")
  Set.of(ys.filter(y => y >= surface))
}

test "each noun is drawn as tall as the word list says" {
  thing = a(each(Noun.all), 0)
  expect heights_in(painted([thing]), thing)
    == Set.of(List.filled_by(thing.noun.height, up => floor_y - 1 - up))
}

// Packs things into the first columns, with extra boxes and books so that there are piles.
fn crowded(stamps: [Stamp]) -> List<Thing> {
  nouns = Noun.all.flat_map(noun => List.filled(if noun.shape is :stackable { 5 } else { 1 }, noun))
  packed =
    stamps.first_items(Color.all.size).map(stamp => Stamp { ..stamp, column: stamp.column % 3 })
  stamped(packed, nouns).things
}

test "neighbors are beside just if they're at one level, or are drawn at any one height" (
  stamps: List<Stamp>,
) {
  things = told_apart(crowded(stamps))
  frame = painted(things)
  heights = things.map(thing => heights_in(frame, thing))
  for i, thing in things {
    for j, other in things {
      are_neighbors = thing.end() == other.column or other.end() == thing.column
      at_one_level = max(thing.level, 0) == max(other.level, 0)
      said = is_at(the(thing.noun, thing.color), :beside, the(other.noun, other.color))
      expect said.is_true_of(things)
        == (are_neighbors and (at_one_level or heights[i].has_any(heights[j])))
    }
  }
}

test "no two nouns or colors look alike" {
  expect Set.of(Noun.all.map(noun => art.drawing(noun).pixels)).size == Noun.all.size
  for color in Color.all {
    expect Color.all.count(other => art.ink(other) == art.ink(color)) == 1
  }
}

// Names one of the terminal's 256 colors. From 16 they have six levels each of red, green and blue,
// and from 232 they're grays.
fn name_of(shade: tui.Color) -> Color? {
  :numbered(number) = shade else return none
  if number >= 232 { return :gris }
  at = Int(number) - 16
  match (at / 36, at / 6 % 6, at % 6) {
    (0, 0, 0) => :negro
    (5, 5, 5) => :blanco
    (3..=5, 0, 0) => :rojo
    (0, 2..=5, 0) => :verde
    (0, 0, 2..=5) => :azul
    (4..=5, 4..=5, 0) => :amarillo
    (2..=3, 1, 0) => :marron
    else => none
  }
}

test "each color is painted as its name says" {
  color = each(Color.all)
  expect name_of(art.ink(color)) == color
}

// Returns the escape sequence that shows this color on such a terminal.
fn as_shown(color: tui.Color, palette: ColorSupport) -> Text {
  tui.format_runs([tui.Run { text: "█", style: Style { color } }], palette)
}

test "on any terminal with colors, a thing's color is unlike the others and all that's behind it" {
  palette = each(ColorSupport.ansi16, :ansi256, :true_color)
  in_use =
    Color.all.map(art.ink) + Color.all.map(color => art.tint(palette, color)) + [wall, lit_wall]
  for color in Color.all {
    ink = as_shown(art.ink(color), palette)
    expect in_use.count(other => as_shown(other, palette) == ink) == 1
  }
}

test "the floor is tan, or light gray with 16 colors, and never a thing's color" {
  (palette, color) = each(
    (ColorSupport.ansi16, tui.Color.white),
    (:ansi256, :numbered(180)),
    (:true_color, :numbered(180)),
  )

  expect painted([], palette).runs()[rows - 1].map(run => run.style.background) == [color]
  expect Color.all.all(other => as_shown(art.ink(other), palette) != as_shown(color, palette))
}

// Returns what the terminal shows on the two sides of each place where two drawings touch.
fn contacts(
  frame: Frame,
  palette: ColorSupport,
  first: [(Int, Int)],
  second: [(Int, Int)],
) -> List<(Text, Text)> {
  shades = shades_of(frame)
  var found = List<(Text, Text)>()
  for (x, y) in first {
    for next in second.filter(
      ((other_x, other_y)) => (other_x - x).abs() + (other_y - y).abs() == 1
    ) {
      found.push((as_shown(shades[(x, y)], palette), as_shown(shades[next], palette)))
    }
  }

  found
}

test "a brown dog, box and book stand out from their brown furniture" {
  palette = each(ColorSupport.ansi16, :ansi256)
  things = [a(:taburete, 0), a(:perro, 0, -1), a(:silla, 2), a(:caja, 2, -1), a(:libro, 2, 1)]
  drawn = Color.all.map(color => pixels_in(painted(told_apart(things)), color))
  for (furniture, thing) in [(0, 1), (2, 3), (2, 4)] {
    touching = contacts(painted(things, palette), palette, drawn[furniture], drawn[thing])
    expect not touching.is_empty() and touching.all(((one, other)) => one != other)
  }
}

fn expect_edges_to_show(things: [Thing], palette: ColorSupport) {
  (frame, apart) = (painted(things, palette), painted(told_apart(things)))
  shades = shades_of(frame)
  drawn = told_apart(things).map(thing => pixels_in(apart, thing.color))
  for i, thing in things {
    ink = as_shown(art.ink(thing.color), palette)
    for earlier in drawn[..i] {
      touching = contacts(frame, palette, drawn[i], earlier)
      expect not touching.has((ink, ink))
      expect touching.is_empty() or touching.any(((one, other)) => one != other)
    }

    // None of it is lost against the wall, or has a color with another name.
    others = Color.all.filter(color => color != thing.color).map(art.ink) + [wall, lit_wall]
    misleading = others.map(color => as_shown(color, palette))
    expect not drawn[i].any(at => misleading.has(as_shown(shades[at], palette)))

    // Leaving aside a back or arms, at least half of it is in its own color.
    heights = heights_in(apart, told_apart(things)[i])
    body = drawn[i].filter(((_, y)) => heights.has(y))
    expect 2 * body.count(at => shades[at] == art.ink(thing.color)) >= body.size
  }
}

test "in any picture, edges show and each thing keeps its color" (
  stamps: List<Stamp>,
  color: Color,
  has_16_colors: Bool,
  is_one_color: Bool,
) {
  things = crowded(stamps).map(thing => if is_one_color or thing.color is :negro {
    Thing { ..thing, color }
  } else {
    thing
  })

  expect_edges_to_show(things, if has_16_colors { :ansi16 } else { :ansi256 })
}

test "edges show in every color, on furniture that's touched from every side" {
  color = each(Color.all)
  things = [
    a(:comoda, 0),
    a(:silla, 1),
    a(:caja, 1, -1),
    a(:caja, 1, 1),
    a(:taburete, 2),
    a(:libro, 2, 1),
    a(:libro, 2, 2),
    a(:mesa, 3),
  ]
  expect_edges_to_show(
    things.map(thing => Thing { ..thing, color }),
    each(ColorSupport.ansi16, :ansi256, :true_color),
  )
}

test "a mouse that's held in front of a box of its color can be seen" {
  spot = Spot { column: 0, level: 0 }
  mouse = pixels_in(painted([a(:raton, 0)]), :marron)
  box = pixels_in(painted([a(:caja, 0)]), :marron).filter(at => not mouse.has(at))
  palette = each(ColorSupport.ansi16, :ansi256)
  frame = paint(room([a(:caja, 0)]), spot, palette, carried: a(:raton, 0))
  expect Set.of(pixels_in(frame, :marron)).has_all(Set.of(mouse))
  expect contacts(frame, palette, mouse, box).all(((one, other)) => one != other)
}

test "with no colors, an edge takes nothing from a shape" {
  things = [a(:silla, 0), a(:caja, 0, 1)]
  expect pixels_in(painted(things, :no_color), :marron).size
    == things.sum(thing => art.drawing(thing.noun).pixels.count("#"))
}
