// A drawing of each noun, and the paint for each color. A terminal's cell holds two pixels, one
// above the other, so pixels are about square.
import colors { ColorSupport }
import extra/tui
import ./words { Color, Noun }

// In `pixels`, # is the thing's color. + is a tint of it, for a part that other things stand in
// front of, such as a sofa's back.
pub data Drawing { pixels: Str }

pub fn Drawing.rows(self) -> List<Str> { @pixels.lines() }

pub table ink(color: Color) -> tui.Color {
  :marron   => :numbered(94)
  :negro    => :numbered(16)
  :blanco   => :numbered(231)
  :gris     => :numbered(241)
  :rojo     => :numbered(160)
  :amarillo => :numbered(220)
  :verde    => :numbered(28)
  :azul     => :numbered(20)
}

// With 16 colors a tint would come out as one of the inks, so they're all the terminal's light
// gray.
pub table tint(palette: ColorSupport, color: Color) -> tui.Color {
  :ansi16 | _         => :white
  _       | :marron   => :numbered(137)
  _       | :negro    => :numbered(238)
  _       | :blanco   => :numbered(252)
  _       | :gris     => :numbered(246)
  _       | :rojo     => :numbered(174)
  _       | :amarillo => :numbered(186)
  _       | :verde    => :numbered(71)
  _       | :azul     => :numbered(68)
}

// The line where two things of one color touch. It's another shade of that color, or light gray if
// the terminal has none. With no colors it's left as it is, or it would make a hole in the shape.
pub table edge(palette: ColorSupport, color: Color) -> tui.Color {
  :plain or :no_color | _         => ink(color)
  :ansi16             | :rojo     => :red
  :ansi16             | :verde    => :numbered(10)
  :ansi16             | :azul     => :blue
  :ansi16             | _         => :white
  _                   | :marron   => :numbered(179)
  _                   | :negro    => :numbered(239)
  _                   | :blanco   => :numbered(250)
  _                   | :gris     => :numbered(237)
  _                   | :rojo     => :numbered(88)
  _                   | :amarillo => :numbered(142)
  _                   | :verde    => :numbered(40)
  _                   | :azul     => :numbered(33)
}

pub fn drawing(noun: Noun) -> Drawing {
  match noun {
    :mesa => Drawing { pixels: mesa }
    :silla => Drawing { pixels: silla }
    :cama => Drawing { pixels: cama }
    :taburete => Drawing { pixels: taburete }
    :sofa => Drawing { pixels: sofa }
    :sillon => Drawing { pixels: sillon }
    :comoda => Drawing { pixels: comoda }
    :gato => Drawing { pixels: gato }
    :perro => Drawing { pixels: perro }
    :raton => Drawing { pixels: raton }
    :conejo => Drawing { pixels: conejo }
    :tortuga => Drawing { pixels: tortuga }
    :pez => Drawing { pixels: pez }
    :pato => Drawing { pixels: pato }
    :aguila => Drawing { pixels: aguila }
    :lampara => Drawing { pixels: lampara }
    :flor => Drawing { pixels: flor }
    :reloj => Drawing { pixels: reloj }
    :pelota => Drawing { pixels: pelota }
    :caja => Drawing { pixels: caja }
    :libro => Drawing { pixels: libro }
  }
}

const mesa = """
  ####################
  ####################
  #..................#
  #..................#
  #..................#
  #..................#
  #..................#
  #..................#
  #..................#
  """

const silla = """
  #.........
  #.........
  #.........
  #.........
  #.........
  #.........
  #.........
  ##########
  ##########
  #........#
  #........#
  #........#
  #........#
  #........#
  #........#
  #........#
  """

const cama = """
  #...................
  #...................
  #...................
  #+++++.............#
  #+++++.............#
  #++++++++++++++++++#
  #++++++++++++++++++#
  ####################
  ####################
  #..................#
  #..................#
  #..................#
  #..................#
  #..................#
  #..................#
  #..................#
  """

const taburete = """
  .########.
  ##########
  #........#
  #........#
  #........#
  #........#
  #........#
  #........#
  #........#
  """

const sofa = """
  ..+++++++..+++++++..
  ..+++++++..+++++++..
  .++++++++++++++++++.
  .++++++++++++++++++.
  #++++++++++++++++++#
  #++++++++++++++++++#
  ####################
  ####################
  #........##........#
  ####################
  ####################
  .##..............##.
  """

const sillon = """
  ..++++++..
  ..++++++..
  .++++++++.
  .++++++++.
  #++++++++#
  #++++++++#
  ##########
  ##########
  #........#
  ##########
  ##########
  .#......#.
  """

const comoda = """
  ##########
  #........#
  #...##...#
  #........#
  ##########
  #...##...#
  #........#
  ##########
  .#......#.
  """

const gato = """
  #...#...
  #####...
  #.#.#..#
  #####..#
  .###...#
  .#####.#
  .######.
  """

const perro = """
  ....##..
  #...#.##
  #...####
  ######..
  ######..
  #....#..
  #....#..
  """

const raton = """
  ....##..
  #...##..
  #.###.#.
  .#######
  """

const conejo = """
  ....#.#.
  ....#.#.
  ....###.
  ..###.##
  .#######
  #######.
  .###.##.
  """

const tortuga = """
  .###....
  ##.##.##
  #.#.#.##
  #######.
  .#..#...
  """

const pez = """
  ....##..
  #..####.
  ######.#
  ########
  #..####.
  ....##..
  """

const pato = """
  ....###.
  ....#.##
  #...###.
  ######..
  #######.
  .#####..
  ..#.#...
  """

const aguila = """
  #..###.#
  ##.##.##
  ########
  .######.
  ...##...
  ..####..
  ..#..#..
  """

const lampara = """
  ..####..
  .######.
  ########
  ...##...
  ...##...
  ...##...
  ..####..
  """

const flor = """
  ..#.#.#.
  ..#####.
  ...###..
  .#..#..#
  ..#.#.#.
  ...###..
  ...###..
  """

const reloj = """
  .#####..
  #..#..#.
  #..#..#.
  #..##.#.
  #.....#.
  .#####..
  .#...#..
  """

const pelota = """
  ..####..
  .#.####.
  .######.
  .######.
  .######.
  ..####..
  """

const caja = """
  ########
  ###..###
  ########
  ########
  ########
  ########
  """

const libro = """
  ########
  ##......
  ##.####.
  ########
  """
