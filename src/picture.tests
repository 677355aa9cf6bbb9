import ./rooms { a, room, two_cats }
import ./words { Noun }

test "each drawing fills its columns, or fits under a table" {
  noun = each(Noun.all)
  lines = art.drawing(noun).rows()
  if noun.shape.is_furniture {
    expect lines.all(line => line.size == noun.shape.width * column_width)
  } else {
    expect lines.all(line => line.size == small_width) and lines.size <= small_height
  }

  expect (art.drawing(noun).top > 0) == noun.shape.has_top
  expect not noun.shape.has_legs or art.drawing(noun).top > small_height
}

test "the tallest pile fits in the picture" {
  pile = room([a(each(Noun.all.filter(noun => noun.shape.has_top)), 0), a(:caja, 0, 1)])
  expect area_of(a(:gato, 0, 2), pile).y >= 0
}

test "a cat is drawn on the table, and another under it" {
  lines = paint(two_cats(), Spot { column: 3, level: 1 }).text().lines()
  expect lines[3..11].map(line => line.trim_prefix(" ".repeat(20))) == [
    " █▄▄▄█",
    " █▄█▄█  █ [        ]",
    "  ███▄▄ █",
    "▄▄▀▀▀▀▀▀▄▄▄▄▄▄▄▄▄▄▄▄",
    "██▀▀▀▀▀▀▀▀▀▀▀▀▀▀▀▀██                       ▄▄▄▄",
    "█          █▀█▀█  ▄█                     ▄██████▄",
    "█          ▀███▀  ██                        ██",
    "█           █████▄▀█                       ▄██▄",
  ]
}

test "furniture that's carried off the edge is cut off" {
  frame = paint(room([]), Spot { column: 7, level: 0 }, carried: a(:mesa, 7))
  expect frame.text().lines()[7] == "{" ".repeat(70)}██▀▀▀▀▀▀▀▀"
}
