import ./rooms { Stamp, a, room, stamped }

test "things go on tops and under legs" {
  pile = room([a(:mesa, 0)]).adding(a(:caja, 1, 1)).adding(a(:gato, 1, 2)).adding(a(:perro, 1, -1))
  expect pile.thing_at(Spot { column: 1, level: 0 }) == a(:mesa, 0)
  expect pile.thing_at(Spot { column: 1, level: -1 }) == a(:perro, 1, -1)
  expect pile.thing_at(Spot { column: 0, level: 1 }) is none
}

test "a thing is refused where it can't be" {
  start = room([a(:sofa, 0), a(:gato, 2), a(:mesa, 3), a(:caja, 3, -1)])
  expect start.adding(a(:mesa, 7)) fails :sticks_out
  expect start.adding(a(:silla, 0, 1)) fails :furniture_lifted
  expect start.adding(a(:perro, 1)) fails :taken
  expect start.adding(a(:comoda, 2)) fails :taken
  expect start.adding(a(:silla, 4)) fails :taken
  expect start.adding(a(:perro, 0, -1)) fails :unsupported
  expect start.adding(a(:perro, 2, 1)) fails :unsupported
  expect start.adding(a(:perro, 3, 2)) fails :unsupported
  expect start.adding(a(:perro, 6, 1)) fails :unsupported
}

test "a table goes over a cat, but not through a pile" {
  expect room([a(:gato, 1)]).adding(a(:mesa, 0)).things == [a(:gato, 1, -1), a(:mesa, 0)]
  expect room([a(:caja, 1), a(:gato, 1, 1)]).adding(a(:mesa, 0)) fails :taken
}

test "removing a table takes what's on it, and leaves what's under it" {
  start = room([a(:mesa, 0), a(:caja, 1, 1), a(:gato, 1, 2), a(:perro, 1, -1)])
  expect start.removing(a(:mesa, 0)).things == [a(:perro, 1)]
  expect start.removing(a(:perro, 1, -1)).things == start.things[..3]
}

test "moving a thing carries what's on it" {
  start = room([a(:mesa, 0), a(:gato, 1, 1), a(:perro, 0, -1)])
  expect start.moving(a(:mesa, 0), Spot { column: 4, level: 0 }).things
    == [a(:perro, 0), a(:mesa, 4), a(:gato, 5, 1)]
  expect start.moving(a(:mesa, 0), Spot { column: 7, level: 0 }) fails :sticks_out

  piles = room([a(:silla, 0), a(:caja, 0, 1), a(:libro, 2), a(:gato, 2, 1)])
  expect piles.moving(a(:libro, 2), Spot { column: 0, level: 2 }) fails :too_high
  expect piles.moving(a(:libro, 2), Spot { column: 0, level: -1 }) fails :taken
}

test "anything can be removed, or put back where it was" (stamps: List<Stamp>) {
  start = stamped(stamps)
  for thing in start.things {
    expect start.removing(thing).things.size < start.things.size
    expect Set.of(start.moving(thing, thing.spot()).things) == Set.of(start.things)
  }
}

test "a move loses nothing" (stamps: List<Stamp>, to: Spot) {
  start = stamped(stamps)
  for thing in start.things {
    after = start.moving(thing, to) catch _ { continue }
    expect after.things.map(kept => (kept.noun.name, kept.color.name)).sorted()
      == start.things.map(kept => (kept.noun.name, kept.color.name)).sorted()
  }
}

// The claims take each noun's shape from the word list, so this checks the list itself.
test "only furniture, boxes and books hold things, and only furniture has legs or is wide" {
  noun = each(Noun.all)
  expect noun.shape.has_top == (noun.shape.is_furniture or noun is :caja | :libro)
  expect noun.shape.is_furniture or (noun.shape.width == 1 and not noun.shape.has_legs)
}
