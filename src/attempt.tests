import ./rooms { Stamp, a, all, is_at, is_between, one, room, stamped, the }
import ./samples { cat_and_lamp, with_every_sentence }
import ./words { Noun }

// Places the tray's item that looks like this thing, where this thing is.
fn Attempt.put(edit self, thing: Thing) {
  @place(@tray.find(item_of(thing)) else panic("it isn't in the tray"), thing.spot())
}

fn Attempt.marks(self) -> List<Mark> { @sentences.map(said => @mark(said)) }

test "a picture that isn't the teacher's is accepted, with a cat left over" {
  var attempt = Attempt.new(cat_and_lamp())
  attempt.put(a(:mesa, 4))
  attempt.put(a(:lampara, 0, 0, :rojo))
  expect attempt.marks() == [:waiting, :wrong]

  attempt.put(a(:gato, 5, 1, :negro))
  expect attempt.marks() == [:right, :wrong] and not attempt.is_solved()

  attempt.move(a(:lampara, 0, 0, :rojo), Spot { column: 7, level: 0 })
  expect attempt.is_solved() and attempt.tray == [Item { noun: :gato, color: :blanco }]
}

// Returns the sentence's mark after each of the things is placed.
fn marks_while_placing(said: Sentence, things: [Thing]) -> List<Mark> {
  var made = Exercise.empty().with_picture(room(things))
  made.toggle(said)
  var attempt = Attempt.new(made), marks = List<Mark>()
  for thing in things {
    attempt.put(thing)
    marks.push(attempt.mark(said))
  }

  marks
}

test "a sentence waits for each of the cats that it names" {
  cats = [a(:gato, 0), a(:gato, 3), a(:gato, 1)]
  by_another = is_at(one(:gato), :beside, one(:gato))
  expect marks_while_placing(by_another, cats) == [:waiting, :wrong, :right]

  sides = [a(:gato, 0), a(:gato, 1), a(:gato, 3)]
  between_two = is_between(the(:flor), one(:gato), one(:gato))
  expect marks_while_placing(between_two, [a(:flor, 2)] + sides)
    == [:waiting, :waiting, :wrong, :right]

  between_the_others = is_between(the(:gato, :negro), all(:gato), all(:gato))
  expect marks_while_placing(between_the_others, [a(:gato, 2, 0, :negro)] + sides)
    == [:waiting, :waiting, :wrong, :right]
}

test "two cats are enough for los gatos, with a third in the tray" {
  things = [a(:flor, 4), a(:gato, 0), a(:gato, 1), a(:gato, 2)]
  expect marks_while_placing(is_at(all(:gato), :left_of, the(:flor)), things)
    == [:waiting, :waiting, :right, :right]
}

test "the wrong cat doesn't count" {
  var attempt = Attempt.new(cat_and_lamp())
  for thing in [a(:mesa, 0), a(:gato, 0, 1, :blanco), a(:gato, 0, -1, :negro)] {
    attempt.put(thing)
  }

  expect attempt.marks()[0] is :wrong
}

test "a refused item stays in the tray, and a removed pile goes back to it" {
  var attempt = Attempt.new(cat_and_lamp())
  full_tray = copy attempt.tray
  expect attempt.put(a(:mesa, 7)) fails :sticks_out
  expect attempt.picture.things.is_empty() and attempt.tray == full_tray

  attempt.put(a(:mesa, 0))
  attempt.put(a(:gato, 0, 1, :negro))
  attempt.take_back(a(:mesa, 0))
  expect attempt.picture.things.is_empty() and Set.of(attempt.tray) == Set.of(full_tray)
}

test "the teacher's picture can be rebuilt from the tray, and is accepted" (stamps: List<Stamp>) {
  picture = stamped(stamps)
  var attempt = Attempt.new(with_every_sentence(picture))
  for thing in picture.things.sorted_by(each_one => each_one.level.abs()) { attempt.put(thing) }
  expect attempt.is_solved() and attempt.tray.is_empty()
}

// The teacher is offered "al lado de", and a student gets a tick for it, both ways round or not at
// all.
fn expect_beside(things: [Thing], first: Noun, second: Noun, is_beside: Bool) {
  var attempt = Attempt.new(with_every_sentence(room(things)))
  for thing in things { attempt.put(thing) }
  for said in [is_at(the(first), :beside, the(second)), is_at(the(second), :beside, the(first))] {
    expect attempt.sentences.has(said) == is_beside
    expect attempt.mark(said) == if is_beside { :right } else { :wrong }
  }
}

const dog_on_stool: List<Thing> = [a(:taburete, 1), a(:perro, 1, 1)]

test "a cat on two books is beside a dog on a stool, and a cat on the floor isn't" {
  on_books = [a(:libro, 2), a(:libro, 2, 1), a(:gato, 2, 2)]
  expect_beside(dog_on_stool + on_books, :gato, :perro, true)
  expect_beside(dog_on_stool + [a(:gato, 2)], :gato, :perro, false)
}

test "a turtle on a book is beside a dresser, unless there's a gap" {
  turtle: List<Thing> = [a(:libro, 0), a(:tortuga, 0, 1)]
  expect_beside(turtle + [a(:comoda, 1)], :tortuga, :comoda, true)
  expect_beside(turtle + [a(:comoda, 2)], :tortuga, :comoda, false)
}

test "one pixel of shared height is enough to be beside" {
  things = [a(:pelota, 0), a(:caja, 1), a(:gato, 1, 1), a(:perro, 2)]
  expect_beside(things, :gato, :perro, true)
  expect_beside(things, :gato, :pelota, false)
}

test "a chair's back doesn't count for beside, and the same level does" {
  things = dog_on_stool + [a(:silla, 2), a(:libro, 0), a(:raton, 0, 1)]
  expect_beside(things, :perro, :silla, false)
  expect_beside(things, :raton, :perro, true)
}
