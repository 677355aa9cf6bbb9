// A student's attempt at an exercise or a quiz. It has the objects, but not where the teacher put
// them or which are extras, so it can only be marked by its sentences.
import ./exercise { Exercise }
import ./hand { Hand }
import ./item { Item, copies, in_order, is_made_from, item_of, placed }
import ./meaning
import ./phrase { Phrase }
import ./scene { Scene, Spot, Thing }
import ./sentence { Sentence }

pub type Attempt {
  pub readonly sentences: List<Sentence>,
  pub readonly picture: Scene,
  // What's left to place.
  pub readonly tray: List<Item>,
  // All that the student started with. They're only counted, so their spots mean nothing.
  objects: ProofOnly<List<Thing>>,
}
  // The picture and the tray always add up to the objects.
  claim every named: Phrase {
    supply(named, @picture, @tray) == meaning.how_many(named, @objects)
  }
  claim every said in @sentences { meaning.is_unambiguous(said, @objects) }
  claim every said in @sentences { meaning.has_its_things(said, @objects) }
  claim every method { @sentences == old @sentences and @objects == old @objects }

// Whatever the student does, no sentence says "el gato" while two cats in their picture fit.
pub proof fn no_second_cat(attempt: Attempt, said: Sentence) {
  require attempt.sentences.has(said)
  claim meaning.is_unambiguous(said, attempt.picture.things)

  // Each phrase fits no more things here than among all the objects, where it was unambiguous.
  at_most_its_objects(attempt, said.subject)
  match said.place {
    :at(_, landmark) => at_most_its_objects(attempt, landmark)
    :between(first, second) => {
      // "Entre" has a phrase for each side.
      at_most_its_objects(attempt, first)
      at_most_its_objects(attempt, second)
    }
  }
}

proof fn at_most_its_objects(attempt: Attempt, named: Phrase) {
  claim meaning.how_many(named, attempt.picture.things) <= meaning.how_many(named, attempt.objects)
}

// How many things fit a phrase, whether they're placed or not.
spec fn supply(named: Phrase, picture: Scene, tray: [Item]) -> Int {
  meaning.how_many(named, picture.things) + in_tray(named, tray)
}

spec fn in_tray(named: Phrase, tray: [Item]) -> Int {
  tray.count(item => item.noun == named.noun and (named.color is none or named.color == item.color))
}

// These things are only counted, so any spot will do.
fn to_count(items: [Item]) -> List<Thing> {
  items.map(item => Thing { noun: item.noun, color: item.color, column: 0, level: 0 })
}

pub fn Attempt.new(exercise: Exercise) -> Attempt {
  claim result.sentences == exercise.sentences
  claim result.tray == in_order(exercise.objects())
  claim result.objects == meaning.with_extras(exercise.picture.things, exercise.extras)

  prove every said in exercise.sentences {
    meaning.has_its_things(said, exercise.picture.things)
  } by {
    meaning.truth_takes_its_things(said, exercise.picture.things)
  }

  Attempt {
    sentences: exercise.sentences,
    picture: Scene.empty(),
    tray: in_order(exercise.objects()),
    objects: proof_only(exercise.picture.things + to_count(exercise.extras)),
  }
}

// Starts from the objects alone. This is none if a sentence names something that isn't among them,
// or is ambiguous.
pub fn Attempt.of(objects: [Item], sentences: [Sentence]) -> Attempt? {
  claim if result is some(made) {
    made.sentences == sentences
      and made.picture.things.is_empty()
      and made.tray == in_order(objects)
  }

  tray = in_order(objects)
  things = to_count(tray)
  if not sentences.all(
    said => said.has_one_reading() and said.refers_in(things) and said.has_enough_in(things)
  ) {
    return none
  }

  Attempt { sentences, picture: Scene.empty(), tray, objects: proof_only(things) }
}

pub fn Attempt.place(edit self, index: Size, spot: Spot) {
  require index < @tray.size

  item = @tray[index]
  @picture = @picture.adding(Thing {
    noun: item.noun,
    color: item.color,
    column: spot.column,
    level: spot.level,
  })

  _ = @tray.remove(index)
}

pub data NotInTray {}

// Places a whole picture at once.
pub fn Attempt.restore(edit self, picture: Scene) {
  require @picture.things.is_empty()
  claim succeeds == is_made_from(picture.things, old @tray)
  claim if succeeds { @picture == picture }

  var left = @tray
  for at, thing in picture.things {
    invariant every item: Item {
      placed(item, picture.things[..at]) + copies(item, left) == copies(item, @tray)
    }

    _ = left.remove(left.find(item_of(thing)) else fail NotInTray {})
  }

  (@picture, @tray) = (picture, left)
}

// Returns a thing to the tray, with whatever is on it.
pub fn Attempt.take_back(edit self, thing: Thing) {
  @tray.append(@picture.pile(thing).map(item_of))
  @picture = @picture.removing(thing)
}

pub fn Attempt.move(edit self, thing: Thing, to: Spot) { @picture = @picture.moving(thing, to) }

// Returns the attempt with its picture as it's drawn, or none if what's carried can't go there.
pub fn Attempt.as_drawn(self, hand: Hand) -> Attempt? {
  Attempt { ..self, picture: try hand.as_drawn(@picture) }
}

// A sentence is waiting until the things that it names are in the picture.
pub type Mark = right | wrong | waiting

pub fn Attempt.mark(self, said: Sentence) -> Mark {
  claim (result is :right) == meaning.is_true(said, @picture.things)
  claim if result is not :right {
    (result is :wrong) == meaning.has_its_things(said, @picture.things)
  }

  // A student is never told to wait for something that isn't in the tray.
  claim if result is :waiting and @sentences.has(said) {
    match said.place {
      :at(_, landmark) => in_tray(said.subject, @tray) + in_tray(landmark, @tray) > 0
      :between(first, second) =>
        in_tray(said.subject, @tray) + in_tray(first, @tray) + in_tray(second, @tray) > 0
    }
  }

  if said.is_true_of(@picture.things) { return :right }
  if said.has_enough_in(@picture.things) { :wrong } else { :waiting }
}

pub fn Attempt.is_solved(self) -> Bool {
  claim result == every said in @sentences { meaning.is_true(said, @picture.things) }

  @sentences.all(said => @mark(said) is :right)
}
