// A student's attempt at an exercise. It has the teacher's objects, but not where she put them, so
// it can only be marked by its sentences.
import ./exercise { Exercise }
import ./meaning
import ./scene { Scene, Spot, Thing }
import ./sentence { Sentence }
import ./words { Color, Noun }

pub data Item { noun: Noun, color: Color }

pub type Attempt {
  pub readonly sentences: List<Sentence>,
  pub readonly picture: Scene,
  // What's left to place.
  pub readonly tray: List<Item>,
}

fn item_of(thing: Thing) -> Item { Item { noun: thing.noun, color: thing.color } }

pub fn Attempt.new(exercise: Exercise) -> Attempt {
  claim result.sentences == exercise.sentences

  // The tray is in the word list's order, so that it gives nothing away.
  tray = exercise.picture.things.map(item_of).sorted_by(item => (Int(item.noun), Int(item.color)))
  Attempt { sentences: exercise.sentences, picture: Scene.empty(), tray }
}

pub fn Attempt.place(edit self, index: Size, spot: Spot) {
  require index < @tray.size

  item = @tray[index]
  @picture = @picture.adding(Thing {
    noun: item.noun,
    color: item.color,
    column: spot.column,
    level: spot.level,
  })

  _ = @tray.remove(index)
}

// Returns a thing to the tray, with whatever is on it.
pub fn Attempt.take_back(edit self, thing: Thing) {
  @tray.append(@picture.pile(thing).map(item_of))
  @picture = @picture.removing(thing)
}

pub fn Attempt.move(edit self, thing: Thing, to: Spot) { @picture = @picture.moving(thing, to) }

// A sentence is waiting until the things that it names are in the picture.
pub type Mark = right | wrong | waiting

pub fn Attempt.mark(self, said: Sentence) -> Mark {
  claim (result is :right) == meaning.is_true(said, @picture.things)

  if said.is_true_of(@picture.things) { return :right }
  if said.refers_in(@picture.things) { :wrong } else { :waiting }
}

pub fn Attempt.is_solved(self) -> Bool {
  claim result == every said in @sentences { meaning.is_true(said, @picture.things) }

  @sentences.all(said => @mark(said) is :right)
}
