// An exercise is the teacher's picture and the sentences that she picked. This module also reads
// and writes it as JSON.
import json { Json }
import ./meaning
import ./scene { Scene, Thing }
import ./sentence { Sentence }
import ./sheet { is_sheet }

pub type Exercise { pub readonly picture: Scene, pub readonly sentences: List<Sentence> }
  // It can be solved, since the teacher's picture solves it.
  claim every said in @sentences { meaning.is_true(said, @picture.things) }
  // None of its sentences says "el gato" where two cats fit.
  claim every said in @sentences { meaning.is_unambiguous(said, @picture.things) }
  // None has a plural that can be read in two ways, so the file is never refused for one.
  claim every said in @sentences { said.has_one_reading() }

pub fn Exercise.empty() -> Exercise { Exercise { picture: Scene.empty(), sentences: [] } }

fn is_usable(said: Sentence, picture: Scene) -> Bool {
  said.has_one_reading() and said.is_true_of(picture.things)
}

// Picks a sentence that describes the picture, or drops one that's already picked.
pub fn Exercise.toggle(edit self, said: Sentence) {
  require is_usable(said, @picture)
  proved require is_usable(said, @picture)
  claim @picture == old @picture
  claim every other: Sentence {
    @sentences.has(other) == ((old @sentences).has(other) != (other == said))
  }

  if @sentences.has(said) { @sentences.retain(kept => kept != said) } else { @sentences.push(said) }
}

// Returns the exercise with another picture, and only the sentences that are true of that one.
pub fn Exercise.with_picture(self, picture: Scene) -> Exercise {
  claim result.picture == picture
  claim result.sentences == @sentences.filter(said => meaning.is_true(said, picture.things))

  Exercise { picture, sentences: @sentences.filter(said => said.is_true_of(picture.things)) }
}

data SavedExercise { things: List<Thing>, sentences: List<Sentence> }

SavedExercise is Json { is_saved = true }

pub data Unreadable { reason: LogLine }

// The bytes are JSON that stands for this exercise, however it's spaced.
pub spec fn Exercise.is_held_by(self, bytes: [u8]) -> Bool {
  text = json.unmarked(bytes)
  is_utf8(text)
    and json.means_as_saved(text, SavedExercise { things: @picture.things, sentences: @sentences })
}

pub fn Exercise.to_json(self) -> Text {
  claim @is_held_by(result)

  saved = SavedExercise { things: @picture.things, sentences: @sentences }
  "{json.pretty(json.encode(saved))}\n"
}

pub fn Exercise.from_json(bytes: [u8]) -> Exercise {
  // Whatever was saved opens again, just as it was.
  claim every exercise: Exercise {
    if exercise.is_held_by(bytes) { succeeds and result == exercise }
  }

  claim if succeeds { result.is_held_by(bytes) }

  saved = json.decode_saved<SavedExercise>(bytes) catch e {
    fail Unreadable { reason: if is_sheet(bytes) { "it's a student's sheet" } else { "{e}" } }
  }

  picture = Scene.of(saved.things) catch _ {
    fail Unreadable { reason: "its things can't stand where it puts them" }
  }

  if saved.sentences.find_where(said => not is_usable(said, picture)) is some(at) {
    fail Unreadable { reason: "sentence {at + 1} doesn't describe its picture" }
  }

  Exercise { picture, sentences: saved.sentences }
}

// Returns whether the bytes are laid out as an exercise, even one that makes no sense.
pub fn is_exercise(bytes: [u8]) -> Bool {
  _ = json.decode_saved<SavedExercise>(bytes) catch _ { return false }
  true
}
