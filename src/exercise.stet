// An exercise is the teacher's picture, the sentences that she picked, and the extras that students
// get besides her objects. This module also reads and writes it as JSON.
part proofs/exercise

import json { Json }
import ./item { Item, copies, in_order, item_of, placed }
import ./meaning
import ./scene { Scene, Thing }
import ./sentence { Sentence }
import ./sheet { is_sheet }

pub const max_extras = 3

pub type Exercise {
  pub readonly picture: Scene,
  pub readonly sentences: List<Sentence>,
  pub readonly extras: List<Item>,
}
  // It can be solved, since the teacher's picture solves it.
  claim every said in @sentences { meaning.is_true(said, @picture.things) }
  // None of its sentences says "el gato" where two cats fit, even if a student places every extra.
  claim every said in @sentences {
    meaning.is_unambiguous(said, meaning.with_extras(@picture.things, @extras))
  }
  // None has a plural that can be read in two ways, so the file is never refused for one.
  claim every said in @sentences { said.has_one_reading() }
  claim @extras.size <= 3 and every extra in @extras { copies(extra, @extras) == 1 }
  // Picking never gives it a second wording of a fact.
  claim every method {
    every said in @sentences {
      (old @sentences).has(said) or @sentences.count(other => @is_one_fact(said, other)) == 1
    }
  }

pub spec fn Exercise.is_one_fact(self, said: Sentence, other: Sentence) -> Bool {
  meaning.is_one_fact(said, other, meaning.with_extras(@picture.things, @extras))
}

pub fn Exercise.empty() -> Exercise {
  Exercise { picture: Scene.empty(), sentences: [], extras: [] }
}

// How many of this item a student gets.
pub spec fn given(item: Item, exercise: Exercise) -> Int {
  placed(item, exercise.picture.things) + copies(item, exercise.extras)
}

// Everything that a student gets. The extras come last, so it's only ever shown by `in_order`.
pub fn Exercise.objects(self) -> List<Item> {
  claim every item: Item { copies(item, result) == given(item, self) }

  @picture.things.map(item_of) + @extras
}

fn is_usable(said: Sentence, picture: Scene, extras: List<Item>) -> Bool {
  claim result
      == (said.has_one_reading()
        and meaning.is_true(said, picture.things)
        and meaning.is_unambiguous(said, meaning.with_extras(picture.things, extras))) by {
    if meaning.is_true(said, picture.things) {
      sentence.ambiguous_by_extras(said, picture.things, extras)
    }
  }

  said.has_one_reading() and said.is_true_of(picture.things) and not said.could_mean_any(extras)
}

// Returns the picked sentences that are one fact with this one, in any wording.
fn Exercise.wordings_of(self, said: Sentence) -> List<Sentence> {
  claim result == @sentences.filter(pick => @is_one_fact(said, pick))

  objects = @objects()
  prove every pick in @sentences {
    said.means_the_same(pick, objects) == @is_one_fact(said, pick)
  } by {
    sentence.facts_go_by_objects(said, pick, objects, meaning.with_extras(@picture.things, @extras))
  }

  @sentences.filter(pick => said.means_the_same(pick, objects))
}

// `in_other_words` has the number of picks that say the same.
pub type PickState = picked | in_other_words(Size) | unpicked

pub fn Exercise.pick_state(self, said: Sentence) -> PickState {
  wordings = @wordings_of(said)
  if wordings.has(said) { return :picked }
  if wordings.is_empty() { :unpicked } else { :in_other_words(wordings.size) }
}

// Picks a sentence that describes the picture, or drops one that's already picked. If its fact is
// picked in other words, it replaces those picks, and takes the first one's place.
pub fn Exercise.toggle(edit self, said: Sentence) {
  // A plain `require` is tested when it runs, which covers the tests' calls too. A proved one never
  // runs, but makes each caller in the program prove it, so that the test can't fail there.
  require is_usable(said, @picture, @extras)
  proved require is_usable(said, @picture, @extras)

  claim @picture == old @picture and @extras == old @extras
  claim @has_toggled(old self, said)

  // It never changes another fact's pick, or the order of those.
  claim @sentences.filter(pick => not @is_one_fact(said, pick))
    == (old @sentences).filter(pick => not @is_one_fact(said, pick))

  if @sentences.has(said) {
    proof unpicking_spares_other_facts(self, said)
    return @sentences.retain(kept => kept != said)
  }

  replaced = @wordings_of(said)
  at = @sentences.find_where(pick => replaced.has(pick)) else @sentences.size
  proof picking_replaces_one_fact(self, said, replaced, at)
  @sentences.retain(pick => not replaced.has(pick))
  @sentences.insert(at, said)
}

// Just this sentence was unpicked, or else it's now its fact's only pick, where the first one was.
pub spec fn Exercise.has_toggled(self, before: Exercise, said: Sentence) -> Bool {
  picks = before.sentences
  if picks.has(said) { return @sentences == picks.filter(pick => pick != said) }
  first = picks.find_where(pick => before.is_one_fact(said, pick)) else picks.size
  @sentences.get(first) == said and every other: Sentence {
    @sentences.has(other)
      == (other == said or (picks.has(other) and not before.is_one_fact(said, other)))
  }
}

// Returns the exercise with another picture, and only the sentences that are true of that one.
pub fn Exercise.with_picture(self, picture: Scene) -> Exercise {
  claim result.picture == picture and result.extras == @extras
  claim result.sentences == @sentences.filter(said => meaning.is_true(said, picture.things))

  Exercise {
    ..self,
    picture,
    sentences: @sentences.filter(said => said.is_true_of(picture.things)),
  }
}

// Returns the exercise with this as an extra, or without it if it already is one. An extra drops
// the sentences that it makes ambiguous. This is none if there would be too many.
pub fn Exercise.toggling_extra(self, item: Item) -> Exercise? {
  claim (result is none) == (@extras.size == 3 and not @extras.has(item))
  claim if result is some(changed) { changed.has_toggled_extra(self, item) }

  extras = if @extras.has(item) {
    @extras.filter(kept => kept != item)
  } else {
    in_order(@extras + [item])
  }

  if extras.size > max_extras { return none }
  Exercise {
    ..self,
    sentences: @sentences.filter(said => is_usable(said, @picture, extras)),
    extras,
  }
}

// Just this extra has come or gone, and just the sentences that are now ambiguous were dropped.
pub spec fn Exercise.has_toggled_extra(self, before: Exercise, item: Item) -> Bool {
  everything = meaning.with_extras(@picture.things, @extras)
  @picture == before.picture
    and @sentences == before.sentences.filter(said => meaning.is_unambiguous(said, everything))
    and every other: Item {
      @extras.has(other) == (before.extras.has(other) != (other == item))
    }
}

data SavedExercise { things: List<Thing>, sentences: List<Sentence>, extras: List<Item> = [] }

// An exercise with no extras is written just as it was before there were any.
SavedExercise is Json {
  is_saved = true
  omits_defaults = true
}

pub data Unreadable { reason: LogLine }

// The bytes are JSON that stands for this exercise, however it's spaced.
pub spec fn Exercise.is_held_by(self, bytes: [u8]) -> Bool {
  text = json.unmarked(bytes)
  is_utf8(text) and json.means_as_saved(text, SavedExercise {
    things: @picture.things,
    sentences: @sentences,
    extras: @extras,
  })
}

pub fn Exercise.to_json(self) -> Text {
  claim @is_held_by(result)

  saved = SavedExercise { things: @picture.things, sentences: @sentences, extras: @extras }
  "{json.pretty(json.encode(saved))}\n"
}

pub fn Exercise.from_json(bytes: [u8]) -> Exercise {
  // Whatever was saved opens again, just as it was.
  claim every exercise: Exercise {
    if exercise.is_held_by(bytes) { succeeds and result == exercise }
  }

  claim if succeeds { result.is_held_by(bytes) }

  saved = json.decode_saved<SavedExercise>(bytes) catch e {
    fail Unreadable { reason: if is_sheet(bytes) { "it's a student's sheet" } else { "{e}" } }
  }

  picture = Scene.of(saved.things) catch _ {
    fail Unreadable { reason: "its things can't stand where it puts them" }
  }

  extras = saved.extras
  if extras.size > max_extras {
    fail Unreadable { reason: "it has more than {max_extras} extras" }
  }

  if extras.any(extra => extras.count(other => other == extra) > 1) {
    fail Unreadable { reason: "it has the same extra twice" }
  }

  if saved.sentences.find_where(said => not is_usable(said, picture, extras)) is some(at) {
    if saved.sentences[at].could_mean_any(extras) {
      fail Unreadable { reason: "sentence {at + 1} could mean one of its extras" }
    }

    fail Unreadable { reason: "sentence {at + 1} doesn't describe its picture" }
  }

  Exercise { picture, sentences: saved.sentences, extras }
}

// Returns whether the bytes are laid out as an exercise, even one that makes no sense.
pub fn is_exercise(bytes: [u8]) -> Bool {
  _ = json.decode_saved<SavedExercise>(bytes) catch _ { return false }
  true
}
