// A student's sheet for a quiz, as it's saved in JSON. Students can edit their files, so nothing in
// a sheet is trusted until it has been turned into an Attempt.
import json { Json }
import ./attempt { Attempt }
import ./exercise { Exercise, given, is_exercise }
import ./item { Item, copies, in_order, is_made_from, order_is_forgotten }
import ./layout
import ./names
import ./scene { Scene, Thing }
import ./sentence { Sentence }

pub data Sheet { name: Text, objects: List<Item>, sentences: List<Sentence>, picture: List<Thing> }

Sheet is Json { is_saved = true }

pub fn Sheet.blank(name: Str, exercise: Exercise) -> Sheet {
  claim result.name == name and result.sentences == exercise.sentences and result.picture.is_empty()
  claim result.fits(exercise)

  Sheet { name, objects: in_order(exercise.objects()), sentences: exercise.sentences, picture: [] }
}

// Exercises with the same objects and sentences give the same sheet and the same tray, wherever the
// things were placed, in whatever order, and whichever of them are extras.
pub proof fn gives_nothing_away(name: Text, first: Exercise, second: Exercise) {
  require first.sentences == second.sentences
  require every item: Item { given(item, first) == given(item, second) }
  claim Sheet.blank(name, first).to_json() == Sheet.blank(name, second).to_json()
  claim Attempt.new(first).tray == Attempt.new(second).tray

  order_is_forgotten(first.objects(), second.objects())
}

// It has exactly the exercise's objects, and each of its sentences.
spec fn Sheet.fits(self, exercise: Exercise) -> Bool {
  (every item: Item { copies(item, @objects) == given(item, exercise) })
    and every said in exercise.sentences { @sentences.has(said) }
}

// The bytes are JSON that stands for this sheet, whatever other fields it has.
pub spec fn Sheet.is_held_by(self, bytes: [u8]) -> Bool {
  is_utf8(json.unmarked(bytes)) and json.means(json.unmarked(bytes), self)
}

pub fn Sheet.to_json(self) -> Text {
  claim @is_held_by(result)

  "{json.pretty(json.encode(self))}\n"
}

pub data BadSheet { reason: LogLine }

pub fn Sheet.from_json(bytes: [u8]) -> Sheet {
  claim every sheet: Sheet {
    if sheet.is_held_by(bytes) { succeeds and result == sheet }
  }

  claim if succeeds { result.is_held_by(bytes) }

  json.decode<Sheet>(bytes) catch e {
    if is_exercise(bytes) { fail BadSheet { reason: "it's an exercise, not a sheet" } }
    fail BadSheet { reason: "it can't be read as a sheet: {e}" }
  }
}

// Returns whether the bytes are laid out as a sheet, even one that makes no sense.
pub fn is_sheet(bytes: [u8]) -> Bool { json.find_read_error<Sheet>(bytes) is none }

// The bytes hold a sheet with the same name, objects and sentences.
pub spec fn Sheet.has_version_in(self, bytes: [u8]) -> Bool {
  any other: Sheet {
    other.is_held_by(bytes)
      and other.name == @name
      and is_permutation(other.objects, @objects)
      and other.sentences == @sentences
  }
}

// Fails unless the bytes, which a quiz's save found in its file, are a version of this sheet.
pub fn Sheet.check_quiz_may_replace(self, bytes: [u8]) {
  claim if succeeds { @has_version_in(bytes) }

  other = Sheet.from_json(bytes)
  if other.name != @name { fail BadSheet { reason: "it's another student's sheet" } }
  if in_order(other.objects) != in_order(@objects) or other.sentences != @sentences {
    fail BadSheet { reason: "it's a sheet for another quiz" }
  }
}

// Returns the student's picture with the sheet's own objects and sentences, since `quiz` has no
// exercise.
pub fn Sheet.open_for_quiz(self) -> Attempt {
  claim if succeeds {
    result.sentences == @sentences and result.picture.things == @picture
  }

  if @sentences.is_empty() { fail BadSheet { reason: "it has no sentences" } }
  blank = Attempt.of(@objects, @sentences)
    else fail BadSheet { reason: "its sentences don't go with its objects" }
  @fill_in(blank)
}

pub spec fn Sheet.can_be_marked(self, exercise: Exercise) -> Bool {
  @fits(exercise)
    and names.is_valid(@name)
    and layout.is_sensible(@picture)
    and is_made_from(@picture, @objects)
}

// Returns the student's picture with the exercise's sentences, for `grade` and `play` to mark.
pub fn Sheet.open_for_marking(self, exercise: Exercise) -> Attempt {
  claim if succeeds {
    result.sentences == exercise.sentences and result.picture.things == @picture
  }

  claim succeeds == @can_be_marked(exercise)

  // Nobody is marked on a sentence that they never saw.
  claim if succeeds {
    every said in result.sentences { @sentences.has(said) }
  }

  proof order_is_forgotten(@objects, exercise.objects())
  if in_order(@objects) != in_order(exercise.objects()) {
    fail BadSheet { reason: "it doesn't fit the exercise: its objects are different" }
  }

  seen = Set.of(@sentences)
  if exercise.sentences.find_where(said => not seen.has(said)) is some(at) {
    fail BadSheet { reason: "it doesn't fit the exercise: it doesn't have sentence {at + 1}" }
  }

  @fill_in(Attempt.new(exercise))
}

// Fails unless this sheet, which `handout` found in that student's file, would be graded as theirs.
pub fn Sheet.check_kept_by_handout(self, student: Str, exercise: Exercise) {
  claim succeeds == (@can_be_marked(exercise) and names.key(@name) == names.key(student))

  _ = @open_for_marking(exercise)
  if names.key(@name) != names.key(student) {
    fail BadSheet { reason: "it has another name: {@name}" }
  }
}

// Checks the name, and puts the sheet's picture into an attempt that has nothing placed.
fn Sheet.fill_in(self, take blank: Attempt) -> Attempt {
  if not names.is_valid(@name) {
    fail BadSheet { reason: "it has a bad name: {names.rule()}" }
  }

  picture = Scene.of(@picture) catch _ {
    fail BadSheet { reason: "its things can't stand where it puts them" }
  }

  blank.restore(picture) catch _ {
    fail BadSheet { reason: "its picture couldn't be built from its objects" }
  }

  blank
}
