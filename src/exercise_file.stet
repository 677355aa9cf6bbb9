// Reading an exercise's file, and the one that a teacher is working on.
import io
import ./exercise { Exercise }
import ./saving

pub data NoSentences {}

// Reads an exercise for students to do.
pub fn read(path: Path) -> Exercise {
  exercise = Exercise.from_json(io.read(path))
  if exercise.sentences.is_empty() { fail NoSentences {} }
  exercise
}

pub type ExerciseFile {
  pub readonly path: Path,
  // What was last opened or saved.
  pub readonly saved: Exercise,
  // What the file held when it was last opened or saved, or none if it was missing.
  last_seen: List<u8>?,
  // After a save has failed, the file may not hold `saved` any more.
  has_failed: Bool = false,
}
  // Work never counts as saved unless it's what the file held when it was last seen.
  claim every exercise: Exercise {
    if @holds(exercise) {
      if @last_seen is some(bytes) {
        exercise.is_held_by(bytes)
      } else {
        exercise == Exercise.empty()
      }
    }
  }

// Returns whether she could quit now without losing this exercise.
pub fn ExerciseFile.holds(self, exercise: Exercise) -> Bool {
  not @has_failed and exercise == @saved
}

// A missing file starts as an empty exercise. One that can't be read is a failure, so that a save
// doesn't erase it.
pub fn ExerciseFile.open(path: Path) -> ExerciseFile {
  bytes = io.read(path) catch io.Error { reason: :missing, .. } {
    return ExerciseFile { path, saved: Exercise.empty(), last_seen: none }
  }

  ExerciseFile { path, saved: Exercise.from_json(bytes), last_seen: bytes }
}

// Someone else's version is only written over if it's passed as `replacing` (see `saving.write`).
pub fn ExerciseFile.save(edit self, exercise: Exercise, replacing: List<u8>? = none) {
  // It counts as saved only once the file has been replaced, which happens in one step.
  claim if succeeds {
    @saved == exercise and any io.update(path, _, _, _) returned _ { path == @path }
  } else {
    @saved == old @saved
  }

  claim @holds(exercise) == succeeds
  claim never uses files except [saving.write]
  claim before saving.write(_, _, seen, told, _) { seen == old @last_seen and told == replacing }

  // Being refused never lets a later save replace more.
  claim if fails { @last_seen == old @last_seen }

  bytes = exercise.to_json().into_bytes()

  // What's written will open as this exercise.
  prove exercise.is_held_by(bytes)

  // This stays set unless the update succeeds.
  @has_failed = true
  saving.write(@path, bytes, @last_seen, replacing)
  @saved = exercise
  @last_seen = bytes
  @has_failed = false
}
