// The file that a teacher is working on.
import io
import ./exercise { Exercise }

pub type ExerciseFile {
  pub readonly path: Path,
  // What was last opened or saved.
  pub readonly saved: Exercise,
  // What the file held when it was last opened or saved, or none if it was missing.
  last_seen: List<u8>?,
  // After a save has failed, the file may not hold `saved` any more.
  has_failed: Bool = false,
}
  // Work never counts as saved unless it's what the file held when it was last seen.
  claim every exercise: Exercise {
    if @holds(exercise) {
      if @last_seen is some(bytes) {
        exercise.is_held_by(bytes)
      } else {
        exercise == Exercise.empty()
      }
    }
  }

// Returns whether she could quit now without losing this exercise.
pub fn ExerciseFile.holds(self, exercise: Exercise) -> Bool {
  not @has_failed and exercise == @saved
}

// A missing file starts as an empty exercise. One that can't be read is a failure, so that a save
// doesn't erase it.
pub fn ExerciseFile.open(path: Path) -> ExerciseFile {
  bytes = io.read(path) catch io.Error { reason: :missing, .. } {
    return ExerciseFile { path, saved: Exercise.empty(), last_seen: none }
  }

  ExerciseFile { path, saved: Exercise.from_json(bytes), last_seen: bytes }
}

// `theirs` is what the file holds now.
pub data ChangedElsewhere { theirs: List<u8> }

// If someone else has saved the file meanwhile, this fails with their version. Pass that back as
// `replacing` to write over it, and over no other.
pub fn ExerciseFile.save(edit self, exercise: Exercise, replacing: List<u8>? = none) {
  // It counts as saved only once the file has been replaced, which happens in one step.
  claim if succeeds {
    @saved == exercise and any io.update(path, _, _, _) returned _ { path == @path }
  } else {
    @saved == old @saved
  }

  claim @holds(exercise) == succeeds
  claim never uses files except [io.update]

  // Being refused never lets a later save replace more.
  claim if fails { @last_seen == old @last_seen }

  bytes = exercise.to_json().into_bytes()

  // What's written will open as this exercise.
  prove exercise.is_held_by(bytes)

  // This stays set unless the update succeeds.
  @has_failed = true
  io.update(@path, wait: 2s, contents => {
    // It writes those bytes, and only over the version that it was told to replace. With none, it's
    // only over what was there at the last open or save.
    claim if succeeds {
      result == bytes
        and if contents is some(theirs) {
          theirs == result or replacing == theirs or (replacing is none and @last_seen == theirs)
        } else {
          true
        }
    }

    expected = replacing else @last_seen
    if contents is some(theirs) and theirs != bytes and expected != copy theirs {
      fail ChangedElsewhere { theirs }
    }

    copy bytes
  })

  @saved = exercise
  @last_seen = bytes
  @has_failed = false
}
