// Reading and creating a sheet's file, and the sheet that a student is filling in.
import io
import ./saving { ChangedElsewhere }
import ./scene { Scene, Thing }
import ./sheet { BadSheet, Sheet }

// No larger sheet is read, so none is written either, by `create` or by a save.
const max_sheet_bytes = 10_000_000

pub fn read(path: Path) -> Sheet { Sheet.from_json(read_bytes(path)) }

fn read_bytes(path: Path) -> List<u8> {
  claim before io.read(file, max_bytes) { max_bytes == 10_000_000 and check_kind(file) returned _ }
  claim never uses files except [check_kind, io.read]

  check_kind(path)
  io.read(path, max_sheet_bytes)
}

// A pipe or a device that a student left in a sheet's place might never end.
fn check_kind(path: Path) {
  claim never uses files except [io.stat]

  if io.stat(path) is some(found) and found.kind is not :file {
    fail io.error(path, if found.kind is :folder { :is_folder } else { :not_file })
  }
}

// Writes a new file in one step. This fails with `exists` if the name is taken.
pub fn create(path: Path, sheet: Sheet) {
  text = sheet.to_json()
  if text.size > max_sheet_bytes { fail io.error(path, :too_large) }
  io.save_new(path, text)
}

pub type SheetFile {
  pub readonly path: Path,
  // What was last opened or saved, and what the file held then.
  pub readonly saved: Sheet,
  last_seen: List<u8>,
  // After a save has failed, the file may not hold `saved` any more.
  has_failed: Bool = false,
}
  claim @saved.is_held_by(@last_seen)
  // Nothing but the picture ever changes.
  claim every method { @saved == Sheet { ..old @saved, picture: @saved.picture } }

pub fn SheetFile.open(path: Path) -> SheetFile {
  bytes = read_bytes(path)
  SheetFile { path, saved: Sheet.from_json(bytes), last_seen: bytes }
}

// Returns whether the student could quit now without losing this picture.
pub fn SheetFile.holds(self, picture: Scene) -> Bool {
  claim if result { is_permutation(picture.things, @saved.picture) }

  // A move changes the order of the things, even if it ends where it began.
  not @has_failed and by_spot(picture.things) == by_spot(@saved.picture)
}

fn by_spot(things: [Thing]) -> List<Thing> {
  things.sorted_by(thing => (thing.column, thing.level))
}

// Another version is only written over if it's passed as `replacing` (see `saving.write`). Anything
// that isn't a version of this sheet fails with BadSheet.
pub fn SheetFile.save(edit self, picture: Scene, replacing: List<u8>? = none) {
  claim @holds(picture) == succeeds
  claim @saved.picture == if succeeds { picture.things } else { old @saved.picture }
  claim if succeeds { saving.write returned _ } else { @last_seen == old @last_seen }
  claim never uses files except [check_kind, saving.write]
  claim before io.update(file, max_bytes, _, _) {
    max_bytes == 10_000_000 and check_kind(file) returned _
  }

  // It writes this sheet with this picture, and permits nothing to be replaced but a version of it.
  claim before saving.write(path, written, seen, told, _) {
    path == old @path
      and Sheet { ..old @saved, picture: picture.things }.is_held_by(written)
      and seen == old @last_seen
      and told == replacing
      and if told is some(theirs) { (old @saved).has_version_in(theirs) } else { true }
  }

  // This stays set unless the write succeeds.
  @has_failed = true
  check_kind(@path)
  if replacing is some(theirs) { @saved.check_quiz_may_replace(theirs) }

  filled = Sheet { ..@saved, picture: picture.things }
  bytes = filled.to_json().into_bytes()

  // The limit is on the file that's there, and on the one that's written.
  saving.write(@path, bytes, @last_seen, replacing, max_sheet_bytes) catch ChangedElsewhere(found) {
    // The student isn't asked about a file that they may not replace.
    @saved.check_quiz_may_replace(found.theirs)
    fail found
  }

  (@saved, @last_seen, @has_failed) = (filled, bytes, false)
}
