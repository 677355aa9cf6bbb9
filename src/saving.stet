// Saving a file that someone else may have changed.
import io
import system

// `theirs` is what the file holds now.
pub data ChangedElsewhere { theirs: List<u8> }

// Writes the bytes in one step. `last_seen` is what the file held when it was last opened or saved.
// If someone else has saved it since, this fails with their version. Pass that back as `replacing`
// to write over it, and over no other.
//
// `max_bytes` limits both reading and writing: this fails with `too_large` if the file or `bytes`
// has more. Someone else's version is reported before `bytes` is measured.
pub fn write(
  path: Path,
  bytes: [u8],
  last_seen: List<u8>?,
  replacing: List<u8>?,
  max_bytes: Int = system.no_limit,
) {
  claim if succeeds {
    any io.update(updated, _, _, _) returned _ { updated == path }
  }

  claim never uses files except [io.update]

  io.update(path, max_bytes, wait: 2s, contents => {
    // It writes those bytes, and only over the version that it was told to replace. With none, it's
    // only over what was there at the last open or save.
    claim if succeeds {
      result == bytes
        and if contents is some(theirs) {
          theirs == result or replacing == theirs or (replacing is none and last_seen == theirs)
        } else {
          true
        }
    }

    expected = replacing else last_seen
    if contents is some(theirs) and theirs != bytes and expected != copy theirs {
      fail ChangedElsewhere { theirs }
    }

    copy bytes
  })
}
