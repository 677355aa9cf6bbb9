import system { FakeDisk }
import ./rooms { a, room, two_cats }
import ./saving { ChangedElsewhere }

with Fs, Disk, FileInfo, FileControl = FakeDisk.new()

const first = Exercise.empty().with_picture(room([a(:mesa, 0)]))
const second = Exercise.empty().with_picture(two_cats())

fn on_disk() -> Exercise { ExerciseFile.open("room.json").saved }

fn file_holding_first() -> ExerciseFile {
  var file = ExerciseFile.open("room.json")
  file.save(first)
  file
}

test "a file that can't be read doesn't open as an empty exercise" {
  io.make_folders("room.json")
  expect ExerciseFile.open("room.json") fails io.Error { reason: :is_folder, .. }
}

test "a full disk leaves the old exercise, and the save can be tried again" {
  var file = file_holding_first()
  Fs.free_bytes = 0
  expect file.save(second) fails io.Error { reason: :full, .. }
  expect file.saved == first and on_disk() == first

  Fs.free_bytes = 1 << 20
  file.save(second)
  expect file.saved == second and on_disk() == second
}

test "a power cut leaves the old exercise or the new one" {
  var file = file_holding_first(), is_saved = true
  Disk.power_loss_after = each(0..20)
  file.save(second) catch _ { is_saved = false }
  Disk.restart(each(0..10))
  expect on_disk() == second or (not is_saved and on_disk() == first)
  expect [first, second].all(version => not file.holds(version) or on_disk() == version)
}

type Who = ana | ben
type Version = Int where 0 <= it < 3
type Step = open(Who) | save(Who, Version) | replace(Who, Version, Version) | delete

test "a save is refused just when it would replace unseen work" (steps: List<Step>) {
  versions = [first, second, Exercise.empty()]
  var files = [ExerciseFile.open("room.json"), ExerciseFile.open("room.json")]
  var stored: Version? = none, seen: List<Version?> = [none, none]
  for step in steps.first_items(20) {
    match step {
      :open(who) => {
        files[Int(who)] = ExerciseFile.open("room.json")
        seen[Int(who)] = stored
      }
      :save(who, version) => {
        if stored is none or stored == version or stored == seen[Int(who)] {
          files[Int(who)].save(versions[version])
          (stored, seen[Int(who)]) = (version, version)
        } else {
          expect files[Int(who)].save(versions[version]) fails ChangedElsewhere { .. }
        }
      }
      :replace(who, version, replaced) => {
        theirs = versions[replaced].to_json().into_bytes()
        if stored is none or stored == version or stored == replaced {
          files[Int(who)].save(versions[version], replacing: theirs)
          (stored, seen[Int(who)]) = (version, version)
        } else {
          expect files[Int(who)].save(versions[version], replacing: theirs) fails ChangedElsewhere {
            ..,
          }
        }
      }
      :delete => {
        io.remove("room.json")
        stored = none
      }
    }

    expect io.exists("room.json") == (stored is not none)
    if stored is some(version) { expect on_disk() == versions[version] }
  }
}
