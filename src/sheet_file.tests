import system { FakeDisk }
import ./exercise { Exercise }
import ./rooms { a, room }
import ./samples { example }

with Fs, Disk, FileInfo, FileControl = FakeDisk.new()

const table_alone = room([a(:mesa, 0)])

fn blank() -> Sheet { Sheet.blank("Luis", Exercise.from_json(example)) }
fn filled() -> Sheet { Sheet { ..blank(), picture: table_alone.things } }
fn on_disk() -> Sheet { SheetFile.open("Luis.json").saved }

fn opened() -> SheetFile {
  io.save("Luis.json", blank().to_json())
  SheetFile.open("Luis.json")
}

test "a save changes just the picture, and brings back a sheet that was deleted" {
  var file = opened()
  if each(false, true) { io.remove("Luis.json") }
  expect not file.holds(table_alone)
  file.save(table_alone)
  expect on_disk() == filled() and file.holds(table_alone)
}

test "another version of the sheet is replaced only when that's asked for" {
  var file = opened()
  other = Sheet {
    ..blank(),
    objects: blank().objects.reversed(),
    picture: [a(each(:mesa, :perro), 5)],
  }

  io.save("Luis.json", other.to_json())
  expect file.save(table_alone) fails ChangedElsewhere { .. }
  expect on_disk() == other and not file.holds(Scene.empty())

  file.save(table_alone, replacing: other.to_json().into_bytes())
  expect on_disk() == filled()
}

test "nothing else is replaced, even when that's asked for" {
  var file = opened()
  theirs = each(
    Exercise.from_json(example).to_json(),
    Sheet { ..blank(), name: "Ana" }.to_json(),
    Sheet { ..blank(), objects: blank().objects[1..] }.to_json(),
    Sheet { ..blank(), sentences: blank().sentences[1..] }.to_json(),
    copy blank().to_json()[..100],
    "",
  )

  io.save("Luis.json", theirs)
  expect file.save(table_alone) fails BadSheet { .. }
  expect file.save(table_alone, replacing: copy theirs.bytes) fails BadSheet { .. }
  expect io.read_text("Luis.json") == theirs and not file.holds(Scene.empty())
}

test "a full disk leaves the old sheet, and the save can be tried again" {
  var file = opened()
  Fs.free_bytes = 100
  expect file.save(table_alone) fails io.Error { reason: :full, .. }
  expect on_disk() == blank()

  Fs.free_bytes = 1 << 20
  file.save(table_alone)
  expect on_disk() == filled()
}

test "a power cut leaves the old sheet or the new one" {
  var file = opened()
  Disk.power_loss_after = each(0..20)
  file.save(table_alone) catch _ {}
  Disk.restart(each(0..10))
  expect on_disk() == filled() or (not file.holds(table_alone) and on_disk() == blank())
}
