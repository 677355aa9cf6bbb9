import system { FakeDisk }

with Fs, Disk, FileInfo, FileControl = FakeDisk.new()

test "the limit is on the file that's there, and on what's written" {
  (there, written) = each(("12345", "1234"), ("1234", "12345"))
  io.save("work", there)
  expect write("work", written, copy there.bytes, none, max_bytes: 4) fails io.Error {
    reason: :too_large,
    ..,
  }

  expect io.read_text("work") == there
}

test "someone else's version is reported, even if the new one is too large" {
  io.save("work", "abc")
  expect write("work", "12345", none, none, max_bytes: 4) fails ChangedElsewhere { .. }
}
