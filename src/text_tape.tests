import system { FakeDisk }

with Fs, Disk, FileInfo, FileControl = FakeDisk.new()

test "a tape gives back what was written, even entries that are larger than its buffer" (
  entries: List<(List<u8>, List<u8>)>,
) {
  var writer = Writer(Space { folder: ".", memory: each(0, 5000, 1 << 20) })
  for (key, value) in entries { writer.add(key, value) }
  var reader = writer.rewind()
  for (key, value) in entries {
    expect reader.advance()
    expect reader.key() == key and reader.value() == value
  }

  expect not reader.advance()
  expect not reader.advance()
}
