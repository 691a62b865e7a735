import system { FakeDisk }

with Fs, Disk, FileInfo, FileControl = FakeDisk.new()

data Number { value: u32 }

Number is Record {
  width = 4
  fn store(self, edit bytes: [u8]) { bytes.store_le32(0, @value) }
  fn load(bytes: [u8]) -> Number { Number { value: bytes.load_le32(0) } }
}

fn write(numbers: [Number], memory: Size) -> Reader<Number> {
  var writer = Writer<Number>(Space { folder: ".", memory })
  for number in numbers { writer.add(number) }
  writer.rewind()
}

test "a tape gives back what was written, whatever its buffer's size" (numbers: List<Number>) {
  var reader = write(numbers, each(0, 3000, 1 << 20))
  for number in numbers { expect reader.next() == number }
  expect reader.next() is none
  expect reader.next() is none
  expect io.list_names(".").is_empty()  // Its file has no name, even while it's open.
}

test "a full disk fails a tape that outgrows its buffer, and no other" {
  Fs.free_bytes = 0
  numbers = List.filled(100, Number { value: 7 })
  expect write(numbers, 1 << 20) succeeds
  expect write(numbers, 3000) fails scratch.Error { cause: io.Error { reason: :full, .. } }
}
