import system { FakeDisk }

// Its buffers have 64 bytes, and its extents 128.
fn space() -> Space { Space { folder: ".", memory: 0, workers: 2 } }

with Fs, Disk, FileInfo, FileControl = FakeDisk.new()
with Scratch = Store(space(), 100 * extents_per_input)

fn spool_of(worker: Size, pieces: [List<u8>]) -> Spool {
  var writer = Writer(space(), worker)
  for piece in pieces { writer.add(piece) }
  writer.finish()
}

fn contents(spool: Spool, piece_bytes: Size) -> List<u8> {
  var buffer = List.filled(piece_bytes, u8(0)), all = List<u8>()
  spool.each_piece(edit buffer, piece => all.extend(piece))
  all
}

fn counting(size: Size, step: Size) -> List<u8> { List.filled_by(size, i => u8(i * step % 251)) }

test "a spool gives back what was written" (pieces: List<List<u8>>) {
  expect contents(spool_of(0, pieces), each(1, 50, 1000)) == pieces.flatten()
  expect io.list_names(".").is_empty()  // Its file has no name, even while it's open.
}

test "spools keep apart, and take over the extents of those that were released" {
  size = each(64, 65, 128, 129, 1000)
  first = spool_of(0, [counting(size, 1)])
  second = spool_of(0, [counting(size, 2)])
  other = spool_of(1, [counting(size, 3)])
  extents = copy first.extents
  first.release()
  third = spool_of(0, [counting(size, 4)])
  expect third.extents.map(extent => extent.start) == extents.map(extent => extent.start)
  expect contents(second, 300) == counting(size, 2)
  expect contents(other, 300) == counting(size, 3)
  expect contents(third, 300) == counting(size, 4)
}

test "a full disk fails a spool that outgrows its buffer, and no other" {
  Fs.free_bytes = 0
  expect spool_of(0, [counting(64, 1)]) succeeds
  expect spool_of(0, [counting(65, 1)]) fails scratch.Error {
    cause: io.Error { reason: :full, .. },
  }
}
