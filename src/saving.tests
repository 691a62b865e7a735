import system { FakeDisk }

with Fs, Disk, FileInfo, FileControl = FakeDisk.new()

test "sending a file to the disk changes nothing in it" (pieces: List<(List<u8>, Bool)>) {
  file_changes.save_by_writer("out", (edit out) => {
    var saver = Saver { out: out.take(), stretch_bytes: each(1, 2, 7) }
    for (piece, ends_wave) in pieces {
      saver.add(piece)
      if ends_wave { saver.send_to_disk() }
    }

    saver.send_to_disk()
    out = saver.finish()
  })

  expect io.read("out") == pieces.flat_map(piece => copy piece.0)
}
