import system { FakeDisk }
import ./crew { JobList }
import ./helpers { input_of }
import ./scratch { Space }
import ./spool { Scratch, Store }

fn space() -> Space { Space { folder: ".", memory: 1 << 16, workers: 2 } }

with Fs, Disk, FileInfo, FileControl = FakeDisk.new()
with Scratch = Store(space(), 0), Jobs = JobList()

// Enough for several buckets. The chain leaves some empty, and makes others too large for one part.
fn arranged() -> ReadingOrder {
  lines = ["0,,,1", "s,lost,,1", "c,c,,1"]
    + List.filled_by(400, index => "{index + 1},{index},,{index % 3},{"x".repeat(200)}")
  reading_order.arrange(space(), input_of(lines.map(line => line[..])))
}

fn save(order: ReadingOrder) -> Tally {
  var tally = Tally()
  file_changes.save_by_writer("out", (edit out) => { tally = write_file(order, edit out) })

  tally
}

test "however the cores take turns, they write what one core does, or else nothing" {
  set_time_limit(120s)
  order = arranged()
  expect order.buckets() > 3
  var expected = List<u8>()
  tally = order.write(bytes => expected.extend(bytes))
  expect save(order) == tally and io.read("out") == expected

  io.save("out", "old")
  has_saved = simulate(() => (save(order) == tally) catch _ { false })
  found = io.read("out")
  expect found == expected or (not has_saved and found == "old".bytes)
}

test "a full disk fails the write, and no core is left waiting" {
  order = arranged()
  Fs.free_bytes = 0
  expect save(order) fails _
  expect not io.exists("out")
}
