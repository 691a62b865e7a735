import io
import system { FakeDisk }
import ./crew { JobList, Jobs }
import ./helpers { input_of, small_space }
import ./input { Input }
import ./reading_order { arrange }
import ./scratch { Space }
import ./spool { Scratch, Store }

with Fs, Disk, FileInfo, FileControl = FakeDisk.new()
with Scratch = Store(small_space(), 0), Jobs = JobList()

// It leaves some buckets empty, and makes others too large to print at once.
fn long_chain() -> Input {
  lines = ["0,,,1", "s,lost,,1", "c,c,,1"]
    + List.filled_by(300, index => "{index + 1},{index},,{index % 3},{"x".repeat(200)}")
  input_of(lines.map(line => line[..]))
}

test "however several workers take turns, they write what one does, or else fail" {
  set_time_limit(120s)
  source = long_chain()
  expected = written_by(1, source)
  expect written_by(3, source) == expected
  simulate(() => {
    found = written_by(3, source) catch scratch.Error(_) { return }
    expect found == expected
  })
}

test "however several workers take turns to save a file, it's whole or else the old one" {
  set_time_limit(120s)
  source = long_chain()
  expected = written_by(1, source)
  save_by(3, source)
  expect io.read("out") == expected

  io.save("out", "old")
  has_saved = simulate(() => {
    save_by(3, source) catch _ { return false }
    true
  })

  found = io.read("out")
  expect found == expected or (not has_saved and found == "old".bytes)
}

fn save_by(workers: scratch.Workers, source: Input) {
  space = Space { folder: ".", memory: 1 << 16, workers }
  with Scratch = Store(space, source.size) {
    file_changes.save_by_writer("out", (edit out) => { _ = save(arrange(space, source), edit out) })
  }
}

fn written_by(workers: scratch.Workers, source: Input) -> List<u8> {
  space = Space { folder: ".", memory: 1 << 16, workers }
  var out = List<u8>()
  with Scratch = Store(space, source.size) {
    _ = write(arrange(space, source), bytes => out.extend(bytes))
  }

  out
}

// The simulations above are so long that a run tries few of their faults. These are short enough
// for `--thorough` to try each one, and its summary says so if an edit makes them too long.

const cramped = Space { folder: ".", memory: 1 << 13, workers: 3 }

// It has a leaf, a fold, a stray and a circle.
fn every_kind() -> Input {
  input_of(["a,,,1", "b,a,,2", "c,b,,0", "d,a,,3", "s,lost,,1", "o,o,,1", "p,o,,1"])
}

test "whichever call fails in any pass, several workers write what one does, or else fail" {
  expected = written_by(1, every_kind())
  with Scratch = Store(cramped, 0) {
    arranged = simulate(() => arrange(cramped, every_kind())) catch scratch.Error(_) { return }
    check_writing(arranged, expected)
  }
}

test "whichever call fails as every kind of row is written, what's been written is right" {
  expected = written_by(1, every_kind())
  with Scratch = Store(cramped, 0) {
    arranged = arrange(cramped, every_kind())
    simulate(() => check_writing(arranged, expected))
  }
}

// What's written before a failure has to be right too, since it may have gone down a pipe.
pub fn check_writing(arranged: Arrangement, expected: [u8]) {
  var out = List<u8>()
  _ = write(arranged, bytes => out.extend(bytes)) catch scratch.Error(_) {
    expect expected.starts_with(out)
    return
  }

  expect out == expected
}

// The rows are put in buckets of four positions. The first four make a wave for three printers,
// and the next is too large to print at once.
fn arranged_in_buckets() -> (Arrangement, List<u8>) {
  title = "x".repeat(20)
  lines = List.filled_by(8, index => "{index},,,{index % 3}")
    + ["a,,,1,{title}", "b,a,,1,{title}", "c,b,,1,{title}", "o,o,,1"]
  source = input_of(lines.map(line => line[..]))
  var arranged = arrange(cramped, source)
  edit order = arranged.order
  ranges = deal.Ranges { first: 0, keys: order.rows.length, bits: 2, count: 6 }
  order.rows.placed = order.rows.placed.deal_again(cramped, 0, 0, ranges)
  order.space.memory = 1 << 10
  widths = List.filled_by(5, bucket => Int(widest_bits(order, order.rows.placed, bucket)))
  expect printer_count(order) == 3 and widths == [2, 2, 2, 2, 1]
  (arranged, written_by(1, source))
}

test "whichever call fails as workers take turns to print, what they've written is right" {
  with Scratch = Store(cramped, 0) {
    (arranged, expected) = arranged_in_buckets()
    simulate(() => check_writing(arranged, expected))
  }
}

test "whichever call fails as workers take turns to save, the file is whole or else the old one" {
  with Scratch = Store(cramped, 0) {
    (arranged, expected) = arranged_in_buckets()
    io.save("out", "old")
    has_saved = simulate(() => {
      file_changes.save_by_writer("out", (edit out) => { _ = save(arranged, edit out) }) catch _ {
        return false
      }

      true
    })

    found = io.read("out")
    expect found == expected or (not has_saved and found == "old".bytes)
  }
}
