import io
import runtime
import sim
import system { FakeDisk }
import tasks
import ./crew { JobList, Jobs }
import ./document
import ./helpers { dealt_rows, input_of, small_space, untabbed }
import ./spool { Scratch, Store }

with Fs, Disk, FileInfo, FileControl = FakeDisk.new()
with Scratch = Store(small_space(), 0), Jobs = JobList()

fn listed(dealt: Deal) -> List<(u32, Text)> {
  var buffer = List<u8>(), found = List<(u32, Text)>()
  for bucket in 0..dealt.ranges.count {
    size = dealt.load(bucket, edit buffer)
    deal.each_sized(buffer[..size], (key, line) => { found.push((key, untabbed(line[1..]))) })
  }

  found.sorted()
}

test "each line is dealt out with its position" {
  source = input_of(["b,a,,1,x\r", "", "s,lost,,1", "c,c,,1", "d,c,,1", "a,,,0"])
  found = dealt_rows(small_space(), source, source)
  expect listed(found.placed) == [(0, "a,,,0"), (1, "b,a,,1,x"), (4, "s,lost,,1")]
  expect listed(found.unplaced) == [(6, "d,c,,1"), (7, "c,c,,1")]
  expect found.length == 6 and found.strays_from == 4
}

test "an input that has changed by the second reading is refused" {
  source = input_of(["a,,,1,x"])
  expect dealt_rows(small_space(), source, input_of(["a,,,1,y"])) fails input.Unreadable {
    cause: io.Error { reason: :changed, .. },
    form: :plain,
  }
}

test "a document that's written over empty lines between the readings isn't left out" {
  (before, after) = (input_of(["\n\n\n\n\n", "a,,,1"]), input_of(["b,,,1", "a,,,1"]))
  expect dealt_rows(small_space(), before, after) fails input.Unreadable {
    cause: io.Error { reason: :changed, .. },
    form: :plain,
  }
}

// A piece has 256 bytes, so the longest gaps cross into the next.
test "whichever byte has changed by the second reading, the input is refused" {
  set_time_limit(120s)
  gap = "\n".repeat(each(0, 1, 300))
  text = "\u{feff}{document.columns}\r\n{gap}" + each("", "a\t\t\t1\n{gap}b\ta\t\t2\r\n\r\n")
  for at in 0..text.size {
    var changed = copy text.bytes
    changed[at] ^= 1
    expect dealt_rows(
      small_space(),
      input.of_bytes(text),
      input.of_bytes(changed),
    ) fails input.Unreadable { cause: io.Error { reason: :changed, .. }, form: :plain }
  }
}

// Three lines of 60 bytes, the first two from these years.
fn dated(first: Int, second: Int) -> Input {
  lines = [("aa", first), ("zz", second), ("zy", 2000)].map(
    ((id, year)) => "{id},,{year}-01-01,1,".pad_end(59, 'x')
  )
  input_of(lines.map(line => line[..]))
}

test "two dates that have changed by the second reading don't hide each other" {
  space = Space { ..small_space(), workers: 1 }
  expect dealt_rows(space, dated(2011, 2018), dated(2019, 2013)) fails input.Unreadable {
    cause: io.Error { reason: :changed, .. },
    form: :plain,
  }
}

// Deals out the rows of one collection by the tour of another, whose lines are in the same order.
fn deal_by_tour_of(other: [Str], lines: [Str]) {
  space = Space { ..small_space(), workers: 1 }
  (source, linked) = (input_of(lines), links.read(space, input_of(lines)))
  (_, strays) = families.find(space, linked.all.rows, linked.by_parent, linked.top_level)
  found = positions.find(space, other.size, helpers.families_of(space, other))
  _ = deal_out(space, source, linked.all, linked.spans, found, strays)
}

test "a wrong tour stops the run" {
  lines: [Str] = ["a,,,0", "b,,,0", "c,a,,0"]
  deal_by_tour_of(lines, lines)
  wrong = each("c,b,,0", "c,,,0")
  sim.allow_panics(1)
  expect tasks.isolated(
    () => deal_by_tour_of([lines[0], lines[1], wrong], lines)
  ) fails tasks.StopReport { .. }
  expect runtime.last_stop()?.message == "the tour failed its check"
}
