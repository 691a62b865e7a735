// These tests run all the passes, in so little memory that a few documents spill to disk. So do
// those in reading_order_lines.tests and reading_order_batches.tests.
import random
import system { FakeDisk }
import ./crew { JobList, Jobs }
import ./helpers { each_id_size, ids_with, input_of, small_space, untabbed }
import ./plain_version { Paper, columns_of, expected_rows, random_papers }
import ./printing { Status }
import ./problems { only_problem }
import ./spool { Scratch, Store }
import ./writing { Summary }

with Fs, Disk, FileInfo, FileControl = FakeDisk.new()
with Scratch = Store(small_space(), 0), Jobs = JobList()

// The rows that the program writes, without the header and with commas for tabs, and its summary.
pub fn write_rows(arranged: Arrangement) -> (List<Text>, Summary) {
  var out = List<u8>()
  summary = writing.write(arranged, bytes => out.extend(bytes))
  written = untabbed(out).trim_suffix("\n").split('\n').list()[1..].map(row => copy row)
  for status in Status.all {
    expect summary.tally.of(status) == written.count(row => columns_of(row)[3] == status.label)
  }

  (written, summary)
}

fn rows_of(lines: [Str], space: Space = small_space()) -> List<Text> {
  write_rows(arrange(space, input_of(lines))).0
}

test "a family is followed by broken families, and then by circles" {
  lines = [
    "scan,reply,2024-01-01,2",
    "loop,loop,,7",
    "stray,lost,,1",
    "reply,inbox,2024-03-02,1",
    "inbox,,,0,Inbox",
    "inner,stray,,4",
    "caught,loop,,1",
    "offer,inbox,2024-03-01,3",
  ]

  expect rows_of(lines) == [
    "0,,,ok,inbox,,,0,Inbox",
    "1,1,3,ok,offer,inbox,2024-03-01,3",
    "1,4,4,ok,reply,inbox,2024-03-02,1",
    "2,5,6,ok,scan,reply,2024-01-01,2",
    "0,7,7,missing-parent,stray,lost,,1",
    "1,8,11,missing-ancestor,inner,stray,,4",
    ",,,circular-ancestor,caught,loop,,1",
    ",,,circular,loop,loop,,7",
  ]
}

fn check_against_model(papers: [Paper]) {
  lines = papers.map(paper => paper.line())
  rows = rows_of(lines.map(line => line[..]))
  expect rows.size == papers.size
  expect rows == expected_rows(papers)
}

test "it agrees with the plain version on every way to link four documents" {
  names = ["", "a", "b", "c", "d", "lost"]
  set_time_limit(120s)
  check_against_model([
    Paper { id: "c", parent: names[each(0..6)], day: 1, pages: 1 },
    Paper { id: "a", parent: names[each(0..6)], day: 2, pages: 2 },
    Paper { id: "d", parent: names[each(0..6)], day: 0, pages: 0 },
    Paper { id: "b", parent: names[each(0..6)], day: 1, pages: 5 },
  ])
}

test "it agrees with the plain version on larger collections" (count: u8, reach: u8, seed: u8) {
  var rng = random.new(seed)
  check_against_model(random_papers(count, reach, edit rng))
}

const roomy = Space { folder: ".", memory: 1 << 29 }

test "ids that differ in any one byte are two documents" with Scratch = Store(roomy, 0) {
  set_time_limit(120s)
  size = each_id_size()
  ids = (ids_with('a', size) + ids_with('b', size)).sorted()
  var lines = List<Text>(), expected = List<Text>()
  for index, id in ids {
    lines += ["{id},,,0", "{index},{id},,0"]
    expected += ["0,,,ok,{id},,,0", "1,,,ok,{index},{id},,0"]
  }

  expect rows_of(lines.map(line => line[..]), roomy) == expected

  // The search for repeats compares them in its own way.
  lines.push(copy lines[0])
  expect refusal.explain(roomy, input_of(lines.map(line => line[..])))
    == only_problem(lines.size + 1, :repeated_id(first_line: 2))
}
