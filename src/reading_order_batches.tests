// All the passes, on an issued file and a batch.
import random
import system { FakeDisk }
import ./coverage
import ./crew { JobList, Jobs }
import ./document
import ./helpers { pair_of, small_space, tabbed, wide_header }
import ./input
import ./pages { PageRange }
import ./plain_version {
  FewPapers, Paper, columns_of, corrected_pages, expected_rows, expected_with_batch, highest_in,
  pages_by_id, random_papers, texts_by_id,
}
import ./problems { BadInput }
import ./reading_order { arrange_both, write_rows }
import ./scratch { Space }
import ./spool { Scratch, Store }
import ./writing { BatchSummary, check_writing }

with Fs, Disk, FileInfo, FileControl = FakeDisk.new()
with Scratch = Store(small_space(), 0), Jobs = JobList()

fn run_batch(rows: [Text], lines: [Text], form: input.Form) -> (List<Text>, BatchSummary) {
  pair = pair_of(rows.map(row => row[..]), lines.map(line => line[..]), form)
  (written, summary) = write_rows(arrange_both(small_space(), pair))
  (written, summary.batch else panic("a batch was added"))
}

// The rows that the program writes, as in `write_rows`, and the pages that it says are new.
fn with_batch(rows: [Text], lines: [Text]) -> (List<Text>, PageRange?) {
  (written, summary) = run_batch(rows, lines, :plain)
  (written, summary.new_pages)
}

// These are the rules that must hold, whatever the plain version says.
fn check_citations(before: [Text], after: [Text]) {
  now = pages_by_id(after)
  for id, range in pages_by_id(before) { expect now.get(id) == range }
  var next_page = 1
  for (first, last) in now.values().sorted() {
    expect first == next_page and last >= first
    next_page = last + 1
  }

  expect with_batch(after, []) == (copy after, none)
}

const three_workers = Space { folder: ".", memory: 10_000, workers: 3 }

// Adding documents.

test "issued rows keep their pages wherever they go, and the others follow the highest" {
  rows: List<Text> = [
    "0,301,301,missing-parent,fax,zip,,1",
    "0,1,300,ok,mail,,,300,Mail\r",
    ",,,circular,freed,mail,,9700",
    ",,,circular,loop,loop,,7",
  ]

  (found, new_pages) = with_batch(rows, ["zip,fax,,5", "early,,2024-01-01,2", "box,mail,,0"])
  expect new_pages == PageRange { first: 302, last: 10_003 }
  expect found == [
    "0,302,303,ok,early,,2024-01-01,2",
    "0,1,300,ok,mail,,,300,Mail\r",
    "1,,,ok,box,mail,,0",
    "1,304,10003,ok,freed,mail,,9700",
    ",301,301,circular,fax,zip,,1",
    ",,,circular,loop,loop,,7",
    ",,,circular,zip,fax,,5",
  ]
}

test "the last page that there can be is issued, and kept" {
  most = Int.max_value()
  line = "a,{each("", "a")},,{most - 1},".pad_end(63, 'x')
  (rows, new_pages) = with_batch(["0,1,{most - 1},ok,{line}x"], ["b,,,1"])
  expect new_pages == PageRange { first: most, last: most }
  expect with_batch(rows, ["b,,,1"]) == (rows, none)
  expect with_batch(rows, ["b,,,1", "c,,,1"]) fails BadInput { .. }
}

test "a gap or an overlap is only named if nothing else is wrong" {
  expect with_batch(["0,2,2,ok,a,,,1"], []) fails coverage.Fault.gap(page: 1)
  expect with_batch(["0,1,1,ok,a,,,1", ",1,1,,b,b,,1"], []) fails coverage.Fault.overlap(page: 1)
  expect with_batch(["0,1,1,ok,a,,,1", "0,1,1,ok,a,,,1"], []) fails BadInput { .. }
  expect with_batch(["0,2,2,ok,a,,,1"], ["x"]) fails BadInput { .. }
}

// Adds a batch, checks the result and returns it.
fn checked_batch(issued: [Text], batch: [Paper], collection: [Paper]) -> List<Text> {
  (rows, new_pages) = with_batch(issued, batch.map(paper => paper.line()))
  expect (rows, new_pages) == expected_with_batch(pages_by_id(issued), collection)
  check_citations(issued, rows)
  rows
}

test "a batch agrees with the plain version on every way to link and split three documents" {
  names = ["", "a", "b", "c", "lost"]
  set_time_limit(120s)
  papers = [
    Paper { id: "c", parent: names[each(0..5)], day: 1, pages: 1 },
    Paper { id: "a", parent: names[each(0..5)], day: 2, pages: 2 },
    Paper { id: "b", parent: names[each(0..5)], day: 0, pages: each(0, 5) },
  ]

  issued_count = each(0..=3)
  _ = checked_batch(expected_rows(papers[..issued_count]), papers[issued_count..], papers)
}

// Before each batch, the rows are shuffled, and some get another parent and date.
test "so do several batches that overlap, where the issued file is edited between them" (
  count: FewPapers,
  reach: u8,
  seed: u8,
) {
  set_time_limit(120s)
  var rng = random.new(seed)
  var papers = random_papers(count, reach, edit rng), rows = List<Text>(), sent = 0
  for _ in 0..3 {
    rng.shuffle(edit rows)
    for edit row in rows {
      if rng.below(8) > 0 { continue }
      columns = columns_of(row)
      edit paper = papers.first_where(it => it.id == columns[4]) else panic("no such id")
      (paper.parent, paper.day) = ("message-{rng.below(Int(count) + 1)}", rng.below(4))
      row = "{columns[..4].join(",")},{paper.line()}"
    }

    (from, to) = (rng.below(sent + 1), sent + rng.below(papers.size - sent + 1))
    rows = checked_batch(rows, papers[from..to], papers[..to])
    sent = to
  }
}

// The quick passes and `refusal` have to agree, or a bad file would be reported as changed.
test "however one byte of an issued file is spoiled, it's refused or no page moves" {
  set_time_limit(120s)
  var text = "0,1,2,ok,a,,,2\n1,3,12,ok,b,a,,10\n,,,circular,c,c,,1\n0,,,ok,d,,,0"
  at = each(0..text.size)
  text = text[..at] + each("", ",", "\n", "\r", "0", "1", "a") + text[at + each(0, 1)..]
  spoiled = text.split('\n').filter(row => not row.is_empty()).map(row => copy row)
  (rows, _) = with_batch(spoiled, ["b,a,,10", "e,a,,1"]) catch failure {
    expect failure is BadInput(_) | coverage.Fault(_)
    return
  }

  check_citations(spoiled, rows)
}

// The batch sends one document again, and puts another in a circle.
test "whichever call fails as a batch is added, several workers write what they should, or fail" {
  set_time_limit(120s)
  space = three_workers
  pair = pair_of(["0,1,1,ok,a,,,1", "0,2,3,,b,c,,2"], ["a,,,1", "c,b,,1", "d,a,,1"])
  rows = "0,1,1,ok,a,,,1\n1,4,4,ok,d,a,,1\n,2,3,circular,b,c,,2\n,,,circular,c,b,,1\n"
  with Scratch = Store(space, 0) {
    arranged = simulate(() => arrange_both(space, pair)) catch scratch.Error(_) { return }
    check_writing(arranged, "{document.added_columns}{wide_header}\n{tabbed(rows)}")
  }
}

// Correcting them.

// Makes a batch's corrections, and checks the rules that must hold.
fn checked_corrections(issued: [Text], lines: [Text]) -> (List<Text>, BatchSummary) {
  (rows, summary) = run_batch(issued, lines, :corrections)
  now = pages_by_id(rows)
  for id, (first, last) in pages_by_id(issued) {
    expect now.get(id) is some(range) and range.0 == first and range.1 >= last
  }

  check_citations([], rows)

  var texts = texts_by_id(issued)
  for line in lines { texts[line.cut(',').0] = line }
  expect texts_by_id(rows) == texts and rows.size == texts.size

  (again, second) = run_batch(rows, lines, :corrections)
  expect again == rows and second.corrected == 0 and second.new_pages is none
  (rows, summary)
}

// Returns the rows, or none if the batch was rightly refused.
fn compare_corrections(issued: [Text], batch: [Paper], collection: [Paper]) -> List<Text>? {
  lines = batch.map(paper => paper.line())
  kept = corrected_pages(issued, collection) else {
    expect run_batch(issued, lines, :corrections) fails BadInput { .. }
    return none
  }

  (rows, summary) = checked_corrections(issued, lines)
  expect rows == expected_with_batch(kept, collection).0

  (first, last) = (highest_in(pages_by_id(issued)) + 1, highest_in(pages_by_id(rows)))
  expect summary.new_pages == if first <= last { PageRange { first, last } } else { none }
  texts = texts_by_id(issued)
  expect summary.corrected
    == batch.count(it => texts.get(it.id) is some(text) and text != it.line())
  rows
}

test "corrections agree with the plain version on every change to two page counts" {
  set_time_limit(120s)
  a = Paper { id: "a", parent: "", day: 1, pages: each(0..3) }
  b = Paper { id: "b", parent: each("a", "b"), day: 1, pages: each(0..3) }
  batch = [
    Paper { ..a, pages: each(0..3) },
    Paper { ..b, parent: each("a", "b", "c"), pages: each(0..3) },
    Paper { id: "c", parent: "", day: 0, pages: each(0, 1) },
  ]

  _ = compare_corrections(expected_rows([a, b]), batch, batch)
}

// About one document in each batch gets another page count, as the highest often does.
test "so do several batches that correct any column" (count: FewPapers, reach: u8, seed: u8) {
  set_time_limit(120s)
  var rng = random.new(seed)
  var papers = random_papers(count, reach, edit rng), rows = List<Text>(), sent = 0
  for _ in 0..4 {
    rng.shuffle(edit rows)
    (from, to) = (rng.below(sent + 1), sent + rng.below(papers.size - sent + 1))
    issued = pages_by_id(rows)
    var changed = copy papers
    for edit paper in changed[from..to] {
      if rng.below(8) == 0 { paper.parent = "message-{rng.below(Int(count) + 1)}" }
      if rng.below(8) == 0 { paper.day = rng.below(4) }
      is_highest = issued.get(paper.id)?.1 == highest_in(issued)
      if rng.below(if is_highest { 2 } else { to - from }) == 0 {
        paper.pages = rng.below(2 * paper.pages + 3)
      }
    }

    rows = compare_corrections(rows, changed[from..to], changed[..to]) else continue
    (papers, sent) = (changed, to)
  }
}

// Here too, the quick passes and `refusal` have to agree.
test "however one byte of a correction or its row is spoiled, it's refused or the rules hold" {
  set_time_limit(120s)
  var texts: List<Text> = [
    "0,1,2,ok,a,,,2\n1,3,12,ok,b,a,,10\n,,,,c,c,,1", "a,c,,2\nb,a,,11\nc,,,3",
  ]
  edit text = texts[each(0, 1)]
  at = each(0..text.size)
  text = text[..at] + each("", ",", "\n", "0", "1", "a") + text[at + each(0, 1)..]
  files = texts.map(file => file.split('\n').filter(it => not it.is_empty()).map(it => copy it))
  _ = run_batch(files[0], files[1], :corrections) catch failure {
    expect failure is BadInput(_) | coverage.Fault(_)
    return
  }

  _ = checked_corrections(files[0], files[1])
}

test "whichever call fails as corrections are made, several workers make them all, or fail" {
  set_time_limit(120s)
  space = three_workers
  lines: [Str] = ["a,,,1,A", "b,a,,3", "c,a,,1"]
  pair = pair_of(["0,1,1,ok,a,,,1", "0,2,3,,b,c,,2"], lines, :corrections)
  rows = "0,1,1,ok,a,,,1,A\n1,2,4,ok,b,a,,3\n1,5,5,ok,c,a,,1\n"
  with Scratch = Store(space, 0) {
    arranged = simulate(() => arrange_both(space, pair)) catch scratch.Error(_) { return }

    expect arranged.revision?.corrected == 2
    check_writing(arranged, "{document.added_columns}{wide_header}\n{tabbed(rows)}")
  }
}
