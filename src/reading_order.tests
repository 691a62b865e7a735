import random
import system { FakeDisk }
import ./crew { JobList, Jobs }
import ./document
import ./helpers {
  each_id_size, ids_with, input_of, pair_of, small_space, tabbed, untabbed, wide_header,
}
import ./pages { PageRange }
import ./printing { Status }
import ./problems { BadInput, BadLine, only_problem }
import ./spool { Scratch, Store }
import ./writing { BatchSummary, Summary, check_writing }

with Fs, Disk, FileInfo, FileControl = FakeDisk.new()
with Scratch = Store(small_space(), 0), Jobs = JobList()

// The rows that the program writes, without the header and with commas for tabs, and its summary.
pub fn write_rows(arranged: Arrangement) -> (List<Text>, Summary) {
  var out = List<u8>()
  summary = writing.write(arranged, bytes => out.extend(bytes))
  written = untabbed(out).trim_suffix("\n").split('\n').list()[1..].map(row => copy row)
  for status in Status.all {
    expect summary.tally.of(status) == written.count(row => columns_of(row)[3] == status.label)
  }

  (written, summary)
}

fn rows_of(lines: [Str], space: Space = small_space()) -> List<Text> {
  write_rows(arrange(space, input_of(lines))).0
}

test "a family is followed by broken families, and then by circles" {
  lines = [
    "scan,reply,2024-01-01,2",
    "loop,loop,,7",
    "stray,lost,,1",
    "reply,inbox,2024-03-02,1",
    "inbox,,,0,Inbox",
    "inner,stray,,4",
    "caught,loop,,1",
    "offer,inbox,2024-03-01,3",
  ]

  expect rows_of(lines) == [
    "0,,,ok,inbox,,,0,Inbox",
    "1,1,3,ok,offer,inbox,2024-03-01,3",
    "1,4,4,ok,reply,inbox,2024-03-02,1",
    "2,5,6,ok,scan,reply,2024-01-01,2",
    "0,7,7,missing-parent,stray,lost,,1",
    "1,8,11,missing-ancestor,inner,stray,,4",
    ",,,circular-ancestor,caught,loop,,1",
    ",,,circular,loop,loop,,7",
  ]
}

// The plain version: it follows links in memory, and shares nothing with the program.

// Day 0 means that there's no date.
data Paper { id: Text, parent: Text, day: Int, pages: Int }

fn Paper.line(self) -> Text {
  date = if @day == 0 { "" } else { "2024-01-{@day.zero_pad(2)}" }
  "{@id},{@parent},{date},{@pages}"
}

type Model { papers: List<Paper>, rows: List<Text> = [], last_page: Int = 0 }

fn Model.children(self, parent: Str) -> List<Paper> {
  @papers.filter(it => it.parent == parent).sorted_by(it => (it.day == 0, it.day, it.id[..]))
}

fn Model.visit(edit self, paper: Paper, depth: Int, status: Str) {
  range = if paper.pages == 0 { "," } else { "{@last_page + 1},{@last_page + paper.pages}" }
  @last_page += paper.pages
  @rows.push("{depth},{range},{status},{paper.line()}")
  for child in @children(paper.id) {
    @visit(child, depth + 1, if status == "ok" { "ok" } else { "missing-ancestor" })
  }
}

fn expected_rows(papers: [Paper]) -> List<Text> {
  var model = Model { papers: copy papers }
  parents = Map.of(papers, paper => (paper.id, paper.parent))
  for paper in model.children("") { model.visit(paper, 0, "ok") }
  for parent in Set.of(parents.values()).keys().sorted() {
    if parent.is_empty() or parents.has(parent) { continue }
    for paper in model.children(parent) { model.visit(paper, 0, "missing-parent") }
  }

  for paper in papers.sorted_by(it => it.id[..]) {
    var ancestors = Set<Text>(), at = copy paper.parent
    while parents.has(at) and ancestors.add(at) { at = parent_of(parents, at) }
    if not parents.has(at) { continue }
    status = if ancestors.has(paper.id) { "circular" } else { "circular-ancestor" }
    model.rows.push(",,,{status},{paper.line()}")
  }

  model.rows
}

fn parent_of(parents: Map<Text, Text>, id: Str) -> Text { parents.get(id) else panic("no such id") }

fn check_against_model(papers: [Paper]) {
  lines = papers.map(paper => paper.line())
  rows = rows_of(lines.map(line => line[..]))
  expect rows.size == papers.size
  expect rows == expected_rows(papers)
}

test "it agrees with the plain version on every way to link four documents" {
  names = ["", "a", "b", "c", "d", "lost"]
  set_time_limit(120s)
  check_against_model([
    Paper { id: "c", parent: names[each(0..6)], day: 1, pages: 1 },
    Paper { id: "a", parent: names[each(0..6)], day: 2, pages: 2 },
    Paper { id: "d", parent: names[each(0..6)], day: 0, pages: 0 },
    Paper { id: "b", parent: names[each(0..6)], day: 1, pages: 5 },
  ])
}

// Most parents are among the `reach` documents before their child, so a small reach makes deep
// families. The others are any document at all, or are missing, or there's none.
fn random_papers(count: u8, reach: u8, edit rng: random.Rng) -> List<Paper> {
  var papers = List.filled_by(count, index => {
    parent = match rng.below(20) {
      0 => ""
      1 | 2 => "message-{rng.below(Int(count) + 20)}"
      else => "message-{index - 1 - rng.below(min(reach, index) + 1)}"
    }

    Paper {
      id: "message-{index}",
      parent,
      day: rng.below(4),
      pages: [0, 1, 2, 3, 254, 255, 256, 9000][rng.below(8)],
    }
  })

  rng.shuffle(edit papers)
  papers
}

test "it agrees with the plain version on larger collections" (count: u8, reach: u8, seed: u8) {
  var rng = random.new(seed)
  check_against_model(random_papers(count, reach, edit rng))
}

fn problems_of(lines: [Str]) -> BadInput {
  _ = arrange(small_space(), input_of(lines)) catch BadInput(bad) { return bad }
  BadInput {}
}

test "every bad line is found, and a repeated id names its first line" {
  expect problems_of(["a,,,1", "b,,,x", "a,,,2", "a,,,1"]).listed == [
    BadLine { line_number: 3, problem: :mistake(:bad_pages) },
    BadLine { line_number: 4, problem: :repeated_id(first_line: 2) },
    BadLine { line_number: 5, problem: :repeated_id(first_line: 2) },
  ]
}

const roomy = Space { folder: ".", memory: 1 << 29 }

test "ids that differ in any one byte are two documents" with Scratch = Store(roomy, 0) {
  set_time_limit(120s)
  size = each_id_size()
  ids = (ids_with('a', size) + ids_with('b', size)).sorted()
  var lines = List<Text>(), expected = List<Text>()
  for index, id in ids {
    lines += ["{id},,,0", "{index},{id},,0"]
    expected += ["0,,,ok,{id},,,0", "1,,,ok,{index},{id},,0"]
  }

  expect rows_of(lines.map(line => line[..]), roomy) == expected

  // The search for repeats compares them in its own way.
  lines.push(copy lines[0])
  expect refusal.explain(roomy, input_of(lines.map(line => line[..])))
    == only_problem(lines.size + 1, :repeated_id(first_line: 2))
}

table Ending | text: Str | is_understood: Bool {
  lf         | "\n"      | true
  cr_lf      | "\r\n"    | true
  cr         | "\r"      | false
  cr_cr_lf   | "\r\r\n"  | false
  lf_cr      | "\n\r"    | false
}

test "whatever ends the lines, each document gets a row or else the input is refused" {
  (ending, more_columns) = (each(Ending.all), each("", "\t", "\tt", "\tt\tu"))
  count = each(0..4)
  lines =
    ["{document.columns}{more_columns}"] + List.filled_by(count, id => "{id}\t\t\t1{more_columns}")
  text = each("", "\u{feff}") + lines.join(ending.text) + each("", ending.text)
  arranged = arrange(small_space(), input.of_bytes(text)) catch BadInput(_) {
    expect not ending.is_understood
    return
  }

  tally = writing.write(arranged, _ => {}).tally
  expect Status.all.sum(status => tally.of(status)) == count
}

test "however line endings are mixed, each document gets a row or else the input is refused" {
  endings = [each(Ending.all), each(Ending.all), each(Ending.all), each(Ending.all)]
  more_columns = each("", "\tt")
  var text = ""
  for index, ending in endings {
    line = if index == 0 { document.columns } else { "{index}\t\t\t1" }
    text.add("{line}{more_columns}{ending.text}")
  }

  arranged = arrange(small_space(), input.of_bytes(text)) catch BadInput(_) {
    expect endings.any(ending => not ending.is_understood)
    return
  }

  expect writing.write(arranged, _ => {}).tally.of(:ok) == 3
}

test "a CR is noticed anywhere inside a line, wherever that is in its piece" {
  lines = List.filled_by(12, id => "{id},,,1,".pad_end(41, 'x'))
  (index, at) = (each(0..12), each(0..=41))
  var changed = copy lines
  changed[index].insert(at, "\r")
  expect problems_of(changed.map(line => line[..]))
    == if at < 41 { only_problem(index + 2, :inner_cr) } else { BadInput {} }
}

test "bad lines beyond the first hundred are only counted" {
  bad = problems_of(List<Str>.filled(150, each("x", "a,,,1,x\ry")))
  expect bad.count == 150 and bad.listed.size == 100
}

test "the pages have to add up to a number that can be printed" {
  expect problems_of(["a,,,9223372036854775806", "b,,,1"]).count == 0
  expect problems_of(["a,,,9223372036854775807", "b,,,1"]) == only_problem(3, :excess(:pages))
}

// Adding a batch.

// The rows that the program writes, as in `write_rows`, and the pages that it says are new.
fn with_batch(rows: [Text], lines: [Text]) -> (List<Text>, PageRange?) {
  (written, summary) = run_batch(rows, lines, :plain)
  (written, summary.new_pages)
}

fn run_batch(rows: [Text], lines: [Text], form: input.Form) -> (List<Text>, BatchSummary) {
  pair = pair_of(rows.map(row => row[..]), lines.map(line => line[..]), form)
  (written, summary) = write_rows(arrange_both(small_space(), pair))
  (written, summary.batch else panic("a batch was added"))
}

test "issued rows keep their pages wherever they go, and the others follow the highest" {
  rows: List<Text> = [
    "0,301,301,missing-parent,fax,zip,,1",
    "0,1,300,ok,mail,,,300,Mail\r",
    ",,,circular,freed,mail,,9700",
    ",,,circular,loop,loop,,7",
  ]

  (found, new_pages) = with_batch(rows, ["zip,fax,,5", "early,,2024-01-01,2", "box,mail,,0"])
  expect new_pages == PageRange { first: 302, last: 10_003 }
  expect found == [
    "0,302,303,ok,early,,2024-01-01,2",
    "0,1,300,ok,mail,,,300,Mail\r",
    "1,,,ok,box,mail,,0",
    "1,304,10003,ok,freed,mail,,9700",
    ",301,301,circular,fax,zip,,1",
    ",,,circular,loop,loop,,7",
    ",,,circular,zip,fax,,5",
  ]
}

test "the last page that there can be is issued, and kept" {
  most = Int.max_value()
  line = "a,{each("", "a")},,{most - 1},".pad_end(63, 'x')
  (rows, new_pages) = with_batch(["0,1,{most - 1},ok,{line}x"], ["b,,,1"])
  expect new_pages == PageRange { first: most, last: most }
  expect with_batch(rows, ["b,,,1"]) == (rows, none)
  expect with_batch(rows, ["b,,,1", "c,,,1"]) fails BadInput { .. }
}

test "a gap or an overlap is only named if nothing else is wrong" {
  expect with_batch(["0,2,2,ok,a,,,1"], []) fails coverage.Fault.gap(page: 1)
  expect with_batch(["0,1,1,ok,a,,,1", ",1,1,,b,b,,1"], []) fails coverage.Fault.overlap(page: 1)
  expect with_batch(["0,1,1,ok,a,,,1", "0,1,1,ok,a,,,1"], []) fails BadInput { .. }
  expect with_batch(["0,2,2,ok,a,,,1"], ["x"]) fails BadInput { .. }
}

// A row's columns are its depth, first page, last page, status, id, parent, date and pages.
fn columns_of(row: Str) -> List<Text> { row.split(',').map(column => copy column) }

fn number_in(column: Str) -> Int { column.to_int() else panic("not a number") }

// The first and the last page of each row that has them, by its id.
fn pages_by_id(rows: [Text]) -> Map<Text, (Int, Int)> {
  numbered = rows.map(row => columns_of(row)).filter(columns => not columns[1].is_empty())
  Map.of(numbered, columns => (columns[4], (number_in(columns[1]), number_in(columns[2]))))
}

fn highest_in(ranges: Map<Text, (Int, Int)>) -> Int {
  ranges.values().map(range => range.1).max() else 0
}

// The plain version: the rows of an ordinary run on the collection, with other page numbers.
fn expected_with_batch(
  kept: Map<Text, (Int, Int)>,
  collection: [Paper],
) -> (List<Text>, PageRange?) {
  highest = highest_in(kept)
  var rows = List<Text>(), last_page = highest
  for row in expected_rows(collection) {
    var columns = columns_of(row)
    if kept.get(columns[4]) is some((first, last)) {
      (columns[1], columns[2]) = ("{first}", "{last}")
    } else if not columns[1].is_empty() {
      columns[1] = "{last_page + 1}"
      last_page += number_in(columns[7])
      columns[2] = "{last_page}"
    }

    rows.push(columns.join(","))
  }

  (
    rows,
    if last_page == highest { none } else { PageRange { first: highest + 1, last: last_page } },
  )
}

// These are the rules that must hold, whatever the plain version says.
fn check_citations(before: [Text], after: [Text]) {
  now = pages_by_id(after)
  for id, range in pages_by_id(before) { expect now.get(id) == range }
  var next_page = 1
  for (first, last) in now.values().sorted() {
    expect first == next_page and last >= first
    next_page = last + 1
  }

  expect with_batch(after, []) == (copy after, none)
}

// Adds a batch, checks the result and returns it.
fn checked_batch(issued: [Text], batch: [Paper], collection: [Paper]) -> List<Text> {
  (rows, new_pages) = with_batch(issued, batch.map(paper => paper.line()))
  expect (rows, new_pages) == expected_with_batch(pages_by_id(issued), collection)
  check_citations(issued, rows)
  rows
}

test "a batch agrees with the plain version on every way to link and split three documents" {
  names = ["", "a", "b", "c", "lost"]
  set_time_limit(120s)
  papers = [
    Paper { id: "c", parent: names[each(0..5)], day: 1, pages: 1 },
    Paper { id: "a", parent: names[each(0..5)], day: 2, pages: 2 },
    Paper { id: "b", parent: names[each(0..5)], day: 0, pages: each(0, 5) },
  ]

  issued_count = each(0..=3)
  _ = checked_batch(expected_rows(papers[..issued_count]), papers[issued_count..], papers)
}

type FewPapers = u8 where it <= 120

// Before each batch, the rows are shuffled, and some get another parent and date.
test "so do several batches that overlap, where the issued file is edited between them" (
  count: FewPapers,
  reach: u8,
  seed: u8,
) {
  set_time_limit(120s)
  var rng = random.new(seed)
  var papers = random_papers(count, reach, edit rng), rows = List<Text>(), sent = 0
  for _ in 0..3 {
    rng.shuffle(edit rows)
    for edit row in rows {
      if rng.below(8) > 0 { continue }
      columns = columns_of(row)
      edit paper = papers.first_where(it => it.id == columns[4]) else panic("no such id")
      (paper.parent, paper.day) = ("message-{rng.below(Int(count) + 1)}", rng.below(4))
      row = "{columns[..4].join(",")},{paper.line()}"
    }

    (from, to) = (rng.below(sent + 1), sent + rng.below(papers.size - sent + 1))
    rows = checked_batch(rows, papers[from..to], papers[..to])
    sent = to
  }
}

// The quick passes and `refusal` have to agree, or a bad file would be reported as changed.
test "however one byte of an issued file is spoiled, it's refused or no page moves" {
  set_time_limit(120s)
  var text = "0,1,2,ok,a,,,2\n1,3,12,ok,b,a,,10\n,,,circular,c,c,,1\n0,,,ok,d,,,0"
  at = each(0..text.size)
  text = text[..at] + each("", ",", "\n", "\r", "0", "1", "a") + text[at + each(0, 1)..]
  spoiled = text.split('\n').filter(row => not row.is_empty()).map(row => copy row)
  (rows, _) = with_batch(spoiled, ["b,a,,10", "e,a,,1"]) catch failure {
    expect failure is BadInput(_) | coverage.Fault(_)
    return
  }

  check_citations(spoiled, rows)
}

const three_workers = Space { folder: ".", memory: 10_000, workers: 3 }

// The batch sends one document again, and puts another in a circle.
test "whichever call fails as a batch is added, several workers write what they should, or fail" {
  set_time_limit(120s)
  space = three_workers
  pair = pair_of(["0,1,1,ok,a,,,1", "0,2,3,,b,c,,2"], ["a,,,1", "c,b,,1", "d,a,,1"])
  rows = "0,1,1,ok,a,,,1\n1,4,4,ok,d,a,,1\n,2,3,circular,b,c,,2\n,,,circular,c,b,,1\n"
  with Scratch = Store(space, 0) {
    arranged = simulate(() => arrange_both(space, pair)) catch scratch.Error(_) { return }
    check_writing(arranged, "{document.added_columns}{wide_header}\n{tabbed(rows)}")
  }
}

// Corrections.

// Makes a batch's corrections, and checks the rules that must hold.
fn checked_corrections(issued: [Text], lines: [Text]) -> (List<Text>, BatchSummary) {
  (rows, summary) = run_batch(issued, lines, :corrections)
  now = pages_by_id(rows)
  for id, (first, last) in pages_by_id(issued) {
    expect now.get(id) is some(range) and range.0 == first and range.1 >= last
  }

  check_citations([], rows)

  var texts = texts_by_id(issued)
  for line in lines { texts[line.cut(',').0] = line }
  expect texts_by_id(rows) == texts and rows.size == texts.size

  (again, second) = run_batch(rows, lines, :corrections)
  expect again == rows and second.corrected == 0 and second.new_pages is none
  (rows, summary)
}

fn texts_by_id(rows: [Text]) -> Map<Text, Text> {
  Map.of(rows.map(row => columns_of(row)), columns => (columns[4], columns[4..].join(",")))
}

// The plain version starts each document's pages where they did. It returns none if an issued page
// would then have any owners but its old one.
fn corrected_pages(issued: [Text], collection: [Paper]) -> Map<Text, (Int, Int)>? {
  before = pages_by_id(issued)
  after = Map.of_pairs(collection.filter_map(paper => {
    before.get(paper.id).map(range => (copy paper.id, (range.0, range.0 + paper.pages - 1)))
  }))

  for id, (first, last) in before {
    for page in [first, last] {
      if after.any((owner, range) => (range.0 <= page <= range.1) != (owner == id)) { return none }
    }
  }

  after
}

// Returns the rows, or none if the batch was rightly refused.
fn compare_corrections(issued: [Text], batch: [Paper], collection: [Paper]) -> List<Text>? {
  lines = batch.map(paper => paper.line())
  kept = corrected_pages(issued, collection) else {
    expect run_batch(issued, lines, :corrections) fails BadInput { .. }
    return none
  }

  (rows, summary) = checked_corrections(issued, lines)
  expect rows == expected_with_batch(kept, collection).0

  (first, last) = (highest_in(pages_by_id(issued)) + 1, highest_in(pages_by_id(rows)))
  expect summary.new_pages == if first <= last { PageRange { first, last } } else { none }
  texts = texts_by_id(issued)
  expect summary.corrected
    == batch.count(it => texts.get(it.id) is some(text) and text != it.line())
  rows
}

test "corrections agree with the plain version on every change to two page counts" {
  set_time_limit(120s)
  a = Paper { id: "a", parent: "", day: 1, pages: each(0..3) }
  b = Paper { id: "b", parent: each("a", "b"), day: 1, pages: each(0..3) }
  batch = [
    Paper { ..a, pages: each(0..3) },
    Paper { ..b, parent: each("a", "b", "c"), pages: each(0..3) },
    Paper { id: "c", parent: "", day: 0, pages: each(0, 1) },
  ]

  _ = compare_corrections(expected_rows([a, b]), batch, batch)
}

// About one document in each batch gets another page count, as the highest often does.
test "so do several batches that correct any column" (count: FewPapers, reach: u8, seed: u8) {
  set_time_limit(120s)
  var rng = random.new(seed)
  var papers = random_papers(count, reach, edit rng), rows = List<Text>(), sent = 0
  for _ in 0..4 {
    rng.shuffle(edit rows)
    (from, to) = (rng.below(sent + 1), sent + rng.below(papers.size - sent + 1))
    issued = pages_by_id(rows)
    var changed = copy papers
    for edit paper in changed[from..to] {
      if rng.below(8) == 0 { paper.parent = "message-{rng.below(Int(count) + 1)}" }
      if rng.below(8) == 0 { paper.day = rng.below(4) }
      is_highest = issued.get(paper.id)?.1 == highest_in(issued)
      if rng.below(if is_highest { 2 } else { to - from }) == 0 {
        paper.pages = rng.below(2 * paper.pages + 3)
      }
    }

    rows = compare_corrections(rows, changed[from..to], changed[..to]) else continue
    (papers, sent) = (changed, to)
  }
}

// Here too, the quick passes and `refusal` have to agree.
test "however one byte of a correction or its row is spoiled, it's refused or the rules hold" {
  set_time_limit(120s)
  var texts: List<Text> = [
    "0,1,2,ok,a,,,2\n1,3,12,ok,b,a,,10\n,,,,c,c,,1", "a,c,,2\nb,a,,11\nc,,,3",
  ]
  edit text = texts[each(0, 1)]
  at = each(0..text.size)
  text = text[..at] + each("", ",", "\n", "0", "1", "a") + text[at + each(0, 1)..]
  files = texts.map(file => file.split('\n').filter(it => not it.is_empty()).map(it => copy it))
  _ = run_batch(files[0], files[1], :corrections) catch failure {
    expect failure is BadInput(_) | coverage.Fault(_)
    return
  }

  _ = checked_corrections(files[0], files[1])
}

test "whichever call fails as corrections are made, several workers make them all, or fail" {
  set_time_limit(120s)
  space = three_workers
  lines: [Str] = ["a,,,1,A", "b,a,,3", "c,a,,1"]
  pair = pair_of(["0,1,1,ok,a,,,1", "0,2,3,,b,c,,2"], lines, :corrections)
  rows = "0,1,1,ok,a,,,1,A\n1,2,4,ok,b,a,,3\n1,5,5,ok,c,a,,1\n"
  with Scratch = Store(space, 0) {
    arranged = simulate(() => arrange_both(space, pair)) catch scratch.Error(_) { return }

    expect arranged.revision?.corrected == 2
    check_writing(arranged, "{document.added_columns}{wide_header}\n{tabbed(rows)}")
  }
}

// Files that are cut short.

// A file that ends just after an LF has to give a row for each of its documents. Any other has to
// be refused, with its last line named.
fn check_every_cut<E>(
  whole: Str,
  form: input.Form,
  run: fn(take Input) -> Arrangement fails E | BadInput,
) {
  for size in 1..=whole.size {
    text = whole.bytes[..size]
    lines = text.split('\n').list()
    arranged = run(input.of_bytes(text, form)) catch BadInput(bad) {
      expect not text.ends_with("\n")
      expect bad.listed.any(line => line.form == form and line.line_number == lines.size)
      continue
    }

    expect text.ends_with("\n")
    expect writing.write(arranged, _ => {}).tally.of(:ok)
      == lines[1..].count(line => not line.trim().is_empty())
  }
}

// A row with a long status is read in its own way.
test "an issued file that's cut anywhere but just after an LF is refused" {
  set_time_limit(120s)
  header = "{document.columns}\ttitle\n"
  rows = "0,1,12,ok,a,,,12,Export\r\n\n0,,,{"s".repeat(each(2, 900))},b,,,0,Box\n0,,,ok,c,,,0\n"
  form = each(input.Form.plain, :corrections)
  check_every_cut(
    "\u{feff}{document.added_columns}{header}{tabbed(rows)}",
    :issued,
    issued => arrange_both(small_space(), Pair { issued, batch: input.of_bytes(header, form) }),
  )
}

test "so is a batch of corrections" {
  set_time_limit(120s)
  header = "{document.columns}\ttitle"
  issued = "{document.added_columns}{header}\n"
  lines = "\na,,,12,Export\n\n{List.filled_by(20, id => "{id},a,,10,Title\n").join("")}"
  check_every_cut(
    header + tabbed(lines).replace("\n", each("\n", "\r\n")),
    :corrections,
    batch => arrange_both(small_space(), Pair { issued: input.of_bytes(issued, :issued), batch }),
  )
}

// Lines with more columns than their header.

table Route   | form: input.Form {
  alone       | :plain
  as_batch    | :plain
  corrections | :corrections
}

// How many rows an input gets, by itself or added to an issued file that has none.
fn Route.rows(self, header: Str, lines: Str) -> Size {
  source = input.of_bytes("{header}\n{lines}", @form)
  issued = input.of_bytes("{document.added_columns}{header}\n", :issued)
  arranged = if self == :alone {
    arrange(small_space(), source)
  } else {
    arrange_both(small_space(), Pair { issued, batch: source })
  }

  writing.write(arranged, _ => {}).tally.of(:ok)
}

test "whichever lines have lost their endings, each document gets a row or the input is refused" {
  more_columns = each("", "\t", "\tt", "\tt\t\tu")
  endings = [each("\n", ""), each("\n", ""), each("\r\n", ""), "\n"]
  lines = List.filled_by(4, id => "{id}\t\t\t1{more_columns}{endings[id]}").join("")
  rows = each(Route.all).rows(document.columns + more_columns, lines) catch BadInput(_) {
    expect endings.has("")
    return
  }

  expect rows == 4
}

test "a line is refused just when it has more columns than the header, wherever it is" {
  set_time_limit(120s)
  (named, filled) = (each(0..3), each(0..4))
  var lines = List.filled_by(9, id => "{id}\t\t\t1{"\t".pad_end(33, 'x').repeat(min(named, 1))}")
  index = each(0..9)
  lines[index] = "a\t\t\t1" + each("\t", "\t".pad_end(19, 'x')).repeat(filled)
  header = document.columns + each("\t", "\tname").repeat(named)
  rows = each(Route.all).rows(header, lines.join("\n") + "\n") catch BadInput(bad) {
    expect filled > named and bad.listed.map(line => line.line_number) == [index + 2]
    return
  }

  expect filled <= named and rows == 9
}
