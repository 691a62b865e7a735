// The plain version, which the tests compare the program with. It follows links in memory, and
// shares no code with the program. Its rows have commas for tabs.
import random
import ./pages { PageRange }

// Day 0 means that there's no date.
pub data Paper { id: Text, parent: Text, day: Int, pages: Int }

pub fn Paper.line(self) -> Text {
  date = if @day == 0 { "" } else { "2024-01-{@day.zero_pad(2)}" }
  "{@id},{@parent},{date},{@pages}"
}

// An ordinary run.

type Model { papers: List<Paper>, rows: List<Text> = [], last_page: Int = 0 }

fn Model.children(self, parent: Str) -> List<Paper> {
  @papers.filter(it => it.parent == parent).sorted_by(it => (it.day == 0, it.day, it.id[..]))
}

fn Model.visit(edit self, paper: Paper, depth: Int, status: Str) {
  range = if paper.pages == 0 { "," } else { "{@last_page + 1},{@last_page + paper.pages}" }
  @last_page += paper.pages
  @rows.push("{depth},{range},{status},{paper.line()}")
  for child in @children(paper.id) {
    @visit(child, depth + 1, if status == "ok" { "ok" } else { "missing-ancestor" })
  }
}

pub fn expected_rows(papers: [Paper]) -> List<Text> {
  var model = Model { papers: copy papers }
  parents = Map.of(papers, paper => (paper.id, paper.parent))
  for paper in model.children("") { model.visit(paper, 0, "ok") }
  for parent in Set.of(parents.values()).keys().sorted() {
    if parent.is_empty() or parents.has(parent) { continue }
    for paper in model.children(parent) { model.visit(paper, 0, "missing-parent") }
  }

  for paper in papers.sorted_by(it => it.id[..]) {
    var ancestors = Set<Text>(), at = copy paper.parent
    while parents.has(at) and ancestors.add(at) { at = parent_of(parents, at) }
    if not parents.has(at) { continue }
    status = if ancestors.has(paper.id) { "circular" } else { "circular-ancestor" }
    model.rows.push(",,,{status},{paper.line()}")
  }

  model.rows
}

fn parent_of(parents: Map<Text, Text>, id: Str) -> Text { parents.get(id) else panic("no such id") }

// Reading rows.

// A row's columns are its depth, first page, last page, status, id, parent, date and pages.
pub fn columns_of(row: Str) -> List<Text> { row.split(',').map(column => copy column) }

fn number_in(column: Str) -> Int { column.to_int() else panic("not a number") }

// The first and the last page of each row that has them, by its id.
pub fn pages_by_id(rows: [Text]) -> Map<Text, (Int, Int)> {
  numbered = rows.map(row => columns_of(row)).filter(columns => not columns[1].is_empty())
  Map.of(numbered, columns => (columns[4], (number_in(columns[1]), number_in(columns[2]))))
}

pub fn texts_by_id(rows: [Text]) -> Map<Text, Text> {
  Map.of(rows.map(row => columns_of(row)), columns => (columns[4], columns[4..].join(",")))
}

pub fn highest_in(ranges: Map<Text, (Int, Int)>) -> Int {
  ranges.values().map(range => range.1).max() else 0
}

// Batches and corrections.

// The rows of an ordinary run on the collection with other page numbers, and the new pages.
pub fn expected_with_batch(
  kept: Map<Text, (Int, Int)>,
  collection: [Paper],
) -> (List<Text>, PageRange?) {
  highest = highest_in(kept)
  var rows = List<Text>(), last_page = highest
  for row in expected_rows(collection) {
    var columns = columns_of(row)
    if kept.get(columns[4]) is some((first, last)) {
      (columns[1], columns[2]) = ("{first}", "{last}")
    } else if not columns[1].is_empty() {
      columns[1] = "{last_page + 1}"
      last_page += number_in(columns[7])
      columns[2] = "{last_page}"
    }

    rows.push(columns.join(","))
  }

  (
    rows,
    if last_page == highest { none } else { PageRange { first: highest + 1, last: last_page } },
  )
}

// Starts each document's pages where they did. Returns none if an issued page would then have
// any owners but its old one.
pub fn corrected_pages(issued: [Text], collection: [Paper]) -> Map<Text, (Int, Int)>? {
  before = pages_by_id(issued)
  after = Map.of_pairs(collection.filter_map(paper => {
    before.get(paper.id).map(range => (copy paper.id, (range.0, range.0 + paper.pages - 1)))
  }))

  for id, (first, last) in before {
    for page in [first, last] {
      if after.any((owner, range) => (range.0 <= page <= range.1) != (owner == id)) { return none }
    }
  }

  after
}

// Collections to try.

pub type FewPapers = u8 where it <= 120

// Most parents are among the `reach` documents before their child, so a small reach makes deep
// families. The others are any document at all, or are missing, or there's none.
pub fn random_papers(count: u8, reach: u8, edit rng: random.Rng) -> List<Paper> {
  var papers = List.filled_by(count, index => {
    parent = match rng.below(20) {
      0 => ""
      1 | 2 => "message-{rng.below(Int(count) + 20)}"
      else => "message-{index - 1 - rng.below(min(reach, index) + 1)}"
    }

    Paper {
      id: "message-{index}",
      parent,
      day: rng.below(4),
      pages: [0, 1, 2, 3, 254, 255, 256, 9000][rng.below(8)],
    }
  })

  rng.shuffle(edit papers)
  papers
}
