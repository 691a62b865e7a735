// What the output has to be for some rows, and why its page numbers have no gaps or overlaps.
part of printing

// `issued` is the first page that an earlier run gave it.
spec data Row { position: Int, pages: Int, issued: Int?, line: List<u8> }

spec fn column(number: Int) -> [u8] { signed_decimal(number) + ['\t'] }

spec fn page_columns(pages_before: Int, pages: Int) -> [u8] {
  if pages == 0 { ['\t', '\t'] } else { column(pages_before + 1) + column(pages_before + pages) }
}

// How many pages come before a row's own. If it was issued pages, no other row affects that.
spec fn pages_ahead(issued: Int?, handed_out: Int) -> Int {
  if issued is some(first) { first - 1 } else { handed_out }
}

spec fn status_of(position: Int, depth: Int, strays_from: u32) -> Status {
  if position < strays_from {
    :ok
  } else if depth == 0 {
    :missing_parent
  } else {
    :missing_ancestor
  }
}

spec fn row_text(row: Row, rows_before: Int, pages_before: Int, strays_from: u32) -> [u8] {
  opaque
  depth = audit.depth_at(rows_before, row.position)
  status = status_of(row.position, depth, strays_from).label.bytes + ['\t']
  pages = page_columns(pages_ahead(row.issued, pages_before), row.pages)
  column(depth) + pages + status + row.line + ['\n']
}

spec fn new_pages(rows: [Row]) -> Int {
  rows.sum(row => if row.issued is none { row.pages } else { 0 })
}

spec fn listing(rows: [Row], rows_before: Int, pages_before: Int, strays_from: u32) -> [u8] {
  opaque
  last = rows.last() else return []
  others = rows[..rows.size - 1]
  listing(others, rows_before, pages_before, strays_from)
    + row_text(last, rows_before + others.size, pages_before + new_pages(others), strays_from)
}

// If each bucket starts where the last one ended, as the ledger checks, the output is the same as
// if all the rows were in one.
pub proof fn buckets_join_up(earlier: [Row], later: [Row], highest: Int, strays_from: u32) {
  decreases later.size
  claim listing(earlier + later, 0, highest, strays_from)
    == listing(earlier, 0, highest, strays_from)
      + listing(later, earlier.size, highest + new_pages(earlier), strays_from)

  if later.size > 0 {
    spec others = later[..later.size - 1]
    buckets_join_up(earlier, others, highest, strays_from)
  }
}

// How many of the first `count` rows' page columns take in this page, if the listing starts after
// the `highest` page that was issued.
spec fn owners(rows: [Row], count: Int, highest: Int, page: Int) -> Int {
  require 0 <= count <= rows.size
  decreases count

  if count == 0 { return 0 }
  before = pages_ahead(rows[count - 1].issued, highest + new_pages(rows[..count - 1]))
  owners(rows, count - 1, highest, page) + Int(before + 1 <= page <= before + rows[count - 1].pages)
}

// How many of them were issued this page.
spec fn issued_owners(rows: [Row], count: Int, page: Int) -> Int {
  require 0 <= count <= rows.size
  decreases count

  if count == 0 { return 0 }
  row = rows[count - 1]
  issued_owners(rows, count - 1, page)
    + Int(row.issued is some(first) and first <= page < first + row.pages)
}

// Each page from 1 to the total belongs to just one row, and no other page belongs to any, if that
// was so of the issued pages. It's so in an ordinary run, which has none.
pub proof fn pages_have_no_gap_or_overlap(rows: [Row], count: Int, highest: Int, page: Int) {
  require 0 <= count <= rows.size, highest >= 0, every row in rows { row.pages >= 0 }
  require (highest == 0 and every row in rows { row.issued is none })
    or issued_owners(rows, count, page) == Int(1 <= page <= highest)
  claim new_pages(rows[..count]) >= 0
  claim owners(rows, count, highest, page) == Int(1 <= page <= highest + new_pages(rows[..count]))

  new_pages_follow_the_highest(rows, count, highest, page)
}

// No page up to the highest is given to a row that wasn't issued it.
pub proof fn new_pages_follow_the_highest(rows: [Row], count: Int, highest: Int, page: Int) {
  require 0 <= count <= rows.size, every row in rows { row.pages >= 0 }
  decreases count
  claim new_pages(rows[..count]) >= 0
  claim if every row in rows { row.issued is none } { issued_owners(rows, count, page) == 0 }
  claim owners(rows, count, highest, page)
    == issued_owners(rows, count, page) + Int(highest < page <= highest + new_pages(rows[..count]))

  if count > 0 { new_pages_follow_the_highest(rows, count - 1, highest, page) }
}

// The row whose record is at this offset.
spec fn row_at(records: [u8], are_marked: Bool, offset: u32) -> Row {
  opaque
  nothing = Row { position: 0, pages: 0, issued: none, line: [] }
  size = records.get(Int(offset) + 4) else return nothing
  if size == 255 and Int(offset) + 9 > records.size { return nothing }
  (start, end) = deal.body_at(records, offset)
  text = records.slice(start + 1, end) else return nothing
  pages = if records[start] < many_pages {
    records[start]
  } else {
    document.page_column(text) else 0
  }

  (line, issued) = marks.take_off(text, are_marked)
  Row { position: deal.key_at(records, offset), pages, issued, line }
}

spec fn rows_at(records: [u8], are_marked: Bool, offsets: [u32]) -> [Row] {
  offsets.map(offset => row_at(records, are_marked, offset))
}

spec fn Printer.loaded(self) -> [Row] {
  rows_at(@rows, @are_marked, @offsets[..min(@count, @offsets.size)])
}

spec fn position_at(records: [u8], offset: u32) -> Int {
  if Int(offset) + 4 <= records.size { deal.key_at(records, offset) } else { 0 }
}

// `after` is `before` up to `at`, and then has the text, which ends at `end`.
spec fn has_added(before: [u8], after: [u8], at: Int, end: Int, text: [u8]) -> Bool {
  0 <= at
    and end == at + text.size
    and end <= after.size
    and after.size == before.size
    and after[..end] == before[..at] + text
}

spec fn digit(number: Int) -> u8 { u8('0' + number.floor_mod(10)) }

proof fn last_four_digits(number: Int) {
  require number >= group
  claim signed_decimal(number)
    == signed_decimal(number / group)
      + [digit(number / 1000), digit(number / 100), digit(number / 10), digit(number)]
}

// The build works this out, since a proof can't go through so long a table.
const is_table_right: Bool = every number in 0..group {
  four_digits.get(number) == digits_word(number)
}

fn digits_word(number: Int) -> u32 {
  u32.wrap(
    0x3030_3030
      + number / 1000
      + 256 * (number / 100 % 10)
      + 65_536 * (number / 10 % 10)
      + 16_777_216 * (number % 10)
  )
}

proof fn the_table_has_the_digits(number: Int) {
  require 0 <= number < group
  claim four_digits.get(number) == digits_word(number)

  prove is_table_right
}

proof fn digits_are_counted(number: Int, count: Int) {
  require count >= 1, pow10(count - 1) <= number < pow10(count)
  decreases count
  claim signed_decimal(number).size == count

  if count > 1 { digits_are_counted(number / 10, count - 1) }
}
