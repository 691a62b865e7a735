// The issued file, which is an earlier output. Each of its rows is a document's line, with four
// columns in front.
import ./buffers { make_room }
import ./document { PageCount }
import ./input { Input, Piece }
import ./pages { PageRange }
import ./scratch { Space }

// The depth and the status are ignored.
pub data Row { first_page: [u8], last_page: [u8], line: [u8] }

pub table Flaw | message: Str {
  few_columns  | "expected a depth, a first page, a last page and a status, and then a document"
  bad_numbers  | "the page columns have to be both empty, or plain numbers from 1 to 2^63 - 1"
  wrong_span   | "the page numbers don't span the document's page count"
}

pub fn is_header(line: [u8], batch_header: [u8]) -> Bool {
  input.without_mark(line).strip_prefix(document.added_columns) == batch_header
}

pub inline fn split(row: [u8]) -> Row {
  (_, some(after_depth)) = row.cut('\t') else fail Flaw.few_columns
  (first_page, some(after_first)) = after_depth.cut('\t') else fail Flaw.few_columns
  (last_page, some(after_last)) = after_first.cut('\t') else fail Flaw.few_columns
  (_, some(line)) = after_last.cut('\t') else fail Flaw.few_columns
  Row { first_page, last_page, line }
}

// The pages that were issued to this row's document, which has `count` of them.
pub fn Row.range(self, count: PageCount) -> PageRange? {
  claim if succeeds and result is some(range) {
    1 <= range.first <= range.last
      and range.last == range.first - 1 + count
      and @first_page == signed_decimal(range.first)
      and @last_page == signed_decimal(range.last)
  }

  claim (succeeds and result is none) == (@first_page.is_empty() and @last_page.is_empty())

  // Whatever the command writes is taken.
  claim every first: Int {
    if 1 <= first <= first - 1 + count <= Int.max_value()
        and @first_page == signed_decimal(first)
        and @last_page == signed_decimal(first - 1 + count) {
      succeeds
    }
  }

  if @first_page.is_empty() and @last_page.is_empty() { return none }
  first = page_number(@first_page) else fail Flaw.bad_numbers
  last = page_number(@last_page) else fail Flaw.bad_numbers
  if count == 0 or last - first != count - 1 { fail Flaw.wrong_span }
  PageRange { first, last }
}

// Takes a number only as the command writes it, so that it comes out again unchanged.
fn page_number(column: [u8]) -> PageCount? {
  claim if result is some(number) { number >= 1 and column == signed_decimal(number) }
  claim every number: Int {
    if 1 <= number <= Int.max_value() and column == signed_decimal(number) { result == number }
  }

  proof one_decimal(column)
  if column.starts_with("0") { none } else { column.parse_digits(10) }
}

// An input's last line may fill the limit and have no ending, and its row has to be read back. So
// the LF doesn't count here.
pub fn Row.is_too_long(self, space: Space) -> Bool { @line.size > space.max_line_bytes() }

// Reads the rows that start from offset `from` up to `to`, and returns a checksum of what it read.
// If the last is longer than a line may be, the piece has only the parts of it that matter.
pub fn read_rows(space: Space, file: Input, from: Size, to: Size, edit piece: Piece) -> u64 {
  file.read_lines(space, from, to, edit piece)
  unfinished = piece.text().size - (piece.text().find_last('\n') else -1) - 1
  if unfinished == 0 or piece.at + piece.end == file.size { return piece.checksum() }

  start = piece.end - unfinished
  (row, checksum) = read_long_row(space, file, piece.at + start, piece.checksum())
  piece.end = start + row.size
  make_room(edit piece.buffer, piece.end + input.padding_bytes, 0)
  piece.buffer[start..piece.end].copy_from(row)
  checksum
}

// A longer column is no page number, and nor is this much of it.
const kept_column_bytes = 20

// The added columns may be of any length, so this keeps just the start of each. It keeps enough of
// the line to show whether that's too long, and if it isn't, its LF.
fn read_long_row(space: Space, file: Input, start: Size, seed: u64) -> (List<u8>, u64) {
  var row = List<u8>(), checksum = seed, part = Piece {}, tabs = 0, room = kept_column_bytes
  for at in start..file.size by input.piece_bytes(space) {
    file.read_exactly(at, input.piece_bytes(space), edit part)
    checksum = input.checksum(part.text(), checksum)
    for byte in part.text() {
      if byte == '\n' { row.push(byte) }
      if byte == '\n' or (tabs == 4 and room == 0) { return (row, checksum) }
      if byte == '\t' and tabs < 4 {
        row.push(byte)
        tabs += 1
        room = if tabs == 4 { space.max_line_bytes() + 1 } else { kept_column_bytes }
      } else if room > 0 {
        row.push(byte)
        room -= 1
      }
    }
  }

  (row, checksum)
}
