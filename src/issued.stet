// The issued file, which is an earlier output. Each of its rows is a document's line, with four
// columns in front.
import ./document { PageCount }
import ./input
import ./pages { PageRange }

// The depth and the status are ignored.
pub data Row { first_page: [u8], last_page: [u8], line: [u8] }

pub table Flaw | message: Str {
  few_columns  | "expected a depth, a first page, a last page and a status, and then a document"
  bad_numbers  | "the page columns have to be both empty, or plain numbers from 1 to 2^63 - 1"
  wrong_span   | "the page numbers don't span the document's page count"
}

pub fn is_header(line: [u8], batch_header: [u8]) -> Bool {
  input.without_mark(line).strip_prefix(document.added_columns) == batch_header
}

pub inline fn split(row: [u8]) -> Row {
  (_, some(after_depth)) = row.cut('\t') else fail Flaw.few_columns
  (first_page, some(after_first)) = after_depth.cut('\t') else fail Flaw.few_columns
  (last_page, some(after_last)) = after_first.cut('\t') else fail Flaw.few_columns
  (_, some(line)) = after_last.cut('\t') else fail Flaw.few_columns
  Row { first_page, last_page, line }
}

// The pages that were issued to this row's document, which has `count` of them.
pub fn Row.range(self, count: PageCount) -> PageRange? {
  if @first_page.is_empty() and @last_page.is_empty() { return none }
  first = page_number(@first_page) else fail Flaw.bad_numbers
  last = page_number(@last_page) else fail Flaw.bad_numbers
  if count == 0 or last - first != count - 1 { fail Flaw.wrong_span }
  PageRange { first, last }
}

// Takes a number only as the command writes it, so that it comes out again unchanged.
fn page_number(column: [u8]) -> PageCount? {
  if column.starts_with("0") { none } else { column.parse_digits(10) }
}
