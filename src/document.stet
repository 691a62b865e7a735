// One line of the input: an id, a parent, a date and a page count, separated by tabs.
import time
import ./input

// The input begins with these names. Any further columns are only carried along.
pub const columns = "id\tparent\tdate\tpages"

// The output has these in front of them.
pub const added_columns = "depth\tfirst_page\tlast_page\tstatus\t"

// A moment, counted from the start of the year 0. Undated documents come after the year 9999.
pub data Date { seconds: Size, nanoseconds: u32 = 0 }

pub const undated = Date { seconds: (1 << 39) - 1 }

pub type PageCount = Int where it >= 0

// A document at the top level has an empty parent.
pub data Document { id: [u8], parent: [u8], date: Date, pages: PageCount }

pub table Mistake | message: Str {
  few_columns     | "expected an id, a parent, a date and a page count, separated by tabs"
  empty_id        | "the id is empty"
  nul_in_id       | "the id or the parent has a NUL byte"
  bad_date        | "the date isn't like 2024-03-09 or 2024-03-09T17:30:00Z, and isn't empty"
  bad_pages       | "the page count isn't a whole number from 0 to 2^63 - 1"
}

pub fn is_header(line: [u8]) -> Bool {
  rest = line.strip_prefix(columns) else return false
  (rest.is_empty() or rest[0] == '\t') and not input.has_inner_cr(line)
}

// If lines end in CR alone, the first has the header and then all the documents.
pub fn runs_on(first_line: [u8]) -> Bool {
  first_line.starts_with(columns) and first_line.trim_end().has('\r')
}

pub fn column_count(line: [u8]) -> Size { 1 + line.count(byte => byte == '\t') }

pub fn parse(line: [u8]) -> Document {
  (id, some(after_id)) = line.cut('\t') else fail Mistake.few_columns
  (parent, some(after_parent)) = after_id.cut('\t') else fail Mistake.few_columns
  (date, some(after_date)) = after_parent.cut('\t') else fail Mistake.few_columns
  (pages, _) = after_date.cut('\t')
  if id.is_empty() { fail Mistake.empty_id }

  // A NUL marks the end of an id inside a sort key.
  if id.has(0) or parent.has(0) { fail Mistake.nul_in_id }
  Document {
    id,
    parent,
    date: parse_date(date) else fail Mistake.bad_date,
    pages: pages.parse_digits(10) else fail Mistake.bad_pages,
  }
}

// The page count of a line that's known to be valid.
pub fn pages_of(line: [u8]) -> PageCount {
  page_column(line) else panic("the line was valid when it was read")
}

pub fn page_column(line: [u8]) -> PageCount? { (try line.split('\t').get(3)).parse_digits(10) }

pub fn parse_date(text: [u8]) -> Date? {
  claim if text.is_empty() { result == undated }
  claim if not text.is_empty() and result is some(date) { date.seconds < undated.seconds }

  if text.is_empty() { return undated }
  (seconds, nanoseconds) = try since_1970(text)
  Date { seconds: seconds - time.min_millis / 1000, nanoseconds: u32(nanoseconds) }
}

// A day with no time of day counts as its first moment in UTC.
fn since_1970(text: [u8]) -> (Int, Int)? {
  if time.Date.parse(text) is some(day) { return (day.day_number() * 86_400, 0) }
  timestamp = time.Timestamp.parse(try text.utf8()) catch _ { return none }
  timestamp.to_parts()
}
