// In a merged input, each line ends with a mark: a tab, and then the first page that was issued to
// its document, if any was. To the passes, that's one more column to carry along. It's taken off
// again when the line is printed.
import ./document { PageCount }

pub const max_bytes = 20

pub inline fn marked_size(line: [u8], first_page: [u8]) -> Size { line.size + 1 + first_page.size }

pub inline fn store(edit marked: [u8], line: [u8], first_page: [u8]) {
  require marked.size == marked_size(line, first_page)
  claim marked == line + ['\t'] + first_page

  marked[..line.size].copy_from(line)
  marked[line.size] = '\t'
  marked[line.size + 1..].copy_from(first_page)
}

pub inline fn line_of(marked: [u8]) -> [u8] { marked.cut_last('\t').0 }

// Returns a line as it's to be printed, and the first page that was issued to it.
pub inline fn take_off(text: [u8], is_marked: Bool) -> ([u8], PageCount?) {
  claim if not is_marked { result.0 == text and result.1 is none }

  if not is_marked { return (text, none) }
  (line, first_page) = text.cut_last('\t')
  (line, first_page?.parse_digits(10))
}

// Whatever tabs a line has, it comes back whole, along with the page that it was marked with.
pub proof fn a_mark_reads_back(marked: [u8], line: [u8], first: PageCount?) {
  require marked.size <= 1 << 48
  require marked == line + ['\t'] + (if first is some(page) { signed_decimal(page) } else { [] })
  claim line_of(marked) == line
  claim take_off(marked, true).0 == line and take_off(marked, true).1 == first
}
