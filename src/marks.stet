// In a merged input, each line ends with a mark: a tab, and then the first page that was issued to
// its document, if any was. To the passes, that's one more column to carry along. It's taken off
// again when the line is printed.
import ./document { PageCount }

pub const max_bytes = 20

pub inline fn marked_size(line: [u8], first_page: [u8]) -> Size { line.size + 1 + first_page.size }

pub inline fn store(edit marked: [u8], line: [u8], first_page: [u8]) {
  require marked.size == marked_size(line, first_page)

  marked[..line.size].copy_from(line)
  marked[line.size] = '\t'
  marked[line.size + 1..].copy_from(first_page)
}

pub inline fn line_of(marked: [u8]) -> [u8] { marked.cut_last('\t').0 }

// Returns a line as it's to be printed, and the first page that was issued to it.
pub inline fn take_off(text: [u8], is_marked: Bool) -> ([u8], PageCount?) {
  if not is_marked { return (text, none) }
  (line, first_page) = text.cut_last('\t')
  (line, first_page?.parse_digits(10))
}
