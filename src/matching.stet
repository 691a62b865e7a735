// Brings together the lines of a refused batch and its issued file that have the same id.
import ./document { PageCount }
import ./input { Form }
import ./line_checks { GoodLine }
import ./pages { PageRange }
import ./scratch { Space }
import ./text_sort

// What's sorted along with an id: where its line is, its last issued page or 0, and the rest of the
// line.
pub data Entry { line_number: Int, form: Form, last_page: Int, rest: [u8] }

pub fn Entry.pages(self) -> PageCount { document.pages_of(@rest) }

pub fn Entry.issued_pages(self) -> PageRange? {
  if @last_page == 0 { return none }
  PageRange { first: @last_page - @pages() + 1, last: @last_page }
}

fn Entry.encode(self) -> List<u8> {
  concat([u64(@line_number).le_bytes()[..], [u8(Int(@form))], u64(@last_page).le_bytes(), @rest])
}

fn Entry.decode(value: [u8]) -> Entry {
  (line_number, last_page) = (Int(value.load_le64(0)), Int(value.load_le64(9)))
  Entry { line_number, form: Form.all[value[8]], last_page, rest: value[17..] }
}

// An id is in one file or in both, going by its first line in each. Any other line is a repeat.
pub type Match =
  | in_one(Entry)
  | in_both(row: Entry, line: Entry)
  | repeat(entry: Entry, first_line: Int)

pub type Matcher { by_id: text_sort.Sorter }

pub fn Matcher.new(space: Space) -> Matcher { Matcher { by_id: text_sort.Sorter(space) } }

// All the issued file's lines have to be added before the batch's.
pub fn Matcher.add(edit self, form: Form, line_number: Int, line: GoodLine) {
  (id, last_page) = (line.document.id, line.issued_pages?.last else 0)
  @by_id.add(id, Entry { line_number, form, last_page, rest: line.text[id.size..] }.encode())
}

// Goes in order of id, and within an id in the order that its lines were added.
pub fn Matcher.each_match<E>(take self, visit: fn(Match) fails E) {
  var sorted = (take @by_id).finish(), id = List<u8>()
  var first_row: Int? = none, first_in_batch: Int? = none, unmatched_row: List<u8>? = none
  while sorted.advance() {
    if sorted.key() != id {
      if unmatched_row.take() is some(row) { visit(:in_one(Entry.decode(row))) }
      (id, first_row, first_in_batch) = (copy sorted.key(), none, none)
    }

    entry = Entry.decode(sorted.value())
    if (if entry.form == :issued { first_row } else { first_in_batch }) is some(first_line) {
      visit(:repeat(entry, first_line))
    } else if entry.form == :issued {
      (first_row, unmatched_row) = (entry.line_number, copy sorted.value())
    } else {
      first_in_batch = entry.line_number
      match unmatched_row.take() {
        some(row) => visit(:in_both(Entry.decode(row), entry))
        none => visit(:in_one(entry))
      }
    }
  }

  if unmatched_row is some(row) { visit(:in_one(Entry.decode(row))) }
}
