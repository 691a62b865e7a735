// Reads the input, and numbers its documents from 1 in order of id. Later passes use the numbers.
import io
import ./document { PageCount }
import ./refusal { BadInput, max_documents, only_problem }
import ./scratch { Space }
import ./text_sort
import ./text_tape

const date_key_bytes = 12

pub data Catalog {
  header: List<u8>,
  count: Size,
  ids: text_tape.Reader,       // Each key is an id, in order of number.
  listings: text_tape.Reader,  // Each value is a Listing, in order of number.
  links: text_sort.Sorted,     // Each entry is a Link, in order of parent, then date, then number.
}

// What the output needs of a document.
pub data Listing { pages: PageCount, has_parent: Bool, line: [u8] }

pub fn Listing.decode(value: [u8]) -> Listing {
  Listing { pages: Int(value.load_le64(0)), has_parent: value[8] == 1, line: value[9..] }
}

pub data Link { parent: [u8], child: u32 }

// The key is the parent's id, a NUL and the child's date. So links sort as their parents' ids do.
pub fn Link.decode(key: [u8], value: [u8]) -> Link {
  Link { parent: key[..key.size - date_key_bytes - 1], child: value.load_le32(0) }
}

// In the sort by id, a value is a line number, a page count, a date and the line after its id.
const pages_at = 8
const date_at = 16
const rest_at = date_at + date_key_bytes

pub fn read(space: Space, take input: io.Reader) -> Catalog {
  var bad = BadInput {}
  (header, documents, by_id) = sort_by_id(space, input, edit bad)
  catalog = number(space, header, by_id, edit bad)
  if bad.count > 0 { fail bad }
  if catalog.count != documents { panic("a document was lost in the sort by id") }
  catalog
}

// Returns the header, the number of documents and the documents.
fn sort_by_id(
  space: Space,
  take input: io.Reader,
  edit bad: BadInput,
) -> (List<u8>, Size, text_sort.Sorted) {
  var sorter = text_sort.Sorter(space), header = List<u8>(), value = List<u8>()
  var line_number = 0, documents = 0, total_pages = 0
  input.each_line(space.max_line_bytes(), line => {
    line_number += 1
    if line_number == 1 {
      if not document.is_header(line) { fail only_problem(1, :no_header) }
      header.extend(line)
      return
    }

    if line.is_empty() { return }
    parsed = document.parse(line) catch mistake {
      bad.add(line_number, :mistake(mistake))
      return
    }

    documents += 1
    if documents > max_documents { fail only_problem(line_number, :too_many_documents) }
    total_pages =
      total_pages.checked_add(parsed.pages) else fail only_problem(line_number, :too_many_pages)

    value.clear()
    value.put_le64(u64(line_number))
    value.put_le64(u64(parsed.pages))
    value.put_be64(u64(parsed.date.seconds))
    value.put_be32(parsed.date.nanoseconds)
    value.extend(line[parsed.id.size..])
    sorter.add(parsed.id, value)
  }) catch io.Error { reason: :too_large, .. } {
    fail only_problem(line_number + 1, :long_line(max_bytes: space.max_line_bytes()))
  }

  if line_number == 0 { fail only_problem(1, :no_header) }
  (header, documents, sorter.finish())
}

fn number(
  space: Space,
  take header: List<u8>,
  take sorted: text_sort.Sorted,
  edit bad: BadInput,
) -> Catalog {
  var by_id = take sorted, links = text_sort.Sorter(space)
  var ids = text_tape.Writer(space), listings = text_tape.Writer(space)
  var count: u32 = 0, last_id = List<u8>(), last_line_number = 0, bytes = List<u8>()
  while by_id.advance() {
    (id, value) = (by_id.key(), by_id.value())
    line_number = Int(value.load_le64(0))
    if id == last_id {
      bad.add(line_number, :repeated_id(first_line: last_line_number))
      continue
    }

    count += 1
    last_id.clear()
    last_id.extend(id)
    last_line_number = line_number
    ids.add(id, [])

    (parent, _) = value[rest_at + 1..].cut('\t')
    bytes.clear()
    bytes.extend(parent)
    bytes.push(0)
    bytes.extend(value[date_at..rest_at])
    links.add(bytes, count.le_bytes())

    bytes.clear()
    bytes.extend(value[pages_at..date_at])
    bytes.push(u8(not parent.is_empty()))
    bytes.extend(id)
    bytes.extend(value[rest_at..])
    listings.add([], bytes)
  }

  Catalog { header, count, ids: ids.rewind(), listings: listings.rewind(), links: links.finish() }
}
