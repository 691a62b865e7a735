// Says what's wrong with an input. The fast passes only notice that something is, and keep no line
// numbers, so this reads the input again, in order and with the plain parser.
import ./document { Mistake }
import ./input { Input, Piece }
import ./scratch { Space }
import ./text_sort

// Each document has two steps in the tour, and a step's id is a u32.
pub const max_documents = (1 << 31) - 1
const max_listed_problems = 100

pub type Problem =
  | no_header
  | cr_endings
  | inner_cr
  | mistake(Mistake)
  | repeated_id(first_line: Int)
  | long_line(max_bytes: Int)
  | too_many_pages
  | too_many_documents

pub fn Problem.message(self) -> Text {
  match self {
    :no_header => "expected a header that begins with id, parent, date and pages, separated by tabs"
    :cr_endings => "the lines end in CR alone, and have to end in LF or CR LF"
    :inner_cr => "the line has a CR inside it, and lines have to end in LF or CR LF"
    :mistake(mistake) => mistake.message
    :repeated_id(first_line) => "line {first_line} has the same id"
    :long_line(max_bytes) => "the line is over {max_bytes} bytes, and needs a larger --memory"
    :too_many_pages => "the pages add up to more than 2^63 - 1"
    :too_many_documents => "there are more than {max_documents.with_commas()} documents"
  }
}

pub data BadLine { line_number: Int, problem: Problem }

// Leaving out a bad line would change other documents' pages, so one is enough to refuse the input.
// `listed` has the first few that were found.
pub data BadInput { listed: List<BadLine> = [], count: Size = 0 }

pub fn BadInput.add(edit self, line_number: Int, problem: Problem) {
  if @listed.size < max_listed_problems { @listed.push(BadLine { line_number, problem }) }
  @count += 1
}

pub fn only_problem(line_number: Int, problem: Problem) -> BadInput {
  BadInput { listed: [BadLine { line_number, problem }], count: 1 }
}

// The failure of a pass that has noticed a problem.
pub data Refused {}

// Lists the mistakes and inner CRs in order of line, and then the repeated ids in order of id. Any
// other problem ends the search, and is listed alone.
pub fn explain(shared: Space, source: Input) -> BadInput {
  space = Space { ..shared, workers: 1 }
  var bad = BadInput {}, ids = text_sort.Sorter(space)
  read_ids(space, source, edit ids, edit bad) catch BadInput(only) { return only }

  var sorted = ids.finish(), last_id = List<u8>(), last_line_number = 0
  while sorted.advance() {
    line_number = Int(sorted.value().load_le64(0))
    if sorted.key() == last_id {
      prove sorted.key() == last_id  // This stops a quicker comparison from skipping a byte.
      bad.add(line_number, :repeated_id(first_line: last_line_number))
    } else {
      last_id.clear()
      last_id.extend(sorted.key())
      last_line_number = line_number
    }
  }

  if bad.count == 0 { fail source.changed() }
  bad
}

// Adds each document's id to the sort, with its line number.
fn read_ids(space: Space, source: Input, edit ids: text_sort.Sorter, edit bad: BadInput) {
  var piece = Piece {}, line_number = 0, documents = 0, total_pages = 0
  size = input.piece_bytes(space)
  for from in 0..source.size by size {
    source.read_lines(space, from, from + size, edit piece)
    for whole in piece.text().split_inclusive('\n') {
      line_number += 1

      // These go before the length, since more memory wouldn't help.
      if line_number == 1 and document.runs_on(input.without_mark(whole)) {
        fail only_problem(1, :cr_endings)
      }

      if line_number > 1 and input.has_inner_cr(whole.first_items(space.max_line_bytes())) {
        bad.add(line_number, :inner_cr)
        continue
      }

      if whole.size > space.max_line_bytes() {
        fail only_problem(line_number, :long_line(max_bytes: space.max_line_bytes()))
      }

      line = input.without_ending(whole)
      if line_number == 1 {
        if not document.is_header(input.without_mark(line)) { fail only_problem(1, :no_header) }
        continue
      }

      if line.is_empty() { continue }
      parsed = document.parse(line) catch mistake {
        bad.add(line_number, :mistake(mistake))
        continue
      }

      documents += 1
      if documents > max_documents { fail only_problem(line_number, :too_many_documents) }
      total_pages =
        total_pages.checked_add(parsed.pages) else fail only_problem(line_number, :too_many_pages)
      ids.add(parsed.id, u64(line_number).le_bytes())
    }
  }

  if line_number == 0 { fail only_problem(1, :no_header) }
}
