// Says what's wrong with an input. The fast passes only notice that something is, and keep no line
// numbers, so this reads the input again, in order and with the plain parser.
import ./document { Document, Mistake, PageCount }
import ./input { Form, Input, Piece }
import ./issued { Flaw }
import ./links
import ./scratch { Space }
import ./text_sort

// Each document has two steps in the tour, and a step's id is a u32.
pub const max_documents = (1 << 31) - 1
const max_listed_problems = 100

pub type Problem =
  | no_header
  | other_header
  | cr_endings
  | inner_cr
  | mistake(Mistake)
  | flaw(Flaw)
  | repeated_id(first_line: Int)
  | other_text(issued_line: Int)
  | long_line(max_bytes: Int)
  | too_many_pages
  | too_many_documents

// For a line of a file that has this form.
pub fn Problem.message(self, form: Form = :plain) -> Text {
  match self {
    :no_header => "expected a header that begins with id, parent, date and pages, separated by tabs"
    :other_header => "expected depth, first_page, last_page and status, and then the input's header"
    :cr_endings => "the lines end in CR alone, and have to end in LF or CR LF"
    :inner_cr => "the line has a CR inside it, and lines have to end in LF or CR LF"
    :mistake(mistake) => mistake.message
    :flaw(flaw) => flaw.message
    :repeated_id(first_line) => "{line_name(first_line, form)} has the same id"
    :other_text(issued_line) => "{line_name(issued_line, :issued)} has the same id, but other text"
    :long_line(max_bytes) => "the line is over {max_bytes} bytes, and needs a larger --memory"
    :too_many_pages => "the pages add up to more than 2^63 - 1"
    :too_many_documents => "there are more than {max_documents.with_commas()} documents"
  }
}

fn line_name(line_number: Int, form: Form) -> Text {
  if form == :issued { "issued line {line_number}" } else { "line {line_number}" }
}

// `form` is that of the line's file.
pub data BadLine { line_number: Int, problem: Problem, form: Form = :plain }

pub fn BadLine.message(self) -> Text {
  "{line_name(@line_number, @form)}: {@problem.message(@form)}"
}

// Leaving out a bad line would change other documents' pages, so one is enough to refuse the input.
// `listed` has the first few that were found.
pub data BadInput { listed: List<BadLine> = [], count: Size = 0 }

pub fn BadInput.add(edit self, line_number: Int, problem: Problem, form: Form = :plain) {
  if @listed.size < max_listed_problems { @listed.push(BadLine { line_number, problem, form }) }
  @count += 1
}

pub fn only_problem(line_number: Int, problem: Problem, form: Form = :plain) -> BadInput {
  BadInput { listed: [BadLine { line_number, problem, form }], count: 1 }
}

// The failure of a pass that has noticed a problem.
pub data Refused {}

// Lists the mistakes and inner CRs in order of line, and then the repeated ids in order of id. Any
// other problem ends the search, and is listed alone.
pub fn explain(shared: Space, source: Input) -> BadInput {
  space = Space { ..shared, workers: 1 }
  var bad = BadInput {}, ids = text_sort.Sorter(space)
  read_ids(space, source, edit ids, edit bad) catch BadInput(only) { return only }

  var sorted = ids.finish(), last_id = List<u8>(), last_line_number = 0
  while sorted.advance() {
    line_number = Int(sorted.value().load_le64(0))
    if sorted.key() == last_id {
      prove sorted.key() == last_id  // This stops a quicker comparison from skipping a byte.
      bad.add(line_number, :repeated_id(first_line: last_line_number))
    } else {
      last_id.clear()
      last_id.extend(sorted.key())
      last_line_number = line_number
    }
  }

  if bad.count == 0 { fail source.changed() }
  bad
}

// Adds each document's id to the sort, with its line number.
fn read_ids(space: Space, source: Input, edit ids: text_sort.Sorter, edit bad: BadInput) {
  var count = Count {}
  each_document(space, source, edit bad, (line_number, _, parsed) => {
    count.add(parsed.pages, line_number, :plain)
    ids.add(parsed.id, u64(line_number).le_bytes())
  })
}

type Count { documents: Size = 0, pages: PageCount = 0 }

// Fails if the document on this line takes the collection over a limit.
fn Count.add(edit self, pages: PageCount, line_number: Int, form: Form) {
  @documents += 1
  if @documents > max_documents { fail only_problem(line_number, :too_many_documents, form) }
  @pages = @pages.checked_add(pages) else fail only_problem(line_number, :too_many_pages, form)
}

// Calls `visit` with the number, the text and the document of each line that isn't bad.
fn each_document<E>(
  space: Space,
  source: Input,
  edit bad: BadInput,
  visit: fn(Int, [u8], Document) fails E,
) {
  var piece = Piece {}, line_number = 0
  size = input.piece_bytes(space)
  for from in 0..source.size by size {
    source.read_lines(space, from, from + size, edit piece)
    for whole in piece.text().split_inclusive('\n') {
      line_number += 1

      // These go before the length, since more memory wouldn't help.
      if line_number == 1 and document.runs_on(input.without_mark(whole)) {
        fail only_problem(1, :cr_endings)
      }

      if line_number > 1 and input.has_inner_cr(whole.first_items(space.max_line_bytes())) {
        bad.add(line_number, :inner_cr)
        continue
      }

      if whole.size > space.max_line_bytes() {
        fail only_problem(line_number, :long_line(max_bytes: space.max_line_bytes()))
      }

      line = input.without_ending(whole)
      if line_number == 1 {
        if not document.is_header(input.without_mark(line)) { fail only_problem(1, :no_header) }
        continue
      }

      if line.is_empty() { continue }
      parsed = document.parse(line) catch mistake {
        bad.add(line_number, :mistake(mistake))
        continue
      }

      visit(line_number, line, parsed)
    }
  }

  if line_number == 0 { fail only_problem(1, :no_header) }
}

// The same as `explain`, for a batch and the issued file that it's added to. The file's bad lines
// are listed before the batch's.
pub fn explain_both(shared: Space, file: Input, batch: Input) -> BadInput {
  space = Space { ..shared, workers: 1 }
  (header, _) = links.read_header(space, batch) catch Refused(_) { return explain(space, batch) }
  bad = find_in_both(space, file, batch, header) catch BadInput(only) { return only }
  if bad.count == 0 { fail input.either_changed(file, batch) }
  bad
}

fn find_in_both(space: Space, file: Input, batch: Input, header: [u8]) -> BadInput {
  var bad = BadInput {}, count = Count {}, ids = text_sort.Sorter(space)
  each_row(space, file, header, edit bad, (line_number, line, parsed) => {
    count.add(parsed.pages, line_number, :issued)
    ids.add(parsed.id, Entry { line_number, form: :issued, rest: line[parsed.id.size..] }.encode())
  })

  each_document(space, batch, edit bad, (line_number, line, parsed) => {
    ids.add(parsed.id, Entry { line_number, form: :plain, rest: line[parsed.id.size..] }.encode())
  })

  var added = find_repeats(space, ids.finish(), edit bad).finish()
  while added.advance() {
    count.add(Int(added.value().load_le64(0)), Int(added.key().load_be64(0)), :plain)
  }

  bad
}

// What's sorted along with an id: where its line is, and the rest of that.
data Entry { line_number: Int, form: Form, rest: [u8] }

fn Entry.encode(self) -> List<u8> {
  concat([u64(@line_number).le_bytes()[..], [u8(Int(@form))], @rest])
}

fn Entry.decode(value: [u8]) -> Entry {
  Entry { line_number: Int(value.load_le64(0)), form: Form.all[value[8]], rest: value[9..] }
}

// Each id's issued entries come before the batch's. Returns the pages of the documents that only
// the batch has, by their line numbers.
fn find_repeats(space: Space, take ids: text_sort.Sorted, edit bad: BadInput) -> text_sort.Sorter {
  var sorted = take ids, added = text_sort.Sorter(space)
  var id = List<u8>(), issued_rest = List<u8>(), in_file: Int? = none, in_batch: Int? = none
  while sorted.advance() {
    if sorted.key() != id { (id, in_file, in_batch) = (copy sorted.key(), none, none) }
    Entry { line_number, form, rest } = Entry.decode(sorted.value())
    if (if form == :issued { in_file } else { in_batch }) is some(first_line) {
      bad.add(line_number, :repeated_id(first_line), form)
    } else if form == :issued {
      (in_file, issued_rest) = (line_number, copy rest)
    } else {
      in_batch = line_number
      if in_file is some(issued_line) {
        if rest != issued_rest { bad.add(line_number, :other_text(issued_line)) }
      } else {
        added.add(u64(line_number).be_bytes(), u64(document.pages_of(rest)).le_bytes())
      }
    }
  }

  added
}

// The same as `each_document`, for the rows of an issued file.
fn each_row<E>(
  space: Space,
  file: Input,
  header: [u8],
  edit bad: BadInput,
  visit: fn(Int, [u8], Document) fails E,
) {
  var piece = Piece {}, line_number = 0
  size = input.piece_bytes(space)
  for from in 0..file.size by size {
    _ = issued.read_rows(space, file, from, from + size, edit piece)
    for whole in piece.text().split_inclusive('\n') {
      line_number += 1
      text = whole.cut('\n').0
      if line_number == 1 and not issued.is_header(text, header) {
        fail only_problem(1, :other_header, :issued)
      }

      if line_number == 1 or text.is_empty() { continue }
      (line, parsed) = parse_row(space, text) catch problem {
        if problem is :long_line(_) { fail only_problem(line_number, problem, :issued) }
        bad.add(line_number, problem, :issued)
        continue
      }

      visit(line_number, line, parsed)
    }
  }

  if line_number == 0 { fail only_problem(1, :other_header, :issued) }
}

// Returns a row's line and its document, or fails with its Problem.
fn parse_row(space: Space, text: [u8]) -> ([u8], Document) {
  row = issued.split(text) catch flaw { fail Problem.flaw(flaw) }
  if input.has_inner_cr(row.line.first_items(space.max_line_bytes())) { fail Problem.inner_cr }
  if row.is_too_long(space) { fail Problem.long_line(max_bytes: space.max_line_bytes()) }
  parsed = document.parse(row.line) catch mistake { fail Problem.mistake(mistake) }
  _ = row.range(parsed.pages) catch flaw { fail Problem.flaw(flaw) }
  (row.line, parsed)
}
