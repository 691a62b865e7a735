// Goes through a file in order, with the plain parser, and finds what's wrong with each line by
// itself. A line gets one complaint at most, which is the first that its check comes to.
import ./document { Document }
import ./input { Form, Input, Piece }
import ./issued
import ./links { Header }
import ./pages { PageRange }
import ./problems { BadInput, Problem, only_problem }
import ./scratch { Space }
import ./sources

// A document's line, without its ending or a row's added columns. Only a row can have issued pages.
pub data GoodLine { text: [u8], document: Document, issued_pages: PageRange? }

// Calls `visit` with each good line of an input and its number, and adds the others to `bad`. A
// wrong header or a line that's too long ends the search, and fails with a `BadInput` of its own.
pub fn each_document<E>(
  space: Space,
  source: Input,
  edit bad: BadInput,
  visit: fn(Int, GoodLine) fails E,
) {
  var reader = Reader(space, source)
  check_header(space, reader.line()) catch problem { fail only_problem(1, problem, source.form) }
  columns = document.column_count(reader.line())
  reader.check_the_rest(edit bad, (number, line) => {
    if parse_line(space, source.form, columns, line) is some(good) { visit(number, good) }
  })
}

// The same for an issued file, whose header has to match its batch's.
pub fn each_row<E>(
  space: Space,
  source: Input,
  batch_header: Header,
  edit bad: BadInput,
  visit: fn(Int, GoodLine) fails E,
) {
  var reader = Reader(space, source)
  check_issued_header(space, reader.line(), batch_header)
  reader.check_the_rest(edit bad, (number, line) => {
    if parse_row(space, line) is some(good) { visit(number, good) }
  })
}

// Each of these checks takes a line with its ending. They look for a CR before they look at the
// length, since more memory wouldn't help with that.

fn check_header(space: Space, line: [u8]) {
  limit = space.max_line_bytes()
  if document.runs_on(input.without_mark(line)) { fail Problem.cr_endings }
  if input.has_inner_cr(line.first_items(limit)) { fail Problem.inner_cr }
  if line.size > limit { fail Problem.long_line(max_bytes: limit) }
  names = input.without_mark(input.without_ending(line))
  if not document.is_header(names) { fail Problem.no_header }
}

fn check_issued_header(space: Space, line: [u8], batch_header: Header) {
  text = line.cut('\n').0
  start = input.without_mark(text).first_items(document.added_columns.size + space.max_line_bytes())
  if input.has_inner_cr(start) { fail only_problem(1, :inner_cr, :issued) }
  if issued.is_header(text, batch_header.names) { return }

  // A cut in the batch's header may be why the two differ.
  var bad = only_problem(1, :other_header, :issued)
  if batch_header.is_cut_short() { bad.add(1, :cut_short, batch_header.form) }
  fail bad
}

// Returns none for an empty line.
fn parse_line(space: Space, form: Form, columns: Size, line: [u8]) -> GoodLine? {
  (text, limit) = (input.without_ending(line), space.max_line_bytes())
  if text.is_empty() { return none }
  if input.has_inner_cr(line.first_items(limit)) { fail Problem.inner_cr }
  if line.size > limit { fail Problem.long_line(max_bytes: limit) }
  if document.column_count(text) > columns { fail Problem.extra_columns }
  parsed = document.parse(text) catch mistake { fail Problem.mistake(mistake) }
  if form.is_cut_short(line) { fail Problem.cut_short }
  GoodLine { text, document: parsed, issued_pages: none }
}

// Returns none for an empty line.
fn parse_row(space: Space, line: [u8]) -> GoodLine? {
  (text, limit) = (line.cut('\n').0, space.max_line_bytes())
  if text.is_empty() { return none }
  row = issued.split(text) catch flaw { fail Problem.flaw(flaw) }
  if input.has_inner_cr(row.line.first_items(limit)) { fail Problem.inner_cr }
  if row.is_too_long(space) { fail Problem.long_line(max_bytes: limit) }
  parsed = document.parse(row.line) catch mistake { fail Problem.mistake(mistake) }
  issued_pages = row.range(parsed.pages) catch flaw { fail Problem.flaw(flaw) }
  if Form.issued.is_cut_short(line) { fail Problem.cut_short }
  GoodLine { text: row.line, document: parsed, issued_pages }
}

// It's at line `number` of its file, which is `piece.buffer[start..end]`. The next piece has the
// lines from offset `next_from`.
type Reader {
  space: Space,
  source: read Input,
  piece: Piece = Piece {},
  next_from: Size = 0,
  start: Size = 0,
  end: Size = 0,
  number: Int = 0,
}

// It starts at the header, which is empty if the file is.
fn Reader.new(space: Space, source: Input) -> Reader {
  var reader = Reader { space, source }
  _ = reader.advance()
  reader
}

fn Reader.line(self) -> [u8] { @piece.buffer[@start..@end] }

// Moves to the next line, or returns false if there's none.
fn Reader.advance(edit self) -> Bool {
  while @end == @piece.end {
    if @next_from >= @source.size { return false }
    to = @next_from + input.piece_bytes(@space)
    _ = sources.read_piece(@space, @source, @next_from, to, edit @piece)
    (@next_from, @end) = (to, @piece.start)
  }

  @start = @end
  @end = min(@start + @piece.buffer[@start..@piece.end].find_or_end('\n') + 1, @piece.end)
  @number += 1
  true
}

// Goes on from a header that has passed its check, and notes each Problem that `check` fails with.
fn Reader.check_the_rest<E>(edit self, edit bad: BadInput, check: fn(Int, [u8]) fails E | Problem) {
  form = @source.form
  if form.is_cut_short(@line()) { bad.add(@number, :cut_short, form) }
  while @advance() {
    check(@number, @line()) catch Problem(problem) {
      if problem is :long_line(_) { fail only_problem(@number, problem, form) }
      bad.add(@number, problem, form)
    }
  }
}
