// Says what's wrong with an input. The fast passes only notice that something is, and keep no line
// numbers, so this reads the input again, in order and with the plain parser.
import ./corrections
import ./document { PageCount }
import ./input { Form, Input }
import ./line_checks { each_document, each_row }
import ./links
import ./pages { PageRange }
import ./problems { BadInput, Problem, Refused, only_problem }
import ./scratch { Space }
import ./sources { Pair }
import ./text_sort
import ./totals { Totals }

// Lists the bad lines in order, and then the repeated ids in order of id. A wrong header, a line
// that's too long or a total that's too large ends the search, and is listed alone.
pub fn explain(shared: Space, source: Input) -> BadInput {
  space = Space { ..shared, workers: 1 }
  var bad = BadInput {}, ids = text_sort.Sorter(space)
  read_ids(space, source, edit ids, edit bad) catch BadInput(only) { return only }

  var sorted = ids.finish(), last_id = List<u8>(), last_line_number = 0
  while sorted.advance() {
    line_number = Int(sorted.value().load_le64(0))
    if sorted.key() == last_id {
      prove sorted.key() == last_id  // This stops a quicker comparison from skipping a byte.
      bad.add(line_number, :repeated_id(first_line: last_line_number))
    } else {
      last_id.clear()
      last_id.extend(sorted.key())
      last_line_number = line_number
    }
  }

  if bad.count == 0 { fail source.changed() }
  bad
}

// Adds each document's id to the sort, with its line number.
fn read_ids(space: Space, source: Input, edit ids: text_sort.Sorter, edit bad: BadInput) {
  var all = Totals {}
  each_document(space, source, edit bad, (line_number, line) => {
    count(edit all, line.document.pages, line_number, source.form)
    ids.add(line.document.id, u64(line_number).le_bytes())
  })
}

// Fails if the document on this line takes the collection over a limit.
fn count(edit all: Totals, pages: PageCount, line_number: Int, form: Form) {
  {
    _ = all.add_rows(1)
    all.add_pages(pages)
  } catch excess {
    fail only_problem(line_number, :excess(excess), form)
  }
}

// The same as `explain`, for a batch and the issued file that it's added to. The file's bad lines
// are listed before the batch's.
pub fn explain_both(shared: Space, pair: Pair) -> BadInput {
  space = Space { ..shared, workers: 1 }
  header = links.read_header(space, pair.batch) catch Refused(_) {
    return explain(space, pair.batch)
  }

  bad = find_in_both(space, pair, header) catch BadInput(only) { return only }
  if bad.count == 0 { fail pair.changed() }
  bad
}

// A correction changes what a row adds to the collection, so if the batch may have any, the rows
// are only counted once they've met the batch's lines.
fn find_in_both(space: Space, pair: Pair, header: links.Header) -> BadInput {
  var bad = BadInput {}, all = Totals {}, ids = text_sort.Sorter(space), highest = 0
  counts_rows_late = pair.batch.form.replaces_text
  each_row(space, pair.issued, header, edit bad, (line_number, line) => {
    if not counts_rows_late { count(edit all, line.document.pages, line_number, :issued) }
    last_page = line.issued_pages?.last else 0
    highest = max(highest, last_page)
    entry = Entry {
      line_number,
      form: :issued,
      last_page,
      rest: line.text[line.document.id.size..],
    }

    ids.add(line.document.id, entry.encode())
  })

  each_document(space, pair.batch, edit bad, (line_number, line) => {
    ids.add(
      line.document.id,
      Entry {
        line_number,
        form: pair.batch.form,
        rest: line.text[line.document.id.size..],
      }.encode(),
    )
  })

  find_repeats(space, ids.finish(), counts_rows_late, highest, edit bad).add_to(edit all)
  bad
}

// What's sorted along with an id: where its line is, its last issued page or 0, and the rest of the
// line.
data Entry { line_number: Int, form: Form, last_page: Int = 0, rest: [u8] }

fn Entry.encode(self) -> List<u8> {
  concat([u64(@line_number).le_bytes()[..], [u8(Int(@form))], u64(@last_page).le_bytes(), @rest])
}

fn Entry.decode(value: [u8]) -> Entry {
  (line_number, last_page) = (Int(value.load_le64(0)), Int(value.load_le64(9)))
  Entry { line_number, form: Form.all[value[8]], last_page, rest: value[17..] }
}

fn Entry.pages(self) -> PageCount { document.pages_of(@rest) }

// Each id's issued entries come before the batch's. Returns the documents that only the batch has,
// or all of them if it may correct any.
fn find_repeats(
  space: Space,
  take ids: text_sort.Sorted,
  counts_rows_late: Bool,
  highest: PageCount,
  edit bad: BadInput,
) -> Uncounted {
  var sorted = take ids, uncounted = Uncounted { by_line: text_sort.Sorter(space) }
  var id = List<u8>(), issued_entry = List<u8>(), in_file: Int? = none, in_batch: Int? = none
  while sorted.advance() {
    if sorted.key() != id {
      uncounted.end_document()
      (id, in_file, in_batch) = (copy sorted.key(), none, none)
    }

    entry = Entry.decode(sorted.value())
    if (if entry.form == :issued { in_file } else { in_batch }) is some(first_line) {
      bad.add(entry.line_number, :repeated_id(first_line), entry.form)
    } else if entry.form == :issued {
      (in_file, issued_entry) = (entry.line_number, copy sorted.value())
      if counts_rows_late { uncounted.go_by(entry) }
    } else {
      in_batch = entry.line_number
      if in_file is not none {
        row = Entry.decode(issued_entry)
        if entry.rest == row.rest { continue }
        check_correction(row, entry, highest) catch problem {
          bad.add(entry.line_number, problem, entry.form)
          continue
        }
      }

      uncounted.go_by(entry)
    }
  }

  uncounted.end_document()
  uncounted
}

// Fails with the Problem of a line that has a row's id and other text, if it has one.
fn check_correction(row: Entry, line: Entry, highest: PageCount) {
  if not line.form.replaces_text { fail Problem.other_text(issued_line: row.line_number) }
  if row.last_page == 0 { return }
  range = PageRange { first: row.last_page - row.pages() + 1, last: row.last_page }
  _ = corrections.added_pages(range, line.pages(), highest) catch clash {
    fail Problem.other_count(issued_line: row.line_number, range, clash)
  }
}

// Documents that are yet to be counted towards the limits.
type Uncounted { by_line: text_sort.Sorter, latest: (Form, Int, PageCount)? = none }

// The latest document is to be counted by this entry, and not by an earlier one.
fn Uncounted.go_by(edit self, entry: Entry) {
  @latest = (entry.form, entry.line_number, entry.pages())
}

fn Uncounted.end_document(edit self) {
  (form, line_number, pages) = @latest.take() else return
  key = concat([[u8(Int(form != :issued)), u8(Int(form))][..], u64(line_number).be_bytes()])
  @by_line.add(key, u64(pages).le_bytes())
}

// Counts them in the order of their lines, with the issued file's first.
fn Uncounted.add_to(take self, edit all: Totals) {
  var sorted = (take @by_line).finish()
  while sorted.advance() {
    form = Form.all[sorted.key()[1]]
    count(edit all, Int(sorted.value().load_le64(0)), Int(sorted.key().load_be64(2)), form)
  }
}
