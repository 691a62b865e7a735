// Says what's wrong with an input. The fast passes only notice that something is, and keep no line
// numbers, so this reads the input again, in order and with the plain parser.
//
// It looks for problems in this order. Those with a star end the search, and are listed alone.
// 1. A wrong header in the input (*), and then in the issued file (*).
// 2. The issued file's bad lines, and then the input's, including one that's too long (*).
// 3. Repeated ids and corrections that can't be made, in order of id.
//
// A total that's too large (*) is noticed as its line is counted. That's during step 2 if the line
// is sure to count, and otherwise after step 3.
import ./census { Census }
import ./corrections
import ./document { PageCount }
import ./input { Input }
import ./line_checks { each_document, each_row }
import ./links { Header }
import ./matching { Entry, Match, Matcher }
import ./problems { BadInput, Problem, Refused }
import ./scratch { Space }
import ./sources { Pair }
import ./text_sort

pub fn explain(shared: Space, source: Input) -> BadInput {
  space = Space { ..shared, workers: 1 }
  bad = search(space, source) catch BadInput(only) { return only }
  if bad.count == 0 { fail source.changed() }
  bad
}

// The same, for a batch and the issued file that it's added to.
pub fn explain_both(shared: Space, pair: Pair) -> BadInput {
  space = Space { ..shared, workers: 1 }
  header = links.read_header(space, pair.batch) catch Refused(_) {
    return explain(space, pair.batch)
  }

  bad = search_both(space, pair, header) catch BadInput(only) { return only }
  if bad.count == 0 { fail pair.changed() }
  bad
}

fn search(space: Space, source: Input) -> BadInput {
  var bad = BadInput {}, counter = Census(space), ids = text_sort.Sorter(space)
  each_document(space, source, edit bad, (line_number, line) => {
    counter.count(source.form, line_number, line.document.pages)
    ids.add(line.document.id, u64(line_number).le_bytes())
  })

  list_repeats(ids.finish(), edit bad)
  bad
}

// Each id's value is its line number.
fn list_repeats(take ids: text_sort.Sorted, edit bad: BadInput) {
  var sorted = take ids, last_id = List<u8>(), last_line_number = 0
  while sorted.advance() {
    line_number = Int(sorted.value().load_le64(0))
    if sorted.key() == last_id {
      prove sorted.key() == last_id  // This stops a quicker comparison from skipping a byte.
      bad.add(line_number, :repeated_id(first_line: last_line_number))
    } else {
      last_id.clear()
      last_id.extend(sorted.key())
      last_line_number = line_number
    }
  }
}

fn search_both(space: Space, pair: Pair, batch_header: Header) -> BadInput {
  var bad = BadInput {}, counter = Census(space), matcher = Matcher(space), highest = 0

  // A row is sure to count unless a correction may take its place.
  rows_are_final = not pair.batch.form.replaces_text
  each_row(space, pair.issued, batch_header, edit bad, (line_number, row) => {
    if rows_are_final { counter.count(:issued, line_number, row.document.pages) }
    highest = max(highest, row.issued_pages?.last else 0)
    matcher.add(:issued, line_number, row)
  })

  each_document(space, pair.batch, edit bad, (line_number, line) => {
    matcher.add(pair.batch.form, line_number, line)
  })

  matcher.each_match(found => {
    kept = judge(found, highest, edit bad) else return
    is_counted = kept.form == :issued and rows_are_final
    if not is_counted {
      counter.count_later(kept.form, kept.line_number, kept.pages())
    }
  })

  counter.finish()
  bad
}

// Notes a match's problem, if it has one. Returns the entry that it gives the collection, if any.
fn judge(found: Match, highest: PageCount, edit bad: BadInput) -> Entry? {
  match found {
    :in_one(entry) => entry
    :in_both(row, line) if line.rest == row.rest => row
    :in_both(row, line) => {
      problem = objection_to_correction(row, line, highest) else return line
      bad.add(line.line_number, problem, line.form)
      row
    }
    :repeat(entry, first_line) => {
      bad.add(entry.line_number, :repeated_id(first_line), entry.form)
      none
    }
  }
}

// Why a line that has a row's id and other text can't take its place, if it can't.
fn objection_to_correction(row: Entry, line: Entry, highest: PageCount) -> Problem? {
  if not line.form.replaces_text { return :other_text(issued_line: row.line_number) }
  range = try row.issued_pages()
  _ = corrections.added_pages(range, line.pages(), highest) catch clash {
    return :other_count(issued_line: row.line_number, range, clash)
  }

  none
}
