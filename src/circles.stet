// Prints the documents that have circular ancestry. The tour doesn't reach those, so they have no
// depth and get no new pages.
import ./deal
import ./document { PageCount }
import ./marks
import ./printing { Status, Tally }
import ./rows { Rows }
import ./scratch { Space }
import ./text_sort
import ./totals { Totals }

// Writes their rows in order of id, and adds them to the tally. Returns their totals, apart from
// any pages that were issued earlier.
pub fn write<E>(
  space: Space,
  dealt: Rows,
  are_marked: Bool,
  edit tally: Tally,
  add: fn([u8]) fails E,
) -> Totals {
  var sorter = text_sort.Sorter(Space { ..space, workers: 1 })
  var written = Totals {}, buffer = List<u8>(), row = List<u8>()
  dealt.unplaced.each_block(0, edit buffer, (edit block) => {
    deal.each_sized(block, (position, body) => {
      (line, issued) = marks.take_off(body[1..], are_marked)
      status: Status = if position > dealt.length { :circular } else { :circular_ancestor }
      tally.add(status, 1)
      if issued is none { written.pages += document.pages_of(line) }
      print_row(edit row, issued, status, line)
      sorter.add(line.cut('\t').0, row)
    })
  })

  var sorted = sorter.finish()
  while sorted.advance() {
    add(sorted.value())
    written.rows += 1
  }

  written
}

inline fn print_row(edit row: List<u8>, issued: PageCount?, status: Status, line: [u8]) {
  row.clear()
  if issued is some(first) {
    row.extend("\t{first}\t{first - 1 + document.pages_of(line)}\t")
  } else {
    row.extend("\t\t\t")
  }

  row.extend(status.label)
  row.push('\t')
  row.extend(line)
  row.push('\n')
}
