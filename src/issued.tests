import system { FakeDisk }
import ./helpers { small_space, tabbed }

with Fs, Disk, FileInfo, FileControl = FakeDisk.new()

fn range_of(columns: Str, count: PageCount) -> PageRange? {
  split(tabbed("0,{columns},ok,a,,,{count}")).range(count)
}

test "a row is split at its first four tabs, whatever its depth and status" {
  ignored = each("", "0", "circular", "\r\0 ")
  row = "{ignored}\t1\t2\t{ignored}\ta\t\t\t2\tA\r"
  expect split(row) == Row { first_page: "1", last_page: "2", line: "a\t\t\t2\tA\r" }
  expect split(each("", "\r", "0\t1", "0\t1\t2\tok")) fails Flaw.few_columns
}

test "page columns are both empty, or span the page count" {
  expect range_of(",", each(0, 3)) is none
  expect range_of("4,6", 3) == PageRange { first: 4, last: 6 }
  most = Int.max_value()
  expect range_of("1,{most}", most) == PageRange { first: 1, last: most }
  for (columns, count) in [("4,6", 2), ("4,6", 4), ("6,4", 3), ("4,4", 0), ("4,3", 0)] {
    expect range_of(columns, count) fails Flaw.wrong_span
  }
}

test "a page number has to be written as the command writes it" {
  wrong = each("", "0", "01", "+1", "-1", " 1", "1 ", "1\r", "1.0", "1_0", "9223372036854775808")
  expect range_of(each("{wrong},1", "1,{wrong}"), 1) fails Flaw.bad_numbers
}

test "the header is the added columns, and then exactly the batch's" {
  header = "{document.columns}\ttitle"
  expect is_header(each("", "\u{feff}") + document.added_columns + header, header)
  for wrong in [document.columns, header + "\r", header + "\tx", "\u{feff}" + header] {
    expect not is_header(document.added_columns + wrong, header)
  }

  expect not is_header(header, header)
}

// The rows, as they're found in pieces of `size` bytes, and the sum of the pieces' checksums.
fn read_all(text: [u8], size: Size) -> (List<List<u8>>, u64) {
  var piece = Piece {}, rows = List<List<u8>>(), sum: u64 = 0
  for from in 0..text.size by size {
    sum = sum
      +% read_rows(small_space(), input.of_bytes(text, :issued), from, from + size, edit piece)
    for row in piece.text().split('\n') {
      if not row.is_empty() { rows.push(copy row) }
    }
  }

  (rows, sum)
}

test "however long the added columns are, only the line counts towards the limit" {
  (depth, status) = ("d".repeat(each(1, 600, 3000)), "s".repeat(each(2, 600, 3000)))
  line = "a\t\t\t1\t".pad_end(each(9, 62, 63, 64, 3000), 'x') + "\r"
  after = each("", "\n", "\nlast\n")
  (rows, _) = read_all("first\n{depth}\t7\t7\t{status}\t{line}{after}", each(3, 256))
  expect rows.size == 2 + Int(after.size > 1)
  row = split(rows[1])
  expect row.range(1) == PageRange { first: 7, last: 7 }
  expect row.is_too_long(small_space()) == (line.size > 64)
  expect row.line.first_items(65) == line.bytes.first_items(65)
}

test "a long page column isn't cut down to a number" {
  digits = "1".repeat(3000)
  (rows, _) = read_all("0\t{digits}\t{digits}\tok\ta\t\t\t1\n", 256)
  expect split(rows[0]).range(1) fails Flaw.bad_numbers
}

test "the checksums cover every byte, even of a column that's skipped" {
  text = "first\n\n0\t1\t1\t{"s".repeat(900)}\ta\t\t\t1\nlast"
  (_, sum) = read_all(text, 256)
  for at in 0..text.size {
    var changed = copy text.bytes
    changed[at] ^= 1
    expect read_all(changed, 256).1 != sum
  }
}
