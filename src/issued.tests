fn range_of(columns: Str, count: PageCount) -> PageRange? {
  split("0,{columns},ok,a,,,{count}".replace(",", "\t")).range(count)
}

test "a row is split at its first four tabs, whatever its depth and status" {
  ignored = each("", "0", "circular", "\r\0 ")
  row = "{ignored}\t1\t2\t{ignored}\ta\t\t\t2\tA\r"
  expect split(row) == Row { first_page: "1", last_page: "2", line: "a\t\t\t2\tA\r" }
  expect split(each("", "\r", "0\t1", "0\t1\t2\tok")) fails Flaw.few_columns
}

test "page columns are both empty, or span the page count" {
  expect range_of(",", each(0, 3)) is none
  expect range_of("4,6", 3) == PageRange { first: 4, last: 6 }
  most = Int.max_value()
  expect range_of("1,{most}", most) == PageRange { first: 1, last: most }
  for (columns, count) in [("4,6", 2), ("4,6", 4), ("6,4", 3), ("4,4", 0), ("4,3", 0)] {
    expect range_of(columns, count) fails Flaw.wrong_span
  }
}

test "a page number has to be written as the command writes it" {
  wrong = each("", "0", "01", "+1", "-1", " 1", "1 ", "1\r", "1.0", "1_0", "9223372036854775808")
  expect range_of(each("{wrong},1", "1,{wrong}"), 1) fails Flaw.bad_numbers
}

test "the header is the added columns, and then exactly the batch's" {
  header = "{document.columns}\ttitle"
  expect is_header(each("", "\u{feff}") + document.added_columns + header, header)
  for wrong in [document.columns, header + "\r", header + "\tx", "\u{feff}" + header] {
    expect not is_header(document.added_columns + wrong, header)
  }

  expect not is_header(header, header)
}
