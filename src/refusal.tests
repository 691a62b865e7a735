import io
import system { FakeDisk }
import ./corrections { Clash }
import ./document { Mistake }
import ./helpers { input_of, pair_of, small_space, tabbed }
import ./input { Form }
import ./issued { Flaw }
import ./problems { BadLine, only_problem }

with Fs, Disk, FileInfo, FileControl = FakeDisk.new()

fn problems_of(lines: [Str]) -> BadInput { explain(small_space(), input_of(lines)) }

test "mistakes are listed by line, and then repeated ids by id" {
  expect problems_of(["z,,,1", "", "z,,,1\r", "a,,,1", "a,,,1", "b,,,x"]).listed == [
    BadLine { line_number: 7, problem: :mistake(:bad_pages) },
    BadLine { line_number: 6, problem: :repeated_id(first_line: 5) },
    BadLine { line_number: 4, problem: :repeated_id(first_line: 2) },
  ]
}

test "a line's length counts its ending, and one that's too long is the only problem" {
  line = "a,,,1,".pad_end(64, 'x')
  expect problems_of(["x", line]).listed
    == [BadLine { line_number: 2, problem: :mistake(:few_columns) }]
  expect problems_of(["x", line, ""]) == only_problem(3, :long_line(max_bytes: 64))
}

test "an inner CR is its line's only problem, and other lines' are still listed" {
  line =
    each("\ra,,,1", "a\rb,,,1", "a,\r\rb,,1", "a,,\r,1", "a,,,1\r,", "a,,,1,\r ", ",,,x\r\0", "\rx")
  expect problems_of(["a,,,1", "x", line + "y".repeat(each(0, 999)), "a,,,1", "\r\r", ""]).listed
    == [
      BadLine { line_number: 3, problem: :mistake(:few_columns) },
      BadLine { line_number: 4, problem: :inner_cr },
      BadLine { line_number: 6, problem: :mistake(:few_columns) },
      BadLine { line_number: 5, problem: :repeated_id(first_line: 2) },
    ]
}

test "a line is only too long if what follows its CRs is beyond the limit" {
  (before, crs) = (each(58..66), each(1..4))
  line = "a,,,1,".pad_end(before, 'x') + "\r".repeat(crs) + "x".repeat(each(9, 999))
  problem: Problem = if before + crs < 64 { :inner_cr } else { :long_line(max_bytes: 64) }
  expect problems_of([line]) == only_problem(2, problem)
}

test "an input has to begin with the header" {
  source = input.of_bytes(each("", "\u{feff}", "\n{document.columns}", "{document.columns}\r"))
  expect explain(small_space(), source) == only_problem(1, :no_header)
}

test "lines that end in CR alone are named as that, however long they are together" {
  header = each("", "\u{feff}") + document.columns + each("", "\ttitle")
  source = input.of_bytes(header + "\ra\t\t\t1".repeat(each(1, 1000)))
  expect explain(small_space(), source) == only_problem(1, :cr_endings)
}

test "an input that has no problem the second time must have changed" {
  expect problems_of(["a,,,1"]) fails input.Unreadable {
    cause: io.Error { reason: :changed, .. },
    form: :plain,
  }
}

fn messages_of(rows: [Str], lines: [Str], form: Form = :plain) -> List<Text> {
  bad = explain_both(small_space(), pair_of(rows, lines, form))
  bad.listed.map(line => line.message())
}

test "each file's lines are counted within it, and the issued file's come first" {
  rows: [Str] = [
    "", "0,1,1,ok", "0,1,1,ok,", "0,01,1,ok,a,,,1", "0,1,2,ok,b,,,1", "0,1,1,ok,c,,,1\r",
    "0,,,ok,d\r,,,1", "\r",
  ]
  expect messages_of(rows, ["x,,x,1"]) == [
    "issued line 3: {Flaw.few_columns.message}",
    "issued line 4: {Mistake.few_columns.message}",
    "issued line 5: {Flaw.bad_numbers.message}",
    "issued line 6: {Flaw.wrong_span.message}",
    "issued line 7: {Mistake.bad_pages.message}",
    "issued line 8: {Problem.inner_cr.message()}",
    "issued line 9: {Flaw.few_columns.message}",
    "line 2: {Mistake.bad_date.message}",
  ]
}

test "a repeated id names both lines, unless it's an issued document that's sent once more" {
  rows: [Str] = ["0,,,ok,a,,,0", "0,,,ok,b,,,0", "0,,,ok,c,,,0", "0,,,ok,d,,,0", "0,,,ok,d,,,0"]
  expect messages_of(rows, ["e,,,0", "e,,,0", "d,,,0", "c,,,0", "c,,,0", "b,,,0,", "a,,,0"]) == [
    "line 7: issued line 3 has the same id, but other text",
    "line 6: line 5 has the same id",
    "issued line 6: issued line 5 has the same id",
    "line 3: line 2 has the same id",
  ]
}

test "a row whose line is too long is the only problem, unless it has a CR inside it" {
  row = "0,1,1,{"s".repeat(each(2, 999))},"
  long = "x".repeat(each(59, 999))
  expect messages_of(["x", "{row}a,,,1,{long}"], ["x"])
    == ["issued line 3: {Problem.long_line(max_bytes: 64).message()}"]
  expect messages_of(["{row}a,,,1,\r{long}", "{row}b,,,1,{long[..58]}", "x"], [])
    == ["issued line 2: {Problem.inner_cr.message()}", "issued line 4: {Flaw.few_columns.message}"]
}

test "the limit on pages is the collection's, where a document that's sent again counts once" {
  large = "a,,,9223372036854775806"
  too_many = Problem.excess(:pages).message()
  expect messages_of(["0,,,ok,{large}"], [large, "z,,,1", "b,,,1"]) == ["line 4: {too_many}"]
  expect messages_of(["0,,,ok,{large}", "0,,,ok,b,,,2"], []) == ["issued line 3: {too_many}"]
}

test "a wrong header is the only problem, and the batch's is looked at first" {
  header = Form.issued.header_start()
  wrong = each("", "\n{header}", "{header}\r\nx", "{header}\tx", document.columns)
  var pair = Pair { issued: input.of_bytes(wrong, :issued), batch: input_of(["x"]) }
  expect explain_both(small_space(), pair) == only_problem(1, :other_header, :issued)
  pair.batch = input.of_bytes("")
  expect explain_both(small_space(), pair) == only_problem(1, :no_header)
}

test "if neither file has a problem the second time, one must have changed" {
  expect messages_of(["0,1,1,ok,a,,,1"], ["a,,,1"]) fails input.Unreadable {
    cause: io.Error { reason: :changed, .. },
    ..,
  }
}

test "a correction is only named if its id is repeated, or its page count can't be had" {
  rows: [Str] = ["0,6,7,,d,,,2", "0,1,2,,a,,,2", "0,3,4,,b,,,2", "0,5,5,,c,,,1", ",,,,e,e,,1"]
  lines: [Str] = ["a,,,1", "b,,,3", "c,a,,01,C", "d,,,3", "e,,,9", "c,,,1"]
  expect messages_of(rows, lines, :corrections) == [
    "line 2: issued line 3 has pages 1 to 2, and {Clash.lost_page.message}",
    "line 3: issued line 4 has pages 3 to 4, and {Clash.taken_page.message}",
    "line 7: line 4 has the same id",
  ]
}

test "the limit on pages counts a corrected document by its new line" {
  (most, too_many) = (Int.max_value(), Problem.excess(:pages).message())
  (large, small) = (",,,,z,z,,{most}", "0,1,1,ok,b,,,1")
  expect messages_of([large, small], ["z,z,,{most - 1}", ",,,0"], :corrections)
    == ["line 3: the id is empty"]
  expect messages_of([large, small], ["z,z,,{most - 1}", "a,,,1"], :corrections)
    == ["line 3: {too_many}"]
  expect messages_of([large, small], ["b,,,1"], :corrections) == ["issued line 3: {too_many}"]
  expect messages_of([small, ",,,,a,a,,1"], ["b,,,{most}"], :corrections) == ["line 2: {too_many}"]
}

test "too many issued pages are named before a later long line, unless there may be corrections" {
  rows: [Str] = [",,,,a,a,,9223372036854775807", ",,,,b,b,,1"]
  long = "c,,,1,".pad_end(65, 'x')
  expect messages_of(rows, [long]) == ["issued line 3: {Problem.excess(:pages).message()}"]
  expect messages_of(rows, [long], :corrections)
    == ["line 2: {Problem.long_line(max_bytes: 64).message()}"]
}

// Both texts go on from their headers' last names, and have commas for tabs.
fn messages_of_texts(file: Str, batch: Str, form: Form = :corrections) -> List<Text> {
  pair = Pair {
    issued: input.of_bytes(Form.issued.header_start() + tabbed(file), :issued),
    batch: input.of_bytes(document.columns + tabbed(batch), form),
  }

  explain_both(small_space(), pair).listed.map(line => line.message())
}

test "a last line with no LF is a bad line among others, and isn't taken for a repeat" {
  (cut, few) = (Problem.cut_short.message(), Mistake.few_columns.message)
  row = "0,1,12,{"s".repeat(each(2, 999))},a,,,12"
  expect messages_of_texts("\n{row}\n{row}", "\nx\na,,,1")
    == ["issued line 3: {cut}", "line 2: {few}", "line 3: {cut}"]
  expect messages_of_texts("", "") == ["issued line 1: {cut}", "line 1: {cut}"]
  expect messages_of_texts("", "\nx\na,,,1", :plain) == ["issued line 1: {cut}", "line 2: {few}"]
}

test "a last line with no LF that's bad for another reason is named for that" {
  expect messages_of_texts("\n0,1,12,ok,a,,,1", "\na,,")
    == ["issued line 2: {Flaw.wrong_span.message}", "line 2: {Mistake.few_columns.message}"]

  other_header = "issued line 1: {Problem.other_header.message()}"
  expect messages_of_texts(",ti", ",title\n") == [other_header]
  expect messages_of_texts(",title\n", ",ti", :plain) == [other_header]
  expect messages_of_texts(",title\n", ",ti")
    == [other_header, "line 1: {Problem.cut_short.message()}"]
}

test "extra columns are named after a CR and a length, but before any other problem" {
  line = each("a,,,1,,,", ",,x,y,,,z", "a,,,1,A,Bb,,,2")
  expect problems_of(["a,,,1", line]) == only_problem(3, :extra_columns)
  expect problems_of([line + "\rx"]) == only_problem(2, :inner_cr)
  expect problems_of([line.pad_end(65, ',')]) == only_problem(2, :long_line(max_bytes: 64))
  expect messages_of_texts("\n0,,,ok,b,,,0,,,\n", "\n{line}")
    == ["line 2: {Problem.extra_columns.message()}"]
}

test "a CR inside a header is the only problem, even if the line is too long" {
  spoiled = ",title\r{" ".repeat(each(1, 3000))}\nx\n"
  expect messages_of_texts(spoiled, ",title\nx\n")
    == ["issued line 1: {Problem.inner_cr.message()}"]
  expect messages_of_texts(spoiled, spoiled) == ["line 1: {Problem.inner_cr.message()}"]
}
