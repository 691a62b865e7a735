import io
import system { FakeDisk }
import ./helpers { input_of, small_space }

with Fs, Disk, FileInfo, FileControl = FakeDisk.new()

fn problems_of(lines: [Str]) -> BadInput { explain(small_space(), input_of(lines)) }

test "mistakes are listed by line, and then repeated ids by id" {
  expect problems_of(["z,,,1", "", "z,,,1\r", "a,,,1", "a,,,1", "b,,,x"]).listed == [
    BadLine { line_number: 7, problem: :mistake(:bad_pages) },
    BadLine { line_number: 6, problem: :repeated_id(first_line: 5) },
    BadLine { line_number: 4, problem: :repeated_id(first_line: 2) },
  ]
}

test "a line's length counts its ending, and one that's too long is the only problem" {
  line = "a,,,1,".pad_end(64, 'x')
  expect problems_of(["x", line]).listed
    == [BadLine { line_number: 2, problem: :mistake(:few_columns) }]
  expect problems_of(["x", line, ""]) == only_problem(3, :long_line(max_bytes: 64))
}

test "an inner CR is its line's only problem, and other lines' are still listed" {
  line =
    each("\ra,,,1", "a\rb,,,1", "a,\r\rb,,1", "a,,\r,1", "a,,,1\r,", "a,,,1,\r ", ",,,x\r\0", "\rx")
  expect problems_of(["a,,,1", "x", line + "y".repeat(each(0, 999)), "a,,,1", "\r\r", ""]).listed
    == [
      BadLine { line_number: 3, problem: :mistake(:few_columns) },
      BadLine { line_number: 4, problem: :inner_cr },
      BadLine { line_number: 6, problem: :mistake(:few_columns) },
      BadLine { line_number: 5, problem: :repeated_id(first_line: 2) },
    ]
}

test "a line is only too long if what follows its CRs is beyond the limit" {
  (before, crs) = (each(58..66), each(1..4))
  line = "a,,,1,".pad_end(before, 'x') + "\r".repeat(crs) + "x".repeat(each(9, 999))
  problem: Problem = if before + crs < 64 { :inner_cr } else { :long_line(max_bytes: 64) }
  expect problems_of([line]) == only_problem(2, problem)
}

test "an input has to begin with the header" {
  source = input.of_bytes(each("", "\u{feff}", "\n{document.columns}", "{document.columns}\r"))
  expect explain(small_space(), source) == only_problem(1, :no_header)
}

test "lines that end in CR alone are named as that, however long they are together" {
  header = each("", "\u{feff}") + document.columns + each("", "\ttitle")
  source = input.of_bytes(header + "\ra\t\t\t1".repeat(each(1, 1000)))
  expect explain(small_space(), source) == only_problem(1, :cr_endings)
}

test "an input that has no problem the second time must have changed" {
  expect problems_of(["a,,,1"]) fails input.Unreadable {
    cause: io.Error { reason: :changed, .. },
    form: :plain,
  }
}
