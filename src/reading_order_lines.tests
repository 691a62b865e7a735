// Whatever is wrong with a line, the passes notice, and no document goes missing.
import system { FakeDisk }
import ./crew { JobList, Jobs }
import ./document
import ./helpers { input_of, small_space, tabbed }
import ./input { Input }
import ./printing { Status }
import ./problems { BadInput, BadLine, only_problem }
import ./reading_order { Arrangement, arrange, arrange_both }
import ./sources { Pair }
import ./spool { Scratch, Store }
import ./writing

with Fs, Disk, FileInfo, FileControl = FakeDisk.new()
with Scratch = Store(small_space(), 0), Jobs = JobList()

fn problems_of(lines: [Str]) -> BadInput {
  _ = arrange(small_space(), input_of(lines)) catch BadInput(bad) { return bad }
  BadInput {}
}

test "every bad line is found, and a repeated id names its first line" {
  expect problems_of(["a,,,1", "b,,,x", "a,,,2", "a,,,1"]).listed == [
    BadLine { line_number: 3, problem: :mistake(:bad_pages) },
    BadLine { line_number: 4, problem: :repeated_id(first_line: 2) },
    BadLine { line_number: 5, problem: :repeated_id(first_line: 2) },
  ]
}

test "bad lines beyond the first hundred are only counted" {
  bad = problems_of(List<Str>.filled(150, each("x", "a,,,1,x\ry")))
  expect bad.count == 150 and bad.listed.size == 100
}

test "the pages have to add up to a number that can be printed" {
  expect problems_of(["a,,,9223372036854775806", "b,,,1"]).count == 0
  expect problems_of(["a,,,9223372036854775807", "b,,,1"]) == only_problem(3, :excess(:pages))
}

// Endings and CRs.

table Ending | text: Str | is_understood: Bool {
  lf         | "\n"      | true
  cr_lf      | "\r\n"    | true
  cr         | "\r"      | false
  cr_cr_lf   | "\r\r\n"  | false
  lf_cr      | "\n\r"    | false
}

test "whatever ends the lines, each document gets a row or else the input is refused" {
  (ending, more_columns) = (each(Ending.all), each("", "\t", "\tt", "\tt\tu"))
  count = each(0..4)
  lines =
    ["{document.columns}{more_columns}"] + List.filled_by(count, id => "{id}\t\t\t1{more_columns}")
  text = each("", "\u{feff}") + lines.join(ending.text) + each("", ending.text)
  arranged = arrange(small_space(), input.of_bytes(text)) catch BadInput(_) {
    expect not ending.is_understood
    return
  }

  tally = writing.write(arranged, _ => {}).tally
  expect Status.all.sum(status => tally.of(status)) == count
}

test "however line endings are mixed, each document gets a row or else the input is refused" {
  endings = [each(Ending.all), each(Ending.all), each(Ending.all), each(Ending.all)]
  more_columns = each("", "\tt")
  var text = ""
  for index, ending in endings {
    line = if index == 0 { document.columns } else { "{index}\t\t\t1" }
    text.add("{line}{more_columns}{ending.text}")
  }

  arranged = arrange(small_space(), input.of_bytes(text)) catch BadInput(_) {
    expect endings.any(ending => not ending.is_understood)
    return
  }

  expect writing.write(arranged, _ => {}).tally.of(:ok) == 3
}

test "a CR is noticed anywhere inside a line, wherever that is in its piece" {
  lines = List.filled_by(12, id => "{id},,,1,".pad_end(41, 'x'))
  (index, at) = (each(0..12), each(0..=41))
  var changed = copy lines
  changed[index].insert(at, "\r")
  expect problems_of(changed.map(line => line[..]))
    == if at < 41 { only_problem(index + 2, :inner_cr) } else { BadInput {} }
}

// Files that are cut short.

// A file that ends just after an LF has to give a row for each of its documents. Any other has to
// be refused, with its last line named.
fn check_every_cut<E>(
  whole: Str,
  form: input.Form,
  run: fn(take Input) -> Arrangement fails E | BadInput,
) {
  for size in 1..=whole.size {
    text = whole.bytes[..size]
    lines = text.split('\n').list()
    arranged = run(input.of_bytes(text, form)) catch BadInput(bad) {
      expect not text.ends_with("\n")
      expect bad.listed.any(line => line.form == form and line.line_number == lines.size)
      continue
    }

    expect text.ends_with("\n")
    expect writing.write(arranged, _ => {}).tally.of(:ok)
      == lines[1..].count(line => not line.trim().is_empty())
  }
}

// A row with a long status is read in its own way.
test "an issued file that's cut anywhere but just after an LF is refused" {
  set_time_limit(120s)
  header = "{document.columns}\ttitle\n"
  rows = "0,1,12,ok,a,,,12,Export\r\n\n0,,,{"s".repeat(each(2, 900))},b,,,0,Box\n0,,,ok,c,,,0\n"
  form = each(input.Form.plain, :corrections)
  check_every_cut(
    "\u{feff}{document.added_columns}{header}{tabbed(rows)}",
    :issued,
    issued => arrange_both(small_space(), Pair { issued, batch: input.of_bytes(header, form) }),
  )
}

test "a batch of corrections that's cut anywhere but just after an LF is refused" {
  set_time_limit(120s)
  header = "{document.columns}\ttitle"
  issued = "{document.added_columns}{header}\n"
  lines = "\na,,,12,Export\n\n{List.filled_by(20, id => "{id},a,,10,Title\n").join("")}"
  check_every_cut(
    header + tabbed(lines).replace("\n", each("\n", "\r\n")),
    :corrections,
    batch => arrange_both(small_space(), Pair { issued: input.of_bytes(issued, :issued), batch }),
  )
}

// Lines with more columns than their header.

table Route   | form: input.Form {
  alone       | :plain
  as_batch    | :plain
  corrections | :corrections
}

// How many rows an input gets, by itself or added to an issued file that has none.
fn Route.rows(self, header: Str, lines: Str) -> Size {
  source = input.of_bytes("{header}\n{lines}", @form)
  issued = input.of_bytes("{document.added_columns}{header}\n", :issued)
  arranged = if self == :alone {
    arrange(small_space(), source)
  } else {
    arrange_both(small_space(), Pair { issued, batch: source })
  }

  writing.write(arranged, _ => {}).tally.of(:ok)
}

test "whichever lines have lost their endings, each document gets a row or the input is refused" {
  more_columns = each("", "\t", "\tt", "\tt\t\tu")
  endings = [each("\n", ""), each("\n", ""), each("\r\n", ""), "\n"]
  lines = List.filled_by(4, id => "{id}\t\t\t1{more_columns}{endings[id]}").join("")
  rows = each(Route.all).rows(document.columns + more_columns, lines) catch BadInput(_) {
    expect endings.has("")
    return
  }

  expect rows == 4
}

test "a line is refused just when it has more columns than the header, wherever it is" {
  set_time_limit(120s)
  (named, filled) = (each(0..3), each(0..4))
  var lines = List.filled_by(9, id => "{id}\t\t\t1{"\t".pad_end(33, 'x').repeat(min(named, 1))}")
  index = each(0..9)
  lines[index] = "a\t\t\t1" + each("\t", "\t".pad_end(19, 'x')).repeat(filled)
  header = document.columns + each("\t", "\tname").repeat(named)
  rows = each(Route.all).rows(header, lines.join("\n") + "\n") catch BadInput(bad) {
    expect filled > named and bad.listed.map(line => line.line_number) == [index + 2]
    return
  }

  expect filled <= named and rows == 9
}
