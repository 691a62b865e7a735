import io
import system { FakeDisk }
import ./crew { JobList }
import ./helpers { pair_of, small_space, untabbed }
import ./spool { Scratch, Store }

with Fs, Disk, FileInfo, FileControl = FakeDisk.new()
with Scratch = Store(small_space(), 0), Jobs = JobList()

fn merged_lines(rows: [Str], lines: [Str]) -> List<Text> {
  lines_in(merge(small_space(), pair_of(rows, lines)).collection)
}

fn corrected_lines(rows: [Str], lines: [Str]) -> (List<Text>, Corrections) {
  merged = merge(small_space(), pair_of(rows, lines, :corrections))
  (lines_in(merged.collection), merged.corrected)
}

// The merged lines in order of their text, with commas for tabs.
fn lines_in(collection: Input) -> List<Text> {
  var text = List.filled(collection.size, u8(0))
  collection.read_at(0, edit text)
  found = untabbed(text).split('\n').map(line => copy line)
  expect found[0] == "id,parent,date,pages,title,note\r" and found.last() == ""
  found[1..found.size - 1].sorted()
}

test "each document is merged once, and marked with its first issued page" {
  rows: [Str] = ["0,8,9,ok,a,,,2,A\r", "", "x,,,y,b,a,,0", ",,,,c,c,,1"]
  expect merged_lines(rows, ["d,a,,1\r", "a,,,2,A\r\r", "", "c,c,,1"])
    == ["a,,,2,A\r,8", "b,a,,0,", "c,c,,1,", "d,a,,1,"]
}

test "so is each of many, in many buckets" {
  rows = List.filled_by(400, id => "0,{id + 1},{id + 1},ok,{id},,,1")
  lines = List.filled_by(400, index => "{index + 200},,,1")
  expected = List.filled_by(600, id => if id < 400 { "{id},,,1,{id + 1}" } else { "{id},,,1," })
  expect merged_lines(rows.map(row => row[..]), lines.map(line => line[..])) == expected.sorted()
}

test "any other repeat of an id is refused" {
  (row, line) = ("0,1,1,ok,a,,,1,A", "a,,,1,A")
  other = each("a,,,1,B", "a,,,1,A,", "a,,,1,A,1", "a,,,01,A", "a,,,1", "a,,,1,A\r")
  expect merged_lines([row], [other]) fails Refused {}
  expect merged_lines([row], [line, line]) fails Refused {}
  expect merged_lines([], [line, line]) fails Refused {}
  expect merged_lines([row, row], []) fails Refused {}
}

test "a correction takes the place of its document's whole line, and keeps its mark" {
  rows: [Str] = ["0,1,1,ok,a,,,1,A", "0,2,2,ok,aa,,,1,A", "0,3,3,ok,b,,,1,A"]
  other = each("a,,,1,B", "a,,,1,A,", "a,,,1,A,7", "a,,,01,A", "a,,,1", "a,,,1,A\r", "a,b,,1,")
  expect corrected_lines(rows, ["b,,,1,A", "c,,,1,A", "{other}\r"])
    == (["{other},1", "aa,,,1,A,2", "b,,,1,A,3", "c,,,1,A,"], Corrections { count: 1 })
}

test "corrections are counted in every bucket, and only the last document may grow" {
  last = each(0, 200, 399)
  pages = List.filled_by(400, id => (id + 399 - last) % 400 + 1)
  texts = List.filled_by(400, id => "0,{pages[id]},{pages[id]},ok,{id},,,1")
  rows = texts.map(row => row[..])
  lines = List.filled_by(400, id => "{id},,,{if id == last { 4 } else { 1 }},x")
  expected = List.filled_by(400, id => "{lines[id]},{pages[id]}")
  expect corrected_lines(rows, lines.map(line => line[..]))
    == (expected.sorted(), Corrections { count: 400, added_pages: 3 })
  expect corrected_lines(rows, ["{(last + 399) % 400},,,2"]) fails Refused {}
  expect corrected_lines(rows, ["{last},,,0"]) fails Refused {}
}

test "an id that's repeated within either file isn't a correction" {
  (row, one, other) = ("0,,,ok,a,,,0,A", each("a,,,0,A", "a,,,0,B"), each("a,,,0,A", "a,,,0,B"))
  expect corrected_lines([row], [one, other]) fails Refused {}
  expect corrected_lines([], [one, other]) fails Refused {}
  expect corrected_lines([row, "0,,,ok,{one}"], [each("", other)]) fails Refused {}
}

test "a bad line in either file is refused, even if a mark would make up its columns" {
  line = each("a,,", "a,,,1\r,", "a,,x,1", ",,,1", "a,,,1,".pad_end(65, 'x'))
  expect merged_lines(["0,1,1,ok,{line}"], []) fails Refused {}
  expect merged_lines([], [line]) fails Refused {}
}

// A piece has 256 bytes, so the longest gap crosses into the next.
test "whichever byte of either file has changed by the second reading, it's refused" {
  set_time_limit(120s)
  gap = "\n".repeat(each(0, 300))
  file = input.of_bytes("{input.Form.issued.header_start()}\n{gap}0\t1\t1\tok\ta\t\t\t1\n", :issued)
  batch = input.of_bytes("\u{feff}{input.Form.plain.header_start()}\r\n{gap}b\ta\t\t2")
  pair = Pair { issued: file, batch }
  merged = merge(small_space(), pair)
  check_second_reading(pair.issued, merged.issued_checksum)
  check_second_reading(pair.batch, merged.batch_checksum)
}

fn check_second_reading(source: Input, checksum: u64) {
  read_again(small_space(), source, checksum)
  for at in 0..source.size {
    var text = List.filled(source.size, u8(0))
    source.read_at(0, edit text)
    text[at] ^= 1
    changed = input.of_bytes(text, source.form)
    expect read_again(small_space(), changed, checksum) fails input.Unreadable {
      cause: io.Error { reason: :changed, .. },
      ..,
    }
  }
}
