import io
import system { FakeDisk }
import ./crew { JobList }
import ./helpers { input_of, issued_of, small_space }
import ./spool { Scratch, Store }

with Fs, Disk, FileInfo, FileControl = FakeDisk.new()
with Scratch = Store(small_space(), 0), Jobs = JobList()

// The merged lines in order of their text, with commas for tabs.
fn merged_lines(rows: [Str], lines: [Str]) -> List<Text> {
  Merged { collection, .. } = merge(small_space(), issued_of(rows), input_of(lines))
  var text = List.filled(collection.size, u8(0))
  collection.read_at(0, edit text)
  found = text.utf8_lossy().replace("\t", ",").split('\n').map(line => copy line)
  expect found[0] == "id,parent,date,pages\r" and found.last() == ""
  found[1..found.size - 1].sorted()
}

test "each document is merged once, and marked with its first issued page" {
  rows: [Str] = ["0,8,9,ok,a,,,2,A\r", "", "x,,,y,b,a,,0", ",,,,c,c,,1"]
  expect merged_lines(rows, ["d,a,,1\r", "a,,,2,A\r\r", "", "c,c,,1"])
    == ["a,,,2,A\r,8", "b,a,,0,", "c,c,,1,", "d,a,,1,"]
}

test "so is each of many, in many buckets" {
  rows = List.filled_by(400, id => "0,{id + 1},{id + 1},ok,{id},,,1")
  lines = List.filled_by(400, index => "{index + 200},,,1")
  expected = List.filled_by(600, id => if id < 400 { "{id},,,1,{id + 1}" } else { "{id},,,1," })
  expect merged_lines(rows.map(row => row[..]), lines.map(line => line[..])) == expected.sorted()
}

test "any other repeat of an id is refused" {
  (row, line) = ("0,1,1,ok,a,,,1,A", "a,,,1,A")
  other = each("a,,,1,B", "a,,,1,A,", "a,,,1,A,1", "a,,,01,A", "a,,,1", "a,,,1,A\r")
  expect merged_lines([row], [other]) fails Refused {}
  expect merged_lines([row], [line, line]) fails Refused {}
  expect merged_lines([], [line, line]) fails Refused {}
  expect merged_lines([row, row], []) fails Refused {}
}

test "a bad line in either file is refused, even if a mark would make up its columns" {
  line = each("a,,", "a,,,1\r,", "a,,x,1", ",,,1", "a,,,1,".pad_end(65, 'x'))
  expect merged_lines(["0,1,1,ok,{line}"], []) fails Refused {}
  expect merged_lines([], [line]) fails Refused {}
}

// A piece has 256 bytes, so the longest gap crosses into the next.
test "whichever byte of either file has changed by the second reading, it's refused" {
  set_time_limit(120s)
  gap = "\n".repeat(each(0, 300))
  file = input.of_bytes("{input.Form.issued.header_start}\n{gap}0\t1\t1\tok\ta\t\t\t1\n", :issued)
  batch = input.of_bytes("\u{feff}{input.Form.plain.header_start}\r\n{gap}b\ta\t\t2")
  merged = merge(small_space(), file, batch)
  check_second_reading(file, merged.file_checksum)
  check_second_reading(batch, merged.batch_checksum)
}

fn check_second_reading(source: Input, checksum: u64) {
  read_again(small_space(), source, checksum)
  for at in 0..source.size {
    var text = List.filled(source.size, u8(0))
    source.read_at(0, edit text)
    text[at] ^= 1
    changed = input.of_bytes(text, source.form)
    expect read_again(small_space(), changed, checksum) fails input.Unreadable {
      cause: io.Error { reason: :changed, .. },
      ..,
    }
  }
}
