import system { FakeDisk }
import ./crew { JobList }
import ./helpers { input_of, small_space, wide_header }
import ./spool { Scratch, Store }

with Fs, Disk, FileInfo, FileControl = FakeDisk.new()
with Scratch = Store(small_space(), 0), Jobs = JobList()

// Each record's text, number and key, in order of text.
fn records_of(dealt: Deal) -> List<(List<u8>, u32, u32)> {
  var buffer = List<u8>(), found = List<(List<u8>, u32, u32)>()
  for bucket in 0..dealt.ranges.count {
    size = dealt.load(bucket, edit buffer)
    deal.each_sized(buffer[..size], (key, body) => {
      found.push((copy body[text_at..], body.load_le32(0), key))
    })
  }

  found.sorted()
}

test "in order of text, an id is followed by its children's links, by date and then by id" {
  long = "p".repeat(each(1, 15, 16, 17))
  found = read(
    small_space(),
    input_of([
      "{long},,,0",
      "b,{long},,1",
      "a,{long},,1",
      "c,{long},2024-01-01T00:00:00.5Z,1",
      "d,{long},2024-01-01,1",
      "e,{long},2024-01-01T00:00:01Z,1",
    ]),
  )

  expect found.all.rows == 6 and found.header == wide_header.bytes
  expect records_of(found.top_level).map(record => record.1) == [1]
  family = records_of(found.by_parent).filter(record => record.0.starts_with(long))
  expect family.map(record => record.1) == [1 | is_id, 5, 4, 6, 3, 2]
  expect family.all(record => record.2 == family[0].2)
}

test "the spans have every document's line, and none crosses into another range" {
  lines = List.filled_by(300, index => "{index},,,{index}\r\n")
  source = input_of(lines.map(line => line[..]))
  var buffer = List<u8>(), seen = 0
  spans = read(small_space(), source).spans
  size = spans.load(0, edit buffer)
  deal.each_sized(buffer[..size], (first, body) => {
    span = Span.decode(body)
    expect span.at + span.size <= source.size
    var text = List.filled(span.size, u8(0))
    source.read_at(span.at, edit text)
    expect input.checksum(text) == span.checksum
    if first == 0 {
      expect span.pages.is_empty()
      expect text.utf8() == if span.at == 0 { "{wide_header}\n" } else { "\n" }
      return
    }

    count = text.count(byte => byte == '\r')
    expect text.starts_with("{first - 1}\t")
    expect span.pages == List.filled_by(count, index => u8(min(first - 1 + index, many_pages)))
    bits = span_bits(small_space())
    expect first >> bits == (first + count - 1) >> bits
    seen += count
  })

  expect seen == lines.size
}

test "every kind of problem but a repeated id is noticed" {
  most = "a,,,9223372036854775807"
  cases: List<List<Str>> = [["x"], ["a,,,1,".pad_end(65, 'x')], [most, "b,,,1"]]
  for lines in cases { expect read(small_space(), input_of(lines)) fails Refused {} }
  expect read(small_space(), input_of([most, "\n".repeat(900), "b,,,1"])) fails Refused {}
  expect read(small_space(), input_of([most, "b,,,0"])) succeeds
  expect read(small_space(), input.of_bytes(each("", "a\t\t\t1"))) fails Refused {}
}
