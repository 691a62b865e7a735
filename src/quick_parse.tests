import random

fn padded(line: [u8], filler: u8) -> List<u8> { concat([line, List.filled(64, filler)]) }

type Outcome = parsed(Document) | refused(document.Mistake)

// What comes after a line mustn't matter, so it's tried with bytes that could be taken for its own.
fn check_line(line: [u8]) {
  expected = Outcome.parsed(document.parse(line)) catch mistake { Outcome.refused(mistake) }
  for filler in "\t0".bytes {
    bytes = padded(line, filler)
    found = Outcome.parsed(parse(bytes, line.size)) catch mistake { Outcome.refused(mistake) }
    expect found == expected
    if expected is :parsed(parsed) { expect document.page_column(line) == parsed.pages }
  }
}

const samples = [
  "3e082682fd9a0d\t5b62e4959edc35\t2010-04-12\t25\tinvoice budget draft review",
  "a\tb\t2006-03-25T08:23:19Z\t7",
  "a\t\t2017-12-31T23:59:59-05:30\t12345678\t",
  "a\tb\t0001-01-01T00:00:00+23:59\t0",
  "a\tb\t\t123456789",
]

test "usual lines take the quick way" {
  line = samples[each(0..4)]
  expect parse_usual(padded(line, 0), line.size) is not none
  date = line.split('\t').get(2) else ""
  expect usual_date(padded(date, 0), date.size) is not none
}

test "it agrees with the plain parser when any one byte is changed or the line is cut" {
  sample = samples[each(0..samples.size)].bytes
  for at in 0..sample.size {
    check_line(sample[..at])
    for byte in concat(["\0\t\r *+,-./012369:TZtz", [1, 128, 176, 255]]) {
      var line = copy sample
      line[at] = byte
      check_line(line)
    }
  }
}

test "it agrees with the plain parser wherever the columns end" {
  for length in 0..140 {
    check_line("{"i".repeat(length)}\tp\t2024-03-09\t1")
    check_line("i\t{"p".repeat(length)}\t2024-03-09T17:30:00.25Z\t10\ttitle")
    check_line("i\t{"p".repeat(length)}\t")
  }
}

test "it agrees with the plain parser on every day of years of each kind" {
  year = each(0, 1, 4, 100, 400, 1900, 1970, 2000, 2023, 2024, 9998, 9999)
  for month in 0..=13 {
    for day in 0..=32 {
      check_line("a\t\t{year.zero_pad(4)}-{month.zero_pad(2)}-{day.zero_pad(2)}\t1")
    }
  }
}

test "it agrees with the plain parser on times in any zone" (seed: u32) {
  var rng = random.new(seed)
  for _ in 0..20 {
    parts = [10_000, 13, 32, 25, 61, 61, 25, 61].map(limit => rng.below(limit))
    [year, month, day, hour, minute, second, zone_hour, zone_minute] =
      parts.map(part => part.zero_pad(2)) else panic("there are eight parts")
    zone = ["Z", "+{zone_hour}:{zone_minute}", "-{zone_hour}:{zone_minute}"][rng.below(3)]
    check_line("a\t\t{year.pad_start(4, '0')}-{month}-{day}T{hour}:{minute}:{second}{zone}\t1")
  }
}

test "it agrees with the plain parser on any columns" (columns: List<List<u8>>) {
  check_line(columns.flat_map(column => concat([column, "\t"])))
}

// The quick way has a table of years, and one of months.
test "it agrees with the plain parser on the last days of every February, and the first of March" {
  set_time_limit(120s)
  for year in 0..10_000 {
    for day in ["02-28", "02-29", "03-01"] { check_line("a\t\t{year.zero_pad(4)}-{day}\t1") }
  }
}
