import system { FakeDisk }

with Fs, Disk, FileInfo, FileControl = FakeDisk.new()

// A line may have 2,048 bytes, and that much of a stream is held in memory.
fn space() -> Space { Space { folder: ".", memory: 1 << 19 } }

table Token | text: Text {
  feed      | "\n"
  carriage  | "\r"
  letter    | "a"
  phrase    | "x".repeat(61)
}

// The lines that aren't empty, as the workers find them in pieces of `size` bytes.
fn lines_in_pieces(source: Input, size: Size) -> List<List<u8>> {
  var piece = Piece {}, lines = Lines(), found = List<List<u8>>()
  for from in 0..source.size by size {
    source.read_lines(space(), from, from + size, edit piece)
    lines.find(piece)
    for line in lines.found() { found.push(within_limit(piece.buffer[line.start..line.end])) }
  }

  found
}

// Of a line that's too long, only the start has to be read.
fn within_limit(line: [u8]) -> List<u8> { copy line.first_items(2048) }

fn check_lines(text: Str, size: Size) {
  io.save("in", text)
  var expected = List<List<u8>>()
  io.reader("in").each_line(system.no_limit, line => {
    if not line.is_empty() { expected.push(within_limit(line)) }
  })

  expect lines_in_pieces(of_file(io.open("in"), :plain), size) == expected
}

test "pieces of any size have the lines that the library's reader finds" (tokens: List<Token>) {
  check_lines(tokens.map(token => token.text).join(""), each(1, 2, 7, 64, 1000))
}

test "a line may go on far beyond its piece, and a block may have many lines" {
  long = "x".repeat(each(511, 512, 513, 2046, 2074))
  check_lines("a\n{long}\r\n{"b\n".repeat(700)}{long}", each(3, 100, 5000))
}

test "a line that's too long is cut short, but still shows as too long" {
  length = each(2047, 2048, 2049, 9000)
  var piece = Piece {}, lines = Lines()
  of_bytes("a\n{"x".repeat(length - 1)}\nb\n").read_lines(space(), 0, each(3, 20), edit piece)
  lines.find(piece)
  expect (lines.longest > 2048) == (length > 2048)
  expect piece.buffer.size < 3000
}

// The tabs around the line aren't its own.
test "a line's columns are all counted, however many blocks it spans" {
  (start, size) = (each(0, 5), each(1..200))
  for tab_at in 0..size {
    var buffer = List.filled(start + size + padding_bytes, u8('\t'))
    buffer[start..][..tab_at].fill('x')
    line = Line { start: u32(start), end: u32(start + size) }
    expect most_columns(buffer, [line, Line { start: 0, end: 1 }]) == 1 + size - tab_at
  }
}

fn copy_of(text: Str, form: Form = :plain) -> Input {
  io.save("in", text)
  copy_stream(space(), io.reader("in"), form)
}

test "a stream is copied whole, unless it's sure to be refused" {
  text = "{each("", "\u{feff}")}{document.columns}\n{"a\n".repeat(each(0, 900, 9000))}"
  var found = List.filled(text.size, u8(0))
  copy_of(text).read_at(0, edit found)
  expect found == text.bytes
  expect copy_of("y\n".repeat(50_000)).size < 50_000
  expect copy_of(text + "y".repeat(100_000)).size < 100_000
}

test "an issued stream is copied past a long row, but not past a wrong header" {
  header = each("", "\u{feff}") + Form.issued.header_start()
  text = "{header.pad_end(2048 + 36, 'x')}\n{"y".repeat(100_000)}\nz\n"
  expect copy_of(text, :issued).size == text.size
  expect copy_of("{document.columns}\n{"y\n".repeat(50_000)}", :issued).size < 50_000
  expect copy_of(header + "y".repeat(100_000), :issued).size < 100_000
}

test "a file that has been cut short can't be read" {
  io.save("in", "abc")
  source = of_file(io.open("in"), :plain)
  io.open_to_write("in").resize(2)
  var piece = Piece {}
  expect source.read_lines(space(), 0, 3, edit piece) fails Unreadable { .. }
}

test "the checksum notices a changed byte, and two that changed places" {
  bytes = List.filled_by(150, i => u8(i))
  at = each(0..150)
  var changed = copy bytes, swapped = copy bytes
  changed[at] ^= 1
  swapped.swap(at, (at + 64) % 150)
  expect checksum(changed) != checksum(bytes) and checksum(swapped) != checksum(bytes)
}

// Fletcher's sum missed both of these, which an edit to lines of one width can make.
test "a checksum notices changes that cancel out" {
  original = List.filled(300 * 64, u8('5'))
  for column in 0..64 {
    var shared_out = copy original, swapped = copy original, unswapped = copy original
    (shared_out[column], shared_out[64 + column], shared_out[128 + column]) = ('6', '3', '6')
    expect checksum(shared_out) != checksum(original)
    (unswapped[column], swapped[256 * 64 + column]) = ('6', '6')
    expect checksum(swapped) != checksum(unswapped)
  }
}
