// The input, which workers read in pieces of whole lines. It's read twice: once for its links, and
// once to put its lines in order. So a stream is first copied to a temporary file.
import io
import masks
import xxh
import ./buffers { make_room }
import ./document
import ./marks
import ./scratch { Space }
import ./spool { Spool }
import ./stream_watch { Watch }

// A piece's buffer goes on for this long after its text, so that it can be read in whole vectors.
pub const padding_bytes = 64

const max_piece_bytes = 128 * 1024
const overlap_bytes = 512  // Most pieces' last lines end within this.
pub const byte_order_mark = "\u{feff}"

// What a file is to the run, and the rules that follow from that.
// - A plain input has a document on each line. It may be a batch.
// - Corrections are a batch whose lines may replace the text of issued documents. One that's cut
//   short would pass for a correction, so the last needs its LF.
// - An issued file is an earlier output, and those always end in LF.
// - A merged input is made from an issued file and a batch.
pub table Form | title: Str        | needs_last_feed: Bool | replaces_text: Bool {
  plain        | "the input"       | false                 | false
  corrections  | "the input"       | true                  | true
  issued       | "the issued file" | true                  | false
  merged       | "the collection"  | false                 | false
}

pub fn Form.is_batch(self) -> Bool { self is :plain | :corrections }

const issued_header_start = document.added_columns + document.columns

pub fn Form.header_start(self) -> Str {
  if self == :issued { issued_header_start } else { document.columns }
}

pub data Unreadable { cause: io.Error, form: Form }

type Storage = held(List<u8>) | file(io.File) | copied(scratch.File) | spooled(List<Spool>)

pub type Input {
  pub readonly size: Size,
  pub readonly form: Form,
  pub readonly name: Text,
  storage: Storage,
}

// Opens a file, or standard input if there's no path.
pub fn open(space: Space, path: Path?, form: Form) -> Input {
  open_or_copy(space, path, form) catch io.Error(cause) { fail Unreadable { cause, form } }
}

// Whether `open` would read this file. What feeds a pipe can't be known.
pub fn is_read_from(path: Path?, file: Path) -> Bool {
  if path is some(named) { return io.is_same_file(named, file) }
  :ok(redirected) = Stdin.stat_file() else return false
  io.stat(file) is some(found) and found.is_same_file(redirected)
}

fn open_or_copy(space: Space, path: Path?, form: Form) -> Input {
  if path is none and io.open_stdin() is some(file) { return of_file(file, form) }
  reader = io.reader_or_stdin(path)
  (some(named), some(size)) = (path, reader.size()) else return copy_stream(space, reader, form)
  file = io.open(named)
  if size > space.block_bytes() and reader.position() == 0 { return of_file(file, form) }

  // A small file is read just this once.
  copied = copy_stream(space, reader, form)
  if file.size() != size { fail file.error(:changed) }
  copied
}

fn of_file(take file: io.File, form: Form) -> Input {
  Input { size: file.size(), form, name: copy file.name, storage: :file(file) }
}

pub fn of_bytes(bytes: [u8], form: Form = :plain) -> Input {
  Input { size: bytes.size, form, name: "", storage: :held(copy bytes) }
}

// A merged input, which is these spools one after another.
pub fn of_spools(take spools: List<Spool>) -> Input {
  Input { size: spools.sum(it => it.size), form: :merged, name: "", storage: :spooled(spools) }
}

// Lets later spools have a merged input's place on the disk.
pub fn Input.release(take self) {
  :spooled(spools) = take @storage else return
  for one in take spools { one.release() }
}

// Holds a stream in memory if it fits in a block, and otherwise copies it to a temporary file.
fn copy_stream(space: Space, take stream: io.Reader, form: Form) -> Input {
  var reader = take stream, watch = Watch(space, form)
  var held = List<u8>(), file = scratch.File(space), size = 0
  while reader.fill(1) > 0 {
    chunk = reader.buffered()
    if size + chunk.size <= space.block_bytes() {
      held.extend(chunk)
    } else {
      if not held.is_empty() { file.write_at(0, held.take()) }
      file.write_at(size, chunk)
    }

    size += chunk.size
    watch.add(chunk)
    reader.skip(chunk.size)
    match watch.advice() {
      :go_on => {}
      :skip_line => if not skip_to_feed(edit reader) { break }
      :stop => break
      :too_large => fail io.Error { path: copy reader.name, reason: :too_large }
    }
  }

  storage: Storage = if held.size == size { :held(held) } else { :copied(file) }
  Input { size, form, name: copy reader.name, storage }
}

// Returns false if the stream ends first, or goes on for longer than any line may.
fn skip_to_feed(edit reader: io.Reader) -> Bool {
  end = reader.position() + scratch.longest_line_bytes
  while reader.position() < end and reader.fill(1) > 0 {
    reader.skip(reader.buffered().find_or_end('\n'))
    if not reader.buffered().is_empty() { return true }
  }

  false
}

pub fn without_mark(line: [u8]) -> [u8] { line.strip_prefix(byte_order_mark) else line }

// Takes off an LF or a CR LF. The input's last line may have neither.
pub fn without_ending(line: [u8]) -> [u8] {
  line.strip_suffix("\r\n") else line.strip_suffix("\n") else line
}

// Whether the last of these lines lacks an LF that it has to have.
pub fn Form.is_cut_short(self, lines: [u8]) -> Bool {
  @needs_last_feed and not lines.is_empty() and not lines.ends_with("\n")
}

// Whether a CR has anything but more CRs after it on its line. What follows may be a document.
pub simd fn has_inner_cr(text: [u8]) -> Bool {
  claim result == any later in 0..text.size { follows_cr(text, later) }

  var found = false
  for at in 1..text.size {
    found |= (text[at - 1] == '\r') & (text[at] != '\r') & (text[at] != '\n')
  }

  found
}

// Whether this byte isn't a CR, but there's one before it on its line.
spec fn follows_cr(text: [u8], later: Int) -> Bool {
  0 <= later < text.size and text[later] != '\r' and any at in 0..later {
    text[at] == '\r' and every k in at..=later { text[k] != '\n' }
  }
}

// The failure for an input that isn't what it was when it was first read.
pub fn Input.changed(self) -> Unreadable {
  Unreadable { cause: io.Error { path: copy @name, reason: :changed }, form: @form }
}

// No read goes past the size that the file had when it was opened. So this has to follow the last
// one, or what was added meanwhile would be left out.
pub fn Input.check_size(self) {
  :file(file) = @storage else return
  size = file.size() catch cause { fail Unreadable { cause, form: @form } }
  if size != @size { fail @changed() }
}

pub fn Input.read_at(self, at: Size, edit into: [u8]) {
  require at + into.size <= @size

  match @storage {
    :held(bytes) => into.copy_from(bytes[at..][..into.size])
    :copied(file) => file.read_at(at, edit into)
    :spooled(spools) => spool.read_across(spools, at, edit into)
    :file(file) => {
      size = file.read_at(at, edit into) catch cause { fail Unreadable { cause, form: @form } }
      if size < into.size { fail @changed() }
    }
  }
}

// A merged line may have filled the limit before it had a mark and an ending.
pub fn Input.max_line_bytes(self, space: Space) -> Size {
  space.max_line_bytes() + if @form == :merged { marks.max_bytes + 1 } else { 0 }
}

// Whether one of a piece's lines is too long, has a CR inside it, or has more than `columns`.
// Merged lines have been checked already. Their mark is one more column, and may follow the CRs
// that end a line's text.
pub fn Input.has_bad_line(self, space: Space, columns: Size, piece: Piece, lines: Lines) -> Bool {
  if lines.longest > @max_line_bytes(space) { return true }
  @form != :merged
    and (has_inner_cr(piece.text()) or most_columns(piece.buffer, lines.found()) > columns)
}

// The highest `document.column_count` of these lines, in a piece's buffer.
simd fn most_columns(buffer: [u8], lines: [Line]) -> Size {
  var most = 0
  for line in lines {
    var columns = 1
    for at in Int(line.start)..line.end by 64 {
      columns += places_of('\t', buffer, at, line.end).count_ones()
    }

    most = max(most, columns)
  }

  most
}

// Has a bit for each of the 64 places from `at` that's before `end`, and has this byte.
inline fn places_of(byte: u8, buffer: [u8], at: Size, end: Size) -> u64 {
  block = buffer[at..at + 64]
  found = masks.bitmask_x64(k => block[k] == byte)
  if end - at < 64 { found & ((u64(1) << (end - at)) - 1) } else { found }
}

// Whole lines, which are `buffer[start..end]`. `buffer[0]` is at offset `at` of the input.
pub data Piece { buffer: List<u8> = [], at: Size = 0, start: Size = 0, end: Size = 0 }

pub fn Piece.text(self) -> [u8] { @buffer[@start..@end] }

// It depends on where the piece is, so the sum of an input's shows whether any of it has changed.
pub fn Piece.checksum(self) -> u64 { checksum(@text(), u64(@at + @start)) }

pub fn piece_bytes(space: Space) -> Size { (space.share() / 32).clamp(16, max_piece_bytes) }

// Reads the lines that start from offset `from` up to `to`. If the last is longer than a line may
// be, the piece has only enough of it to show that.
pub fn Input.read_lines(self, space: Space, from: Size, to: Size, edit piece: Piece) {
  piece.at = max(from - 1, 0)
  own = max(min(to, @size) - piece.at, 0)
  var size = @read_more(edit piece, 0, own + overlap_bytes)
  piece.start = if from == 0 { 0 } else { min(piece.buffer[..own].find_or_end('\n') + 1, own) }
  piece.end = own
  if piece.start == own { return }

  var searched = own - 1
  loop {
    piece.end = min(searched + piece.buffer[searched..size].find_or_end('\n') + 1, size)
    is_whole = piece.buffer[piece.end - 1] == '\n' or piece.at + size == @size
    if is_whole or size - own >= @max_line_bytes(space) { return }
    searched = size
    size = @read_more(edit piece, size, min(2 * size, own + @max_line_bytes(space)))
  }
}

// Reads lines that are known to be at this offset.
pub fn Input.read_exactly(self, at: Size, size: Size, edit piece: Piece) {
  (piece.at, piece.start) = (at, 0)
  piece.end = @read_more(edit piece, 0, size)
}

// Fills a piece's buffer from `size` up to `wanted` or the input's end, and returns its new size.
fn Input.read_more(self, edit piece: Piece, size: Size, wanted: Size) -> Size {
  end = min(wanted, @size - piece.at)
  make_room(edit piece.buffer, end + padding_bytes, 0)
  @read_at(piece.at + size, edit piece.buffer[size..end])
  end
}

// Where a line is in its piece's buffer, without its ending.
pub data Line { start: u32, end: u32 }

// A piece's lines that aren't empty are `all[..count]`. `longest` counts a line's ending too.
pub type Lines {
  pub readonly count: Size = 0,
  pub readonly longest: Size = 0,
  all: List<Line> = [],
  feeds: List<u32> = [],
}

pub fn Lines.new() -> Lines { Lines {} }

pub fn Lines.found(self) -> [Line] { @all[..@count] }

pub fn Lines.find(edit self, piece: Piece) {
  feeds = find_feeds(piece.buffer, piece.start, piece.end, edit @feeds)
  @all.grow_to(feeds + 1, Line { start: 0, end: 0 })
  var start = piece.start, count = 0, longest = 0
  for feed in @feeds[..feeds] {
    end = if feed > start and piece.buffer[feed - 1] == '\r' { feed - 1 } else { feed }
    @all[count] = Line { start: u32(start), end }
    count += Int(end > start)
    longest = max(longest, Int(feed) + 1 - start)
    start = Int(feed) + 1
  }

  @all[count] = Line { start: u32(start), end: u32(piece.end) }
  @count = count + Int(piece.end > start)
  @longest = max(longest, piece.end - start)
}

// Puts the places of the line feeds at the start of `feeds`, and returns how many there are.
simd fn find_feeds(buffer: [u8], start: Size, end: Size, edit feeds: List<u32>) -> Size {
  var count = 0
  for at in start..end by 64 {
    if feeds.size < count + 64 { feeds.grow_to(count + 1024, 0) }
    var found = places_of('\n', buffer, at, end)

    // Whether a block has none, one or two can't be predicted, so two are always stored.
    total = found.count_ones()
    for k in 0..2 {
      feeds[count + k] = u32(at + masks.first_set_bit(found))
      found = masks.clear_first_set_bit(found)
    }

    for k in 2..total {
      feeds[count + k] = u32(at + masks.first_set_bit(found))
      found = masks.clear_first_set_bit(found)
    }

    count += total
  }

  count
}

// Shows whether some bytes are the same on the second reading.
pub fn checksum(bytes: [u8], seed: u64 = 0) -> u64 { xxh.xxh64(bytes, seed) }
