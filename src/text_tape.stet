// Entries of any size, which are written once and then read once, in the same order.
//
// An entry is a key and a value, both bytes, after a header that has their sizes.
import ./scratch { Space }

const header_bytes = 8

pub fn encoded_size(key: [u8], value: [u8]) -> Int { header_bytes + key.size + value.size }

pub inline fn encode(edit out: List<u8>, key: [u8], value: [u8]) {
  out.put_le32(u32(key.size))
  out.put_le32(u32(value.size))
  out.extend(key)
  out.extend(value)
}

// These three read the entry that starts at `at`.
pub inline fn size_at(entries: [u8], at: Int) -> Int {
  header_bytes + Int(entries.load_le32(at)) + entries.load_le32(at + 4)
}

pub inline fn key_at(entries: [u8], at: Int) -> [u8] {
  entries[at + header_bytes..][..entries.load_le32(at)]
}

inline fn value_at(entries: [u8], at: Int) -> [u8] {
  entries[at + header_bytes + entries.load_le32(at)..][..entries.load_le32(at + 4)]
}

pub type Writer { file: scratch.File, flushed: Size = 0, block_bytes: Size, buffer: List<u8> = [] }

pub fn Writer.new(space: Space) -> Writer {
  Writer { file: scratch.File(space), block_bytes: space.block_bytes() }
}

pub fn Writer.add(edit self, key: [u8], value: [u8]) {
  if @buffer.size + encoded_size(key, value) > @block_bytes { @flush() }
  encode(edit @buffer, key, value)
}

// Adds an entry that's already encoded.
pub inline fn Writer.add_encoded(edit self, entry: [u8]) {
  if @buffer.size + entry.size > @block_bytes { @flush() }
  @buffer.extend(entry)
}

fn Writer.flush(edit self) {
  if @buffer.is_empty() { return }
  @file.write_at(@flushed, @buffer)
  @flushed += @buffer.size
  @buffer.clear()
}

// If the entries went to disk, the result holds no memory until it's read.
pub fn Writer.rewind(take self) -> Reader {
  var writer = take self
  if writer.flushed > 0 {
    writer.flush()
    writer.buffer = []
  }

  Reader {
    file: take writer.file,
    file_size: writer.flushed,
    block_bytes: writer.block_bytes,
    buffer: take writer.buffer,
  }
}

pub type Reader {
  file: scratch.File,
  file_size: Size,
  file_at: Size = 0,
  block_bytes: Size,
  buffer: List<u8>,
  start: Size = 0,  // The current entry is `buffer[start..end]`.
  end: Size = 0,
}

// Moves to the next entry, or at first to the first. Returns false at the end of the tape.
pub inline fn Reader.advance(edit self) -> Bool {
  @start = @end
  if @buffer.size - @start < header_bytes {
    if @start == @buffer.size and @file_at == @file_size { return false }
    @refill(header_bytes)
  }

  size = size_at(@buffer, @start)
  if @buffer.size - @start < size { @refill(size) }
  @end = @start + size
  @buffer.prefetch(@end + 256)  // A merge reads many tapes in turn, and each goes cold.
  true
}

pub inline fn Reader.key(self) -> [u8] { key_at(@buffer, @start) }

pub inline fn Reader.value(self) -> [u8] { value_at(@buffer, @start) }

pub inline fn Reader.encoded(self) -> [u8] { @buffer[@start..@end] }

// Moves the current entry to the front of the buffer, and reads at least `needed` bytes of it.
fn Reader.refill(edit self, needed: Size) {
  kept = @buffer.size - @start
  @buffer.copy_items(@start, 0, kept)
  more = min(max(@block_bytes, needed) - kept, @file_size - @file_at)
  @buffer.grow_to(kept + more, 0)
  @buffer.truncate(kept + more)
  @file.read_at(@file_at, edit @buffer[kept..])
  @file_at += more
  @start = 0
}
