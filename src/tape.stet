// Records of a fixed size, which are written once and then read once, in the same order.
import io
import ./scratch { Space }

// A record that can be kept on disk. `store` and `load` are given exactly `width` bytes.
pub trait Record: Plain {
  const width: Size
  store(self, edit bytes: [u8])
  load(bytes: [u8]) -> Self
}

pub type Writer<T: Record> {
  file: scratch.File,
  flushed: Size = 0,
  buffer: List<u8>,
  used: Size = 0,
}

pub fn Writer.new<T: Record>(space: Space) -> Writer<T> {
  records = max(space.block_bytes() / T.width, 1)
  Writer { file: scratch.File(space), buffer: List.filled(records * T.width, u8(0)) }
}

pub inline fn Writer.add(edit self, record: T) {
  if @used == @buffer.size { @flush() }
  record.store(edit @buffer[@used..@used + T.width])
  @used += T.width
}

fn Writer.flush(edit self) {
  @file.write_at(@flushed, @buffer[..@used])
  @flushed += @used
  @used = 0
}

// Until it's read, the result holds no more memory than its records fill, and none if they went
// to disk. So many tapes can wait their turn.
pub fn Writer.rewind(take self) -> Reader<T> {
  var writer = take self
  if writer.flushed > 0 { writer.flush() }
  Reader {
    block_bytes: writer.buffer.size,
    buffer: copy writer.buffer[..writer.used],
    file_size: writer.flushed,
    file: take writer.file,
  }
}

pub type Reader<T: Record> {
  file: scratch.File,
  file_size: Size,
  file_at: Size = 0,
  block_bytes: Size,
  buffer: List<u8>,
  at: Size = 0,
}

pub inline fn Reader.next(edit self) -> T? {
  if @at == @buffer.size and not @refill() { return none }
  record = T.load(@buffer[@at..@at + T.width])
  @at += T.width
  record
}

// Returns false at the end of the tape.
fn Reader.refill(edit self) -> Bool {
  size = min(@block_bytes, @file_size - @file_at)
  @buffer.grow_to(size, 0)
  @buffer.truncate(size)
  @at = 0
  @file.read_at(@file_at, edit @buffer)
  @file_at += size
  size > 0
}
