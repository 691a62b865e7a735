// Bytes that one worker writes in order, and that any worker can then read.
//
// Each worker has one temporary file for the whole run, since writers of the same file wait for
// each other. A spool is a list of that file's extents. Later spools take over the extents of those
// that were released, and writing over a cached page takes half as long as filling a new one.
import file_changes
import io
import system { FileId }
import ./crew
import ./scratch { Space }

const min_buffer_bytes = 64
const max_buffer_bytes = 64 * 1024
const extents_per_input = 1024  // Extents grow with the input, so that lists of them don't.

// The size of a buffer. It's a power of two, so that writes line up with pages and with extents.
pub fn piece_bytes(space: Space) -> Size {
  1 << ((space.memory / 128).clamp(min_buffer_bytes, max_buffer_bytes).bit_width() - 1)
}

// A worker's file, which has no name and is only created when it's needed.
type Lane { file: io.File? = none, extents: Size = 0, released: List<Size> = [] }

data Extent { file: FileId, start: Size, size: Size }

pub type Store { folder: Path, extent_bytes: Size, lanes: List<Lane> }

pub locked port Scratch = Store { restart, allocate, release, take_file }

pub fn Store.new(space: Space, input_bytes: Size) -> Store {
  Store {
    folder: space.folder,
    extent_bytes: (input_bytes / extents_per_input + 1).round_up(piece_bytes(space)),
    lanes: List.filled_by(space.workers, _ => Lane {}),
  }
}

// For when the input's size is known, which has to be before any spool is written.
fn Store.restart(edit self, space: Space, input_bytes: Size) { self = Store(space, input_bytes) }

fn Store.allocate(edit self, worker: Size) -> Extent fails io.Error {
  edit lane = @lanes[worker]
  if lane.file is none { lane.file = file_changes.create_unnamed(@folder) }
  start = lane.released.pop() else {
    lane.extents += 1
    (lane.extents - 1) * @extent_bytes
  }

  file = lane.file?.handle.id() else panic("the file was just created")
  Extent { file, start, size: @extent_bytes }
}

fn Store.release(edit self, worker: Size, extents: [Extent]) {
  for extent in reverse extents { @lanes[worker].released.push(extent.start) }
}

fn Store.take_file(edit self, worker: Size) -> io.File? { @lanes[worker].file.take() }

// Dropping the store would close them too, but one at a time, and each has many cached pages to
// free.
pub fn close_files(space: Space) {
  crew.each_at_once(space.workers, worker => { _ = Scratch.take_file(worker) })
}

// A spool that never filled its writer's buffer is `held` in memory, and has no extents.
pub type Spool {
  pub readonly size: Size = 0,
  worker: Size,
  folder: Path,
  extents: List<Extent> = [],
  held: List<u8> = [],
}

// Fills the whole of `into` with bytes that were written earlier.
pub fn Spool.read_at(self, at: Size, edit into: [u8]) {
  require at + into.size <= @size

  if @extents.is_empty() {
    into.copy_from(@held[at..][..into.size])
    return
  }

  extent_bytes = @extents[0].size
  var done = 0
  while done < into.size {
    extent = @extents[(at + done) / extent_bytes]
    offset = (at + done) % extent_bytes
    size = min(into.size - done, extent_bytes - offset)
    found = extent.file.read(extent.start + offset, edit into[done..done + size]) catch reason {
      fail @error(reason)
    }

    if found < size { fail @error(:changed) }
    done += size
  }
}

// The same, for the bytes of several spools, one after another.
pub fn read_across(spools: [Spool], at: Size, edit into: [u8]) {
  var start = 0
  for spool in spools {
    (from, to) = (max(at, start), min(at + into.size, start + spool.size))
    if from < to { spool.read_at(from - start, edit into[from - at..to - at]) }
    start += spool.size
  }
}

// Passes on all the bytes in order, in pieces of `buffer.size` apart from the last.
pub fn Spool.each_piece<E>(self, edit buffer: [u8], visit: fn([u8]) fails E) {
  require buffer.size > 0

  for at in 0..@size by buffer.size {
    size = min(buffer.size, @size - at)
    @read_at(at, edit buffer[..size])
    visit(buffer[..size])
  }
}

// Lets later spools have this one's place on the disk.
pub fn Spool.release(take self) { Scratch.release(@worker, @extents) }

fn Spool.error(self, reason: system.FsError) -> scratch.Error {
  scratch.Error { cause: io.error(@folder, reason) }
}

// The spool's `held` bytes are the ones that have yet to be written.
pub type Writer { spool: Spool, buffer_bytes: Size }

pub fn Writer.new(space: Space, worker: Size) -> Writer {
  Writer { spool: Spool { worker, folder: space.folder }, buffer_bytes: piece_bytes(space) }
}

pub fn Writer.position(self) -> Size { @spool.size }

pub fn Writer.add(edit self, bytes: [u8]) {
  var done = 0
  while done < bytes.size {
    if @spool.held.size == @buffer_bytes { @flush() }
    size = min(bytes.size - done, @buffer_bytes - @spool.held.size)
    @spool.held.reserve_exact(@buffer_bytes - @spool.held.size)
    @spool.held.extend(bytes[done..done + size])
    @spool.size += size
    done += size
  }
}

fn Writer.flush(edit self) {
  edit spool = @spool
  at = spool.size - spool.held.size
  if spool.extents.is_empty() or at % spool.extents[0].size == 0 {
    spool.extents.push(Scratch.allocate(spool.worker) catch cause { fail scratch.Error { cause } })
  }

  extent = spool.extents[spool.extents.size - 1]
  if extent.size % @buffer_bytes != 0 { panic("the store was made for another amount of memory") }

  extent.file.write_at(extent.start + at % extent.size, spool.held) catch reason {
    fail spool.error(reason)
  }

  spool.held.clear()
}

pub fn Writer.finish(take self) -> Spool {
  var writer = take self
  if not writer.spool.extents.is_empty() { writer.flush() }
  writer.spool.held.shrink_to_fit()
  take writer.spool
}
