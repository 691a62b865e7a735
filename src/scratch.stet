// The disk and the memory that a run may work in.
import file_changes
import io

// Everything that grows with the input is sized from `memory`, which the workers share equally.
pub data Space { folder: Path, memory: Size, workers: Workers = 1 }

// With more, a worker's share wouldn't have room for a few of the longest lines.
const max_workers = 8
pub type Workers = Int where 1 <= it <= max_workers

// The runtime holds some memory for each thread. That's allowed for in the first few workers, and
// comes out of `memory` for the rest.
const free_workers = 4
const thread_bytes = 3 << 20

pub fn Space.share(self) -> Size {
  (@memory - thread_bytes * max(@workers - free_workers, 0)) / @workers
}

const min_share = 4 << 20  // With less, blocks are so small that fewer workers are faster.
const min_input_bytes_each = 1 << 18  // With less, starting a worker takes longer than it saves.

// Shares the memory among as many workers as are worth having.
pub fn Space.shared(self, cores: Size, input_bytes: Size) -> Space {
  affordable =
    min(@memory / min_share, (@memory + free_workers * thread_bytes) / (min_share + thread_bytes))
  useful = min(affordable, input_bytes / min_input_bytes_each)
  Space { ..self, workers: min(cores, useful).clamp(1, max_workers) }
}

test "each worker gets a useful share, and a small input or memory gets one worker" (
  megabytes: u8,
  cores: u8,
) {
  alone = Space { folder: ".", memory: Int(megabytes) << 20 }
  space = alone.shared(cores, 1 << 30)
  expect space.workers == 1 or (space.workers <= cores and space.share() >= min_share)
  expect alone.shared(cores, 1000).workers == 1
  expect Space { ..alone, memory: 16 << 20 }.shared(8, 1 << 30).workers == 4
}

// Entries and records keep their sizes as u32s, which sets the upper limit.
pub fn Space.max_line_bytes(self) -> Size { min(@memory / 256, 1 << 30) }

const max_block_bytes = 128 * 1024  // Larger reads and writes are no faster.

// The size of a text tape's buffer. A merge has up to 32 of them.
pub fn Space.block_bytes(self) -> Size { min(@share() / 256, max_block_bytes) }

// The share of a batch that's sorted by text. Its two lists keep their peak sizes, so if lines vary
// it can hold half as much again.
pub fn Space.text_sort_bytes(self) -> Size { @share() / 8 * 3 }

// This is kept apart from a failure to read the input or write the output, as its cure differs.
pub data Error { cause: io.Error }

// A temporary file with no name, so that even a kill leaves nothing behind. It's only created by
// the first write, so data that fits in its owner's buffer never touches the disk.
pub type File { folder: Path, file: io.File? = none }

pub fn File.new(space: Space) -> File { File { folder: space.folder } }

pub fn File.write_at(edit self, at: Int, data: [u8]) {
  if @file is none {
    @file = file_changes.create_unnamed(@folder) catch cause { fail Error { cause } }
  }

  file = @file else panic("the file was just created")
  file.write_at(at, data) catch cause { fail Error { cause } }
}

// Fills the whole of `into` with bytes that were written earlier.
pub fn File.read_at(self, at: Int, edit into: [u8]) {
  if into.is_empty() { return }
  file = @file else panic("only bytes that were written are read")
  size = file.read_at(at, edit into) catch cause { fail Error { cause } }
  if size < into.size { fail Error { cause: file.error(:changed) } }
}
