// The disk and the memory that a run may work in.
import file_changes
import io

// Everything that grows with the input is sized from `memory`. The workers share it equally, apart
// from what's `set_aside` for the runtime.
pub data Space { folder: Path, memory: Size, workers: Workers = 1, set_aside: Size = 0 }

// With more, a worker's share wouldn't have room for a few of the longest lines.
const max_workers = 8
pub type Workers = Int where 1 <= it <= max_workers

pub fn Space.share(self) -> Size { (@memory - @set_aside) / @workers }

const min_share = 4 << 20  // With less, blocks are so small that fewer workers are faster.
const min_input_bytes_each = 1 << 18  // With less, starting a worker takes longer than it saves.

// The runtime holds up to this much for each thread, which is set aside. Where memory is short, a
// few threads fit in what the program may take for itself.
const thread_bytes = 2 << 20
const usual_free_threads = 4
const merging_free_threads = 2  // Merging a batch leaves each thread holding more of that.

// Shares the memory among as many workers as are worth having.
pub fn Space.shared(self, cores: Size, input_bytes: Size, is_merging: Bool = false) -> Space {
  free_threads = if is_merging { merging_free_threads } else { usual_free_threads }
  usual = @shared_among(min(cores, input_bytes / min_input_bytes_each), free_threads)
  usual.for_documents(input_bytes / 64)
}

// Beyond about the square of a share in kilobytes, buckets have to be dealt out again, and each
// pass takes all of its share. So that many documents leave no thread free. An input counts as at
// least one document for each 64 bytes.
pub fn Space.for_documents(self, documents: Size) -> Space {
  if @share() >= min_share and documents.isqrt() > @share() >> 10 {
    @shared_among(@workers, 0)
  } else {
    self
  }
}

fn Space.shared_among(self, most: Size, free_threads: Size) -> Space {
  with_threads = (@memory + free_threads * thread_bytes) / (min_share + thread_bytes)
  workers = min(most, min(@memory / min_share, with_threads)).clamp(1, max_workers)
  set_aside = if workers == 1 {
    0
  } else {
    min(thread_bytes * workers, @memory - min_share * workers)
  }

  Space { ..self, workers, set_aside }
}

test "each worker gets a useful share" (megabytes: u8, cores: u8, input_bytes: Size) {
  space = Space { folder: ".", memory: Int(megabytes) << 20 }.shared(cores, input_bytes)
  expect space.workers == 1 or (space.workers <= cores and space.share() >= min_share)
}

test "a small input gets one worker, and one that strains the memory gets fewer" {
  alone = Space { folder: ".", memory: 16 << 20 }
  expect alone.shared(8, 1000).workers == 1
  expect alone.shared(8, 900_000_000).for_documents(10_000_000).workers == 4
  expect alone.shared(8, 2_000_000_000).workers == 2
  expect alone.shared(8, 900_000_000).for_documents(50_000_000).workers == 2
}

test "the scripts in test/ get the workers that they're meant to try" {
  for (megabytes, cores) in [(16, 4), (32, 4), (256, 4), (40, 8), (256, 8)] {
    space = Space { folder: ".", memory: megabytes << 20 }.shared(cores, each(30, 140) << 20)
    expect space.for_documents(1_000_000).workers == cores
  }
}

test "adding a batch takes 4M more for as many workers, where memory is short" {
  for (megabytes, cores, workers) in [(16, 4, 3), (20, 4, 4), (40, 8, 7), (44, 8, 8), (256, 8, 8)] {
    space = Space { folder: ".", memory: megabytes << 20 }
    expect space.shared(cores, 200 << 20, is_merging: true).workers == workers
  }
}

pub const longest_line_bytes = 1 << 30  // Entries and records keep their sizes as u32s.

pub fn Space.max_line_bytes(self) -> Size { min(@memory / 256, longest_line_bytes) }

const max_block_bytes = 128 * 1024  // Larger reads and writes are no faster.

// The size of a text tape's buffer. A merge has up to 32 of them.
pub fn Space.block_bytes(self) -> Size { min(@share() / 256, max_block_bytes) }

// The share of a text sort's buffer. Its two lists keep their peak sizes, so if lines vary
// it can hold half as much again.
pub fn Space.text_sort_bytes(self) -> Size { @share() / 8 * 3 }

// This is kept apart from a failure to read the input or write the output, as its cure differs.
pub data Error { cause: io.Error }

// A temporary file with no name, so that even a kill leaves nothing behind. It's only created by
// the first write, so data that fits in its owner's buffer never touches the disk.
pub type File { folder: Path, file: io.File? = none }

pub fn File.new(space: Space) -> File { File { folder: space.folder } }

pub fn File.write_at(edit self, at: Int, data: [u8]) {
  if @file is none {
    @file = file_changes.create_unnamed(@folder) catch cause { fail Error { cause } }
  }

  file = @file else panic("the file was just created")
  file.write_at(at, data) catch cause { fail Error { cause } }
}

// Fills the whole of `into` with bytes that were written earlier.
pub fn File.read_at(self, at: Int, edit into: [u8]) {
  if into.is_empty() { return }
  file = @file else panic("only bytes that were written are read")
  size = file.read_at(at, edit into) catch cause { fail Error { cause } }
  if size < into.size { fail Error { cause: file.error(:changed) } }
}
