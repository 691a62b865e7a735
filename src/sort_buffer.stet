// As many entries as fit in memory, and a stable sort of them by their keys' bytes.
//
// The sort never compares whole keys. It sorts by a word that holds five bytes of each, and then
// sorts each group that ties by the next five. It works in place, so it leaves the runtime holding
// no memory.
import sorted/numbers
import ./buffers
import ./scratch { Space }
import ./text_tape

// An item is the part of an entry's key that's being sorted by, above the entry's index.
const word_bytes = 5
const index_bits = 21
const index_mask = (u64(1) << index_bits) - 1

const item_bytes = 12         // An item and an offset.
const max_capacity = 1 << 31  // So that an offset fits in a u32.
const prefetch_distance = 16

pub type SortBuffer {
  capacity: Size,
  entries: List<u8> = [],
  offsets: List<u32> = [],
  items: List<u64> = [],
  reserved: Size = 0,
}

pub fn SortBuffer.new(space: Space) -> SortBuffer {
  SortBuffer { capacity: min(space.text_sort_bytes(), max_capacity) }
}

// An empty buffer has room for any one entry.
pub fn SortBuffer.has_room(self, key: [u8], value: [u8]) -> Bool {
  needed = @entries.size + text_tape.encoded_size(key, value) + (@offsets.size + 1) * item_bytes
  (needed <= @capacity and @offsets.size <= index_mask) or @offsets.is_empty()
}

pub fn SortBuffer.add(edit self, key: [u8], value: [u8]) {
  needed = @entries.size + text_tape.encoded_size(key, value)
  if needed > @reserved {
    @reserved = max(min(2 * needed, @capacity), needed)
    buffers.reserve(edit @entries, @reserved)
    buffers.reserve(edit @offsets, @reserved / text_tape.encoded_size([], []))
  }

  @offsets.push(u32(@entries.size))
  text_tape.encode(edit @entries, key, value)
}

// Writes the entries in order, and empties the buffer.
pub fn SortBuffer.drain(edit self, edit out: text_tape.Writer) {
  count = @offsets.size
  buffers.make_room(edit @items, count, 0)
  for index in 0..count { @items[index] = u64(index) }
  sort(edit @items[..count], @entries, @offsets)
  for index in 0..count {
    at = offset_of(@items[..count], index, @entries, @offsets)
    out.add_encoded(@entries[at..][..text_tape.size_at(@entries, at)])
  }

  @offsets.clear()
  @entries.clear()
}

// Nearly every entry is a cache miss, so this also asks for those of later items.
inline fn offset_of(items: [u64], index: Size, entries: [u8], offsets: [u32]) -> Size {
  if index + 2 * prefetch_distance < items.size {
    offsets.prefetch(Int(items[index + 2 * prefetch_distance] & index_mask))
    later = Int(offsets[Int(items[index + prefetch_distance] & index_mask)])
    entries.prefetch(later)
    entries.prefetch(later + 64)
  }

  offsets[Int(items[index] & index_mask)]
}

// Five bytes of the key from `depth`, padded with zeros, and then three bits that count the bytes
// that the key really has there. A count of 6 means that it goes on.
fn word_of(key: [u8], depth: Size) -> u64 {
  rest = key[depth..]
  bytes = if rest.size >= 8 { rest.load_be64(0) } else { rest.load_le64_padded().swap_bytes() }
  ((bytes >> (64 - 8 * word_bytes)) << 3) | u64(min(rest.size, word_bytes + 1))
}

fn word_in(item: u64) -> u64 { item >> index_bits }

fn key_goes_on(item: u64) -> Bool { (word_in(item) & 7) > word_bytes }

// The items from `start` to `end` are in the order of their words at `depth`.
data Stretch { start: Size, end: Size, depth: Size }

// This keeps its own stack, because the input decides how deep ties go.
fn sort(edit items: [u64], entries: [u8], offsets: [u32]) {
  sort_by_word(edit items, entries, offsets, 0)
  var unfinished: List<Stretch> = [Stretch { start: 0, end: items.size, depth: 0 }]
  while unfinished.pop() is some(stretch) {
    (start, end) = first_tie(items, stretch.start, stretch.end) else continue
    if end < stretch.end { unfinished.push(Stretch { ..stretch, start: end }) }
    depth = stretch.depth + word_bytes
    sort_by_word(edit items[start..end], entries, offsets, depth)
    unfinished.push(Stretch { start, end, depth })
  }
}

fn sort_by_word(edit items: [u64], entries: [u8], offsets: [u32], depth: Size) {
  for index in 0..items.size {
    key = text_tape.key_at(entries, offset_of(items, index, entries, offsets))
    items[index] = (word_of(key, depth) << index_bits) | (items[index] & index_mask)
  }

  if not items.is_sorted() { numbers.sort_u64s(edit items) }
}

// Finds the first group of items that only the rest of their keys can put in order.
fn first_tie(items: [u64], from: Size, to: Size) -> (Size, Size)? {
  for start in from..to - 1 {
    word = word_in(items[start])
    if word_in(items[start + 1]) == word and key_goes_on(items[start]) {
      var end = start + 2
      while end < to and word_in(items[end]) == word { end += 1 }
      return (start, end)
    }
  }

  none
}
