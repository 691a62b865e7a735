// As many entries as fit in memory, and a stable sort of them by their keys' bytes.
//
// The sort never compares whole keys. It sorts by a word that holds seven bytes of each, and then
// sorts each group that ties by the next seven.
import parallel
import ./buffers
import ./scratch { Space }
import ./text_tape

// Where an entry is, and the part of its key that's being sorted by.
data Item { word: Int, at: u32, size: u32 }

Item is buffers.Item { item_bytes = 16 }

const item_bytes = 32         // An Item, and its copy during a sort.
const max_capacity = 1 << 31  // So that an offset fits in a u32.
const word_bytes = 7
const part_count = 16  // Work is split this many ways among the cores.
const min_parallel_items = 1 << 14
const prefetch_distance = 16

// All the keys begin with the same `shared_bytes` bytes, as ids from one system tend to.
pub type Batch {
  capacity: Size,
  block_bytes: Size,
  entries: List<u8> = [],
  items: List<Item> = [],
  shared_bytes: Size = 0,
  reserved: Size = 0,
}

pub fn Batch.new(space: Space) -> Batch {
  Batch {
    capacity: min(space.text_sort_bytes(), max_capacity),
    block_bytes: space.block_bytes() / 4,
  }
}

// An empty batch has room for any one entry.
pub fn Batch.has_room(self, key: [u8], value: [u8]) -> Bool {
  needed = @entries.size + text_tape.encoded_size(key, value) + (@items.size + 1) * item_bytes
  needed <= @capacity or @items.is_empty()
}

pub fn Batch.add(edit self, key: [u8], value: [u8]) {
  @shared_bytes = if @items.is_empty() {
    key.size
  } else {
    text_tape.key_at(@entries, 0)[..@shared_bytes].common_prefix(key).size
  }

  size = u32(text_tape.encoded_size(key, value))
  if @entries.size + size > @reserved { @reserve(@entries.size + size) }
  @items.push(Item { word: 0, at: u32(@entries.size), size })
  text_tape.encode(edit @entries, key, value)
}

fn Batch.reserve(edit self, needed: Size) {
  @reserved = max(min(2 * needed, @capacity), needed)
  buffers.reserve(edit @entries, @reserved)
  buffers.reserve(
    edit @items,
    min(@reserved / text_tape.encoded_size([], []), @capacity / item_bytes),
  )
}

// Writes the entries in order, and empties the batch.
pub fn Batch.drain(edit self, edit out: text_tape.Writer) {
  sort(edit @items, @entries, @shared_bytes)
  var blocks = List.filled(part_count, List<u8>()), start = 0
  while start < @items.size {
    bounds = block_bounds(@items, start, @block_bytes)
    gather(@entries, @items, bounds, edit blocks)
    for block in blocks { out.add_block(block) }
    start = bounds[part_count]
  }

  @items.clear()
  @entries.clear()
}

// Splits the items from `start` into parts of about a block each. The last parts may be empty.
fn block_bounds(items: [Item], start: Size, block_bytes: Size) -> List<Int> {
  var bounds: List<Int> = [start], end = start
  for _ in 0..part_count {
    var bytes = 0
    while end < items.size and (bytes == 0 or bytes + items[end].size <= block_bytes) {
      bytes += items[end].size
      end += 1
    }

    bounds.push(end)
  }

  bounds
}

// Nearly every entry is a cache miss, so the cores share them, and each asks for its own early.
fn gather(entries: [u8], items: [Item], bounds: [Int], edit blocks: [List<u8>]) {
  blocks.parallel_each((part, edit block) => {
    var bytes = replace(edit block, [])  // The blocks' own fields share cache lines.
    bytes.clear()
    own = items[bounds[part]..bounds[part + 1]]
    for index, item in own {
      if own.get(index + prefetch_distance) is some(later) {
        entries.prefetch(later.at)
        entries.prefetch(Int(later.at) + later.size - 1)
      }

      bytes.extend(entries[item.at..][..item.size])
    }

    block = bytes
  })
}

// Seven bytes of the key from `depth`, padded with zeros, and then four bits that count the bytes
// that the key really has there. A count of 8 means that it goes on.
fn word_of(key: [u8], depth: Size) -> Int {
  rest = key[depth..]
  bytes = if rest.size >= 8 { rest.load_be64(0) } else { rest.load_le64_padded().swap_bytes() }
  Int(bytes >> 8) * 16 + min(rest.size, word_bytes + 1)
}

fn key_goes_on(word: Int) -> Bool { (word & 15) > word_bytes }

fn sort(edit items: [Item], entries: [u8], depth: Size) {
  sort_by_word(edit items, entries, depth)

  // No part ends inside a group that ties.
  var bounds: List<Int> = [0]
  for part in 1..=part_count {
    var end = max(items.size * part / part_count, bounds[part - 1])
    while 0 < end < items.size and items[end].word == items[end - 1].word { end += 1 }
    bounds.push(end)
  }

  parallel.parts(edit items, bounds, (_, edit part) => break_ties(edit part, entries, depth))
}

fn sort_by_word(edit items: [Item], entries: [u8], depth: Size) {
  if items.size < min_parallel_items {
    load_words(edit items, entries, depth)
    items.sort_by_int(item => item.word)
  } else {
    items.parallel_chunks(
      min_parallel_items,
      (_, edit part) => load_words(edit part, entries, depth),
    )
    parallel.sort_by_int(edit items, item => item.word)
  }
}

fn load_words(edit items: [Item], entries: [u8], depth: Size) {
  for index in 0..items.size {
    if index + prefetch_distance < items.size {
      entries.prefetch(items[index + prefetch_distance].at)
    }

    items[index].word = word_of(text_tape.key_at(entries, items[index].at), depth)
  }
}

// The items from `start` to `end` are in the order of their words at `depth`.
data Stretch { start: Size, end: Size, depth: Size }

// This keeps its own stack, because the input decides how deep ties go.
fn break_ties(edit items: [Item], entries: [u8], first_depth: Size) {
  var unfinished: List<Stretch> = [Stretch { start: 0, end: items.size, depth: first_depth }]
  while unfinished.pop() is some(stretch) {
    (start, end) = first_tie(items, stretch.start, stretch.end) else continue
    if end < stretch.end { unfinished.push(Stretch { ..stretch, start: end }) }
    depth = stretch.depth + word_bytes
    sort_by_word(edit items[start..end], entries, depth)
    unfinished.push(Stretch { start, end, depth })
  }
}

// Finds the first group of items that only the rest of their keys can put in order.
fn first_tie(items: [Item], from: Size, to: Size) -> (Size, Size)? {
  for start in from..to - 1 {
    word = items[start].word
    if items[start + 1].word == word and key_goes_on(word) {
      var end = start + 2
      while end < to and items[end].word == word { end += 1 }
      return (start, end)
    }
  }

  none
}
