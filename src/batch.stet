// As many entries as fit in memory, and a stable sort of them by their keys' bytes.
//
// The sort never compares whole keys. It sorts by a word that holds seven bytes of each, and then
// sorts each group that ties by the next seven.
import parallel
import ./text_tape

// The entry that starts at `at`, and the part of its key that's being sorted by.
data Item { word: Int, at: Int }

const item_bytes = 32  // An Item, and its copy during a sort.
const word_bytes = 7
const prefetch_distance = 16

pub type Batch { capacity: Size, entries: List<u8> = [], items: List<Item> = [] }

pub fn Batch.new(capacity: Size) -> Batch { Batch { capacity } }

// An empty batch has room for any one entry.
pub fn Batch.has_room(self, key: [u8], value: [u8]) -> Bool {
  needed = @entries.size + text_tape.encoded_size(key, value) + (@items.size + 1) * item_bytes
  needed <= @capacity or @items.is_empty()
}

pub fn Batch.add(edit self, key: [u8], value: [u8]) {
  @items.push(Item { word: word_of(key, 0), at: @entries.size })
  text_tape.encode(edit @entries, key, value)
}

// Writes the entries in order, and empties the batch.
pub fn Batch.drain(edit self, edit out: text_tape.Writer) {
  sort(edit @items, @entries)
  for index, item in @items {
    if index + prefetch_distance < @items.size {
      @entries.prefetch(@items[index + prefetch_distance].at)
    }

    out.add_encoded(@entries[item.at..][..text_tape.size_at(@entries, item.at)])
  }

  @items.clear()
  @entries.clear()
}

// Seven bytes of the key from `depth`, padded with zeros, and then four bits that count the bytes
// that the key really has there. A count of 8 means that it goes on.
fn word_of(key: [u8], depth: Size) -> Int {
  rest = key[depth..]
  bytes = if rest.size >= 8 { rest.load_be64(0) } else { rest.load_le64_padded().swap_bytes() }
  Int(bytes >> 8) * 16 + min(rest.size, word_bytes + 1)
}

fn key_goes_on(word: Int) -> Bool { (word & 15) > word_bytes }

// The items from `start` to `end` are in the order of their words at `depth`.
data Stretch { start: Size, end: Size, depth: Size }

fn sort(edit items: [Item], entries: [u8]) {
  parallel.sort_by_int(edit items, item => item.word)
  var unfinished: List<Stretch> = [Stretch { start: 0, end: items.size, depth: 0 }]
  while unfinished.pop() is some(stretch) {
    (start, end) = first_tie(items, stretch.start, stretch.end) else continue
    if end < stretch.end { unfinished.push(Stretch { ..stretch, start: end }) }
    depth = stretch.depth + word_bytes
    for edit item in items[start..end] {
      item.word = word_of(text_tape.key_at(entries, item.at), depth)
    }

    items[start..end].sort_by_int(item => item.word)
    unfinished.push(Stretch { start, end, depth })
  }
}

// Finds the first group of items that only the rest of their keys can put in order.
fn first_tie(items: [Item], from: Size, to: Size) -> (Size, Size)? {
  for start in from..to - 1 {
    word = items[start].word
    if items[start + 1].word == word and key_goes_on(word) {
      var end = start + 2
      while end < to and items[end].word == word { end += 1 }
      return (start, end)
    }
  }

  none
}
