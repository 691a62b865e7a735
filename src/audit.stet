// Checks every run's tour against the lines' own ids and parents, before any row is written.
//
// At each position, the tour is inside one document, or at the top. Entering a document moves it
// from the parent to that document, and leaving moves it back. So each move should start at the
// stop where another ended, apart from the first and the last. Then the positions have no gap or
// repeat, and they're in family order, as audit_proofs.stet shows.
//
// To compare the stops would take another sort, so this compares two sums of their hashes.
part audit_proofs

import masks
import ./buffers
import ./hashing { Seed, words_of }

// Where the tour enters a document, and where it leaves it.
pub data Stay { entering: u32, leaving: u32 }

pub Stay is buffers.Item { item_bytes = 8 }

// Documents go by the hashes of their ids. A stray's parent is the top.
data Visit { id: u64, parent: u64, stay: Stay }

data Stop { inside: u64, position: Int }

// Where the two moves start.
inline fn Visit.departures(self) -> [Stop; 2] {
  [
    Stop { inside: @parent, position: @stay.entering },
    Stop { inside: @id, position: @stay.leaving },
  ]
}

// Where they end.
inline fn Visit.arrivals(self) -> [Stop; 2] {
  [
    Stop { inside: @id, position: Int(@stay.entering) + 1 },
    Stop { inside: @parent, position: Int(@stay.leaving) + 1 },
  ]
}

pub type Audit {
  seed: Seed,
  length: u32,
  balance: u64 = 0,               // The arrivals' marks, less the departures'.
  complete_until: Int = 0,        // Where the last family with a top-level head ends.
  pub readonly strays_from: u32,  // The first stray's position, or the length if there's none.
}

// For a tour of this length. Each worker takes a copy, and they're merged at the end.
pub fn Audit.new(length: u32) -> Audit {
  Audit { seed: Seed.random(), length, strays_from: length }
}

inline fn Audit.top(self) -> u64 { @seed.wide_hash("", 0) }

// The square keeps the marks of nearby positions from differing by the same amount.
inline fn Audit.mark(self, stop: Stop) -> u64 {
  word = stop.inside +% u64.wrap(stop.position) *% (@seed.high | 1)
  other = word ^ 0xe703_7ed1_a0b4_28db
  (word *% other) ^ word.mul_high(other)
}

// Adds the document whose line `padded` starts with. The line has to be valid. A document that the
// tour doesn't reach has no moves.
pub inline fn Audit.add(edit self, padded: [u8], stay: Stay, is_stray: Bool) {
  if stay.entering >= @length { return }
  (id, parent, has_parent) = hash_columns(@seed, padded)
  visit = Visit { id, parent: if is_stray { @top() } else { parent }, stay }
  for stop in visit.arrivals() { @balance = @balance +% @mark(stop) }
  for stop in visit.departures() { @balance = @balance -% @mark(stop) }
  if not has_parent {
    @complete_until = max(@complete_until, Int(stay.leaving) + 1)
  }

  if is_stray { @strays_from = min(@strays_from, stay.entering) }
}

// Returns the hashes of a line's id and parent, and whether it has a parent.
inline fn hash_columns(seed: Seed, padded: [u8]) -> (u64, u64, Bool) {
  block = padded[..64]
  tabs = masks.bitmask_x64(k => block[k] == '\t')
  id_size = masks.first_set_bit(tabs)
  parent_size = masks.first_set_bit(masks.clear_first_set_bit(tabs)) - id_size - 1
  if id_size > 16 or parent_size < 1 or parent_size > 16 { return hash_any_columns(seed, padded) }
  (id, parent) = (words_of(block, id_size), words_of(block[id_size + 1..], parent_size))
  (seed.stir(seed.low, id), seed.stir(seed.low, parent), true)
}

fn hash_any_columns(seed: Seed, padded: [u8]) -> (u64, u64, Bool) {
  id_size = padded.find_or_end('\t')
  parent = padded[id_size + 1..]
  parent_size = parent.find_or_end('\t')
  (seed.wide_hash(padded, id_size), seed.wide_hash(parent, parent_size), parent_size > 0)
}

pub fn Audit.merge(edit self, other: Audit) {
  require other.seed == @seed and other.length == @length

  @balance = @balance +% other.balance
  @complete_until = max(@complete_until, other.complete_until)
  @strays_from = min(@strays_from, other.strays_from)
}

// A row's status comes from its position, so the strays have to begin just where the complete
// families end.
pub fn Audit.passes(self) -> Bool {
  (start, end) = (Stop { inside: @top(), position: 0 }, Stop { inside: @top(), position: @length })
  @balance +% @mark(start) == @mark(end) and @complete_until == @strays_from
}
