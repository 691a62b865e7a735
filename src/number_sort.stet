// An external sort for records whose keys are distinct numbers below a known bound.
//
// It's a distribution sort, and compares nothing. Records are dealt into buckets by the high bits
// of their keys. Then each bucket in turn is read into a table that has a slot for each of its
// keys, or is dealt out again if that table would be too large.
import ./scratch { Space }
import ./tape { Record }

pub trait Keyed: Record { key(self) -> u32 }

const max_fan_out = 1024
const min_block_bytes = 4096  // Fewer buckets and more passes are faster than smaller writes.
const max_block_bytes = 64 * 1024
const cached_key_bits = 15  // A table with this many bits of key stays in the processor's cache.

// The largest number of bits whose values can all be counted below `count`, and at least 1.
fn bits_within(count: Size) -> Size { max(count.bit_width() - 1, 1) }

// A sort spends half of its share on a table, and half on its buckets' buffers.
fn table_key_bits<T: Keyed>(space: Space) -> Size {
  bits_within(space.number_sort_bytes() / 2 / T.width)
}

data Fill { flushed: Size = 0, buffered: Size = 0 }

// Bucket `b` has the `1 << key_bits` keys from `first_key + (b << key_bits)`. Keys are distinct, so
// each bucket has a region of the file that it can't outgrow, and is read back in one sweep.
pub type Sorter<T: Keyed> {
  space: Space,
  first_key: Size,
  key_bits: Size,
  file: scratch.File,
  fills: List<Fill>,
  block_bytes: Size,
  blocks: List<u8>,  // A buffer for each bucket.
  next_bucket: Size = 0,
}

// Sorts records whose keys are below `key_count`.
pub fn Sorter.new<T: Keyed>(space: Space, key_count: Size) -> Sorter<T> {
  for_keys<T>(space, 0, key_count)
}

fn for_keys<T: Keyed>(space: Space, first_key: Size, key_count: Size) -> Sorter<T> {
  memory = space.number_sort_bytes() / 2
  all_bits = key_count.bit_width() - Int(key_count.is_power_of_two())
  fan_out_bits = bits_within(min(memory / min_block_bytes, max_fan_out))
  fewest_bits = min(all_bits, min(table_key_bits<T>(space), cached_key_bits))
  key_bits = max(all_bits - fan_out_bits, fewest_bits)
  bucket_count = max(key_count.ceil_div(1 << key_bits), 1)
  block_records = min(memory / bucket_count, max_block_bytes) / T.width
  block_bytes = block_records.clamp(1, 1 << key_bits) * T.width
  Sorter {
    space,
    first_key,
    key_bits,
    file: scratch.File(space),
    fills: List.filled(bucket_count, Fill {}),
    block_bytes,
    blocks: List.filled(bucket_count * block_bytes, u8(0)),
  }
}

pub inline fn Sorter.add(edit self, record: T) {
  bucket = (Int(record.key()) - @first_key) >> @key_bits
  if @fills[bucket].buffered == @block_bytes { @flush(bucket) }
  at = bucket * @block_bytes + @fills[bucket].buffered
  record.store(edit @blocks[at..at + T.width])
  @blocks.prefetch(at + 64)  // The processor can't follow this many buffers by itself.
  @fills[bucket].buffered += T.width
}

fn Sorter.region(self, bucket: Size) -> Int { (bucket << @key_bits) * T.width }

fn Sorter.buffered(self, bucket: Size) -> [u8] {
  if @fills[bucket].buffered == 0 { return [] }  // The buffers may have been released.
  @blocks[bucket * @block_bytes..][..@fills[bucket].buffered]
}

fn Sorter.flush(edit self, bucket: Size) {
  fill = @fills[bucket]
  if fill.buffered == 0 { return }
  block = @blocks[bucket * @block_bytes..][..fill.buffered]
  @file.write_at(@region(bucket) + fill.flushed, block)
  @fills[bucket] = Fill { flushed: fill.flushed + fill.buffered }
}

// Frees the memory for the sorters that these buckets will be dealt into.
fn Sorter.release_buffers(edit self) {
  for bucket in @next_bucket..@fills.size { @flush(bucket) }
  @blocks = []
}

// Calls `visit` with each of a bucket's records, in no particular order.
inline fn Sorter.each_in<T: Keyed, E>(self, bucket: Size, visit: fn(T) fails E) {
  flushed = @fills[bucket].flushed
  var block = List.filled(min(flushed, @block_bytes), u8(0))
  for start in 0..flushed by @block_bytes {
    block.truncate(flushed - start)
    @file.read_at(@region(bucket) + start, edit block)
    for at in 0..block.size by T.width { visit(T.load(block[at..at + T.width])) }
  }

  rest = @buffered(bucket)
  for at in 0..rest.size by T.width { visit(T.load(rest[at..at + T.width])) }
}

pub fn Sorter.finish(take self) -> Sorted<T> { Sorted { levels: [self] } }

pub type Sorted<T: Keyed> {
  levels: List<Sorter<T>>,  // Each holds one bucket of the one before it, dealt out more finely.
  slots: List<T> = [],
  unread: List<u64> = [],  // A bit for each slot that holds a record.
  word: Size = 0,          // The words of `unread` before this one are zero.
}

// Returns the records in the order of their keys.
pub inline fn Sorted.next(edit self) -> T? {
  if (@word == @unread.size or @unread[@word] == 0) and not @find_unread() { return none }
  bits = @unread[@word]
  @unread[@word] = bits & (bits - 1)
  @slots[@word * 64 + bits.trailing_zeros()]
}

// Moves `word` to the next record. Returns false if none is left.
fn Sorted.find_unread(edit self) -> Bool {
  loop {
    while @word < @unread.size {
      if @unread[@word] != 0 { return true }
      @word += 1
    }

    if @levels.is_empty() { return false }
    @open_next_bucket()
  }
}

fn Sorted.open_next_bucket(edit self) {
  edit level = @levels[@levels.size - 1]
  bucket = level.next_bucket
  if bucket == level.fills.size {
    @levels.truncate(@levels.size - 1)
    return
  }

  first_key = level.first_key + (bucket << level.key_bits)
  key_count = 1 << level.key_bits
  if level.fills[bucket] == Fill {} {
    level.next_bucket += 1
  } else if level.key_bits > table_key_bits<T>(level.space) {
    level.release_buffers()
    var finer = for_keys<T>(level.space, first_key, key_count)
    level.each_in(bucket, record => finer.add(record))
    level.next_bucket += 1
    @levels.push(finer)
  } else {
    @slots.grow_to(key_count, T.load(List.filled(T.width, u8(0))))
    @unread.grow_to(key_count.ceil_div(64), 0)
    @word = 0
    level.each_in(bucket, record => {
      put(edit @slots, edit @unread, Int(record.key()) - first_key, record)
    })

    level.next_bucket += 1
  }
}

inline fn put<T: Keyed>(edit slots: [T], edit taken: [u64], slot: Int, record: T) {
  bit = u64(1) << (slot & 63)
  if (taken[slot >> 6] & bit) != 0 { panic("two records have the same key") }
  taken[slot >> 6] |= bit
  slots[slot] = record
}
