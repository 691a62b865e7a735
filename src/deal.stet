// The distribution pass of an external sort: workers deal records into buckets by ranges of a key.
//
// The next pass takes a bucket at a time into memory, and puts its records in order there. A bucket
// that's too large for that is first dealt out again, into narrower ranges.
//
// A dealer gathers each bucket's records in a slot. A full slot goes to the dealer's spool as a
// block, which ends with the place of that bucket's previous block. So writes are large and in
// order, and finding a bucket's blocks takes no memory.
import ./buffers { make_room }
import ./crew { Jobs }
import ./scratch { Space }
import ./spool { Spool }

const min_block_bytes = 2048  // Fewer buckets and more passes are faster than smaller reads.
const max_block_bytes = 8 * 1024
const trailer_bytes = 12

// A sized record's body can be copied in whole words, so this many bytes after it may be written.
pub const slack_bytes = 64

// Of the `keys` keys from `first`, bucket `b` has the `1 << bits` from `first + (b << bits)`.
pub data Ranges { first: Size, keys: Size, bits: Bits, count: Size }
pub type Bits = Int where 0 <= it <= 32

pub const one_bucket = Ranges { first: 0, keys: 1 << 32, bits: 32, count: 1 }

// Covers the keys with ranges of `bits` bits, or wider ones if `memory` can't serve that many.
pub fn Ranges.new(first: Size, keys: Size, bits: Bits, memory: Size) -> Ranges {
  var wider = bits
  while keys.ceil_div(1 << wider) > max(buffers.within(memory) / min_block_bytes, 2) { wider += 1 }
  Ranges { first, keys, bits: wider, count: max(keys.ceil_div(1 << wider), 1) }
}

pub fn Ranges.first_key(self, bucket: Size) -> Size { @first + (bucket << @bits) }

pub fn Ranges.keys_in(self, bucket: Size) -> Size { min(@keys - (bucket << @bits), 1 << @bits) }

// Narrower ranges for one bucket, when it's dealt out again.
pub fn Ranges.within(self, space: Space, bucket: Size, bits: Bits) -> Ranges {
  Ranges(@first_key(bucket), @keys_in(bucket), bits, narrowing_bytes(space))
}

// The most bits whose values can all be counted below `count`.
pub fn bits_within(count: Size) -> Bits { (count.bit_width() - 1).clamp(0, 32) }

// Every record begins with its key, as four bytes. A sized one goes on with its body's size, which
// takes one byte, or five if it's long, and then its body.
pub type Layout = fixed(width: Size) | sized

pub const min_header_bytes = 5
const max_header_bytes = 9
const long_size = 255

// A record of a fixed size. `store` and `load` are given exactly `width` bytes.
pub trait Record: Plain {
  const width: Size
  key(self) -> u32

  store(self, edit bytes: [u8])
    claim identical(Self.load(bytes), self) and key_at(bytes, 0) == @key()

  load(bytes: [u8]) -> Self
}

pub inline fn each_record<T: Record, E>(records: [u8], visit: fn(T) fails E) {
  require records.size % T.width == 0

  for at in 0..records.size by T.width { visit(T.load(records[at..at + T.width])) }
}

pub inline fn key_at(records: [u8], at: Size) -> u32 { records.load_le32(at) }

// Where the body of the sized record at `at` starts and ends. The next record starts at its end.
pub inline fn body_at(records: [u8], at: Size) -> (Size, Size) {
  size = records[at + 4]
  if size < long_size { return (at + min_header_bytes, at + min_header_bytes + size) }
  (at + max_header_bytes, at + max_header_bytes + records.load_le32(at + min_header_bytes))
}

// For a walk through sized records, in which each one's place waits for the size of the last.
pub inline fn prefetch_ahead(records: [u8], at: Size) {
  records.prefetch(at + 2048)
  records.prefetch(at + 2048 + 64)
}

// Calls `visit` with each sized record's key and body.
pub inline fn each_sized<E>(records: [u8], visit: fn(u32, [u8]) fails E) {
  require are_whole(records)

  var at = 0
  while at < records.size {
    (start, end) = body_at(records, at)
    visit(key_at(records, at), records[start..end])
    at = end
  }
}

fn are_whole(records: [u8]) -> Bool {
  var at = 0
  while records.get(at + 4) is some(size) {
    if size == long_size and at + max_header_bytes > records.size { return false }
    at = body_at(records, at).1
  }

  at == records.size
}

// Copies `size` bytes, rounded up to a multiple of `n`. That's faster than a short exact copy.
pub inline fn copy_padded<n>(edit to: [u8], from: [u8], size: Size) {
  claim size <= to.size and size <= from.size and to[..size] == from[..size]

  for at in 0..size by n { to[at..at + n].copy_from(from[at..at + n]) }
}

// One dealer's records in one bucket. `at` and `size` are its latest block's, without the trailer.
data Chain { at: Size = 0, size: Size = 0, bytes: Size = 0, records: Size = 0 }

// All that one dealer dealt.
pub type Hand { spool: Spool, chains: List<Chain> }

// A slot's state is its records' bytes, and above those their number, so one addition updates both.
const one_record = 1 << 16

pub type Dealer {
  ranges: Ranges,
  block_bytes: u16,
  // Each bucket's slot and its slack, and then any record that's too long for one.
  blocks: List<u8>,
  slots: List<u32>,
  long_bytes: Size = 0,
  chains: List<Chain>,
  out: spool.Writer,
}

// The slots take up to `memory` bytes. With none, each record is a block.
pub fn Dealer.new(space: Space, worker: Size, ranges: Ranges, memory: Size) -> Dealer {
  total = buffers.within(min(memory, ranges.count * max_block_bytes))
  block_bytes = max(total / ranges.count - slack_bytes, 0)
  var blocks = List<u8>()
  make_room(edit blocks, ranges.count * (block_bytes + slack_bytes), 0)
  Dealer {
    ranges,
    block_bytes: u16(block_bytes),
    blocks,
    slots: List.filled(ranges.count, u32(0)),
    chains: List.filled(ranges.count, Chain {}),
    out: spool.Writer(space, worker),
  }
}

// A pile has just one bucket, for the records that a pass sets aside. The pass's main slots take
// most of a worker's share, so a pile's gets a sliver. That's still a whole block with the least
// memory that the command takes, and only limits the slot in the tests' smaller spaces.
const piles_per_share = 64

pub fn Dealer.for_pile(space: Space, worker: Size) -> Dealer {
  Dealer(space, worker, one_bucket, space.share() / piles_per_share)
}

inline fn Dealer.bucket_of(self, key: u32) -> Int { (Int(key) - @ranges.first) >> @ranges.bits }

inline fn Dealer.slot_at(self, bucket: Int) -> Int { bucket * (Int(@block_bytes) + slack_bytes) }

pub inline fn Dealer.add<T: Record>(edit self, record: T) {
  at = @allot(record.key(), T.width)
  record.store(edit @blocks[at..at + T.width])
}

// Adds a sized record, whose body `fill` writes. It's given `slack_bytes` more than `size`.
pub inline fn Dealer.add_sized(edit self, key: u32, size: Size, fill: fn(edit [u8])) {
  var at = 0
  if size < long_size {
    at = @allot(key, min_header_bytes + size) + min_header_bytes
    @blocks.store_le64(at - min_header_bytes, u64(key) | (u64(size) << 32))
  } else {
    at = @begin_long(key, size)
  }

  fill(edit @blocks[at..at + size + slack_bytes])
}

// Returns where the body goes.
fn Dealer.begin_long(edit self, key: u32, size: Size) -> Size {
  at = @allot(key, max_header_bytes + size)
  @blocks.store_le32(at, key)
  @blocks[at + 4] = long_size
  @blocks.store_le32(at + min_header_bytes, u32(size))
  at + max_header_bytes
}

// Adds a record that's already encoded.
pub inline fn Dealer.add_encoded(edit self, record: [u8]) {
  at = @allot(key_at(record, 0), record.size)
  @blocks[at..at + record.size].copy_from(record)
}

// Returns the place in `blocks` for a new record.
inline fn Dealer.allot(edit self, key: u32, size: Size) -> Int {
  bucket = @bucket_of(key)
  state = Int(@slots[bucket])
  used = state & (one_record - 1)
  if used + size > @block_bytes { return @make_way(bucket, size) }
  @slots[bucket] = u32(state + one_record + size)
  at = @slot_at(bucket) + used
  @blocks.prefetch(at + size + 64)  // The processor can't follow this many slots by itself.
  at
}

fn Dealer.make_way(edit self, bucket: Int, size: Size) -> Int {
  if size <= @block_bytes {
    @flush(bucket)
    @slots[bucket] = u32(one_record + size)
    return @slot_at(bucket)
  }

  @flush_long()
  @long_bytes = size
  at = @slot_at(@slots.size)
  make_room(edit @blocks, at + size + slack_bytes, 0)
  at
}

// Adds encoded records that all belong in one bucket, without the use of its slot.
pub fn Dealer.add_block(edit self, block: [u8], records: Size) {
  if block.is_empty() { return }
  bucket = @bucket_of(key_at(block, 0))
  @chains[bucket].extend(edit @out, block, records)
}

fn Dealer.flush(edit self, bucket: Int) {
  state = Int(replace(edit @slots[bucket], 0))
  block = @blocks[@slot_at(bucket)..][..state % one_record]
  if state > 0 { @chains[bucket].extend(edit @out, block, state / one_record) }
}

fn Dealer.flush_long(edit self) {
  if @long_bytes == 0 { return }
  record = @blocks[@slot_at(@slots.size)..][..@long_bytes]
  @chains[@bucket_of(key_at(record, 0))].extend(edit @out, record, 1)
  @long_bytes = 0
}

fn Chain.extend(edit self, edit out: spool.Writer, block: [u8], records: Size) {
  var trailer = [u8(0); trailer_bytes]
  trailer.store_le64(0, u64(@at))
  trailer.store_le32(8, u32(@size))
  self = Chain {
    at: out.position(),
    size: block.size,
    bytes: @bytes + block.size,
    records: @records + records,
  }

  out.add(block)
  out.add(trailer)
}

pub fn Dealer.finish(take self) -> Hand {
  var dealer = take self
  for bucket in 0..dealer.slots.size { dealer.flush(bucket) }
  dealer.flush_long()
  Hand { spool: (take dealer.out).finish(), chains: take dealer.chains }
}

// The hands of all the dealers of a pass. A bucket's records come back in no particular order.
pub data Deal { layout: Layout, ranges: Ranges, hands: List<Hand> }

pub fn of<T: Record>(ranges: Ranges, take hands: List<Hand>) -> Deal {
  Deal { layout: :fixed(T.width), ranges, hands }
}

// A pile of sized records.
pub fn pile(take hands: List<Hand>) -> Deal { Deal { layout: :sized, ranges: one_bucket, hands } }

pub fn Deal.bytes(self, bucket: Size) -> Size { @hands.sum(hand => hand.chains[bucket].bytes) }

pub fn Deal.records(self, bucket: Size) -> Size { @hands.sum(hand => hand.chains[bucket].records) }

pub fn Deal.total_bytes(self) -> Size { @hands.sum(hand => hand.chains.sum(chain => chain.bytes)) }

pub fn Deal.total_records(self) -> Size {
  @hands.sum(hand => hand.chains.sum(chain => chain.records))
}

// Reads a bucket into the start of `buffer`, with at least `spare` bytes after it. Returns its
// size.
pub fn Deal.load(self, bucket: Size, edit buffer: List<u8>, spare: Size = 0) -> Size {
  make_room(edit buffer, @bytes(bucket) + max(spare, trailer_bytes), 0)
  var end = 0
  for hand in @hands {
    var at = hand.chains[bucket].at, size = hand.chains[bucket].size
    while size > 0 {
      start = end
      end += size
      (at, size) = hand.read_block(at, edit buffer[start..end + trailer_bytes])
    }
  }

  end
}

// Reads a bucket through `buffer`, a block at a time. `visit` may write over each.
pub fn Deal.each_block<E>(self, bucket: Size, edit buffer: List<u8>, visit: fn(edit [u8]) fails E) {
  for hand in @hands { hand.each_block(bucket, edit buffer, visit) }
}

fn Hand.each_block<E>(self, bucket: Size, edit buffer: List<u8>, visit: fn(edit [u8]) fails E) {
  var at = @chains[bucket].at, size = @chains[bucket].size
  while size > 0 {
    end = size
    make_room(edit buffer, end + trailer_bytes, 0)
    (at, size) = @read_block(at, edit buffer[..end + trailer_bytes])
    visit(edit buffer[..end])
  }
}

pub inline fn Deal.each<T: Record, E>(
  self,
  bucket: Size,
  edit buffer: List<u8>,
  visit: fn(T) fails E,
) {
  @each_block(bucket, edit buffer, (edit block) => each_record(block, visit))
}

// Returns the place and the size of the block before this one, whose size is 0 if there's none.
fn Hand.read_block(self, at: Size, edit into: [u8]) -> (Size, Size) {
  @spool.read_at(at, edit into)
  trailer = into[into.size - trailer_bytes..]
  (Int(trailer.load_le64(0)), trailer.load_le32(8))
}

pub fn Deal.release(take self) {
  for hand in take @hands { (take hand.spool).release() }
}

pub fn release_all<n>(take deals: [Deal; n]) {
  for deal in take deals { deal.release() }
}

// Deals one bucket's records into other ranges.
pub fn Deal.deal_again(self, space: Space, worker: Size, bucket: Size, ranges: Ranges) -> Deal {
  var dealer = Dealer(space, worker, ranges, narrowing_bytes(space))
  for hand in @hands { dealer.add_all(hand, bucket, @layout) }
  Deal { layout: @layout, ranges, hands: [dealer.finish()] }
}

// The same, between passes, when all the workers are free to take a hand each.
pub fn Deal.deal_again_together(self, space: Space, bucket: Size, ranges: Ranges) -> Deal {
  hands = crew.run(space, @hands.size, worker => {
    var dealer = Dealer(space, worker, ranges, narrowing_bytes(space))
    while Jobs.next() is some(job) { dealer.add_all(@hands[job], bucket, @layout) }
    dealer.finish()
  })

  Deal { layout: @layout, ranges, hands }
}

fn Dealer.add_all(edit self, hand: Hand, bucket: Size, layout: Layout) {
  var buffer = List<u8>()
  hand.each_block(bucket, edit buffer, (edit block) => {
    var at = 0
    while at < block.size {
      end = if layout is :fixed(width) { at + width } else { body_at(block, at).1 }
      @add_encoded(block[at..end])
      at = end
    }
  })
}

// What a worker has to leave free for dealing a bucket out again.
pub fn narrowing_bytes(space: Space) -> Size { space.share() / 8 }

// Takes buckets from `Jobs` until none is left, and visits their parts.
pub fn work_through<E>(
  space: Space,
  worker: Size,
  deals: [Deal],
  widest: fn([Deal], Size) -> Bits,
  visit: fn([Deal], Size) fails E,
) {
  while Jobs.next() is some(bucket) { each_part(space, worker, deals, bucket, widest, visit) }
}

// Calls `visit` with the parts of one bucket in the order of their keys, and skips empty ones. The
// deals have the same ranges, and stay in step. `widest` says how many bits of key a part may span,
// given the one at hand. If that's the bucket's own or more, the bucket is the only part.
fn each_part<E>(
  space: Space,
  worker: Size,
  deals: [Deal],
  bucket: Size,
  widest: fn([Deal], Size) -> Bits,
  visit: fn([Deal], Size) fails E,
) fails E | scratch.Error {
  if deals.all(deal => deal.records(bucket) == 0) { return }
  wide = deals[0].ranges
  bits = widest(deals, bucket)
  if bits >= wide.bits {
    visit(deals, bucket)
    return
  }

  ranges = wide.within(space, bucket, bits)
  narrow = deals.map(deal => deal.deal_again(space, worker, bucket, ranges))
  for part in 0..ranges.count { each_part(space, worker, narrow, part, widest, visit) }
  for deal in take narrow { deal.release() }
}
