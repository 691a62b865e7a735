// Sorts one part of the links in memory: matches each with its parent's id, gathers the links of
// each parent, and puts them in order of date.
part siblings_proofs

import sorted/numbers
import ./buffers { make_room }
import ./deal { Deal, Dealer }
import ./links { is_id, text_at }
import ./problems { Refused }
import ./scratch { Space }
import ./spool

// An item is a link's date, above the index of its record or of its parent's.
const index_bits = 24
const index_mask = (u64(1) << index_bits) - 1

// About what each of a Sorter's other lists takes for a record.
const list_bytes_per_record = [8, 4, 4, 4, 8, 8]
const max_inserted = 12  // Larger families are sorted with vectors.

pub fn fits(space: Space, bytes: Size, records: Size) -> Bool {
  loaded = buffers.footprint(bytes + deal.slack_bytes)
  lists = list_bytes_per_record.sum(width => buffers.footprint(records * width))
  loaded <= min(space.share() / 2, 1 << 31)
    and loaded + lists <= space.share() / 16 * 15
    and records <= Int(index_mask)
}

// Where a record is.
data Entry { key: u32, at: u32 }

Entry is buffers.Item { item_bytes = 8 }

// The buffers are kept from part to part.
pub type Sorter {
  records: List<u8> = [],
  id_count: Size = 0,
  count: Size = 0,
  entries: List<Entry> = [],  // The ids, and then the links.
  documents: List<u32> = [],  // Each entry's document, with `is_id` set in an id's.
  table: List<u32> = [],      // A hash table of ids, as their tags above their indexes plus 1.
  ends: List<u32> = [],       // For each id, how many children it has, and then where they end.
  found: List<u64> = [],      // An item for each link, with its parent's index. Then it's spare.
  items: List<u64> = [],      // Each family's parent, and then its children.
}

pub fn Sorter.new() -> Sorter { Sorter {} }

// Adds each family to `families` as its parent's number, with `is_id` set, and then its children's.
// Adds just the parent's to `parents`. Links whose parent isn't there go to `strays`.
pub fn Sorter.sort(
  edit self,
  space: Space,
  dealt: Deal,
  part: Size,
  edit families: spool.Writer,
  edit parents: spool.Writer,
  edit strays: Dealer,
) {
  // Long records in one part and many in another mustn't add up to too much.
  (bytes, records) = (dealt.bytes(part), dealt.records(part))
  if not fits(space, max(bytes, @records.size - deal.slack_bytes), max(records, @entries.size)) {
    self = Sorter()
  }

  size = dealt.load(part, edit @records, deal.slack_bytes)
  @count = records
  make_room(edit @entries, @count, Entry { key: 0, at: 0 })
  make_room(edit @documents, @count, 0)
  @id_count = index_records(@records[..size], edit @entries[..@count], edit @documents[..@count])

  slots = 2 << @id_count.bit_width()
  make_room(edit @table, slots, 0)
  enter_ids(@records, @entries[..@id_count], edit @table[..slots])

  make_room(edit @ends, @id_count, 0)
  make_room(edit @found, @count - @id_count, 0)
  @ends[..@id_count].fill(0)
  @find_parents(slots, edit strays)

  make_room(edit @items, @count + 1, 0)
  (parent_count, item_count) = @gather()
  @sort_families(parent_count)

  // The records are no longer needed, and take more room than their numbers do.
  for at, item in @items[..item_count] {
    @records.store_le32(4 * at, @documents[Int(item & index_mask)])
  }

  families.add(@records[..4 * item_count])
  for at, id in @table[..parent_count] { @records.store_le32(4 * at, @documents[id] ^ is_id) }
  parents.add(@records[..4 * parent_count])
}

// Lists the ids from the front and the links from the back, and returns the number of ids. Which is
// next can't be predicted, so the choice is made by arithmetic.
fn index_records(records: [u8], edit entries: [Entry], edit documents: [u32]) -> Size {
  var at = 0, front = 0, back = entries.size - 1
  while at < records.size {
    records.prefetch(at + 2048)
    (start, end) = deal.body_at(records, at)
    (entry, number) =
      (Entry { key: deal.key_at(records, at), at: u32(at) }, records.load_le32(start))
    index = back + (front - back) * Int(number >> 31)
    (entries[index], documents[index]) = (entry, number)
    front += Int(number >> 31)
    back -= Int(~number >> 31)
    at = end
  }

  front
}

inline fn text_of(records: [u8], at: Size) -> [u8] {
  (start, end) = deal.body_at(records, at)
  records[start + text_at..end]
}

// Returns the size of the id's text if the other record's begins with it, and so names the same id.
inline fn size_if_same(records: [u8], id_at: Size, other_at: Size) -> Size? {
  claim (result is not none) == names_id(records, id_at, other_at)
  claim if result is some(size) { size == record_text(records, id_at)?.size }

  (id, other) = (text_of(records, id_at), text_of(records, other_at))
  if other.size < id.size { return none }
  is_same = if 8 <= id.size <= 16 {
    last = id.size - 8
    ((id.load_le64(0) ^ other.load_le64(0)) | (id.load_le64(last) ^ other.load_le64(last))) == 0
  } else {
    other.starts_with(id)
  }

  if is_same { id.size } else { none }
}

// A slot has eight more bits of its id's key, so a search seldom has to look at a wrong record.
inline fn tag_of(key: u32) -> u32 { (key >> 16) <<% index_bits }

// Returns the first slot from this one that's empty or has the key's tag.
inline fn search(table: [u32], key: u32, from: Int) -> Int {
  var slot = from & (table.size - 1)
  while (table[slot] != 0) & ((table[slot] ^ tag_of(key)) > u32(index_mask)) {
    slot = (slot + 1) & (table.size - 1)
  }

  slot
}

// Returns -1 for an empty slot.
inline fn index_in(slot: u32) -> Int { Int(slot & u32(index_mask)) - 1 }

// Returns the slot of the id that this record names, or else the empty one where it would go.
inline fn slot_for(records: [u8], ids: [Entry], table: [u32], entry: Entry) -> Int {
  claim table[result] == 0 or names_id(records, ids[index_in(table[result])].at, entry.at)

  var slot = search(table, entry.key, entry.key)
  while table[slot] != 0
      and size_if_same(records, ids[index_in(table[slot])].at, entry.at) is none {
    slot = search(table, entry.key, slot + 1)
  }

  slot
}

fn enter_ids(records: [u8], ids: [Entry], edit table: [u32]) {
  table.fill(0)
  for index, id in ids {
    slot = slot_for(records, ids, table, id)
    if table[slot] != 0 { fail Refused {} }
    table[slot] = tag_of(id.key) | u32(index + 1)
  }
}

const no_parent = u64.max_value()
const chunk_size = 64

// Each link's likely parent is fetched a chunk ahead of being checked, as its record is anywhere.
fn Sorter.find_parents(edit self, slots: Size, edit strays: Dealer) {
  (records, ids, table) = (@records[..], @entries[..@id_count], @table[..slots])
  var guesses = [0; chunk_size], link = 0
  for chunk in @entries[@id_count..@count].chunks(chunk_size) {
    for index, entry in chunk {
      guesses[index] = index_in(table[search(table, entry.key, entry.key)])
      ids.prefetch(guesses[index])
      records.prefetch(Int(entry.at) + 24)
    }

    for guess in guesses[..chunk.size] {
      if ids.get(guess) is some(id) { records.prefetch(Int(id.at) + 12) }
    }

    for index, entry in chunk {
      var id = guesses[index], item = if id < 0 { none } else { item_for(records, ids, id, entry) }
      if item is none {
        id = index_in(table[slot_for(records, ids, table, entry)])
        if id >= 0 { item = item_for(records, ids, id, entry) }
      }

      if item is none {
        strays.add_encoded(records[entry.at..deal.body_at(records, entry.at).1])
      } else {
        @ends[id] += 1
      }

      @found[link] = item else no_parent
      link += 1
    }
  }
}

// Returns none unless this is the link's parent.
inline fn item_for(records: [u8], ids: [Entry], id: Int, link: Entry) -> u64? {
  claim (result is not none) == names_id(records, ids[id].at, link.at)

  size = try size_if_same(records, ids[id].at, link.at)
  item_at(records, deal.body_at(records, link.at).0 + text_at + size, id)
}

inline fn item_at(records: [u8], date_at: Size, id: Int) -> u64 {
  claim if id <= index_mask {
    date_of(result) == big_endian(records[date_at..][..links.date_bytes])
      and result & index_mask == id
  }

  (records.load_be64(date_at) & ~index_mask) | u64(id)
}

// Lays out the families in `items`, and lists the ids that have children in `table`, which has done
// its job. Returns the sizes of the two. About half of all ids have children, so none takes a
// branch.
fn Sorter.gather(edit self) -> (Size, Size) {
  var parent_count = 0, item_count = 0
  for id in 0..@id_count {
    children = Int(@ends[id])
    @table[parent_count] = u32(id)
    @items[item_count] = u64(id)
    @ends[id] = u32(item_count + 1)
    parent_count += Int(children > 0)
    item_count += Int(children > 0) + children
  }

  for link, item in @found[..@count - @id_count] {
    if item == no_parent { continue }
    edit end = @ends[Int(item & index_mask)]
    @items[end] = (item & ~index_mask) | u64(@id_count + link)
    end += 1
  }

  (parent_count, item_count)
}

fn Sorter.sort_families(edit self, parent_count: Size) {
  var start = 0
  for id in @table[..parent_count] {
    end = Int(@ends[id])
    if end - start > 2 {
      sort_children(edit @items[start + 1..end], edit @found, @records, @entries)
    }

    start = end
  }
}

inline fn sort_children(edit items: [u64], edit spare: [u64], records: [u8], entries: [Entry]) {
  claim is_permutation(items, old items)
  claim every at in 1..items.size { are_in_order(items[at - 1], items[at], records, entries) }

  if items.size > max_inserted { numbers.sort_u64s(edit items) } else { insertion_sort(edit items) }

  // The rest of their texts decides between those in the same second.
  spec by_date = items
  var start = 0
  while start + 1 < items.size {
    // Breaking a tie moves no date, and everything before `start` is in its final order.
    invariant 0 <= start <= items.size and is_permutation(items, by_date)
    invariant every at in 0..items.size { date_of(items[at]) == date_of(by_date[at]) }
    invariant every at in 1..min(start + 1, items.size) {
      are_in_order(items[at - 1], items[at], records, entries)
    }

    invariant start == 0
      or start == items.size
      or date_of(by_date[start - 1]) < date_of(by_date[start])

    var end = start + 1
    while end < items.size and is_same_second(items[end], items[start]) { end += 1 }

    spec before = items
    if end - start > 1 {
      break_tie(edit items[start..end], edit spare, records, entries)
    }

    proof a_tie_keeps_its_dates(before[start..end], items[start..end], date_of(before[start]))
    prove every at in 0..items.size { date_of(items[at]) == date_of(by_date[at]) }
    start = end
  }
}

inline fn is_same_second(a: u64, b: u64) -> Bool {
  claim result == (date_of(a) == date_of(b))

  (a ^ b) <= index_mask
}

// It carries each item all the way, as that takes no branch on the dates.
inline fn insertion_sort(edit items: [u64]) {
  claim is_permutation(items, old items)
  claim every at in 1..items.size { items[at - 1] <= items[at] }

  for next in 1..items.size {
    invariant every at in 1..min(next, items.size) { items[at - 1] <= items[at] }

    var carried = items[next]
    for at in reverse 0..next {
      // The items on each side of the carried one's place stay in order.
      invariant is_permutation(items.with_item_at(at, carried), old items)
      invariant every k in 1..at { items[k - 1] <= items[k] }
      invariant at == next
        or (carried <= items[at + 1] and (at == 0 or items[at - 1] <= items[at + 1]))

      (items[at + 1], carried) = (max(items[at], carried), min(items[at], carried))
    }

    items[0] = carried
  }
}

// A merge sort. A tie may be a whole part, and the runtime would hold on to the memory of a copy,
// so it borrows `spare`, which has to be half as long.
fn break_tie(edit items: [u64], edit spare: [u64], records: [u8], entries: [Entry]) {
  claim never allocates
  claim is_permutation(items, old items)
  claim are_by_text(items, records, entries)

  if items.size < 2 { return }
  half = items.size / 2
  break_tie(edit items[..half], edit spare, records, entries)
  break_tie(edit items[half..], edit spare, records, entries)
  if comes_first(items[half], items[half - 1], records, entries) {
    spare[..half].copy_from(items[..half])
    merge(edit items, spare[..half], records, entries)
  }
}

// Merges `left` with the items after the first `left.size`, which are written over.
inline fn merge(edit items: [u64], left: [u64], records: [u8], entries: [Entry]) {
  proved require left.size <= items.size
  proved require are_by_text(left, records, entries)
    and are_by_text(items[left.size..], records, entries)
  claim is_permutation(items, left + (old items)[left.size..])
  claim are_by_text(items, records, entries)

  var taken = 0, right = left.size
  while taken < left.size {
    spec done = taken + right - left.size

    invariant 0 <= taken <= left.size <= right <= items.size
    invariant items[right..] == (old items)[right..]
    invariant is_permutation(items[..done], left[..taken] + (old items)[left.size..right])
    invariant are_by_text(items[..done], records, entries)
    invariant if done > 0 and taken < left.size {
      not text_is_less(left[taken], items[done - 1], records, entries)
    }

    invariant if done > 0 and right < items.size {
      not text_is_less(items[right], items[done - 1], records, entries)
    }

    to = taken + right - left.size
    if right < items.size and comes_first(items[right], left[taken], records, entries) {
      items[to] = items[right]
      right += 1
      prefetch_texts(items[right..], records, entries)
    } else {
      items[to] = left[taken]
      taken += 1
      prefetch_texts(left[taken..], records, entries)
    }
  }
}

// In a large tie, an item's entry and then its record are both cache misses.
inline fn prefetch_texts(coming: [u64], records: [u8], entries: [Entry]) {
  if coming.size <= 8 { return }
  entries.prefetch(Int(coming[8] & index_mask))
  records.prefetch(entries[Int(coming[4] & index_mask)].at)
}

inline fn comes_first(a: u64, b: u64, records: [u8], entries: [Entry]) -> Bool {
  claim result == text_is_less(a, b, records, entries)

  text_of(records, entries[Int(a & index_mask)].at)
    .less(text_of(records, entries[Int(b & index_mask)].at))
}
