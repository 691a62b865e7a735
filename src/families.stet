// The second pass. It sorts the links by parent and date, and so lists each document's children.
import ./buffers { make_room }
import ./crew
import ./deal { Bits, Deal, Dealer, Hand, Record }
import ./links { is_id, text_at }
import ./problems { Refused }
import ./scratch { Space }
import ./siblings
import ./spool { Spool }
import ./text_sort

// This stands for the whole collection. Its children are the documents that have no parent, and
// then those whose parent is missing, which are called strays.
pub const collection: u32 = 0

// A list is whole families, in no particular order, as numbers of four bytes. A family is its
// parent's number, with `is_id` set, and then its children's in order.
pub data Families { lists: List<Spool>, parents: Parents }

pub data Stray { document: u32 }

pub fn Families.release(take self) {
  for list in take @lists { list.release() }
}

// A bit for each document that says whether it has children, as far as there's memory for them.
pub type Parents { bits: List<u64> }

// This is true of all the documents that there was no room for.
pub inline fn Parents.may_have(self, document: u32) -> Bool {
  word = Int(document >> 6)
  word >= @bits.size or ((@bits[word] >> Int(document & 63)) & 1) == 1
}

pub inline fn Parents.prefetch(self, document: u32) { @bits.prefetch(document >> 6) }

// Each word has 64 documents, and the words take up to an eighth of the memory.
pub fn Parents.new(space: Space, documents: Size, take lists: List<Spool>) -> Parents {
  var bits = List<u64>()
  make_room(edit bits, min(documents / 64 + 1, space.memory / 64), 0)
  var buffer = List.filled(spool.piece_bytes(space), u8(0))
  for list in take lists {
    list.each_piece(edit buffer, piece => {
      for at in 0..piece.size by 4 {
        document = piece.load_le32(at)
        if edit bits.get(document >> 6) is some(word) { word |= u64(1) << Int(document & 63) }
      }
    })

    list.release()
  }

  Parents { bits }
}

// What one worker finds, as it goes and once it's done.
type Findings { families: spool.Writer, parents: spool.Writer, strays: Dealer }
data Found { families: Spool, parents: Spool, strays: Hand }

// Takes the links of this many documents, and also returns the Strays, in one bucket. Fails with
// `Refused` if two have the same id.
pub fn find(
  space: Space,
  documents: Size,
  take by_parent: Deal,
  take top_level: Deal,
) -> (Families, Deal) {
  deals = [by_parent]
  found = crew.run(space, deals[0].ranges.count, worker => sort_buckets(space, worker, deals))
  deal.release_all(deals)

  unmatched = deal.pile(found.map(it => it.strays))
  (top, strays) = list_collection(space, [top_level, unmatched])
  parents = Parents(space, documents, found.map(it => it.parents))
  (Families { lists: found.map(it => it.families) + [top], parents }, strays)
}

fn sort_buckets(space: Space, worker: Size, deals: [Deal]) -> Found {
  var sorter = siblings.Sorter()
  var found = Findings {
    families: spool.Writer(space, worker),
    parents: spool.Writer(space, worker),
    strays: Dealer.for_pile(space, worker),
  }

  total_bytes = deals[0].total_bytes()
  deal.work_through(
    space,
    worker,
    deals,
    (narrow, part) => widest_part(space, total_bytes, narrow[0], part),
    (narrow, part) => found.add_part(space, edit sorter, narrow, part),
  )

  Findings { families, parents, strays } = take found
  Found { families: families.finish(), parents: parents.finish(), strays: strays.finish() }
}

fn Findings.add_part(
  edit self,
  space: Space,
  edit sorter: siblings.Sorter,
  deals: [Deal],
  part: Size,
) {
  if siblings.fits(space, deals[0].bytes(part), deals[0].records(part)) {
    sorter.sort(space, deals[0], part, edit @families, edit @parents, edit @strays)
  } else {
    sorter = siblings.Sorter()  // Its memory is needed.
    @add_sorted(sort_on_disk(space, deals, part))
  }
}

// A part that's too large is narrowed, unless it's so far above the average that one family must be
// most of it. No hash can split that.
fn widest_part(space: Space, total_bytes: Size, dealt: Deal, part: Size) -> Bits {
  (bytes, bits) = (dealt.bytes(part), dealt.ranges.bits)
  is_one_family = total_bytes >> (32 - bits) < bytes / 16
  if is_one_family or siblings.fits(space, bytes, dealt.records(part)) { return bits }
  max(bits - (bytes / (space.share() / 8 + 1)).bit_width() - 1, 0)
}

// Each key is a record's text, and each value its number.
fn sort_on_disk(space: Space, deals: [Deal], part: Size) -> text_sort.Sorted {
  var sorter = text_sort.Sorter(space), buffer = List<u8>()
  for dealt in deals {
    dealt.each_block(part, edit buffer, (edit block) => deal.each_sized(block, (_, body) => {
      sorter.add(body[text_at..], body[..text_at])
    }))
  }

  sorter.finish()
}

// No proof needs the `prove` lines. They stop a quicker comparison from skipping a byte of an id.
fn Findings.add_sorted(edit self, take records: text_sort.Sorted) {
  var sorted = take records, id = List<u8>(), childless: u32? = none
  while sorted.advance() {
    (text, number) = (sorted.key(), sorted.value().load_le32(0))
    if number >= is_id {
      if text == id {
        prove text == id
        fail Refused {}
      }

      id.clear()
      id.extend(text)
      childless = number
    } else if not id.is_empty() and text.starts_with(id) {
      prove text.starts_with(id)
      if childless.take() is some(parent) {
        @families.add(parent.le_bytes())
        @parents.add((parent ^ is_id).le_bytes())
      }

      @families.add(number.le_bytes())
    } else {
      @strays.add_sized(0, text_at + text.size, (edit body) => {
        body.store_le32(0, number)
        body[text_at..][..text.size].copy_from(text)
      })
    }
  }
}

// Returns the collection's own family, and the Strays in it.
fn list_collection(space: Space, take deals: [Deal; 2]) -> (Spool, Deal) {
  var sorted = sort_on_disk(Space { ..space, workers: 1 }, deals, 0)
  var family = spool.Writer(space, 0)
  var strays = Dealer.for_pile(space, 0)
  family.add((collection | is_id).le_bytes())
  while sorted.advance() {
    if sorted.key()[0] != 0 { strays.add(Stray { document: sorted.value().load_le32(0) }) }
    family.add(sorted.value())
  }

  deal.release_all(deals)
  (family.finish(), deal.of<Stray>(deal.one_bucket, [strays.finish()]))
}

pub Stray is Record {
  width = 4

  fn key(self) -> u32 { @document }

  inline fn store(self, edit bytes: [u8]) { bytes.store_le32(0, @document) }

  inline fn load(bytes: [u8]) -> Stray { Stray { document: bytes.load_le32(0) } }
}
