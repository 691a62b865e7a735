// External list ranking: finds each step's place in a linked ring without following the links.
//
// Each round splices out about a third of the steps, no two of them adjacent, and deals word of
// that to their neighbors' buckets. The last rounds are in memory. When every ring has shrunk to
// one step, the rounds are undone in reverse, and each step takes its place from the step that it
// came after.
part splicing_proofs

import ./buffers { make_room }
import ./crew
import ./deal { Bits, Deal, Dealer, Hand, Ranges, Record }
import ./scratch { Space }
import ./spool { Spool }

// `length` is the distance from the start of this step to the start of the next.
pub data Step { id: u32, previous: u32, next: u32, length: u32 }

// This step is never spliced out, so its ring is measured from it.
pub const anchor: u32 = 0

// These tell a step that the one after it, or the one before it, has been spliced out.
data NewNext { step: u32, next: u32, added: u32 }
pub data NewPrevious { step: u32, previous: u32 }

// `removed` came directly after `step`, at this offset from it.
data Splice { step: u32, removed: u32, offset: u32 }

// In the anchor's ring, `place` is the distance from the anchor. All the steps of another ring have
// the same place, which is no other ring's, and is at least the length of the anchor's.
pub data Place { step: u32, place: u32 }

pub data Ranking { places: Deal, length: u32 }

pub inline fn place_after(place: u32, offset: u32, length: u32) -> u32 {
  claim if Int(place) + offset <= length { result == Int(place) + offset }
  claim if place >= length { result == place }

  if place < length { place + offset } else { place }
}

// What a step tells its neighbors as it goes.
inline fn Step.farewell(self) -> (NewNext, NewPrevious) {
  (
    NewNext { step: @previous, next: @next, added: @length },
    NewPrevious { step: @next, previous: @previous },
  )
}

// The step once its next has gone, and the splice that will undo that.
inline fn Step.skipping(self, change: NewNext) -> (Step, Splice) {
  (
    Step { ..self, next: change.next, length: @length + change.added },
    Splice { step: @id, removed: @next, offset: @length },
  )
}

// Takes the place of the step that stayed, and returns that of the one that was removed.
inline fn Splice.restored(self, place: u32, length: u32) -> Place {
  Place { step: @removed, place: place_after(place, @offset, length) }
}

// Each round shuffles the steps in another way, but leaves the anchor at 0. No two steps tie, since
// every operation here can be reversed. So each ring has a highest step, and every round shortens
// it.
inline fn priority(step: u32, round: u32) -> u32 {
  mixed = step *% (((round *% 0x9e37_79b8) ^ 0x85eb_ca6b) | 1)
  (mixed ^ (mixed >> 15)) *% 0xc2b2_ae35
}

inline fn is_spliced_out(step: Step, round: u32) -> Bool {
  claim if result { step.id != anchor }

  priority(step.id, round) > max(priority(step.previous, round), priority(step.next, round))
}

// If two neighbors went in one round, each would hand its links to a step that's gone.
pub proof fn neighbors_are_never_both_spliced_out(first: Step, second: Step, round: u32) {
  require first.next == second.id, second.previous == first.id
  claim not (is_spliced_out(first, round) and is_spliced_out(second, round))
}

const max_steps_in_memory = 1 << 13  // With more, a round on all cores is faster.
const chunk_bytes = 4096

// A part's table has four bytes for each id. An even id and the next are always in the same part.
fn part_bits(space: Space) -> Bits { deal.bits_within(space.share() / 32).clamp(1, 17) }

// For each of the two or three dealers of steps that a pass has.
pub fn slot_bytes(space: Space) -> Size { space.share() / 4 }

pub fn ranges_for(space: Space, ids: Size) -> Ranges {
  Ranges(0, ids, part_bits(space), slot_bytes(space))
}

// Visits parts whose tables fit in memory, along with all of the first deal's records.
pub fn work_through<E>(space: Space, worker: Size, deals: [Deal], visit: fn([Deal], Size) fails E) {
  deal.work_through(
    space,
    worker,
    deals,
    (narrow, part) => widest_part(space, narrow[0], part),
    visit,
  )
}

fn widest_part(space: Space, loaded: Deal, part: Size) -> Bits {
  is_too_large = loaded.bytes(part) > space.share() / 4
  (loaded.ranges.bits - Int(is_too_large)).clamp(1, part_bits(space))
}

// The steps, `NewPrevious` and `NewNext` records that a round starts with.
type Remaining = [Deal; 3]

// Finds the place of every step, once `changes` have been made to them. The links then have to form
// rings, one of which has the anchor. The lengths have to add up to a u32, and can only be 0 there.
pub fn rank(space: Space, take steps: Deal, take changes: Deal) -> Ranking {
  ranges = steps.ranges
  var remaining = [steps, changes, deal.of<NewNext>(ranges, [])]
  var rounds = List<Deal>(), rings = List<Spool>()
  loop {
    // The last round on disk only makes the changes.
    is_last = remaining[0].total_records() <= (space.memory / 256).clamp(1, max_steps_in_memory)
    round = if is_last { none } else { u32(rounds.size) }
    found = crew.run(space, ranges.count, worker => splice_out(space, worker, remaining, round))
    deal.release_all(take remaining)
    remaining = [
      deal.of<Step>(ranges, found.map(it => it.kept)),
      deal.of<NewPrevious>(ranges, found.map(it => it.new_previouses)),
      deal.of<NewNext>(ranges, found.map(it => it.new_nexts)),
    ]

    rounds.push(deal.of<Splice>(ranges, found.map(it => it.splices)))
    rings.extend(found.map(it => it.rings))
    if is_last { break }
  }

  var ranking = rank_the_rest(space, remaining[0], rings)
  deal.release_all(take remaining)
  while rounds.pop() is some(splices) {
    deals = [take ranking.places, splices]
    length = ranking.length
    hands = crew.run(space, ranges.count, worker => restore(space, worker, deals, length))
    deal.release_all(deals)
    ranking = Ranking { places: deal.of<Place>(ranges, hands), length }
  }

  ranking
}

// One worker's share of a round. `splices` are those of the round before, and `rings` has the ids
// of the steps that are all that's left of theirs.
data Outcome { kept: Hand, new_previouses: Hand, new_nexts: Hand, splices: Hand, rings: Spool }

// One pass that both finishes the last round's splices and chooses this round's.
fn splice_out(space: Space, worker: Size, remaining: Remaining, round: u32?) -> Outcome {
  ranges = remaining[0].ranges
  var kept = Dealer(space, worker, ranges, 0), splices = Dealer(space, worker, ranges, 0)
  slots = min(slot_bytes(space), remaining[0].total_bytes() / space.workers)
  var new_previouses = Dealer(space, worker, ranges, slots * 2 / 3)
  var new_nexts = Dealer(space, worker, ranges, slots), rings = spool.Writer(space, worker)
  var buffer = List<u8>(), changes = List<u8>(), table = List<u32>()
  work_through(space, worker, remaining, (deals, part) => {
    var size = deals[0].load(part, edit buffer)
    first = deals[0].ranges.first_key(part)
    make_room(edit table, deals[0].ranges.keys_in(part), 0)
    for at in 0..size by Step.width { table[deal.key_at(buffer, at) - first] = u32(at) }

    deals[1].each_block(part, edit changes, (edit block) => {
      change_previouses(edit buffer[..size], table, first, block)
    })

    changed = deals[2].load(part, edit changes)
    change_nexts(edit buffer[..size], table, first, edit changes[..changed])
    splices.add_block(changes[..changed], changed / Splice.width)
    if round is some(number) {
      size = choose(edit buffer[..size], number, edit new_previouses, edit new_nexts, edit rings)
    }

    kept.add_block(buffer[..size], size / Step.width)
  })

  Outcome {
    kept: kept.finish(),
    new_previouses: new_previouses.finish(),
    new_nexts: new_nexts.finish(),
    splices: splices.finish(),
    rings: rings.finish(),
  }
}

// The table has the offset of each step from id `first` on. It isn't cleared between parts.
inline fn offset_of(steps: [u8], table: [u32], first: Size, id: u32) -> Size {
  at = Int(table[id - first])
  if deal.key_at(steps, at) != id { panic("a step links to one that's gone") }
  at
}

fn change_previouses(edit steps: [u8], table: [u32], first: Size, changes: [u8]) {
  deal.each_record(changes, (change: NewPrevious) => {
    steps.store_le32(offset_of(steps, table, first, change.step) + previous_at, change.previous)
  })
}

// Replaces each `NewNext` with the `Splice` that will undo it.
fn change_nexts(edit steps: [u8], table: [u32], first: Size, edit changes: [u8]) {
  for change_at in 0..changes.size by NewNext.width {
    edit record = changes[change_at..change_at + NewNext.width]
    change = NewNext.load(record)
    at = offset_of(steps, table, first, change.step)
    (step, splice) = Step.load(steps[at..at + Step.width]).skipping(change)
    splice.store(edit record)
    step.store(edit steps[at..at + Step.width])
  }
}

// Moves the steps that stay to the front, and returns their size. The choice can't be predicted, so
// each step is stored both there and in a chunk of those that go.
fn choose(
  edit steps: [u8],
  round: u32,
  edit new_previouses: Dealer,
  edit new_nexts: Dealer,
  edit rings: spool.Writer,
) -> Size {
  var kept = 0, chunk = [u8(0); chunk_bytes]
  for start in 0..steps.size by chunk_bytes {
    var gone = 0
    for at in start..min(start + chunk_bytes, steps.size) by Step.width {
      step = Step.load(steps[at..at + Step.width])
      goes = is_spliced_out(step, round) | ((step.next == step.id) & (step.id != anchor))
      steps.copy16(at, kept)
      chunk[gone..gone + Step.width].copy_from(steps[at..at + Step.width])
      kept += Step.width * Int(not goes)
      gone += Step.width * Int(goes)
    }

    deal.each_record(chunk[..gone], (step: Step) => if step.next == step.id {
      rings.add(step.id.le_bytes())
    } else {
      (new_next, new_previous) = step.farewell()
      new_previouses.add(new_previous)
      new_nexts.add(new_next)
    })
  }

  kept
}

// Ranks the steps that are left, and gives a place to each ring that ended earlier.
fn rank_the_rest(space: Space, left: Deal, take rings: List<Spool>) -> Ranking {
  var steps = List<Step>(), buffer = List<u8>()
  for bucket in 0..left.ranges.count {
    size = left.load(bucket, edit buffer)
    deal.each_record(buffer[..size], (step: Step) => steps.push(step))
  }

  // In memory, steps go by their indexes, and the anchor's is 0 too.
  steps.swap(
    0,
    steps.find_where(step => step.id == anchor) else panic("the anchor is never removed"),
  )
  ids = steps.map(step => step.id)
  renumber(edit steps)
  (splices, ring_steps) = splice_in_memory(edit steps)

  length = steps[anchor].length
  var places = List.filled(steps.size, u32(0)), next_ring = length
  for step in ring_steps {
    places[step] = next_ring
    next_ring += 1
  }

  for splice in reverse splices {
    found = splice.restored(places[splice.step], length)
    places[found.step] = found.place
  }

  var dealer = Dealer(space, 0, left.ranges, slot_bytes(space))
  for index, id in ids { dealer.add(Place { step: id, place: places[index] }) }
  buffer = List.filled(spool.piece_bytes(space), 0)
  for list in take rings {
    list.each_piece(
      edit buffer,
      piece => for at in 0..piece.size by 4 {
        dealer.add(Place { step: piece.load_le32(at), place: next_ring })
        next_ring += 1
      },
    )

    list.release()
  }

  Ranking { places: deal.of<Place>(left.ranges, [dealer.finish()]), length }
}

fn renumber(edit steps: [Step]) {
  var indexes = Map<u32, u32>()
  for index, step in steps { indexes[step.id] = u32(index) }
  for index in 0..steps.size {
    next = indexes.get(steps[index].next) else panic("a step links to one that's gone")
    steps[index].id = u32(index)
    steps[index].next = next
    steps[next].previous = u32(index)
  }
}

// Returns the splices in order, and the step that's left of each ring but the anchor's.
fn splice_in_memory(edit steps: [Step]) -> (List<Splice>, List<u32>) {
  var left = List.filled_by(steps.size - 1, index => u32(index + 1))
  var splices = List<Splice>(), rings = List<u32>(), round: u32 = 0
  while not left.is_empty() {
    chosen = left.filter(id => is_spliced_out(steps[id], round))
    left.retain(id => not is_spliced_out(steps[id], round))
    for id in chosen {
      (new_next, new_previous) = steps[id].farewell()
      (step, splice) = steps[new_next.step].skipping(new_next)
      splices.push(splice)
      steps[new_next.step] = step
      steps[new_previous.step].previous = new_previous.previous
    }

    rings.extend(left.filter(id => steps[id].next == id))
    left.retain(id => steps[id].next != id)
    round += 1
  }

  (splices, rings)
}

// Undoes a round. `deals` are the places so far and the splices, and the result has all the places.
fn restore(space: Space, worker: Size, deals: [Deal; 2], length: u32) -> Hand {
  slots = min(slot_bytes(space), deals[1].total_bytes() / space.workers)
  var places = Dealer(space, worker, deals[0].ranges, slots)
  var buffer = List<u8>(), table = List<u32>()
  work_through(space, worker, deals, (narrow, part) => {
    size = load_places(narrow[0], part, edit buffer, edit table)
    places.add_block(buffer[..size], size / Place.width)
    first = narrow[0].ranges.first_key(part)
    narrow[1].each(part, edit buffer, (splice: Splice) => {
      places.add(splice.restored(table[splice.step - first], length))
    })
  })

  places.finish()
}

// Reads a part's Places into `buffer`, and returns their size. Each also goes in its id's slot of
// the table, which starts at the part's first id.
pub fn load_places(places: Deal, part: Size, edit buffer: List<u8>, edit table: List<u32>) -> Size {
  size = places.load(part, edit buffer)
  first = places.ranges.first_key(part)
  make_room(edit table, places.ranges.keys_in(part), 0)
  deal.each_record(buffer[..size], (found: Place) => { table[found.step - first] = found.place })
  size
}

// The records' layouts on disk.

const previous_at = 4

pub Step is Record {
  width = 16

  fn key(self) -> u32 { @id }

  inline fn store(self, edit bytes: [u8]) {
    bytes.store_le32(0, @id)
    bytes.store_le32(previous_at, @previous)
    bytes.store_le32(8, @next)
    bytes.store_le32(12, @length)
  }

  inline fn load(bytes: [u8]) -> Step {
    Step {
      id: bytes.load_le32(0),
      previous: bytes.load_le32(previous_at),
      next: bytes.load_le32(8),
      length: bytes.load_le32(12),
    }
  }
}

pub NewPrevious is Record {
  width = 8

  fn key(self) -> u32 { @step }

  inline fn store(self, edit bytes: [u8]) {
    bytes.store_le32(0, @step)
    bytes.store_le32(4, @previous)
  }

  inline fn load(bytes: [u8]) -> NewPrevious {
    NewPrevious { step: bytes.load_le32(0), previous: bytes.load_le32(4) }
  }
}

NewNext is Record {
  width = 12

  fn key(self) -> u32 { @step }

  inline fn store(self, edit bytes: [u8]) {
    bytes.store_le32(0, @step)
    bytes.store_le32(4, @next)
    bytes.store_le32(8, @added)
  }

  inline fn load(bytes: [u8]) -> NewNext {
    NewNext { step: bytes.load_le32(0), next: bytes.load_le32(4), added: bytes.load_le32(8) }
  }
}

Splice is Record {
  width = 12

  fn key(self) -> u32 { @step }

  inline fn store(self, edit bytes: [u8]) {
    bytes.store_le32(0, @step)
    bytes.store_le32(4, @removed)
    bytes.store_le32(8, @offset)
  }

  inline fn load(bytes: [u8]) -> Splice {
    Splice { step: bytes.load_le32(0), removed: bytes.load_le32(4), offset: bytes.load_le32(8) }
  }
}

pub Place is Record {
  width = 8

  fn key(self) -> u32 { @step }

  inline fn store(self, edit bytes: [u8]) {
    bytes.store_le32(0, @step)
    bytes.store_le32(4, @place)
  }

  inline fn load(bytes: [u8]) -> Place {
    Place { step: bytes.load_le32(0), place: bytes.load_le32(4) }
  }
}
