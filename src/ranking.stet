// External list ranking: finds each step's place in a linked ring without following the links.
//
// Each round splices out about a third of the steps, no two of them adjacent, and sends word to
// their neighbors through a sort. When every ring has shrunk to one step, the rounds are undone in
// reverse, and each step takes its place from the step that it came after.
import ./number_sort { Keyed, Sorted, Sorter }
import ./scratch { Space }
import ./tape { Record }

// How many documents a stretch of a tour enters, and how many it leaves.
pub data Distance { entered: u32 = 0, left: u32 = 0 }

fn Distance.plus(self, other: Distance) -> Distance {
  Distance { entered: @entered + other.entered, left: @left + other.left }
}

// `length` is the distance from the start of this step to the start of the next.
pub data Step { id: u32, previous: u32, next: u32, length: Distance }

// A ring is named by one of its steps, and `offset` is the distance from that step to this one.
pub data Place { step: u32, ring: u32, offset: Distance }

// This step is never spliced out, so its ring is named by it and measured from it.
pub const anchor: u32 = 0

// These tell a step that the one after it, or the one before it, has been spliced out.
data NewNext { step: u32, next: u32, added: Distance }
data NewPrevious { step: u32, previous: u32 }

// `removed` came directly after `step`, at this offset from it.
data Splice { step: u32, removed: u32, offset: Distance }

// Each round shuffles the steps in another way. No two steps tie, since every operation here can
// be reversed. So each ring has a lowest step, and every round shortens it.
fn priority(step: u32, round: u32) -> Int {
  if step == anchor { return 1 << 32 }
  mixed = (step ^ (round *% 0x9e37_79b9)) *% 0x85eb_ca6b
  (mixed ^ (mixed >> 15)) *% 0xc2b2_ae35
}

fn is_spliced_out(step: Step, round: u32) -> Bool {
  claim if result { step.id != anchor }

  own = priority(step.id, round)
  (own < priority(step.previous, round)) & (own < priority(step.next, round))
}

// If two neighbors went in one round, each would hand its links to a step that's gone.
pub proof fn neighbors_are_never_both_spliced_out(first: Step, second: Step, round: u32) {
  require first.next == second.id, second.previous == first.id
  claim not (is_spliced_out(first, round) and is_spliced_out(second, round))
}

// The steps that a round kept, and the changes that they have yet to receive, all in order of id.
type Remaining {
  steps: tape.Reader<Step>,
  new_nexts: Sorted<NewNext>,
  new_previouses: Sorted<NewPrevious>,
  is_empty: Bool,
}

// What a round learned: the splices of the round before, and the rings that are down to one step.
type History { splices: tape.Reader<Splice>, rings: tape.Reader<Place> }

// Returns the place of every step, in order of id. The steps have to be in that order too, with
// ids below `id_count`, and their links have to form rings.
pub fn rank(space: Space, take steps: tape.Reader<Step>, id_count: Size) -> tape.Reader<Place> {
  var rounds = List<History>()
  var remaining = Remaining {
    steps,
    new_nexts: Sorter<NewNext>(space, 0).finish(),
    new_previouses: Sorter<NewPrevious>(space, 0).finish(),
    is_empty: false,
  }

  while not remaining.is_empty {
    (kept, history) = splice_out(space, take remaining, id_count, u32(rounds.size))
    remaining = kept
    rounds.push(history)
  }

  var places = tape.Writer<Place>(space).rewind(), restored = Sorter<Place>(space, id_count)
  while rounds.pop() is some(history) {
    (places, restored) = restore(space, take history, take places, take restored, id_count)
  }

  places
}

// One pass that both finishes the last round's splices and chooses this round's.
fn splice_out(
  space: Space,
  take before: Remaining,
  id_count: Size,
  round: u32,
) -> (Remaining, History) {
  var input = take before
  var kept = tape.Writer<Step>(space), is_empty = true
  var splices = tape.Writer<Splice>(space), rings = tape.Writer<Place>(space)
  var new_nexts = Sorter<NewNext>(space, id_count)
  var new_previouses = Sorter<NewPrevious>(space, id_count)
  var new_next = input.new_nexts.next(), new_previous = input.new_previouses.next()
  loop {
    var step = input.steps.next() else break
    if new_next is some(change) and change.step == step.id {
      splices.add(Splice { step: step.id, removed: step.next, offset: step.length })
      step.next = change.next
      step.length = step.length.plus(change.added)
      new_next = input.new_nexts.next()
    }

    if new_previous is some(change) and change.step == step.id {
      step.previous = change.previous
      new_previous = input.new_previouses.next()
    }

    if is_spliced_out(step, round) {
      new_nexts.add(NewNext { step: step.previous, next: step.next, added: step.length })
      new_previouses.add(NewPrevious { step: step.next, previous: step.previous })
    } else if step.next == step.id {
      rings.add(Place { step: step.id, ring: step.id, offset: Distance {} })
    } else {
      kept.add(step)
      is_empty = false
    }
  }

  if new_next is not none or new_previous is not none { panic("a step links to one that's gone") }
  remaining = Remaining {
    steps: kept.rewind(),
    new_nexts: new_nexts.finish(),
    new_previouses: new_previouses.finish(),
    is_empty,
  }

  (remaining, History { splices: splices.rewind(), rings: rings.rewind() })
}

// Undoes one `splice_out`, given the places of the steps that it kept and of those that it removed.
// Returns the same two things for the round before it.
fn restore(
  space: Space,
  take round: History,
  take kept_places: tape.Reader<Place>,
  take removed_places: Sorter<Place>,
  id_count: Size,
) -> (tape.Reader<Place>, Sorter<Place>) {
  var history = take round, kept = take kept_places, unsorted = take removed_places
  while history.rings.next() is some(place) { unsorted.add(place) }
  var removed = unsorted.finish()
  var places = tape.Writer<Place>(space), restored = Sorter<Place>(space, id_count)
  var next_kept = kept.next(), next_removed = removed.next(), next_splice = history.splices.next()
  loop {
    is_kept_first = next_kept is some(a) and not (next_removed is some(b) and b.step < a.step)
    place = (if is_kept_first { next_kept } else { next_removed }) else break
    if is_kept_first { next_kept = kept.next() } else { next_removed = removed.next() }
    places.add(place)
    if next_splice is some(splice) and splice.step == place.step {
      offset = place.offset.plus(splice.offset)
      restored.add(Place { step: splice.removed, ring: place.ring, offset })
      next_splice = history.splices.next()
    }
  }

  if next_splice is not none { panic("a step was spliced out after one that has no place") }
  (places.rewind(), restored)
}

// The records' layouts on disk.

fn Distance.store(self, edit bytes: [u8], at: Size) {
  bytes.store_le32(at, @entered)
  bytes.store_le32(at + 4, @left)
}

fn Distance.load(bytes: [u8], at: Size) -> Distance {
  Distance { entered: bytes.load_le32(at), left: bytes.load_le32(at + 4) }
}

pub Step is Record {
  width = 20

  inline fn store(self, edit bytes: [u8]) {
    bytes.store_le32(0, @id)
    bytes.store_le32(4, @previous)
    bytes.store_le32(8, @next)
    @length.store(edit bytes, 12)
  }

  fn load(bytes: [u8]) -> Step {
    Step {
      id: bytes.load_le32(0),
      previous: bytes.load_le32(4),
      next: bytes.load_le32(8),
      length: Distance.load(bytes, 12),
    }
  }
}

pub Place is Record, Keyed {
  width = 16

  fn key(self) -> u32 { @step }

  inline fn store(self, edit bytes: [u8]) {
    bytes.store_le32(0, @step)
    bytes.store_le32(4, @ring)
    @offset.store(edit bytes, 8)
  }

  fn load(bytes: [u8]) -> Place {
    Place { step: bytes.load_le32(0), ring: bytes.load_le32(4), offset: Distance.load(bytes, 8) }
  }
}

NewNext is Record, Keyed {
  width = 16

  fn key(self) -> u32 { @step }

  inline fn store(self, edit bytes: [u8]) {
    bytes.store_le32(0, @step)
    bytes.store_le32(4, @next)
    @added.store(edit bytes, 8)
  }

  fn load(bytes: [u8]) -> NewNext {
    NewNext { step: bytes.load_le32(0), next: bytes.load_le32(4), added: Distance.load(bytes, 8) }
  }
}

NewPrevious is Record, Keyed {
  width = 8

  fn key(self) -> u32 { @step }

  inline fn store(self, edit bytes: [u8]) {
    bytes.store_le32(0, @step)
    bytes.store_le32(4, @previous)
  }

  fn load(bytes: [u8]) -> NewPrevious {
    NewPrevious { step: bytes.load_le32(0), previous: bytes.load_le32(4) }
  }
}

Splice is Record {
  width = 16

  inline fn store(self, edit bytes: [u8]) {
    bytes.store_le32(0, @step)
    bytes.store_le32(4, @removed)
    @offset.store(edit bytes, 8)
  }

  fn load(bytes: [u8]) -> Splice {
    Splice {
      step: bytes.load_le32(0),
      removed: bytes.load_le32(4),
      offset: Distance.load(bytes, 8),
    }
  }
}
