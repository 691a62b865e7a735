// Turns the families into a tour that enters and leaves every document, has it ranked, and gives
// each document its position: how many times the tour has entered or left one before it enters this
// one.
//
// The tour starts by entering the collection, which doesn't count. Leaving it leads back there, so
// the tour is a ring. Documents with circular ancestry are out of its reach, and form other rings.
//
// Two kinds of step are spliced out as the tour is built, since their neighbors are already at
// hand:
// - A leaf, which is a document with no children, becomes part of the step before it.
// - If all of a document's children are leaves, leaving it becomes part of entering it: a fold.
part positions_proofs

import ./buffers { make_room }
import ./crew { Jobs }
import ./deal { Deal, Dealer, Hand, Ranges, Record }
import ./families { Families, Parents, collection }
import ./links { is_id }
import ./scratch { Space }
import ./splicing { NewPrevious, Place, Ranking, Step, place_after }
import ./spool

// So the tour begins at the anchor, and a document's two steps are always in the same part.
fn enter(document: u32) -> u32 { 2 * document }

fn leave(document: u32) -> u32 { 2 * document + 1 }

fn own_length(document: u32) -> u32 { u32(document != collection) }

// These are keyed by the step that enters a document. An Outside has the steps before it's entered
// and after it's left, and the length of leaving it.
data Outside { step: u32, before: u32, after: u32, length: u32 }

// An Inside has the steps after it's entered and before it's left, and the length of the leaves
// that come before `first`. If it has only leaves, `first` is 0.
data Inside { step: u32, first: u32, last: u32, leaves: u32 }

data Leaf { step: u32, document: u32, offset: u32 }
data Fold { step: u32, offset: u32 }

// Positions in the tour are below its `length`. The next two numbers stand for the documents that
// it doesn't reach: those that hang from a circle, and those that are in one. `leaving`
// is where the tour leaves the document, and is only there to be checked.
pub data Position { document: u32, position: u32, leaving: u32 }
pub data Positions { by_document: Deal, length: u32 }

pub fn find(space: Space, documents: Size, take found: Families) -> Positions {
  ranges = splicing.ranges_for(space, 2 * (documents + 1))
  chained = crew.run(space, found.lists.size, worker => chain_lists(space, worker, ranges, found))
  found.release()

  sides = [
    deal.of<Outside>(ranges, chained.map(it => it.outsides)),
    deal.of<Inside>(ranges, chained.map(it => it.insides)),
  ]

  built = crew.run(space, ranges.count, worker => build_steps(space, worker, sides))
  deal.release_all(sides)

  Ranking { places, length } = splicing.rank(
    space,
    deal.of<Step>(ranges, built.map(it => it.steps)),
    deal.of<NewPrevious>(ranges, built.map(it => it.changes)),
  )

  ranked = [
    places,
    deal.of<Fold>(ranges, built.map(it => it.folds)),
    deal.of<Leaf>(ranges, chained.map(it => it.leaves)),
  ]

  by_document = Ranges(0, documents + 1, links.span_bits(space), space.share() / 2)
  hands =
    crew.run(space, ranges.count, worker => { restore(space, worker, ranked, length, by_document) })

  deal.release_all(ranked)
  Positions { by_document: deal.of<Position>(by_document, hands), length }
}

const prefetch_bytes = 64

type Chainer { outsides: Dealer, insides: Dealer, leaves: Dealer }

// One parent's children so far. `latest` is the last step, which follows `before_latest`, and its
// record waits until it's known what comes after it.
data Chain { parent: u32, latest: u32, before_latest: u32 = 0, length: u32, inside: Inside }

inline fn Chain.new(parent: u32) -> Chain {
  inside = Inside { step: enter(parent), first: 0, last: 0, leaves: 0 }
  Chain { parent, latest: enter(parent), length: own_length(parent), inside }
}

inline fn Chain.with_leaf(self, document: u32) -> (Chain, Leaf) {
  claim result.1.document == document

  (Chain { ..self, length: @length + 2 }, Leaf { step: @latest, document, offset: @length })
}

// A branch is a child that may have children. This also returns the last one's finished record.
inline fn Chain.with_branch(self, document: u32) -> (Chain, Outside?) {
  (inside, outside) = @linked_to(enter(document))
  longer = Chain {
    parent: @parent,
    latest: leave(document),
    before_latest: @latest,
    length: 1,
    inside,
  }

  (longer, outside)
}

inline fn Chain.closed(self) -> (Inside, Outside?) {
  (inside, outside) = @linked_to(if @latest == enter(@parent) { 0 } else { leave(@parent) })
  (Inside { ..inside, last: @latest }, outside)
}

inline fn Chain.linked_to(self, next: u32) -> (Inside, Outside?) {
  if @latest == enter(@parent) {
    (Inside { ..@inside, first: next, leaves: @length - own_length(@parent) }, none)
  } else {
    (@inside, Outside { step: @latest - 1, before: @before_latest, after: next, length: @length })
  }
}

data Chained { outsides: Hand, insides: Hand, leaves: Hand }

fn chain_lists(space: Space, worker: Size, ranges: Ranges, found: Families) -> Chained {
  slots = min(splicing.slot_bytes(space), found.lists.sum(list => list.size))
  var chainer = Chainer {
    outsides: Dealer(space, worker, ranges, slots),
    insides: Dealer(space, worker, ranges, slots),
    leaves: Dealer(space, worker, ranges, slots),
  }

  var buffer = List.filled(spool.piece_bytes(space), u8(0))
  while Jobs.next() is some(job) {
    var chain: Chain? = none
    found.lists[job].each_piece(edit buffer, piece => {
      chain = chainer.add_piece(found.parents, piece, chain)
    })

    if chain is some(last) { chainer.close(last) }
  }

  if worker == 0 {
    (entering, leaving) = (enter(collection), leave(collection))
    chainer.outsides.add(Outside { step: entering, before: leaving, after: entering, length: 0 })
  }

  Chainer { outsides, insides, leaves } = take chainer
  Chained { outsides: outsides.finish(), insides: insides.finish(), leaves: leaves.finish() }
}

// Goes on with the family that the last piece ended in, and returns the one that this ends in.
fn Chainer.add_piece(edit self, parents: Parents, piece: [u8], unfinished: Chain?) -> Chain {
  var chain = unfinished else Chain(piece.load_le32(0) ^ is_id)
  for at in (if unfinished is none { 4 } else { 0 })..piece.size by 4 {
    number = piece.load_le32(at)
    if piece.le32(at + prefetch_bytes) is some(later) { parents.prefetch(later) }
    if number >= is_id {
      @close(chain)
      chain = Chain(number ^ is_id)
    } else if parents.may_have(number) {
      (longer, outside) = chain.with_branch(number)
      if outside is some(done) { @outsides.add(done) }
      chain = longer
    } else {
      (longer, leaf) = chain.with_leaf(number)
      @leaves.add(leaf)
      chain = longer
    }
  }

  chain
}

inline fn Chainer.close(edit self, finished: Chain) {
  (inside, outside) = finished.closed()
  if outside is some(done) { @outsides.add(done) }
  @insides.add(inside)
}

type Builder { steps: Dealer, changes: Dealer, folds: Dealer }
data Built { steps: Hand, changes: Hand, folds: Hand }

const childless = Inside { step: 0, first: 0, last: 0, leaves: 0 }

// Joins each Outside with its Inside.
fn build_steps(space: Space, worker: Size, sides: [Deal; 2]) -> Built {
  ranges = sides[0].ranges
  slots = min(splicing.slot_bytes(space) / 2, sides[0].total_bytes())
  var builder = Builder {
    steps: Dealer(space, worker, ranges, slots),
    changes: Dealer(space, worker, ranges, slots),
    folds: Dealer(space, worker, ranges, slots),
  }

  var buffer = List<u8>(), insides = List<Inside>()
  splicing.work_through(space, worker, sides, (deals, part) => {
    first = deals[0].ranges.first_key(part)
    make_room(edit insides, deals[0].ranges.keys_in(part) / 2, childless)
    deals[1].each(part, edit buffer, (inside: Inside) => {
      insides[(inside.step - first) >> 1] = inside
    })

    size = deals[0].load(part, edit buffer)
    for at in 0..size by Outside.width {
      if buffer.le32(at + 16 * Outside.width) is some(later) {
        insides.prefetch((later - first) >> 1)
      }

      outside = Outside.load(buffer[at..at + Outside.width])
      builder.add(outside, replace(edit insides[(outside.step - first) >> 1], childless))
    }
  })

  Builder { steps, changes, folds } = take builder
  Built { steps: steps.finish(), changes: changes.finish(), folds: folds.finish() }
}

inline fn Builder.add(edit self, outside: Outside, inside: Inside) {
  match join(outside, inside) {
    :folded(step, change, fold) => {
      @steps.add(step)
      @changes.add(change)
      @folds.add(fold)
    }
    :apart(entering, leaving) => {
      @steps.add(entering)
      @steps.add(leaving)
    }
  }
}

// A document's steps.
type Joined = folded(Step, NewPrevious, Fold) | apart(entering: Step, leaving: Step)

inline fn join(outside: Outside, inside: Inside) -> Joined {
  (id, previous, next) = (outside.step, outside.before, outside.after)
  length = own_length(id >> 1) + inside.leaves
  if inside.first == 0 {
    :folded(
      Step { id, previous, next, length: length + outside.length },
      NewPrevious { step: next, previous: id },
      Fold { step: id, offset: length },
    )
  } else {
    :apart(
      Step { id, previous, next: inside.first, length },
      Step { id: id + 1, previous: inside.last, next, length: outside.length },
    )
  }
}

// Each of these takes the place of the step that it was made part of.

inline fn Fold.restored(self, place: u32, length: u32) -> Place {
  claim result.step == @step + 1
  claim if Int(place) + @offset <= length { result.place == Int(place) + @offset }
  claim if place >= length { result.place == place }

  Place { step: @step + 1, place: place_after(place, @offset, length) }
}

// All that a leaf outside the tour can do is hang from a circle.
inline fn Leaf.restored(self, place: u32, length: u32) -> Position {
  claim result.document == @document and result.leaving == result.position + 1
  claim result.position == min(Int(place) + @offset, length)

  position = min(place_after(place, @offset, length), length)
  Position { document: @document, position, leaving: position + 1 }
}

// Restores the folds and the leaves. `ranked` has the Places, and then those two.
fn restore(space: Space, worker: Size, ranked: [Deal; 3], length: u32, ranges: Ranges) -> Hand {
  slots = min(space.share() / 2, ranked.sum(dealt => dealt.total_bytes()))
  var positions = Dealer(space, worker, ranges, slots)
  var buffer = List<u8>(), block = List<u8>(), places = List<u32>()
  splicing.work_through(space, worker, ranked, (deals, part) => {
    first = deals[0].ranges.first_key(part)
    size = splicing.load_places(deals[0], part, edit buffer, edit places)
    deals[1].each(part, edit block, (fold: Fold) => {
      found = fold.restored(places[fold.step - first], length)
      places[found.step - first] = found.place
    })

    deals[2].each(part, edit block, (leaf: Leaf) => {
      positions.add(leaf.restored(places[leaf.step - first], length))
    })

    deal.each_record(buffer[..size], (found: Place) => {
      document = found.step >> 1
      if found.step != enter(document) or document == collection { return }
      leaving = places[leave(document) - first]
      position = position_of(found.place, leaving, length)
      positions.add(Position { document, position, leaving })
    })
  })

  positions.finish()
}

// A circle of parents has two sides, so the steps that enter its documents form one ring, and the
// steps that leave them form another. A family that hangs from it is wholly in one of the two.
fn position_of(entering: u32, leaving: u32, length: u32) -> u32 {
  if entering < length { entering } else if entering == leaving { length } else { length + 1 }
}

Inside is buffers.Item { item_bytes = 16 }

// The records' layouts on disk.

Outside is Record {
  width = 16

  fn key(self) -> u32 { @step }

  inline fn store(self, edit bytes: [u8]) {
    bytes.store_le32(0, @step)
    bytes.store_le32(4, @before)
    bytes.store_le32(8, @after)
    bytes.store_le32(12, @length)
  }

  inline fn load(bytes: [u8]) -> Outside {
    Outside {
      step: bytes.load_le32(0),
      before: bytes.load_le32(4),
      after: bytes.load_le32(8),
      length: bytes.load_le32(12),
    }
  }
}

Inside is Record {
  width = 16

  fn key(self) -> u32 { @step }

  inline fn store(self, edit bytes: [u8]) {
    bytes.store_le32(0, @step)
    bytes.store_le32(4, @first)
    bytes.store_le32(8, @last)
    bytes.store_le32(12, @leaves)
  }

  inline fn load(bytes: [u8]) -> Inside {
    Inside {
      step: bytes.load_le32(0),
      first: bytes.load_le32(4),
      last: bytes.load_le32(8),
      leaves: bytes.load_le32(12),
    }
  }
}

Leaf is Record {
  width = 12

  fn key(self) -> u32 { @step }

  inline fn store(self, edit bytes: [u8]) {
    bytes.store_le32(0, @step)
    bytes.store_le32(4, @document)
    bytes.store_le32(8, @offset)
  }

  inline fn load(bytes: [u8]) -> Leaf {
    Leaf { step: bytes.load_le32(0), document: bytes.load_le32(4), offset: bytes.load_le32(8) }
  }
}

Fold is Record {
  width = 8

  fn key(self) -> u32 { @step }

  inline fn store(self, edit bytes: [u8]) {
    bytes.store_le32(0, @step)
    bytes.store_le32(4, @offset)
  }

  inline fn load(bytes: [u8]) -> Fold {
    Fold { step: bytes.load_le32(0), offset: bytes.load_le32(4) }
  }
}

pub Position is Record {
  width = 12

  fn key(self) -> u32 { @document }

  inline fn store(self, edit bytes: [u8]) {
    bytes.store_le32(0, @document)
    bytes.store_le32(4, @position)
    bytes.store_le32(8, @leaving)
  }

  inline fn load(bytes: [u8]) -> Position {
    Position {
      document: bytes.load_le32(0),
      position: bytes.load_le32(4),
      leaving: bytes.load_le32(8),
    }
  }
}
