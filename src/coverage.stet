// Checks that each page from 1 to the highest in the issued file belongs to just one row.
import ./deal { Deal, Dealer, Hand }
import ./document { PageCount }
import ./pages { PageRange }
import ./scratch { Space }
import ./text_sort

pub type Fault = gap(page: Int) | overlap(page: Int)

pub fn Fault.message(self) -> Text {
  match self {
    :gap(page) => "the issued file has a gap: page {page} belongs to no row"
    :overlap(page) => "the issued file has an overlap: page {page} belongs to more than one row"
  }
}

// Collects one worker's ranges in one bucket. Most rows follow on from the one before, so those
// are joined, which leaves few to sort.
pub type Collector { dealer: Dealer, latest: PageRange? = none }

pub fn Collector.new(space: Space, worker: Size) -> Collector {
  Collector { dealer: Dealer(space, worker, deal.one_bucket, space.share() / 64) }
}

pub fn Collector.add(edit self, range: PageRange) {
  if @latest is some(latest) and joined(latest, range) is some(both) {
    @latest = both
  } else {
    @flush()
    @latest = range
  }
}

fn joined(earlier: PageRange, later: PageRange) -> PageRange? {
  if later.first - 1 != earlier.last { return none }
  PageRange { first: earlier.first, last: later.last }
}

// A record's body is the first page and the last, which sort as their bytes do.
fn Collector.flush(edit self) {
  range = @latest.take() else return
  @dealer.add_sized(0, 16, (edit body) => {
    body.store_be64(0, u64(range.first))
    body.store_be64(8, u64(range.last))
  })
}

pub fn Collector.finish(take self) -> Hand {
  var collector = take self
  collector.flush()
  (take collector.dealer).finish()
}

// Takes all that was collected. Returns the highest page, or fails with the lowest Fault.
pub fn check(space: Space, take ranges: Deal) -> PageCount {
  var sorter = text_sort.Sorter(Space { ..space, workers: 1 }), buffer = List<u8>()
  ranges.each_block(0, edit buffer, (edit block) => deal.each_sized(block, (_, body) => {
    sorter.add(body[..8], body[8..])
  }))

  ranges.release()
  var sorted = sorter.finish(), sweep = Sweep {}
  while sorted.advance() {
    (first, last) = (sorted.key().load_be64(0), sorted.value().load_be64(0))
    sweep.add(PageRange { first: Int(first), last: Int(last) })
  }

  sweep.highest
}

// Goes through the ranges in order of their first pages.
type Sweep { highest: PageCount = 0 }

fn Sweep.add(edit self, range: PageRange) {
  require 1 <= range.first <= range.last

  if range.first <= @highest { fail Fault.overlap(page: range.first) }
  if range.first - 1 > @highest { fail Fault.gap(page: @highest + 1) }
  @highest = range.last
}
