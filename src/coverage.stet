// Checks that each page from 1 to the highest in the issued file belongs to just one row.
import ./deal { Deal, Dealer, Hand }
import ./document { PageCount }
import ./pages { PageRange }
import ./scratch { Space }
import ./text_sort

pub type Fault = gap(page: Int) | overlap(page: Int)

pub fn Fault.message(self) -> Text {
  match self {
    :gap(page) => "the issued file has a gap: page {page} belongs to no row"
    :overlap(page) => "the issued file has an overlap: page {page} belongs to more than one row"
  }
}

// Collects one worker's ranges in one bucket. Most rows follow on from the one before, so those
// are joined, which leaves few to sort.
pub type Collector {
  dealer: Dealer,
  latest: PageRange? = none,
  pub readonly highest: PageCount = 0,
}

pub fn Collector.new(space: Space, worker: Size) -> Collector {
  Collector { dealer: Dealer.for_pile(space, worker) }
}

pub fn Collector.add(edit self, range: PageRange) {
  claim @highest == max(old @highest, range.last)

  @highest = max(@highest, range.last)
  if @latest is some(latest) and joined(latest, range) is some(both) {
    @latest = both
  } else {
    @flush()
    @latest = range
  }
}

fn is_sound(range: PageRange) -> Bool { 1 <= range.first <= range.last }

// How many of these ranges take in the page.
spec fn owners(ranges: [PageRange], page: Int) -> Int {
  ranges.count(range => range.first <= page <= range.last)
}

fn joined(earlier: PageRange, later: PageRange) -> PageRange? {
  require is_sound(earlier) and is_sound(later)
  claim if result is some(both) {
    every page: Int { owners([both], page) == owners([earlier, later], page) }
  }

  if later.first - 1 != earlier.last { return none }
  PageRange { first: earlier.first, last: later.last }
}

// A record's body is the first page and the last, which sort as their bytes do.
fn Collector.flush(edit self) {
  range = @latest.take() else return
  @dealer.add_sized(0, 16, (edit body) => {
    body.store_be64(0, u64(range.first))
    body.store_be64(8, u64(range.last))
  })
}

pub fn Collector.finish(take self) -> Hand {
  var collector = take self
  collector.flush()
  (take collector.dealer).finish()
}

// Takes all that was collected. Returns the highest page, or fails with the lowest Fault.
pub fn check(space: Space, take ranges: Deal) -> PageCount {
  var sorter = text_sort.Sorter(Space { ..space, workers: 1 }), buffer = List<u8>()
  ranges.each_block(0, edit buffer, (edit block) => deal.each_sized(block, (_, body) => {
    sorter.add(body[..8], body[8..])
  }))

  ranges.release()
  var sorted = sorter.finish(), sweep = Sweep {}
  while sorted.advance() {
    (first, last) = (sorted.key().load_be64(0), sorted.value().load_be64(0))
    sweep.add(PageRange { first: Int(first), last: Int(last) })
  }

  sweep.highest
}

// Goes through the ranges in order of their first pages.
type Sweep { highest: PageCount = 0, passed: ProofOnly<List<PageRange>> = proof_only([]) }
  // Each page up to the highest has one owner, and no other page has any.
  claim every page: Int { owners(@passed, page) == Int(1 <= page <= @highest) }

fn Sweep.add(edit self, range: PageRange) {
  claim if succeeds { @passed == old @passed + [range] }
  claim fails == ((old self).fault_in(range) is not none)

  if @fault_in(range) is some(fault) { fail fault }
  self = Sweep { highest: range.last, passed: proof_only(@passed + [range]) }
}

fn Sweep.fault_in(self, range: PageRange) -> Fault? {
  require is_sound(range)

  if range.first <= @highest { return :overlap(page: range.first) }
  if range.first - 1 > @highest { :gap(page: @highest + 1) } else { none }
}

// If the ranges come in order, a fault is real, and no lower page has one.
pub proof fn a_fault_is_the_lowest(sweep: Sweep, range: PageRange, later: [PageRange], page: Int) {
  require is_sound(range), every other in later { other.first >= range.first }

  spec count = owners(sweep.passed + [range] + later, page)
  claim if sweep.fault_in(range) is some(:gap(at)) {
    1 <= at < range.last and (if page == at { count == 0 }) and (if 1 <= page < at { count == 1 })
  }

  claim if sweep.fault_in(range) is some(:overlap(at)) {
    (if page == at { count > 1 }) and (if 1 <= page < at { count == 1 })
  }
}
