import random
import system { FakeDisk }
import ./helpers { small_space }
import ./spool { Scratch, Store }

with Fs, Disk, FileInfo, FileControl = FakeDisk.new()
with Scratch = Store(small_space(), 0)

// Each of two workers collects half of the ranges.
fn highest_of(ranges: [(Int, Int)]) -> PageCount {
  var hands = List<Hand>()
  for worker, half in [ranges[..ranges.size / 2], ranges[ranges.size / 2..]] {
    var collector = Collector(small_space(), worker)
    for (first, last) in half { collector.add(PageRange { first, last }) }
    hands.push(collector.finish())
  }

  check(small_space(), deal.pile(hands))
}

fn check_by_counting(ranges: [(Int, Int)]) {
  highest = ranges.map(range => range.1).max() else 0
  for page in 1..=highest {
    owners = ranges.count(range => range.0 <= page <= range.1)
    if owners == 1 { continue }
    expect highest_of(ranges) fails Fault(fault)
      and fault == if owners == 0 { :gap(page) } else { :overlap(page) }
    return
  }

  expect highest_of(ranges) == highest
}

fn each_range() -> (Int, Int) {
  first = each(1..=4)
  (first, each(first..=4))
}

test "any three ranges of a few pages get the answer that counting gives" {
  check_by_counting([])
  check_by_counting([each_range(), each_range(), each_range()])
}

test "so do many in any order, with a few of them moved" (seed: u8, is_shuffled: Bool) {
  var rng = random.new(seed), ranges = List<(Int, Int)>(), highest = 0
  for _ in 0..300 {
    (count, shift) = (1 + rng.below(3), if rng.below(300) == 0 { rng.below(5) - 2 } else { 0 })
    ranges.push((max(highest + 1 + shift, 1), max(highest + count + shift, 1)))
    highest += count
  }

  if is_shuffled { rng.shuffle(edit ranges) }
  check_by_counting(ranges)
}

test "pages go up to 2^63 - 1" {
  most = Int.max_value()
  expect highest_of([(most, most), (1, most - 1)]) == most
  expect highest_of([(1, most - 2), (most, most)]) fails Fault.gap(page: 9223372036854775806)
  expect highest_of([(1, most), (1, most), (1, 1)]) fails Fault.overlap(page: 1)
}
