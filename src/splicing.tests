import random
import system { FakeDisk }
import ./crew { JobList, Jobs }
import ./spool { Scratch, Store }

fn space_of(memory: Size) -> Space { Space { folder: ".", memory, workers: 2 } }

with Fs, Disk, FileInfo, FileControl = FakeDisk.new()
with Scratch = Store(space_of(1 << 30), 0), Jobs = JobList()

// Step `id` leads to `nexts[id]`, which is a permutation.
fn steps_of(nexts: [u32]) -> List<Step> {
  var steps = List.filled_by(nexts.size, id => {
    Step { id: u32(id), previous: 0, next: nexts[id], length: u32(id % 3 + 1) }
  })

  for id, next in nexts { steps[next].previous = u32(id) }
  steps
}

// Every fifth step only learns of the one before it from a change.
fn places_of(steps: [Step], space: Space) -> (List<u32>, u32) {
  ranges = ranges_for(space, steps.size)
  var dealer = Dealer(space, 0, ranges, 1000), changes = Dealer(space, 1, ranges, 1000)
  for step in steps {
    if step.id % 5 == 0 {
      changes.add(NewPrevious { step: step.id, previous: step.previous })
    }

    dealer.add(if step.id % 5 == 0 { Step { ..step, previous: 0 } } else { step })
  }

  changed = deal.of<NewPrevious>(ranges, [changes.finish()])
  ranking = rank(space, deal.of<Step>(ranges, [dealer.finish()]), changed)
  var places = List<Place>(), buffer = List<u8>()
  for bucket in 0..ranges.count {
    size = ranking.places.load(bucket, edit buffer)
    deal.each_record(buffer[..size], (place: Place) => places.push(place))
  }

  places.sort_by(place => place.step)
  expect places.map(place => place.step) == steps.map(step => step.id)
  (places.map(place => place.place), ranking.length)
}

// Ranks the steps, and checks the answer by following the links around each ring.
fn check_ranking(nexts: [u32], memory: Size) {
  steps = steps_of(nexts)
  (places, length) = places_of(steps, space_of(memory))
  var seen = Set<u32>(), at = anchor, distance: u32 = 0
  while seen.add(at) {
    expect places[at] == distance
    distance += steps[at].length
    at = steps[at].next
  }

  expect length == distance
  var other_rings = Set<u32>()
  for start in steps {
    if seen.has(start.id) { continue }
    expect places[start.id] >= length and other_rings.add(places[start.id])
    at = start.id
    while seen.add(at) {
      expect places[at] == places[start.id]
      at = steps[at].next
    }
  }
}

test "every step of any set of rings gets its place" (count: u8, seed: u8) {
  var nexts = List.filled_by(Int(count) + 1, id => u32(id)), rng = random.new(seed)
  rng.shuffle(edit nexts)
  check_ranking(nexts, each(1 << 8, 1 << 14))
}

test "one long ring, rings of two and rings of one" {
  count = 2000
  memory = each(1 << 15, 1 << 26)
  check_ranking(List.filled_by(count, id => u32((id + 1) % count)), memory)
  check_ranking(List.filled_by(count, id => u32(id ^ 1)), memory)
  check_ranking(List.filled_by(count, id => u32(id)), memory)
}

test "a round removes about a third of a ring, even one whose ids are in order" {
  count = 6000
  round = u32(each(0..4))
  steps = steps_of(List.filled_by(count, id => u32((id + 1) % count)))
  expect 1800 < steps.count(step => is_spliced_out(step, round)) < 2400
}
