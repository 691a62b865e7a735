import random
import system { FakeDisk }

with Fs, Disk, FileInfo, FileControl = FakeDisk.new()

// Step `id` leads to `nexts[id]`, which is a permutation.
fn steps_of(nexts: [u32]) -> List<Step> {
  var steps = List.filled_by(nexts.size, id => {
    length = Distance { entered: u32(id % 3), left: u32(id % 2) }
    Step { id: u32(id), previous: 0, next: nexts[id], length }
  })

  for id, next in nexts { steps[next].previous = u32(id) }
  steps
}

// Ranks the steps, and checks the answer by following the links around each ring.
fn check_ranking(nexts: [u32], memory: Size) {
  space = Space { folder: ".", memory }
  steps = steps_of(nexts)
  var writer = tape.Writer<Step>(space)
  for step in steps { writer.add(step) }
  var ranked = rank(space, writer.rewind(), steps.size), places = List<Place>()
  while ranked.next() is some(place) { places.push(place) }
  expect places.size == steps.size
  expect places.is_empty() or places[anchor].ring == anchor

  var visited = 0
  for ring in places.filter(place => place.ring == place.step).map(place => place.step) {
    var at = ring, entered: u32 = 0, left: u32 = 0
    loop {
      expect places[at] == Place { step: at, ring, offset: Distance { entered, left } }
      entered += steps[at].length.entered
      left += steps[at].length.left
      visited += 1
      at = steps[at].next
      if at == ring { break }
    }
  }

  expect visited == steps.size
}

test "every step of any set of rings gets its place" (count: u8, seed: u8) {
  var nexts = List.filled_by(count, id => u32(id)), rng = random.new(seed)
  rng.shuffle(edit nexts)
  check_ranking(nexts, 1 << 14)
}

test "one long ring, rings of two and rings of one" {
  count = 2000
  memory = each(1 << 15, 1 << 26)
  check_ranking(List.filled_by(count, id => u32((id + 1) % count)), memory)
  check_ranking(List.filled_by(count, id => u32(id ^ 1)), memory)
  check_ranking(List.filled_by(count, id => u32(id)), memory)
}

test "a round removes about a third of a ring, even one whose ids are in order" {
  count = 6000
  round = u32(each(0..4))
  steps = steps_of(List.filled_by(count, id => u32((id + 1) % count)))
  expect 1800 < steps.count(step => is_spliced_out(step, round)) < 2400
}
