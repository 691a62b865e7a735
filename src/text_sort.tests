import random
import system { FakeDisk }

with Fs, Disk, FileInfo, FileControl = FakeDisk.new()

// Each value is its entry's position, so this checks that the sort is stable too.
fn check_sort(keys: [List<u8>], memory: Size) {
  var sorter = Sorter(Space { folder: ".", memory })
  for index, key in keys { sorter.add(key, "{index}") }
  var sorted = sorter.finish()
  for index in List.filled_by(keys.size, i => i).sorted_by(i => keys[i]) {
    expect sorted.advance()
    expect sorted.key() == keys[index] and sorted.value() == "{index}".bytes
  }

  expect not sorted.advance()
  expect not sorted.advance()
}

// Keys made of these often tie, share long prefixes, or end at the edge of a five-byte word.
table Piece | bytes: [u8] {
  zero      | [0]
  high      | [255]
  four      | "aaaa"
  five      | "aaaaa"
}

test "it agrees with a stable sort in memory" (keys: List<List<Piece>>) {
  check_sort(keys.map(pieces => pieces.flat_map(piece => copy piece.bytes)), each(256, 1 << 20))
}

fn random_keys(count: Size) -> List<List<u8>> {
  var rng = random.new(1)
  List.filled_by(count, _ => {
    var key = List<u8>()
    for _ in 0..rng.below(7) { key.extend(Piece.all[rng.below(4)].bytes) }
    key
  })
}

test "it sorts any number of runs, by merging them in stages" {
  check_sort(random_keys(each(31, 32, 33, 63, 95, 1023, 1025)), 0)  // Each entry is a run.
}

test "it sorts large buffers" { check_sort(random_keys(20_000), each(1 << 19, 1 << 24)) }
