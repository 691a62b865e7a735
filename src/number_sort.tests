import random
import system { FakeDisk }

with Fs, Disk, FileInfo, FileControl = FakeDisk.new()

data Pair { number: u32, value: u32 }

Pair is Record, Keyed {
  width = 8
  fn key(self) -> u32 { @number }

  fn store(self, edit bytes: [u8]) {
    bytes.store_le32(0, @number)
    bytes.store_le32(4, @value)
  }

  fn load(bytes: [u8]) -> Pair {
    Pair { number: bytes.load_le32(0), value: bytes.load_le32(4) }
  }
}

fn sort_externally(pairs: [Pair], key_count: Size, memory: Size) -> List<Pair> {
  var sorter = Sorter<Pair>(Space { folder: ".", memory }, key_count)
  for pair in pairs { sorter.add(pair) }
  var sorted = sorter.finish(), out = List<Pair>()
  while sorted.next() is some(pair) { out.push(pair) }
  out
}

test "it agrees with a sort in memory" (keys: List<u8>) {
  pairs = Set.of(keys).keys().map(key => Pair { number: key, value: u32(key) * 3 })
  expect sort_externally(pairs, 256, each(0, 2048, 1 << 20)) == pairs.sorted_by(pair => pair.number)
}

test "it sorts every key below the bound, in one pass or in several" {
  count = each(0, 1, 2, 63, 64, 65, 1000, 9000)
  expected = List.filled_by(count, i => Pair { number: u32(i), value: u32(count - i) })
  var pairs = copy expected, rng = random.new(1)
  rng.shuffle(edit pairs)
  expect sort_externally(pairs, count, each(1 << 14, 1 << 18, 1 << 26)) == expected
}

test "it sorts the largest keys" {
  pairs = [u32.max_value(), 0, 1 << 31].map(number => Pair { number, value: 1 })
  expect sort_externally(pairs, 1 << 32, 1 << 32) == [pairs[1], pairs[2], pairs[0]]
}
