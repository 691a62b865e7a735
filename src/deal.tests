import random
import system { FakeDisk }
import ./spool { Scratch, Store }

fn space_of(memory: Size) -> Space { Space { folder: ".", memory, workers: 2 } }

with Fs, Disk, FileInfo, FileControl = FakeDisk.new()
with Scratch = Store(space_of(1 << 30), 0)

data Pair { number: u32, value: u32 }

Pair is Record {
  width = 8
  fn key(self) -> u32 { @number }

  fn store(self, edit bytes: [u8]) {
    bytes.store_le32(0, @number)
    bytes.store_le32(4, @value)
  }

  fn load(bytes: [u8]) -> Pair {
    Pair { number: bytes.load_le32(0), value: bytes.load_le32(4) }
  }
}

// Two workers deal the pairs, and each part of `bits` bits is then sorted in memory.
fn sort_externally(pairs: [Pair], keys: Size, bits: Bits, memory: Size) -> List<Pair> {
  space = space_of(memory)
  ranges = Ranges(0, keys, bits, space.share())
  hands = List.filled_by(2, worker => {
    var dealer = Dealer(space, worker, ranges, space.share())
    for index in worker..pairs.size by 2 { dealer.add(pairs[index]) }
    dealer.finish()
  })

  deals = [Deal { layout: :fixed(Pair.width), ranges, hands }]
  expect deals[0].total_records() == pairs.size
  var out = List<Pair>(), buffer = List<u8>()
  for bucket in 0..ranges.count {
    each_part(
      space,
      0,
      deals,
      bucket,
      (_, _) => bits,
      (narrow, part) => {
        expect narrow[0].ranges.bits <= bits
        start = out.size
        size = narrow[0].load(part, edit buffer)
        each_record(buffer[..size], (pair: Pair) => out.push(pair))
        expect out.size - start == narrow[0].records(part)
        out[start..].sort_by(pair => (pair.number, pair.value))
      },
    )
  }

  out
}

test "it agrees with a sort in memory" (keys: List<u8>) {
  pairs = List.filled_by(keys.size, index => Pair { number: keys[index], value: u32(index) })
  expect sort_externally(pairs, 256, 3, each(0, 2048, 1 << 20))
    == pairs.sorted_by(pair => pair.number)
}

test "it sorts every key below the bound, in one pass or in several" {
  count = each(0, 1, 2, 63, 64, 65, 1000, 9000)
  expected = List.filled_by(count, i => Pair { number: u32(i), value: u32(count - i) })
  var pairs = copy expected, rng = random.new(1)
  rng.shuffle(edit pairs)
  expect sort_externally(pairs, count, 6, each(1 << 14, 1 << 18, 1 << 26)) == expected
}

test "it sorts the largest keys" {
  pairs = [u32.max_value(), 0, 1 << 31].map(number => Pair { number, value: 1 })
  expect sort_externally(pairs, 1 << 32, 0, 1 << 16) == [pairs[1], pairs[2], pairs[0]]
}

test "sized records come back whole, even those that are larger than a slot" {
  space = space_of(each(0, 4000, 1 << 20))
  bodies = [0, 1, 254, 255, 256, 3, 20_000, 16].map(size => List.filled_by(size, i => u8(i % 251)))
  ranges = Ranges(0, bodies.size, 2, space.share())
  var dealer = Dealer(space, 0, ranges, space.share())
  for key, body in reverse bodies {
    dealer.add_sized(u32(key), body.size, (edit room) => {
      room.fill(7)
      room[..body.size].copy_from(body)
    })
  }

  deals = [Deal { layout: :sized, ranges, hands: [dealer.finish()] }]
  var found = List<List<u8>>(), buffer = List<u8>()
  for bucket in 0..ranges.count {
    each_part(
      space,
      1,
      deals,
      bucket,
      (_, _) => 0,
      (narrow, part) => {
        narrow[0].each_block(part, edit buffer, (edit block) => {
          (start, end) = body_at(block, 0)
          expect key_at(block, 0) == found.size and end == block.size
          found.push(copy block[start..end])
        })
      },
    )
  }

  expect found == bodies
}
