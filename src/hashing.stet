// Hashes ids. They're read in whole words, so each needs 16 bytes of padding after it.

// Each run hashes in its own way, so that no input can be made to crowd one bucket.
pub data Seed { low: u64, high: u64 }

pub fn Seed.random() -> Seed {
  bytes = Random.bytes(16)
  Seed { low: bytes.load_le64(0), high: bytes.load_le64(8) }
}

pub inline fn Seed.hash(self, padded: [u8], size: Size) -> u32 {
  finish_hash(@wide_hash(padded, size))
}

pub inline fn Seed.wide_hash(self, padded: [u8], size: Size) -> u64 {
  var state = @low
  for at in 0..size by 16 {
    state = @stir(state, words_of(padded[at..], min(size - at, 16)))
  }

  state
}

pub inline fn Seed.stir(self, state: u64, words: Words) -> u64 {
  (low, high) = (words.low ^ state, words.high ^ @high)
  (low *% high) ^ low.mul_high(high)
}

pub inline fn finish_hash(state: u64) -> u32 { u32((state *% 0x9e37_79b9_7f4a_7c15) >> 32) }

// Up to 16 bytes of an id, padded with NULs, which no id has.
data Words { low: u64, high: u64 }

pub spec fn Words.bytes(self) -> [u8] {
  claim result.size == 16

  @low.le_bytes()[..] + @high.le_bytes()[..]
}

// The 16 bytes from `16 - n` are a mask for the first `n` of 16.
const window: [u8; 32] = window_of_masks()

fn window_of_masks() -> [u8; 32] {
  var bytes = [u8(0); 32]
  bytes[..16].fill(255)
  bytes
}

pub inline fn words_of(padded: [u8], size: Size) -> Words {
  claim size <= 16 and every k in 0..16 {
    result.bytes()[k] == if k < size { padded[k] } else { 0 }
  }

  (bytes, mask) = (padded[..16], window[16 - size..][..16])
  Words {
    low: bytes.load_le64(0) & mask.load_le64(0),
    high: bytes.load_le64(8) & mask.load_le64(8),
  }
}

pub inline fn Words.store(self, edit bytes: [u8], at: Size) {
  claim bytes == (old bytes)[..at] + @bytes() + (old bytes)[at + 16..]

  bytes.store_le64(at, @low)
  bytes.store_le64(at + 8, @high)
}
