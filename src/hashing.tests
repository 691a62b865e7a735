fn hash_of(seed: Seed, id: [u8], filler: u8) -> u64 {
  seed.wide_hash(concat([id, List.filled(16, filler)]), id.size)
}

test "a hash depends on every byte of an id, and on none after it" {
  seed = Seed.random()
  var hashes = Set<u64>()
  for size in 0..40 {
    id = List.filled(size, u8('a'))
    expect hash_of(seed, id, 0) == hash_of(seed, id, 'a') and hashes.add(hash_of(seed, id, 0))
    for at in 0..size {
      expect hashes.add(hash_of(seed, concat([id[..at], "b", id[at + 1..]]), 0))
    }
  }
}
