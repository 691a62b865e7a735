// A document's id and parent, and where it's entered and left.
data Placing { id: Str, parent: Str, entering: u32, leaving: u32 }

// Two workers take the documents in turn. One whose parent isn't among them is a stray.
fn passes(placings: [Placing], length: u32) -> Bool {
  var audits = List.filled(2, Audit(length))
  for index, it in placings {
    is_stray = not it.parent.is_empty() and not placings.any(other => other.id == it.parent)
    line = concat(["{it.id}\t{it.parent}\t\t1", List.filled(64, u8(0))])
    audits[index % 2].add(line, Stay { entering: it.entering, leaving: it.leaving }, is_stray)
  }

  other = audits.remove(1)
  audits[0].merge(other)
  audits[0].passes()
}

// Reads a tour that has a small letter for entering a document, and a capital for leaving it.
fn placings_of(links: [(Str, Str)], tour: Str) -> List<Placing> {
  links.map(((id, parent)) => Placing {
    id,
    parent,
    entering: u32(tour.find_or_end(id[0])),
    leaving: u32(tour.find_or_end(id.upper_ascii()[0])),
  })
}

fn tour_passes(links: [(Str, Str)], tour: Str) -> Bool {
  passes(placings_of(links, tour), u32(tour.size))
}

const family: [(Str, Str)] = [("a", ""), ("b", "a"), ("c", "a"), ("d", "b"), ("s", "lost")]

test "a right tour passes, whichever sibling comes first" {
  expect tour_passes([], "")
  expect tour_passes(family, each("abdDBcCAsS", "acCbdDBAsS"))
}

test "a document in the wrong family fails, though no position is skipped or repeated" {
  expect not tour_passes(family, each("abBcdDCAsS", "abBdDcCAsS", "abdDBAcCsS", "adbBDcCAsS"))
  expect not tour_passes(family, "abdDBcCsSA")
}

test "a stray before a complete family fails" { expect not tour_passes(family, "sSabdDBcCA") }

test "a gap, or a document that's left out or there twice, fails" {
  expect not tour_passes(family, each("..abdDBcCAsS", "abd..DBcCAsS", "abdDBcCAsS.."))
  right = placings_of(family, "abdDBcCAsS")
  at = each(0..right.size)
  expect not passes(right[..at] + right[at + 1..], 10)
  expect not passes(right + [right[at]], 10)
}

test "of all the ways to place three documents, only the family orders pass" {
  set_time_limit(120s)
  links: [(Str, Str)] = [("a", ""), ("b", "a"), ("c", each("a", "b"))]
  var passed = List<Text>(), placings = placings_of(links, "")
  for choice in 0..6.pow(6) {
    var tour = List.filled(6, u8('.'))
    for index, edit it in placings {
      (it.entering, it.leaving) =
        (u32(choice / 36.pow(index) % 6), u32(choice / 36.pow(index) / 6 % 6))
      (tour[it.entering], tour[it.leaving]) = (it.id[0], it.id[0] - 32)
    }

    if passes(placings, 6) { passed.push(tour.utf8_lossy()) }
  }

  expect passed.sorted().join(" ") == if links[2].1 == "a" { "abBcCA acCbBA" } else { "abcCBA" }
}

test "ids of any two lengths get the hashes that they would alone" {
  seed = Seed.random()
  for id_size in 1..70 {
    for parent_size in 0..70 {
      (id, parent) = ("i".repeat(id_size), "p".repeat(parent_size))
      padded = concat(["{id}\t{parent}\t\t1", List.filled(64, u8(0))])
      hashes = [id, parent].map(text => seed.wide_hash(text.pad_end(90, 'x'), text.size))
      expect hash_columns(seed, padded) == (hashes[0], hashes[1], parent_size > 0)
    }
  }
}
