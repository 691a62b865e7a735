import system { FakeDisk }
import ./helpers { catalog_of, small_space }

with Fs, Disk, FileInfo, FileControl = FakeDisk.new()

// Spells out each ring, with a capital for entering a document and a small letter for leaving it.
// The documents have to be named a, b, c and so on.
fn rings_of(lines: [Str]) -> List<Text> {
  var found = catalog_of(lines), steps = List<Step>()
  var built = build(small_space(), found.count, take found.ids, take found.links)
  while built.next() is some(step) { steps.push(step) }
  expect steps.size == step_count(lines.size)

  var rings = List<Text>(), seen = Set<u32>()
  for start in 0..steps.size {
    var ring = "", at = u32(start)
    while seen.add(at) {
      expect steps[at].id == at and steps[steps[at].next].previous == at
      ring.push_char("()AaBbCcDdEe".char_list()[at])
      at = steps[at].next
    }

    if not ring.is_empty() { rings.push(ring) }
  }

  rings
}

test "the tour goes through each family, with siblings by date" {
  expect rings_of([]) == ["()"]
  expect rings_of(["a,c,2024-01-02,1", "b,c,2024-01-01,1", "c,,,1", "d,b,,1", "e,,2024-01-01,1"])
    == ["(EeCBDdbAac)"]
}

test "documents whose parent is missing come last, and stay beside their siblings" {
  expect rings_of(["a,z,,1", "b,aa,,1", "c,,,1", "d,z,2024-01-01,1", "e,a,,1"]) == ["(CcBbDdAEea)"]
}

test "the documents of a circle are entered in one ring, and left in another" {
  expect rings_of(["a,a,,1"]) == ["()", "A", "a"]
  expect rings_of(["a,b,,1", "b,a,,1", "c,a,,1"]) == ["()", "AB", "abCc"]
}
