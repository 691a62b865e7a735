import system { FakeDisk }
import ./crew { JobList }
import ./helpers { families_of }
import ./spool { Scratch, Store }

// With one worker, documents are numbered in the order of their lines.
fn space() -> Space { Space { folder: ".", memory: 1 << 14 } }

with Fs, Disk, FileInfo, FileControl = FakeDisk.new()
with Scratch = Store(space(), 0), Jobs = JobList()

// Spells out the tour, with a document's letter for entering it and a dot for leaving one. Then
// come the documents that hang from a circle, and those in one. They have to be a, b, c and so on.
fn tour_of(lines: [Str]) -> Text {
  var found = families_of(space(), lines)

  // With no memory for its bits, no document is known to be a leaf.
  if each(false, true) {
    found.parents = Parents(Space { ..space(), memory: 0 }, lines.size, [])
  }

  positions = find(space(), lines.size, found)
  var letters = List.filled(Int(positions.length) + 2, List<u8>()), buffer = List<u8>()
  for bucket in 0..positions.by_document.ranges.count {
    positions.by_document.each(bucket, edit buffer, (it: Position) => {
      letters[it.position].push('a' + u8(it.document - 1))
    })
  }

  texts = letters.map(group => group.sorted().utf8_lossy())
  tour = texts[..positions.length].map(text => text.pad_end(1, '.')).join("")
  "{tour}|{texts[positions.length..].join("|")}"
}

test "the tour goes through each family, with siblings by date" {
  expect tour_of([]) == "||"
  expect tour_of(["a,c,2024-01-02,1", "b,c,2024-01-01,1", "c,,,1", "d,b,,1", "e,,2024-01-01,1"])
    == "e.cbd..a..||"
}

test "documents whose parent is missing come last, and stay beside their siblings" {
  expect tour_of(["a,z,,1", "b,aa,,1", "c,,,1", "d,z,2024-01-01,1", "e,a,,1"]) == "c.b.d.ae..||"
}

test "the documents of a circle are told from those that hang from it" {
  expect tour_of(["a,a,,1"]) == "||a"
  expect tour_of(["a,b,,1", "b,a,,1", "c,a,,1", "d,c,,1", "e,,,1"]) == "e.|cd|ab"
}
