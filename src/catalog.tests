import system { FakeDisk }
import ./helpers { catalog_of }
import ./refusal { BadLine }

with Fs, Disk, FileInfo, FileControl = FakeDisk.new()

test "documents are numbered by id, and their links are sorted by parent and date" {
  var found = catalog_of(["c,a,2024-01-01,3,x", "", "ab,,,0", "a,ab,,1", "b,a,2024-01-02,2"])
  expect found.count == 4

  var ids = List<Text>(), listings = List<(Int, Bool, Text)>(), links = List<(Text, u32)>()
  while found.ids.advance() { ids.push(found.ids.key().utf8_lossy()) }
  expect ids == ["a", "ab", "b", "c"]

  while found.listings.advance() {
    listing = Listing.decode(found.listings.value())
    listings.push((listing.pages, listing.has_parent, listing.line.utf8_lossy()))
  }

  expect listings[1] == (0, false, "ab\t\t\t0")
  expect listings[3] == (3, true, "c\ta\t2024-01-01\t3\tx")

  while found.links.advance() {
    link = Link.decode(found.links.key(), found.links.value())
    links.push((link.parent.utf8_lossy(), link.child))
  }

  expect links == [("", 2), ("a", 4), ("a", 3), ("ab", 1)]
}

fn problems_of(lines: [Str]) -> BadInput {
  _ = catalog_of(lines) catch BadInput(bad) { return bad }
  BadInput {}
}

test "every bad line is found, and a repeated id names its first line" {
  expect problems_of(["a,,,1", "b,,,x", "a,,,2", "a,,,1"]).listed == [
    BadLine { line_number: 3, problem: :mistake(:bad_pages) },
    BadLine { line_number: 4, problem: :repeated_id(first_line: 2) },
    BadLine { line_number: 5, problem: :repeated_id(first_line: 2) },
  ]
}

test "bad lines beyond the first hundred are only counted" {
  bad = problems_of(List<Str>.filled(150, "x"))
  expect bad.count == 150 and bad.listed.size == 100
}

test "the pages have to add up to a number that can be printed" {
  expect problems_of(["a,,,9223372036854775806", "b,,,1"]).count == 0
  expect problems_of(["a,,,9223372036854775807", "b,,,1"]) == only_problem(3, :too_many_pages)
}
