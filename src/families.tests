import random
import system { FakeDisk }
import ./crew { JobList, Jobs }
import ./helpers { each_id_size, families_of, ids_with, input_of }
import ./spool { Scratch, Store }

// In the smaller memory, a family of a hundred is sorted on disk.
fn space_of(memory: Size) -> Space { Space { folder: ".", memory, workers: 1 } }

fn either_space() -> Space { space_of(each(1 << 14, 1 << 22)) }

with Fs, Disk, FileInfo, FileControl = FakeDisk.new()
with Scratch = Store(space_of(1 << 30), 0), Jobs = JobList()

// With one worker, documents are numbered in the order of their lines.
fn children_of(found: Families) -> Map<u32, List<u32>> {
  var children = Map<u32, List<u32>>(), parent: u32 = 0, buffer = [u8(0); 4]
  for list in found.lists {
    list.each_piece(edit buffer, bytes => {
      number = bytes.load_le32(0)
      if number >= is_id {
        parent = number ^ is_id
        expect not children.has(parent)
        children[parent] = []
      } else {
        children.get_or_insert(parent, []).push(number)
      }
    })
  }

  children
}

test "the collection has the top level by date, and then the strays by their parents' ids" {
  lines = ["a,z,,1", "b,aa,,1", "c,,,1", "d,z,2024-01-01,1", "e,a,,1", "f,,2024-01-01,1"]
  space = either_space()
  linked = links.read(space, input_of(lines))
  (found, strays) = find(space, linked.all.rows, linked.by_parent, linked.top_level)
  expect children_of(found) == Map<u32, List<u32>>.of_pairs([(0, [6, 3, 2, 4, 1]), (1, [5])])
  var listed = List<u32>(), buffer = List<u8>()
  strays.each(0, edit buffer, (stray: Stray) => listed.push(stray.document))
  expect listed.sorted() == [1, 2, 4]
  expect [1, 2, 3, 4, 5, 6].filter(number => found.parents.may_have(u32(number))) == [1]
}

test "a family of any size is in order of date, to the nanosecond, and then of id" {
  count = each(1, 2, 3, 12, 13, 300)
  rising = ["2024-01-01", "2024-01-01T00:00:00.5Z", "2024-01-01T00:00:01Z", ""]
  var ranks = List.filled_by(count, rank => rank), rng = random.new(1)
  rng.shuffle(edit ranks)
  lines = ranks.map(rank => "{(count - rank) % 7}{rank},p,{rising[rank * 4 / count]},1") + ["p,,,0"]
  expected = List
    .filled_by(count, index => u32(index + 1))
    .sorted_by(number => { (ranks[number - 1] * 4 / count, lines[number - 1][..]) })

  children = children_of(families_of(either_space(), lines.map(line => line[..])))
  expect children.size == 2 and children.get(u32(count + 1)) == expected
}

// The tie is all of its part's links, which leaves the least room to spare.
test "undated siblings go by id, in whatever order they arrive" (numbers: List<u16>) {
  ids = Set.of(numbers).keys().map(number => "{number}")
  lines = ids.map(id => "{id},p,,1") + ["p,,,0"]
  expected =
    List.filled_by(ids.size, index => u32(index + 1)).sorted_by(number => ids[number - 1][..])
  children = children_of(families_of(space_of(1 << 22), lines.map(line => line[..])))
  expect (children.get(u32(lines.size)) else []) == expected
}

test "a large family whose parent is missing is all strays" {
  lines = List.filled_by(300, index => "{index.zero_pad(3)},lost,,1")
  found = families_of(either_space(), lines.map(line => line[..]))
  expect children_of(found).get(collection) == List.filled_by(300, index => u32(index + 1))
}

test "a repeated id is noticed, even that of a large family's parent" {
  lines = ["p,,,1", "p,q,,2"] + List.filled_by(each(0, 300), index => "{index},p,,1")
  expect families_of(either_space(), lines.map(line => line[..])) fails Refused {}
}

// Real ids seldom share a hash, so this gives them all the same one. The ids are numbered from 1,
// and then come the links to these parents.
fn children_by_one_hash(space: Space, ids: [Text], parents: [Text]) -> Map<u32, List<u32>> {
  texts = ids.map(id => "{id}\0") + parents.map(parent => "{parent}\0date!x")
  var dealer = Dealer(space, 0, deal.one_bucket, 1000)
  for index, text in texts {
    dealer.add_sized(7, text_at + text.size, (edit body) => {
      body.store_le32(0, u32(index + 1) | if index < ids.size { is_id } else { 0 })
      body[text_at..][..text.size].copy_from(text)
    })
  }

  by_parent = deal.pile([dealer.finish()])
  top_level = deal.pile([])
  children_of(find(space, texts.size, by_parent, top_level).0)
}

test "ids that have the same hash are told apart" {
  stem = "s".repeat(each(0, 5, 6, 13, 14, 15, 300))
  (ids, parents) = (["{stem}a", "{stem}b", "{stem}ab"], ["{stem}b", "{stem}c"])
  expect children_by_one_hash(space_of(1 << 22), ids, parents)
    == Map<u32, List<u32>>.of_pairs([(0, [5]), (2, [4])])
}

test "ids that differ in any one byte are told apart, in memory and on disk" {
  set_time_limit(120s)
  size = each_id_size()
  (ids, lost) = (ids_with('a', size) + ids_with('b', size), ids_with('c', size))

  // The smaller memory is less than the records take, so they're sorted on disk.
  space = space_of(each(128 + 2 * ids.size * size, 1 << 27))
  var expected = Map<u32, List<u32>>()
  for number in 1..=ids.size { expected[u32(number)] = [u32(ids.size + number)] }
  expected[collection] = List.filled_by(lost.size, index => u32(2 * ids.size + index + 1))
  expect children_by_one_hash(space, ids, ids + lost) == expected
}

test "documents that there's no bit for may have children" {
  parents = Parents(space_of(64), 1000, [])
  expect not parents.may_have(63) and parents.may_have(64)
}
