// Turns the sorted parent links into a tour that enters and leaves every document.
//
// Document 0 stands for the whole collection. Its children are the documents that have no parent,
// and then those whose parent is missing. Leaving it leads back to entering it, so the tour is a
// ring. Documents with circular ancestry are out of its reach, and form other rings.
import ./catalog { Link }
import ./number_sort { Keyed, Sorted, Sorter }
import ./ranking { Distance, Step }
import ./scratch { Space }
import ./tape { Record }
import ./text_sort
import ./text_tape

const collection: u32 = 0

// So the tour begins at ranking's anchor, and a document's two steps are neighbors on a tape.
pub fn enter(document: u32) -> u32 { 2 * document }

pub fn leave(document: u32) -> u32 { 2 * document + 1 }

pub fn step_count(documents: Size) -> Size { 2 * (documents + 1) }

// The steps before a document is entered, and after it's left.
data Outside { document: u32, before: u32, after: u32 }

// The steps after a document is entered, and before it's left. Only parents have one.
data Inside { document: u32, first: u32, last: u32 }

// Takes a catalog's ids and links, and returns the steps in order of id.
pub fn build(
  space: Space,
  documents: Size,
  take ids: text_tape.Reader,
  take links: text_sort.Sorted,
) -> tape.Reader<Step> {
  var outsides = Sorter<Outside>(space, documents + 1), insides = tape.Writer<Inside>(space)
  top = chain_siblings(Directory(ids), links, edit outsides, edit insides)
  var steps = tape.Writer<Step>(space)
  around = Outside { document: collection, before: leave(collection), after: enter(collection) }
  add_steps(edit steps, around, top)

  var sorted = outsides.finish(), parents = insides.rewind(), next_parent = parents.next()
  while sorted.next() is some(outside) {
    if next_parent is some(inside) and inside.document == outside.document {
      add_steps(edit steps, outside, inside)
      next_parent = parents.next()
    } else {
      add_steps(edit steps, outside, childless(outside.document))
    }
  }

  steps.rewind()
}

fn childless(document: u32) -> Inside {
  Inside { document, first: leave(document), last: enter(document) }
}

fn add_steps(edit steps: tape.Writer<Step>, outside: Outside, inside: Inside) {
  (entering, leaving) = (enter(outside.document), leave(outside.document))
  (entered, left) = (Distance { entered: 1 }, Distance { left: 1 })
  steps.add(Step { id: entering, previous: outside.before, next: inside.first, length: entered })
  steps.add(Step { id: leaving, previous: inside.last, next: outside.after, length: left })
}

// Adds every document's Outside and every parent's Inside, and returns the collection's Inside.
fn chain_siblings(
  take ids: Directory,
  take sorted_links: text_sort.Sorted,
  edit outsides: Sorter<Outside>,
  edit insides: tape.Writer<Inside>,
) -> Inside {
  var directory = take ids, links = take sorted_links
  var top = Siblings { parent: collection }, current: Siblings? = none
  while links.advance() {
    link = Link.decode(links.key(), links.value())
    parent = directory.find(link.parent) else {
      top.add(link.child, edit outsides)
      continue
    }

    if current is some(done) and done.parent != parent {
      insides.add(done.close(edit outsides))
      current = none
    }

    var siblings = current else Siblings { parent }
    siblings.add(link.child, edit outsides)
    current = siblings
  }

  if current is some(done) { insides.add(done.close(edit outsides)) }
  top.close(edit outsides)
}

// Finds documents' numbers in one pass over their ids, so it has to be asked in order of id.
type Directory { ids: text_tape.Reader, number: Size, is_done: Bool }

fn Directory.new(take ids: text_tape.Reader) -> Directory {
  var directory = Directory { ids, number: 0, is_done: false }
  directory.advance()
  directory
}

fn Directory.advance(edit self) {
  @is_done = not @ids.advance()
  @number += 1
}

fn Directory.find(edit self, id: [u8]) -> u32? {
  while not @is_done and @ids.key().less(id) { @advance() }
  if not @is_done and @ids.key() == id { u32(@number) } else { none }
}

// One parent's children so far. The latest one's Outside waits until it's known what comes after.
data Siblings { parent: u32, first: u32? = none, latest: u32 = 0, before_latest: u32 = 0 }

fn Siblings.add(edit self, child: u32, edit outsides: Sorter<Outside>) {
  if @first is none {
    @first = child
    @before_latest = enter(@parent)
  } else {
    outsides.add(Outside { document: @latest, before: @before_latest, after: enter(child) })
    @before_latest = leave(@latest)
  }

  @latest = child
}

fn Siblings.close(self, edit outsides: Sorter<Outside>) -> Inside {
  first = @first else return childless(@parent)
  outsides.add(Outside { document: @latest, before: @before_latest, after: leave(@parent) })
  Inside { document: @parent, first: enter(first), last: leave(@latest) }
}

// The records' layouts on disk.

Outside is Record, Keyed {
  width = 12

  fn key(self) -> u32 { @document }

  inline fn store(self, edit bytes: [u8]) {
    bytes.store_le32(0, @document)
    bytes.store_le32(4, @before)
    bytes.store_le32(8, @after)
  }

  fn load(bytes: [u8]) -> Outside {
    Outside { document: bytes.load_le32(0), before: bytes.load_le32(4), after: bytes.load_le32(8) }
  }
}

Inside is Record {
  width = 12

  inline fn store(self, edit bytes: [u8]) {
    bytes.store_le32(0, @document)
    bytes.store_le32(4, @first)
    bytes.store_le32(8, @last)
  }

  fn load(bytes: [u8]) -> Inside {
    Inside { document: bytes.load_le32(0), first: bytes.load_le32(4), last: bytes.load_le32(8) }
  }
}
