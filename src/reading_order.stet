// Puts the catalog's documents in the order that the tour enters them, and writes them out.
import io
import ./catalog { Catalog, Listing }
import ./pages { Pager }
import ./ranking { Place, anchor }
import ./scratch { Space }
import ./tape
import ./text_sort
import ./text_tape
import ./tour

pub table Status    | label: Str          | is_placed: Bool | meaning: Str {
  ok                | "ok"                | true            | "in a complete family"
  missing_parent    | "missing-parent"    | true            | "the parent isn't in the input"
  missing_ancestor  | "missing-ancestor"  | true            | "inside one whose parent is missing"
  circular          | "circular"          | false           | "its own ancestor, so it has no pages"
  circular_ancestor | "circular-ancestor" | false           | "inside a circle, so it has no pages"
}

// How many documents have each status.
pub type Tally { counts: [Size; 5] = [0; 5] }

pub fn Tally.new() -> Tally { Tally {} }

pub fn Tally.of(self, status: Status) -> Size { @counts[Int(status)] }

// Each row's key is its position. Its value is its Standing, its depth and its Listing.
pub type ReadingOrder { header: List<u8>, count: Size, rows: text_sort.Sorted }

const depth_at = 1
const listing_at = 5
const chunk_bytes = 64 * 1024

// Where the ranking found a document.
type Standing = in_tour | in_circle | below_circle

// A circle of parents has two sides, so the steps that enter its documents form one ring, and the
// steps that leave them form another. A family that hangs from it is wholly in one of the two.
fn standing_of(entering: Place, leaving: Place) -> Standing {
  if entering.ring == anchor { return :in_tour }
  if entering.ring == leaving.ring { :below_circle } else { :in_circle }
}

pub fn arrange(space: Space, take found: Catalog) -> ReadingOrder {
  Catalog { header, count, ids, listings, links } = take found
  steps = tour.build(space, count, ids, links)
  places = ranking.rank(space, steps, tour.step_count(count))
  ReadingOrder { header, count, rows: sort_rows(space, count, places, listings) }
}

fn sort_rows(
  space: Space,
  count: Size,
  take ranked: tape.Reader<Place>,
  take numbered: text_tape.Reader,
) -> text_sort.Sorted {
  var places = take ranked, listings = take numbered
  var rows = text_sort.Sorter(space), value = List<u8>()
  _ = places_of(edit places, 0)  // The collection itself has no row.
  for number in 1..=count {
    (entering, leaving) = places_of(edit places, u32(number))
    if not listings.advance() { panic("every document has a listing") }

    // The tour enters the collection first, so positions start at 1, and it adds a level. Documents
    // that the tour doesn't reach come after all the rest, in order of id.
    standing = standing_of(entering, leaving)
    (position, depth) = if standing == :in_tour {
      (entering.offset.entered, entering.offset.entered - entering.offset.left - 1)
    } else {
      (u32(count + number), u32(0))
    }

    value.clear()
    value.push(u8(Int(standing)))
    value.put_le32(depth)
    value.extend(listings.value())
    rows.add(position.be_bytes(), value)
  }

  rows.finish()
}

// Reads the places of the steps that enter and leave the next document.
fn places_of(edit places: tape.Reader<Place>, document: u32) -> (Place, Place) {
  (some(entering), some(leaving)) = (places.next(), places.next()) else panic("a step has no place")
  if entering.step != tour.enter(document) or leaving.step != tour.leave(document) {
    panic("a step's place is out of order")
  }

  (entering, leaving)
}

// Writes a header, and then each document's line with four columns in front of it.
pub fn ReadingOrder.write(edit self, add: fn([u8]) fails io.Error) -> Tally {
  var out = concat(["depth\tfirst_page\tlast_page\tstatus\t", @header, "\n"])
  var tally = Tally(), pager = Pager(), written = 0
  while @rows.advance() {
    value = @rows.value()
    (depth, listing) = (value.load_le32(depth_at), Listing.decode(value[listing_at..]))
    status: Status = match Standing.all[value[0]] {
      :in_circle => :circular
      :below_circle => :circular_ancestor
      :in_tour if depth == 0 and listing.has_parent => :missing_parent
      // The tour visits all the complete families before the first broken one.
      :in_tour => if tally.of(:missing_parent) > 0 { :missing_ancestor } else { :ok }
    }

    written += 1
    if status.is_placed and @rows.key().load_be32(0) != written { panic("a position was skipped") }
    tally.counts[Int(status)] += 1
    add_row(edit out, edit pager, status, depth, listing)
    if out.size >= chunk_bytes {
      add(out)
      out.clear()
    }
  }

  if written != @count { panic("a document was lost") }
  add(out)
  tally
}

fn add_row(edit out: List<u8>, edit pager: Pager, status: Status, depth: u32, listing: Listing) {
  if status.is_placed { out.extend_number(depth, 10) }
  out.push('\t')
  if status.is_placed and pager.assign(listing.pages) is some(range) {
    out.extend_number(range.first, 10)
    out.push('\t')
    out.extend_number(range.last, 10)
  } else {
    out.push('\t')
  }

  out.push('\t')
  out.extend(status.label)
  out.push('\t')
  out.extend(listing.line)
  out.push('\n')
}
