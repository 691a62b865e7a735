// Runs the passes that put the documents in reading order, and prints each with four columns in
// front.
import ./buffers { make_room }
import ./deal { Bits, Deal }
import ./input { Input }
import ./pages { Pager }
import ./quick_parse
import ./refusal { Refused }
import ./rows { Rows }
import ./scratch { Space }
import ./families
import ./links
import ./positions
import ./text_sort

pub table Status    | label: Str          | is_placed: Bool | meaning: Str {
  ok                | "ok"                | true            | "in a complete family"
  missing_parent    | "missing-parent"    | true            | "the parent isn't in the input"
  missing_ancestor  | "missing-ancestor"  | true            | "inside one whose parent is missing"
  circular          | "circular"          | false           | "its own ancestor, so it has no pages"
  circular_ancestor | "circular-ancestor" | false           | "inside a circle, so it has no pages"
}

// How many documents have each status.
pub type Tally { counts: [Size; 5] = [0; 5] }

pub fn Tally.new() -> Tally { Tally {} }

pub fn Tally.of(self, status: Status) -> Size { @counts[Int(status)] }

pub data ReadingOrder { space: Space, header: List<u8>, count: Size, rows: Rows }

// Fails with a `refusal.BadInput` if the input has a problem.
pub fn arrange(space: Space, source: Input) -> ReadingOrder {
  run_passes(space, source) catch Refused(_) { fail refusal.explain(space, source) }
}

fn run_passes(space: Space, source: Input) -> ReadingOrder {
  links.Links { header, count, by_parent, top_level, spans } = links.read(space, source)
  lists = families.find(space, count, by_parent, top_level)
  first_stray = lists.first_stray
  found = positions.find(space, count, lists)
  ReadingOrder {
    space,
    header,
    count,
    rows: rows.deal_out(space, source, spans, found, first_stray),
  }
}

pub fn ReadingOrder.buckets(self) -> Size { @rows.placed[0].ranges.count }

// Writes a header, and then each document's row.
pub fn ReadingOrder.write<E>(self, add: fn([u8]) fails E) -> Tally {
  var printer = Printer(self), part = Part()
  for bucket in 0..@buckets() {
    @each_part(0, bucket, edit part, ordered => {
      printer.print_part(@rows, ordered, (edit piece) => add(piece))
    })
  }

  printer.finish(self, (edit piece) => add(piece))
}

// Puts each part of a bucket in order, in `part`.
pub fn ReadingOrder.each_part<E>(
  self,
  worker: Size,
  bucket: Size,
  edit part: Part,
  visit: fn(Part) fails E,
) {
  deal.each_part(
    rows.ordering_space(@space),
    worker,
    @rows.placed,
    bucket,
    (deals, narrow) => widest_part(@space, deals[0], narrow),
    (deals, narrow) => {
      part.load(deals[0], narrow)
      visit(part)
    },
  )
}

// The rows and the table are kept from part to part, so each has a limit of its own.
fn widest_part(space: Space, placed: Deal, part: Size) -> Bits {
  excess = placed.bytes(part) / rows.part_bytes(space)
  bits = if excess == 0 { placed.ranges.bits } else { placed.ranges.bits - excess.bit_width() - 1 }
  bits.clamp(0, rows.table_bits(space))
}

// Some rows, and `offsets[..count]` of them in order of position.
pub type Part { rows: List<u8> = [], offsets: List<u32> = [], count: Size = 0 }

pub fn Part.new() -> Part { Part {} }

const no_row = u32.max_value()

fn Part.load(edit self, placed: Deal, part: Size) {
  size = placed.load(part, edit @rows, input.padding_bytes)
  (first, keys) = (placed.ranges.first_key(part), placed.ranges.keys_in(part))
  make_room(edit @offsets, keys, 0)
  @offsets[..keys].fill(no_row)
  var at = 0
  while at < size {
    @offsets[deal.key_at(@rows, at) - first] = u32(at)
    at = deal.body_at(@rows, at).1
  }

  var count = 0
  for key in 0..keys {
    offset = @offsets[key]
    @offsets[count] = offset
    count += Int(offset != no_row)
  }

  @count = count
}

const max_piece_bytes = 256 * 1024
const prefetch_distance = 12

// `open` is how many documents the tour is inside, just after it has entered the latest.
pub type Printer {
  out: List<u8>,
  piece_bytes: Size,
  pager: Pager = Pager(),
  placed: Size = 0,
  open: Size = 0,
  tally: Tally = Tally(),
}

pub fn Printer.new(order: ReadingOrder) -> Printer {
  Printer {
    out: concat(["depth\tfirst_page\tlast_page\tstatus\t", order.header, "\n"]),
    piece_bytes: min(order.space.memory / 64, max_piece_bytes),
  }
}

// The parts have to come in order. `add` is given each piece of the output, and may take it.
pub fn Printer.print_part<E>(edit self, all: Rows, part: Part, add: fn(edit List<u8>) fails E) {
  var done = 0
  while done < part.count {
    done = @fill_piece(part.rows, part.offsets[..part.count], done, all.strays_from)
    if @out.size >= @piece_bytes { @flush(add) }
  }
}

fn Printer.flush<E>(edit self, add: fn(edit List<u8>) fails E) {
  add(edit @out)
  @out.clear()
  @out.reserve_exact(@piece_bytes + 1024)
}

// Prints the rows from the one at index `from` until the piece is full, and returns where it got
// to.
simd fn Printer.fill_piece(
  edit self,
  rows: [u8],
  offsets: [u32],
  from: Size,
  strays_from: u32,
) -> Size {
  for index in from..offsets.size {
    if offsets.get(index + prefetch_distance) is some(later) {
      rows.prefetch(later)
      rows.prefetch(Int(later) + 64)
    }

    position = deal.key_at(rows, offsets[index])
    (start, end) = deal.body_at(rows, offsets[index])

    // The position counts the documents that were entered, and the ones of those that were left.
    depth = 2 * @placed - position
    if depth < 0 or depth > @open { panic("a position was skipped or repeated") }
    @placed += 1
    @open = depth + 1

    // The tour visits all the complete families before the first stray.
    status: Status = if position < strays_from {
      :ok
    } else if depth == 0 {
      :missing_parent
    } else {
      :missing_ancestor
    }

    @out.extend_number(depth, 10)
    @out.push('\t')
    if @pager.assign(quick_parse.pages(rows[start..], end - start)) is some(range) {
      @out.extend_number(range.first, 10)
      @out.push('\t')
      @out.extend_number(range.last, 10)
    } else {
      @out.push('\t')
    }

    @end_row(status, rows[start..end])
    if @out.size >= @piece_bytes { return index + 1 }
  }

  offsets.size
}

inline fn Printer.end_row(edit self, status: Status, line: [u8]) {
  @tally.counts[Int(status)] += 1
  @out.push('\t')
  @out.extend(status.label)
  @out.push('\t')
  @out.extend(line)
  @out.push('\n')
}

// Prints the documents that the tour doesn't reach, in order of id.
pub fn Printer.finish<E>(edit self, order: ReadingOrder, add: fn(edit List<u8>) fails E) -> Tally {
  var sorter = text_sort.Sorter(Space { ..order.space, workers: 1 })
  var buffer = List<u8>()
  var value = List<u8>()
  order.rows.unplaced.each_block(
    0,
    edit buffer,
    (edit block) => deal.each_sized(block, (position, line) => {
      value.clear()
      value.push(u8(position > order.rows.length))
      value.extend(line)
      sorter.add(line.cut('\t').0, value)
    }),
  )

  var sorted = sorter.finish()
  while sorted.advance() {
    @out.extend("\t\t")
    @end_row(
      if sorted.value()[0] == 1 { :circular } else { :circular_ancestor },
      sorted.value()[1..],
    )
    if @out.size >= @piece_bytes { @flush(add) }
  }

  if @tally.counts.sum() != order.count { panic("a document was lost") }
  @flush(add)
  @tally
}
