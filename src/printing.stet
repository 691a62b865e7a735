// Puts one bucket of rows in order, and prints each with four columns in front.
part printing_proofs

import ./audit
import ./buffers { make_room }
import ./deal { Deal }
import ./document { PageCount }
import ./input
import ./ledger { Progress, Stretch }
import ./links { many_pages }
import ./marks
import ./pages { Pager }
import ./totals { Totals }

pub table Status    | label: Str          | is_placed: Bool | meaning: Str {
  ok                | "ok"                | true            | "in a complete family"
  missing_parent    | "missing-parent"    | true            | "the parent isn't in the input"
  missing_ancestor  | "missing-ancestor"  | true            | "inside one whose parent is missing"
  circular          | "circular"          | false           | "its own ancestor"
  circular_ancestor | "circular-ancestor" | false           | "inside a circle"
}

// How many documents have each status.
pub type Tally { counts: [Size; 5] = [0; 5] }

pub fn Tally.new() -> Tally { Tally {} }

pub fn Tally.of(self, status: Status) -> Size { @counts[Int(status)] }

pub inline fn Tally.add(edit self, status: Status, count: Size) { @counts[Int(status)] += count }

pub fn Tally.add_all(edit self, more: Tally) {
  for status in Status.all { @add(status, more.of(status)) }
}

// The most that a row grows by when it's printed, in an output with these totals.
pub fn growth(all: Totals, longest: Status) -> Size {
  columns = digits_in(all.rows) + 2 * digits_in(all.pages) + longest.label.size
  columns + "\t\t\t\t\n".size - deal.min_header_bytes - 1
}

fn digits_in(number: Int) -> Size {
  claim if number >= 0 { result == signed_decimal(number).size }

  count = u64(max(number, 1)).ilog10() + 1
  prove 1 <= count <= 19
  prove if number >= 1 { count == signed_decimal(number).size } by {
    digits_are_counted(number, count)
  }

  count
}

// One worker's buffers. `offsets[..count]` are those of a bucket's rows, in order.
pub type Printer {
  are_marked: Bool,
  rows: List<u8> = [],
  offsets: List<u32> = [],
  count: Size = 0,
  out: List<u8> = [],
  printed: Size = 0,
  pub readonly stretch: Stretch = Stretch {},
  pub readonly tally: Tally = Tally(),
}

// The lines of a merged input have marks.
pub fn Printer.new(are_marked: Bool = false) -> Printer { Printer { are_marked } }

// Returns the bucket's totals, apart from any pages that were issued earlier.
pub fn Printer.load(edit self, placed: Deal, bucket: Size) -> Totals {
  size = placed.load(bucket, edit @rows, input.padding_bytes)
  keys = placed.ranges.keys_in(bucket)
  make_room(edit @offsets, keys, 0)
  first = placed.ranges.first_key(bucket)
  totals = put_in_order(@rows, @are_marked, size, first, edit @offsets[..keys])
  @stretch = Stretch { from: first, to: first + keys }
  @count = totals.rows
  totals
}

// Prints the bucket that was loaded, which takes no more than `max_bytes` with padding after it.
pub fn Printer.print(edit self, start: Progress, strays_from: u32, max_bytes: Size) {
  claim @count <= @offsets.size and @printed <= @out.size
  claim @text() == listing(@loaded(), start.rows, start.pager.used, strays_from)
  claim @stretch.start == start and @stretch.end.rows == start.rows + @loaded().size
  claim @stretch.end.pager.used == start.pager.used + new_pages(@loaded())

  make_room(edit @out, max_bytes, 0)
  (size, end) =
    print_rows(@rows, @are_marked, @offsets[..@count], start, strays_from, edit @out, edit @tally)
  (@printed, @stretch.start, @stretch.end) = (size, start, end)
}

pub fn Printer.text(self) -> [u8] { @out[..@printed] }

const no_row = u32.max_value()
const prefetch_distance = 8

inline fn pages_of(rows: [u8], start: Size, end: Size) -> PageCount {
  if rows[start] < many_pages { rows[start] } else { document.pages_of(rows[start + 1..end]) }
}

// Leaves the rows' offsets at the start of `offsets`, which has a slot for each position from
// `first`.
simd fn put_in_order(
  rows: [u8],
  are_marked: Bool,
  size: Size,
  first: Size,
  edit offsets: [u32],
) -> Totals {
  claim result.rows <= offsets.size
  claim every index in 1..result.rows {
    position_at(rows, offsets[index - 1]) < position_at(rows, offsets[index])
  }

  claim every offset in offsets[..result.rows] {
    first <= position_at(rows, offset) < first + offsets.size
  }

  offsets.fill(no_row)
  var at = 0, pages = 0
  while at < size {
    invariant every key, offset in offsets {
      offset == no_row or position_at(rows, offset) == first + key
    }

    (start, end) = deal.body_at(rows, at)
    deal.prefetch_ahead(rows, at)
    offsets[deal.key_at(rows, at) - first] = u32(at)
    (_, issued) = marks.take_off(rows[start + 1..end], are_marked)
    if issued is none { pages += pages_of(rows, start, end) }
    at = end
  }

  // Whether a position has a row can't be predicted.
  var count = 0
  for key in 0..offsets.size {
    offset = offsets[key]
    offsets[count] = offset
    count += Int(offset != no_row)
  }

  Totals { rows: count, pages }
}

// A position counts the documents that were entered, and those of them that were left again.
inline fn depth_of(row: Int, position: u32) -> Int {
  claim result == audit.depth_at(row, position)

  2 * row - position
}

// Returns the size of what it printed, and how far that takes the output.
simd fn print_rows(
  rows: [u8],
  are_marked: Bool,
  offsets: [u32],
  start: Progress,
  strays_from: u32,
  edit out: [u8],
  edit tally: Tally,
) -> (Size, Progress) {
  spec listed = rows_at(rows, are_marked, offsets)
  claim result.0 <= out.size
    and out[..result.0] == listing(listed, start.rows, start.pager.used, strays_from)
  claim result.1.rows == start.rows + listed.size
  claim result.1.pager.used == start.pager.used + new_pages(listed)

  var pager = start.pager, numerals = Numerals {}, at = 0, broken = 0
  for index, offset in offsets {
    // What's been printed so far is the listing of the rows so far.
    invariant 0 <= at <= out.size
      and out[..at] == listing(listed[..index], start.rows, start.pager.used, strays_from)
    invariant pager.used == start.pager.used + new_pages(listed[..index])

    later = offsets[min(index + prefetch_distance, offsets.size - 1)]
    for step in 0..3 { rows.prefetch(Int(later) + 64 * step) }
    out.prefetch(at + 512)
    out.prefetch(at + 576)
    position = deal.key_at(rows, offset)
    (from, to) = deal.body_at(rows, offset)
    depth = depth_of(start.rows + index, position)
    pages = pages_of(rows, from, to)
    (line, issued) = marks.take_off(rows[from + 1..to], are_marked)
    spec (pages_before, printed) = (pager.used, out[..at])
    at = put_depth(edit out, at, depth)
    at = if issued is some(first) {
      put_issued(edit out, at, first, pages)
    } else {
      numerals.put_pages(edit out, at, edit pager, pages)
    }

    // The tour visits all the complete families before the first stray.
    if position < strays_from {
      at = put_text(edit out, at, ok_column)
    } else {
      status: Status = if depth == 0 { :missing_parent } else { :missing_ancestor }
      at = put_text(edit out, put_text(edit out, at, status.label), "\t")
      tally.add(status, 1)
      broken += 1
    }

    prove out[..at]
      == printed
        + column(depth)
        + page_columns(pages_ahead(issued, pages_before), pages)
        + (status_of(position, depth, strays_from).label.bytes + ['\t'])
    at = put_line(edit out, at, rows[from + 1..], line.size)
    prove listed[index] == Row { position, pages, issued, line } by {
      unfold row_at(rows, are_marked, offset) 1
    }

    prove out[..at]
      == printed + row_text(listed[index], start.rows + index, pages_before, strays_from)
  }

  tally.add(:ok, offsets.size - broken)
  (at, Progress { rows: start.rows + offsets.size, pager })
}

const ok_column = "{Status.ok.label}\t"

// Each of these prints a column and what ends it, and returns where the next goes.

inline fn put_text(edit out: [u8], at: Size, text: [u8]) -> Size {
  claim has_added(old out, out, at, result, text)

  out[at..at + text.size].copy_from(text)
  at + text.size
}

inline fn put_depth(edit out: [u8], at: Size, depth: Int) -> Size {
  claim has_added(old out, out, at, result, column(depth))

  if depth < 0 or depth >= 10 { return put_plainly(edit out, at, depth) }
  out.store_le16(at, u16('0' + depth + 256 * '\t'))
  at + 2
}

inline fn put_line(edit out: [u8], at: Size, padded: [u8], size: Size) -> Size {
  claim size <= padded.size and has_added(old out, out, at, result, padded[..size] + ['\n'])

  deal.copy_padded<64>(edit out[at..], padded, size)
  out[at + size] = '\n'
  at + size + 1
}

fn put_issued(edit out: [u8], at: Size, first: PageCount, pages: PageCount) -> Size {
  require pages > 0
  claim has_added(old out, out, at, result, page_columns(first - 1, pages))

  put_plainly(edit out, put_plainly(edit out, at, first), first - 1 + pages)
}

fn put_plainly(edit out: [u8], at: Size, number: Int) -> Size {
  claim has_added(old out, out, at, result, column(number))

  if number < 0 { panic("a position was skipped") }
  var rest = number
  end = at + digits_in(number)
  edit digits = out[at..end]
  for place in reverse 0..digits.size {
    invariant rest >= 0
      and signed_decimal(number)
        == (if place == 0 { [] } else { signed_decimal(rest) }) + digits[place..]

    digits[place] = '0' + u8(rest % 10)
    rest /= 10
  }

  put_text(edit out, end, "\t")
}

// Prints rising numbers, whose first digits seldom change. `head[..size]` are those of `base`,
// which ends in four zeros.
type Numerals { base: Int = -group, head: [u8; 16] = [0; 16], size: HeadSize = 0 }
  claim @base == -group
    or (@base >= group and @base % group == 0 and @head[..@size] == signed_decimal(@base / group))

type HeadSize = Int where 0 <= it < 16

const group = 10_000
const four_digits: List<u32> = List.filled_by(group, n => n.zero_pad(4).bytes.load_le32(0))

inline fn Numerals.put_pages(
  edit self,
  edit out: [u8],
  at: Size,
  edit pager: Pager,
  pages: PageCount,
) -> Size {
  claim has_added(old out, out, at, result, page_columns(old pager.used, pages))
  claim pager.used == old pager.used + pages

  range = pager.assign(pages) else return put_text(edit out, at, "\t\t")
  next = @put(edit out, at, range.first)
  @put(edit out, next, range.last)
}

// This may write a few bytes beyond the column.
inline fn Numerals.put(edit self, edit out: [u8], at: Size, number: PageCount) -> Size {
  claim has_added(old out, out, at, result, column(number))

  if number - group >= @base {
    if number < group { return put_plainly(edit out, at, number) }
    self = Numerals(number)
  }

  edit room = out[at..at + 24]
  room[..16].copy_from(@head)
  room.store_le64(@size, u64(four_digits[number - @base]) | (u64('\t') << 32))
  proof last_four_digits(number)
  proof the_table_has_the_digits(number - @base)
  at + @size + 5
}

fn Numerals.new(number: Int) -> Numerals {
  proved require number >= group
  claim result.base == number / group * group

  var head = [u8(0); 16]
  size = put_plainly(edit head, 0, number / group) - 1
  Numerals { base: number / group * group, head, size }
}
