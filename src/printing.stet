// Puts one bucket of rows in order, and prints each with four columns in front.
import ./buffers { make_room }
import ./deal { Deal }
import ./document { PageCount }
import ./input
import ./pages { Pager }
import ./quick_parse

pub table Status    | label: Str          | is_placed: Bool | meaning: Str {
  ok                | "ok"                | true            | "in a complete family"
  missing_parent    | "missing-parent"    | true            | "the parent isn't in the input"
  missing_ancestor  | "missing-ancestor"  | true            | "inside one whose parent is missing"
  circular          | "circular"          | false           | "its own ancestor, so it has no pages"
  circular_ancestor | "circular-ancestor" | false           | "inside a circle, so it has no pages"
}

// How many documents have each status.
pub type Tally { counts: [Size; 5] = [0; 5] }

pub fn Tally.new() -> Tally { Tally {} }

pub fn Tally.of(self, status: Status) -> Size { @counts[Int(status)] }

pub fn Tally.total(self) -> Size { @counts.sum() }

pub inline fn Tally.add(edit self, status: Status, count: Size) { @counts[Int(status)] += count }

// How far the output has got.
pub data Progress { rows: Size = 0, pager: Pager = Pager() }

// What a bucket holds.
pub data Totals { rows: Size, pages: PageCount }

pub fn Progress.advance(edit self, totals: Totals) {
  @rows += totals.rows
  _ = @pager.assign(totals.pages)
}

// The most that a row grows by when it's printed, in an output with these totals.
pub fn growth(all: Totals, longest: Status) -> Size {
  columns = digits_in(all.rows) + 2 * digits_in(all.pages) + longest.label.size
  columns + "\t\t\t\t\n".size - deal.min_header_bytes
}

fn digits_in(number: Int) -> Size { u64(max(number, 1)).ilog10() + 1 }

// One worker's buffers. `offsets[..count]` are those of a bucket's rows, in order.
pub type Printer {
  rows: List<u8> = [],
  offsets: List<u32> = [],
  count: Size = 0,
  out: List<u8> = [],
  printed: Size = 0,
  pub readonly tally: Tally = Tally(),
}

pub fn Printer.new() -> Printer { Printer {} }

pub fn Printer.load(edit self, placed: Deal, bucket: Size) -> Totals {
  size = placed.load(bucket, edit @rows, input.padding_bytes)
  keys = placed.ranges.keys_in(bucket)
  make_room(edit @offsets, keys, 0)
  totals = put_in_order(@rows, size, placed.ranges.first_key(bucket), edit @offsets[..keys])
  @count = totals.rows
  totals
}

// Prints the bucket that was loaded, which takes no more than `max_bytes`.
pub fn Printer.print(edit self, start: Progress, strays_from: u32, max_bytes: Size) {
  make_room(edit @out, max_bytes + input.padding_bytes, 0)
  @printed = print_rows(@rows, @offsets[..@count], start, strays_from, edit @out, edit @tally)
}

pub fn Printer.text(self) -> [u8] { @out[..@printed] }

const no_row = u32.max_value()
const prefetch_distance = 8

// Leaves the rows' offsets at the start of `offsets`, which has a slot for each position from
// `first`.
simd fn put_in_order(rows: [u8], size: Size, first: Size, edit offsets: [u32]) -> Totals {
  offsets.fill(no_row)
  var at = 0, pages = 0
  while at < size {
    (start, end) = deal.body_at(rows, at)
    offsets[deal.key_at(rows, at) - first] = u32(at)
    pages += quick_parse.pages(rows[start..], end - start)
    at = end
  }

  // Whether a position has a row can't be predicted.
  var count = 0
  for key in 0..offsets.size {
    offset = offsets[key]
    offsets[count] = offset
    count += Int(offset != no_row)
  }

  Totals { rows: count, pages }
}

// Returns the size of what it printed.
simd fn print_rows(
  rows: [u8],
  offsets: [u32],
  start: Progress,
  strays_from: u32,
  edit out: [u8],
  edit tally: Tally,
) -> Size {
  var pager = start.pager, at = 0
  for index, offset in offsets {
    if offsets.get(index + prefetch_distance) is some(later) {
      rows.prefetch(later)
      rows.prefetch(Int(later) + 64)
    }

    position = deal.key_at(rows, offset)
    (from, to) = deal.body_at(rows, offset)

    // A position counts the documents that were entered, and those of them that were left again.
    depth = 2 * (start.rows + index) - position
    if depth < 0 { panic("a position was skipped") }
    at = put_column(edit out, at, depth)
    if pager.assign(quick_parse.pages(rows[from..], to - from)) is some(range) {
      at = put_column(edit out, at, range.first)
      at = put_column(edit out, at, range.last)
    } else {
      at = put_text(edit out, at, "\t\t")
    }

    // The tour visits all the complete families before the first stray.
    if position < strays_from {
      at = put_status(edit out, at, :ok, edit tally)
    } else {
      status: Status = if depth == 0 { :missing_parent } else { :missing_ancestor }
      at = put_status(edit out, at, status, edit tally)
    }

    deal.copy_padded<64>(edit out[at..], rows[from..], to - from)
    at = put_text(edit out, at + to - from, "\n")
  }

  at
}

// Each of these returns where the next goes, and may write a few bytes beyond that.

inline fn put_text(edit out: [u8], at: Size, text: [u8]) -> Size {
  out[at..at + text.size].copy_from(text)
  at + text.size
}

inline fn put_status(edit out: [u8], at: Size, status: Status, edit tally: Tally) -> Size {
  tally.add(status, 1)
  put_text(edit out, put_text(edit out, at, status.label), "\t")
}

const eight_digits = 100_000_000
const zeros: u64 = 0x3030_3030_3030_3030

inline fn put_column(edit out: [u8], at: Size, number: Int) -> Size {
  var end = at
  if number < 10 {
    out[at] = '0' + u8(number)
    end += 1
  } else if number < eight_digits {
    digits = digits_of(u32(number))
    skipped = digits.trailing_zeros() & 56
    out.store_le64(at, (digits | zeros) >> skipped)
    end += 8 - (skipped >> 3)
  } else if number < 10 * eight_digits {
    out[at] = '0' + u8(u32(number) / eight_digits)
    out.store_le64(at + 1, digits_of(u32(number) % eight_digits) | zeros)
    end += 9
  } else {
    end = put_long(edit out, at, number)
  }

  put_text(edit out, end, "\t")
}

fn put_long(edit out: [u8], at: Size, number: Int) -> Size {
  end = put_column(edit out, at, number / eight_digits) - 1
  out.store_le64(end, digits_of(u32(number % eight_digits)) | zeros)
  end + 8
}

// A byte for each of a number's eight digits, with the first in the lowest. Each step halves every
// group at once, and divides by multiplying.
inline fn digits_of(number: u32) -> u64 {
  fours = u64(number / 10_000) | (u64(number % 10_000) << 32)
  hundreds = ((fours *% 5243) >> 19) & 0x7f_0000_007f
  twos = hundreds | ((fours -% hundreds *% 100) <<% 16)
  tens = ((twos *% 103) >> 10) & 0x000f_000f_000f_000f
  tens | ((twos -% tens *% 10) <<% 8)
}
