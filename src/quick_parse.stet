// Parses the usual kinds of line with vectors and few branches, and leaves the rest to `document`.
//
// Each function takes bytes that go on for `input.padding_bytes` after the `size` that it parses.
import masks
import ./document { Date, Document }
import ./input { padding_bytes }

// Gives the same answer as `document.parse(padded[..size])`.
pub inline fn parse(padded: [u8], size: Size) -> Document {
  require padded.size >= size + padding_bytes

  parse_usual(padded, size) else document.parse(padded[..size])
}

inline fn parse_usual(padded: [u8], size: Size) -> Document? {
  require padded.size >= size + padding_bytes

  (id_end, parent_end, date_end, pages_end) = try column_ends(padded, size)
  if id_end == 0 { return none }
  Document {
    id: padded[..id_end],
    parent: padded[id_end + 1..parent_end],
    date: usual_date(padded[parent_end + 1..], date_end - parent_end - 1)
      else try document.parse_date(padded[parent_end + 1..date_end]),
    pages: try few_digits(padded[date_end + 1..], pages_end - date_end - 1),
  }
}

// Where the first four columns end. Returns none if there are fewer, or they have a byte below tab.
inline fn column_ends(padded: [u8], size: Size) -> (Size, Size, Size, Size)? {
  block = padded[..64]
  var tabs = masks.bitmask_x64(k => block[k] == '\t') | (u64(size < 64) << (size & 63))
  var ends = [0; 4]
  for k in 0..4 {
    ends[k] = masks.first_set_bit(tabs)
    tabs = masks.clear_first_set_bit(tabs)
  }

  if ends[2] < size and ends[3] < 64 and masks.bitmask_x64(k => block[k] < '\t') == 0 {
    return (ends[0], ends[1], ends[2], ends[3])
  }

  distant_column_ends(padded, size)
}

simd fn distant_column_ends(padded: [u8], size: Size) -> (Size, Size, Size, Size)? {
  var from = 0, stops = stops_in(padded, 0)
  first = next_stop(padded, size, edit from, edit stops)
  second = next_stop(padded, size, edit from, edit stops)
  third = next_stop(padded, size, edit from, edit stops)
  fourth = next_stop(padded, size, edit from, edit stops)
  if third == size { return none }
  are_tabs = padded[first] == '\t' and padded[second] == '\t' and padded[third] == '\t'
  if are_tabs and (fourth == size or padded[fourth] == '\t') {
    (first, second, third, fourth)
  } else {
    none
  }
}

inline fn stops_in(padded: [u8], from: Size) -> u64 {
  block = padded[from..from + 64]
  masks.bitmask_x64(k => block[k] <= '\t')
}

// `stops` has a bit for each stop that's left in the 64 bytes at `from`.
inline fn next_stop(padded: [u8], size: Size, edit from: Int, edit stops: u64) -> Size {
  while stops == 0 and from + 64 < size {
    from += 64
    stops = stops_in(padded, from)
  }

  at = min(from + masks.first_set_bit(stops), size)
  stops = masks.clear_first_set_bit(stops)
  at
}

// Parses one to eight digits, all at once.
inline fn few_digits(padded: [u8], size: Int) -> Size? {
  if size < 1 or size > 8 { return none }
  digits = (padded.load_le64(0) ^ 0x3030_3030_3030_3030) <<% (64 - 8 * size)
  if ((digits | (digits +% 0x7676_7676_7676_7676)) & 0x8080_8080_8080_8080) != 0 { return none }
  pairs = (digits *% 10 +% (digits >> 8)) & 0x00ff_00ff_00ff_00ff
  fours = (pairs *% 100 +% (pairs >> 16)) & 0x0000_ffff_0000_ffff
  Int((fours *% 10_000 +% (fours >> 32)) & 0xffff_ffff)
}

// A byte of a date, xored with its `pattern` and masked by `kept`, has to be at most its `limit`.
// That leaves each digit's value, and 0 for the parts that a shorter form leaves out.
data Form { pattern: [u8; 32], kept: [u8; 32], limit: [u8; 32] }

const sign_at = 19
const minus: u8 = '-' ^ '+'

fn form_of(text: Str) -> Form {
  var form = Form { pattern: [0; 32], kept: [0; 32], limit: [0; 32] }
  for at, mark in text.bytes {
    form.pattern[at] = mark
    form.kept[at] = 255
    form.limit[at] = if mark == '0' { 9 } else if mark == '+' { minus } else { 0 }
  }

  form
}

// By size. Any other size has an empty form, and so the year 0, which is left to `document`.
const forms: List<Form> = List.filled_by(32, size => {
  usual = ["0000-00-00", "0000-00-00T00:00:00Z", "0000-00-00T00:00:00+00:00"]
  form_of(usual.first_where(text => text.size == size) else "")
})

// The days before each year's March, and from then to each month. February 29 is left to
// `document`.
const days_to_march: List<u32> =
  List.filled_by(10_000, year => { u32(year * 365 + year / 4 - year / 100 + year / 400 + 60) })

const days_to_month: [u16; 13] = [0, 306, 337, 0, 31, 61, 92, 122, 153, 184, 214, 245, 275]
const month_days: [u8; 13] = [0, 31, 28, 31, 30, 31, 30, 31, 31, 30, 31, 30, 31]

inline fn usual_date(padded: [u8], size: Int) -> Date? {
  if size == 0 { return document.undated }
  form = try forms.get(size)
  text = padded[..32]
  var digits = [u8(0); 32]
  for k in 0..32 { digits[k] = (text[k] ^ form.pattern[k]) & form.kept[k] }
  if masks.bitmask_x32(k => digits[k] > form.limit[k]) != 0 { return none }

  // These are of "YYYY-MM-", "DDThh:mm" and "ss+hh:mm".
  (date, time, zone) = (pairs(digits, 0), pairs(digits, 8), pairs(digits, 17))
  (year, month, day) = (byte(date, 0) * 100 + byte(date, 2), byte(date, 5), byte(time, 0))
  sign = Int(digits[sign_at])

  // In the first year and the last, a zone can move a time out of range.
  if year < 1 or year > 9998 or month > 12 or day < 1 or day > month_days[month] { return none }
  if (((time +% clock_margins) | (zone +% clock_margins)) & clock_overflows) != 0 { return none }
  if sign * (sign - minus) != 0 { return none }

  days = Int(days_to_march[year - Int(month < 3)]) + days_to_month[month] + day - 1
  minutes = minutes_in(time) + minutes_in(zone) * (2 * Int(sign == minus) - 1)
  Date { seconds: days * 86_400 + minutes * 60 + byte(zone, 0) }
}

// Adding these sets a byte's top bit if byte 0 or 6 is over 59, or byte 3 is over 23.
const clock_margins: u64 = (127 - 59) | ((127 - 23) << 24) | ((127 - 59) << 48)
const clock_overflows: u64 = 128 | (128 << 24) | (128 << 48)

// Each byte of the result is the two-digit number that starts there.
inline fn pairs(digits: [u8; 32], at: Size) -> u64 {
  word = digits.load_le64(at)
  word *% 10 +% (word >> 8)
}

inline fn byte(word: u64, index: Size) -> Int { Int((word >> (8 * index)) & 255) }

inline fn minutes_in(word: u64) -> Int { byte(word, 3) * 60 + byte(word, 6) }
