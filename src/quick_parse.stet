// Parses the usual kinds of line with vectors and few branches, and leaves the rest to `document`.
//
// Each function takes bytes that go on for `input.padding_bytes` after the `size` that it parses.
import masks
import ./document { Date, Document }

// Gives the same answer as `document.parse(padded[..size])`.
pub inline fn parse(padded: [u8], size: Size) -> Document {
  parse_usual(padded, size) else document.parse(padded[..size])
}

inline fn parse_usual(padded: [u8], size: Size) -> Document? {
  (id_end, parent_end, date_end, pages_end) = try column_ends(padded, size)
  if id_end == 0 { return none }
  Document {
    id: padded[..id_end],
    parent: padded[id_end + 1..parent_end],
    date: usual_date(padded[parent_end + 1..], date_end - parent_end - 1)
      else try document.parse_date(padded[parent_end + 1..date_end]),
    pages: try few_digits(padded[date_end + 1..], pages_end - date_end - 1),
  }
}

// The page count of a line that's known to be valid.
pub inline fn pages(padded: [u8], size: Size) -> Int {
  if column_ends(padded, size) is some((_, _, date_end, pages_end))
      and few_digits(padded[date_end + 1..], pages_end - date_end - 1) is some(count) {
    return count
  }

  (document.parse(padded[..size]) catch _ { panic("the line was valid when it was read") }).pages
}

// Where the first four columns end. Returns none if there are fewer, or they have a byte below tab.
inline fn column_ends(padded: [u8], size: Size) -> (Size, Size, Size, Size)? {
  var from = 0, stops = stops_in(padded, 0)
  first = next_stop(padded, size, edit from, edit stops)
  second = next_stop(padded, size, edit from, edit stops)
  third = next_stop(padded, size, edit from, edit stops)
  fourth = next_stop(padded, size, edit from, edit stops)
  if third == size { return none }
  are_tabs = (padded[first] == '\t') & (padded[second] == '\t') & (padded[third] == '\t')
  if are_tabs & ((fourth == size) | (padded[fourth] == '\t')) {
    (first, second, third, fourth)
  } else {
    none
  }
}

inline fn stops_in(padded: [u8], from: Size) -> u64 {
  block = padded[from..from + 64]
  masks.bitmask_x64(k => block[k] <= '\t')
}

// `stops` has a bit for each stop that's left in the 64 bytes at `from`.
inline fn next_stop(padded: [u8], size: Size, edit from: Int, edit stops: u64) -> Size {
  while stops == 0 and from + 64 < size {
    from += 64
    stops = stops_in(padded, from)
  }

  at = min(from + masks.first_set_bit(stops), size)
  stops = masks.clear_first_set_bit(stops)
  at
}

// Parses one to eight digits, all at once.
inline fn few_digits(padded: [u8], size: Int) -> Size? {
  if size < 1 or size > 8 { return none }
  digits = (padded.load_le64(0) ^ 0x3030_3030_3030_3030) <<% (64 - 8 * size)
  if ((digits | (digits +% 0x7676_7676_7676_7676)) & 0x8080_8080_8080_8080) != 0 { return none }
  pairs = (digits *% 10 +% (digits >> 8)) & 0x00ff_00ff_00ff_00ff
  fours = (pairs *% 100 +% (pairs >> 16)) & 0x0000_ffff_0000_ffff
  Int((fours *% 10_000 +% (fours >> 32)) & 0xffff_ffff)
}

// A byte of a date, xored with its `pattern` and masked by `kept`, has to be at most its `limit`.
// That leaves each digit's value, and 0 for the parts that a shorter form leaves out.
data Form { pattern: [u8; 32], kept: [u8; 32], limit: [u8; 32] }

const sign_at = 19
const minus: u8 = '-' ^ '+'

fn form_of(text: Str) -> Form {
  var form = Form { pattern: [0; 32], kept: [0; 32], limit: [0; 32] }
  for at, byte in text.bytes {
    form.pattern[at] = byte
    form.kept[at] = 255
    form.limit[at] = if byte == '0' { 9 } else if byte == '+' { minus } else { 0 }
  }

  form
}

// By size. Any other size has an empty form, and so the year 0, which is left to `document`.
const forms: List<Form> = List.filled_by(32, size => {
  usual = ["0000-00-00", "0000-00-00T00:00:00Z", "0000-00-00T00:00:00+00:00"]
  form_of(usual.first_where(text => text.size == size) else "")
})

// By month, in a year that starts in March. February 29 is left to `document`.
const month_days: [u8; 13] = [0, 31, 28, 31, 30, 31, 30, 31, 31, 30, 31, 30, 31]
const days_before: [u16; 13] = [0, 306, 337, 0, 31, 61, 92, 122, 153, 184, 214, 245, 275]
const days_before_march_of_year_0 = 60

inline fn usual_date(padded: [u8], size: Int) -> Date? {
  if size == 0 { return document.undated }
  form = try forms.get(size)
  text = padded[..32]
  var digits = [u8(0); 32]
  for k in 0..32 { digits[k] = (text[k] ^ form.pattern[k]) & form.kept[k] }
  if masks.bitmask_x32(k => digits[k] > form.limit[k]) != 0 { return none }

  year = pair(digits, 0) * 100 + pair(digits, 2)
  (month, day) = (pair(digits, 5), pair(digits, 8))
  (hour, minute, second) = (pair(digits, 11), pair(digits, 14), pair(digits, 17))
  (sign, zone_hour, zone_minute) = (digits[sign_at], pair(digits, 20), pair(digits, 23))

  // In the first year and the last, a zone can move a time out of range.
  if year < 1 or year > 9998 or month > 12 or day < 1 or day > month_days[month] { return none }
  if hour > 23 or minute > 59 or second > 59 or zone_hour > 23 or zone_minute > 59 { return none }
  if Int(sign) * (Int(sign) - minus) != 0 { return none }

  years = u32(year - Int(month < 3))
  days = Int(years * 365 + years / 4 - years / 100 + years / 400) + days_before[month] + day - 1
  zone = (zone_hour * 60 + zone_minute) * (1 - 2 * Int(sign == minus))
  minutes = ((days + days_before_march_of_year_0) * 24 + hour) * 60 + minute - zone
  Date { seconds: minutes * 60 + second }
}

inline fn pair(digits: [u8; 32], at: Size) -> Int { Int(digits[at]) * 10 + digits[at + 1] }
