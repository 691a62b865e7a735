// The first pass. It checks each line, numbers the documents from 1, and deals out two records for
// each: its id, and its link to its parent. Both go by the hash of an id, so a document's id ends
// up in the same bucket as its children's links. The lines themselves stay in the input.
part links_proofs

import ./crew { Jobs }
import ./deal { Bits, Deal, Dealer, Hand, Ranges }
import ./document { Date, Document }
import ./hashing { Seed, finish_hash, words_of }
import ./input { Form, Input, Line, Lines, Piece }
import ./problems { Refused }
import ./quick_parse
import ./scratch { Space }
import ./totals { Count, Totals }

// A record's body is a document's number, as four bytes, and then a text.
// - An id's number has `is_id` set, and its text is the id and a NUL.
// - A link's text is its parent's id and a NUL, and then its document's date and id. So in the
//   order of their texts, a parent is followed by its children, as they're to be read.
pub const is_id: u32 = 1 << 31
pub const text_at = 4

// A date is its seconds and a bit that says whether four bytes of nanoseconds follow.
pub const date_bytes = 5

spec fn date_text(date: Date) -> [u8] {
  rest = if date.nanoseconds == 0 { [] } else { big_endian_bytes(date.nanoseconds, 4) }
  big_endian_bytes(2 * date.seconds + Int(date.nanoseconds > 0), date_bytes) + rest
}

spec fn id_text(id: [u8]) -> [u8] { id + [0] }

spec fn link_text(parent: [u8], date: Date, id: [u8]) -> [u8] {
  parent + [0] + date_text(date) + id
}

// The next pass is fastest on a bucket that stays in the cache.
const cached_bucket_bytes = 2 << 20
const usual_max_buckets = 1024

// Where the lines of a run of documents are in the input. It's a sized record, whose key is the
// first one's number. `pages` has a byte for each, which saves parsing its line again.
//
// The header, and any empty lines that start a piece, are gaps. A gap has a span with no documents,
// under key 0, so that the second reading checks every byte.
pub data Span { at: Size, size: u32, checksum: u64, pages: [u8] }

// A document with this many pages or more does have to be parsed again.
pub const many_pages = 255

const span_pages_at = 20

pub fn Span.decode(body: [u8]) -> Span {
  require body.size >= span_pages_at and body.load_le64(0) <= 1 << 56

  Span {
    at: Int(body.load_le64(0)),
    size: body.load_le32(8),
    checksum: body.load_le64(12),
    pages: body[span_pages_at..],
  }
}

fn Span.add_to(self, edit spans: Dealer, first: u32) {
  spans.add_sized(first, span_pages_at + @pages.size, (edit body) => {
    body.store_le64(0, u64(@at))
    body.store_le32(8, @size)
    body.store_le64(12, @checksum)
    body[span_pages_at..][..@pages.size].copy_from(@pages)
  })
}

// No span has documents on both sides of a multiple of `1 << span_bits`.
pub fn span_bits(space: Space) -> Bits { min(deal.bits_within(space.memory / 256), 16) }

pub data Links {
  header: List<u8>,
  all: Totals,
  by_parent: Deal,
  top_level: Deal,  // The links that have no parent, in one bucket.
  spans: Deal,      // In one bucket.
}

// Fails with `Refused` at the first sign of a problem. Repeated ids are left to the next pass.
pub fn read(space: Space, source: Input) -> Links {
  header = read_header(space, source)
  (body_at, columns) = (header.piece.end, header.columns())
  ranges = hash_ranges(space, source.size)
  seed = Seed.random()
  piece_bytes = input.piece_bytes(space)
  with Count = Totals {} {
    hands = crew.run(space, (source.size - body_at).ceil_div(piece_bytes), worker => {
      var dealers = Dealers(space, worker, ranges, source.size)
      if worker == 0 { add_gap(edit dealers.spans, 0, header.piece.text()) }
      var piece = Piece {}, lines = Lines(), pages = List<u8>()
      while Jobs.next() is some(job) {
        from = body_at + job * piece_bytes
        source.read_lines(space, from, from + piece_bytes, edit piece)
        lines.find(piece)
        if source.has_bad_line(space, columns, piece, lines) { fail Refused {} }
        first = Count.add_rows(lines.count) catch _ { fail Refused {} }
        pages.grow_to(lines.count, 0)
        total = dealers.add_lines(seed, piece.buffer, lines.found(), first, edit pages)
        Count.add_pages(total) catch _ { fail Refused {} }
        add_spans(edit dealers.spans, span_bits(space), piece, lines.found(), first, pages)
      }

      dealers.finish()
    })

    Links {
      header: header.names,
      all: Count.so_far(),
      by_parent: Deal { layout: :sized, ranges, hands: hands.map(it => it.by_parent) },
      top_level: deal.pile(hands.map(it => it.top_level)),
      spans: deal.pile(hands.map(it => it.spans)),
    }
  }
}

// An input's first line. `piece` has all of it, and `names` has no byte-order mark or ending.
pub data Header { names: List<u8>, piece: Piece, form: Form }

pub fn Header.columns(self) -> Size { document.column_count(@names) }

pub fn Header.is_cut_short(self) -> Bool { @form.is_cut_short(@piece.text()) }

pub fn read_header(space: Space, source: Input) -> Header {
  claim if succeeds { not input.has_inner_cr(result.names) }

  var piece = Piece {}
  source.read_lines(space, 0, 1, edit piece)
  names = input.without_mark(input.without_ending(piece.text()))
  if piece.end > source.max_line_bytes(space) or not document.is_header(names) { fail Refused {} }
  Header { names: copy names, piece, form: source.form }
}

// The other quarter is left for a piece of the input, its lines and the piles.
fn slot_bytes(space: Space) -> Size { space.share() / 4 * 3 }

// Even the shortest line's records take well under this many times its size, so a small input has
// no use for more slots than that.
const max_growth = 8

// A dealer for the records of an input this large.
pub fn hash_dealer(space: Space, worker: Size, ranges: Ranges, input_bytes: Size) -> Dealer {
  Dealer(space, worker, ranges, min(slot_bytes(space), max_growth * input_bytes))
}

// The records usually take a little less room than the input does.
pub fn hash_ranges(space: Space, input_bytes: Size) -> Ranges {
  bucket_bytes = min(space.share() / 2, max(cached_bucket_bytes, input_bytes / usual_max_buckets))
  bits = 32 - min((input_bytes / max(bucket_bytes, 1)).bit_width(), 32)
  Ranges(0, 1 << 32, bits, slot_bytes(space))
}

// One worker's dealers, and what they've dealt.
type Dealers { by_parent: Dealer, top_level: Dealer, spans: Dealer }
data Hands { by_parent: Hand, top_level: Hand, spans: Hand }

fn Dealers.new(space: Space, worker: Size, ranges: Ranges, input_bytes: Size) -> Dealers {
  Dealers {
    by_parent: hash_dealer(space, worker, ranges, input_bytes),
    top_level: Dealer.for_pile(space, worker),
    spans: Dealer.for_pile(space, worker),
  }
}

fn Dealers.finish(take self) -> Hands {
  Dealers { by_parent, top_level, spans } = take self
  Hands { by_parent: by_parent.finish(), top_level: top_level.finish(), spans: spans.finish() }
}

// Puts each line's pages in `pages`, and returns their total.
simd fn Dealers.add_lines(
  edit self,
  seed: Seed,
  buffer: [u8],
  lines: [Line],
  first: Size,
  edit pages: [u8],
) -> Int {
  var total = 0
  for index, line in lines {
    padded = buffer[line.start..]
    parsed = quick_parse.parse(padded, Int(line.end) - line.start) catch _ { fail Refused {} }
    total = total.checked_add(parsed.pages) else fail Refused {}
    pages[index] = u8(min(parsed.pages, many_pages))
    if parsed.id.size < 16 and 0 < parsed.parent.size < 16 and parsed.date.nanoseconds == 0 {
      add_short(edit @by_parent, seed, padded, parsed, u32(first + index))
    } else {
      @add_any(seed, padded, parsed.id.size, parsed.parent.size, parsed.date, u32(first + index))
    }
  }

  total
}

// The same as `add_any`, where each id and its NUL fit in two words.
inline fn add_short(edit dealer: Dealer, seed: Seed, line: [u8], parsed: Document, number: u32) {
  proved require parsed.id.size < 16 and parsed.parent.size < 16 and parsed.date.nanoseconds == 0

  id = words_of(line, parsed.id.size)
  dealer.add_sized(
    finish_hash(seed.stir(seed.low, id)),
    text_at + parsed.id.size + 1,
    (edit body) => {
      body.store_le32(0, number | is_id)
      store_short_id(edit body[text_at..], line, parsed.id.size)
    },
  )

  parent = words_of(line[parsed.id.size + 1..], parsed.parent.size)
  dealer.add_sized(
    finish_hash(seed.stir(seed.low, parent)),
    text_at + parsed.parent.size + 1 + date_bytes + parsed.id.size,
    (edit body) => {
      body.store_le32(0, number)
      store_short_link(edit body[text_at..], line, parsed.id.size, parsed.parent.size, parsed.date)
    },
  )
}

inline fn store_short_id(edit text: [u8], line: [u8], size: Size) {
  proved require size < 16
  claim text.starts_with(id_text(line[..size]))

  words_of(line, size).store(edit text, 0)
}

inline fn store_short_link(
  edit text: [u8],
  line: [u8],
  id_size: Size,
  parent_size: Size,
  date: Date,
) {
  proved require id_size < 16 and parent_size < 16 and date.nanoseconds == 0
  claim text.starts_with(link_text(line[id_size + 1..][..parent_size], date, line[..id_size]))

  (id, parent) = (words_of(line, id_size), words_of(line[id_size + 1..], parent_size))
  parent.store(edit text, 0)
  prove text[..parent_size + 1] == line[id_size + 1..][..parent_size] + [0]
  text.store_be64(parent_size + 1, date_word(date))
  prove text[..parent_size + 1 + date_bytes]
    == line[id_size + 1..][..parent_size] + [0] + date_text(date)
  id.store(edit text, parent_size + 1 + date_bytes)
  prove text[parent_size + 1 + date_bytes..][..id_size] == line[..id_size]
}

fn Dealers.add_any(
  edit self,
  seed: Seed,
  line: [u8],
  id_size: Size,
  parent_size: Size,
  date: Date,
  number: u32,
) {
  @by_parent.add_sized(seed.hash(line, id_size), text_at + id_size + 1, (edit body) => {
    body.store_le32(0, number | is_id)
    store_id(edit body[text_at..], line, id_size)
  })

  parent = line[id_size + 1..]
  edit dealer = if parent_size == 0 { @top_level } else { @by_parent }
  size = text_at + parent_size + 1 + date_size(date) + id_size
  dealer.add_sized(seed.hash(parent, parent_size), size, (edit body) => {
    body.store_le32(0, number)
    store_link(edit body[text_at..], line, id_size, parent_size, date)
  })
}

inline fn store_id(edit text: [u8], line: [u8], size: Size) {
  claim text.starts_with(id_text(line[..size]))

  deal.copy_padded<32>(edit text, line, size)
  text[size] = 0
}

inline fn store_link(edit text: [u8], line: [u8], id_size: Size, parent_size: Size, date: Date) {
  claim text.starts_with(link_text(line[id_size + 1..][..parent_size], date, line[..id_size]))

  deal.copy_padded<32>(edit text, line[id_size + 1..], parent_size)
  text[parent_size] = 0
  text.store_be64(parent_size + 1, date_word(date))
  text.store_be32(parent_size + 1 + date_bytes, date.nanoseconds)
  deal.copy_padded<32>(edit text[parent_size + 1 + date_size(date)..], line, id_size)
}

inline fn date_size(date: Date) -> Size {
  claim result == date_text(date).size

  date_bytes + 4 * Int(date.nanoseconds > 0)
}

// The date's bytes, at the top of a word.
inline fn date_word(date: Date) -> u64 {
  u64(2 * date.seconds + Int(date.nanoseconds > 0)) << (64 - 8 * date_bytes)
}

fn add_spans(
  edit spans: Dealer,
  bits: Bits,
  piece: Piece,
  lines: [Line],
  first: Size,
  pages: [u8],
) {
  gap_end = if lines.is_empty() { piece.end } else { lines[0].start }
  add_gap(edit spans, piece.at + piece.start, piece.buffer[piece.start..gap_end])

  var done = 0
  while done < lines.size {
    end = min((first + done + 1).round_up(1 << bits) - first, lines.size)
    start = lines[done].start
    text = piece.buffer[start..if end < lines.size { lines[end].start } else { piece.end }]
    span = Span {
      at: piece.at + start,
      size: u32(text.size),
      checksum: input.checksum(text),
      pages: pages[done..end],
    }

    span.add_to(edit spans, u32(first + done))
    done = end
  }
}

fn add_gap(edit spans: Dealer, at: Size, text: [u8]) {
  if text.is_empty() { return }
  Span { at, size: u32(text.size), checksum: input.checksum(text), pages: [] }.add_to(edit spans, 0)
}
