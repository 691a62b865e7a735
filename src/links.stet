// The first pass. It checks each line, numbers the documents from 1, and deals out two records for
// each: its id, and its link to its parent. Both go by the hash of an id, so a document's id ends
// up in the same bucket as its children's links. The lines themselves stay in the input.
import ./crew { Jobs }
import ./deal { Bits, Deal, Dealer, Hand, Ranges, Record }
import ./document { Document }
import ./input { Input, Line, Lines, Piece }
import ./quick_parse
import ./refusal { Refused, max_documents }
import ./scratch { Space }

// A record's body is a document's number, as four bytes, and then a text.
// - An id's number has `is_id` set, and its text is the id and a NUL.
// - A link's text is its parent's id and a NUL, and then its document's date and id. So in the
//   order of their texts, a parent is followed by its children, as they're to be read.
pub const is_id: u32 = 1 << 31
pub const text_at = 4

// A date is its seconds and a bit that says whether four bytes of nanoseconds follow.
pub const date_bytes = 5

// The next pass is fastest on a bucket that stays in the cache.
const cached_bucket_bytes = 2 << 20
const usual_max_buckets = 1024

// Where the lines of a run of documents are in the input, from the one numbered `first`.
pub data Span { first: u32, size: u32, at: Size, checksum: u64 }

// No span has documents on both sides of a multiple of `1 << span_bits`.
pub fn span_bits(space: Space) -> Bits { min(deal.bits_within(space.share() / 64), 16) }

pub data Links {
  header: List<u8>,
  count: Size,
  pages: Int,
  by_parent: Deal,
  top_level: Deal,  // The links that have no parent, in one bucket.
  spans: Deal,      // In one bucket.
}

type Totals { documents: Size = 0, pages: Int = 0 }

locked port Count = Totals { add_documents, add_pages, so_far }

// Returns the number of the first.
fn Totals.add_documents(edit self, count: Size) -> Size fails Refused {
  if count > max_documents - @documents { fail Refused {} }
  @documents += count
  @documents - count + 1
}

fn Totals.add_pages(edit self, pages: Int) fails Refused {
  @pages = @pages.checked_add(pages) else fail Refused {}
}

fn Totals.so_far(self) -> Totals { self }

// Fails with `Refused` at the first sign of a problem. Repeated ids are left to the next pass.
pub fn read(space: Space, source: Input) -> Links {
  (header, body_at) = read_header(space, source)
  ranges = hash_ranges(space, source.size)
  seed = Seed.random()
  piece_bytes = input.piece_bytes(space)
  with Count = Totals {} {
    hands = crew.run(space, (source.size - body_at).ceil_div(piece_bytes), worker => {
      var dealers = Dealers(space, worker, ranges, source.size)
      var piece = Piece {}, lines = Lines()
      while Jobs.next() is some(job) {
        from = body_at + job * piece_bytes
        source.read_lines(space, from, from + piece_bytes, edit piece)
        lines.find(piece)
        if lines.longest > space.max_line_bytes() { fail Refused {} }
        first = Count.add_documents(lines.count)
        Count.add_pages(dealers.add_lines(seed, piece.buffer, lines.found(), first))
        add_spans(edit dealers.spans, span_bits(space), piece, lines.found(), first)
      }

      dealers.finish()
    })

    Links {
      header,
      count: Count.so_far().documents,
      pages: Count.so_far().pages,
      by_parent: Deal { layout: :sized, ranges, hands: hands.map(all => all.0) },
      top_level: Deal { layout: :sized, ranges: deal.one_bucket, hands: hands.map(all => all.1) },
      spans: deal.of<Span>(deal.one_bucket, hands.map(all => all.2)),
    }
  }
}

// Returns the header, and the offset of the line after it.
fn read_header(space: Space, source: Input) -> (List<u8>, Size) {
  var piece = Piece {}
  source.read_lines(space, 0, 1, edit piece)
  header = input.without_mark(input.without_ending(piece.text()))
  if piece.end > space.max_line_bytes() or not document.is_header(header) { fail Refused {} }
  (copy header, piece.end)
}

fn slot_bytes(space: Space) -> Size { space.share() / 4 * 3 }

// The records usually take a little less room than the input does.
fn hash_ranges(space: Space, input_bytes: Size) -> Ranges {
  bucket_bytes = min(space.share() / 2, max(cached_bucket_bytes, input_bytes / usual_max_buckets))
  bits = 32 - min((input_bytes / max(bucket_bytes, 1)).bit_width(), 32)
  Ranges(0, 1 << 32, bits, slot_bytes(space))
}

type Dealers { by_parent: Dealer, top_level: Dealer, spans: Dealer }

fn Dealers.new(space: Space, worker: Size, ranges: Ranges, input_bytes: Size) -> Dealers {
  Dealers {
    by_parent: Dealer(space, worker, ranges, min(slot_bytes(space), 8 * input_bytes)),
    top_level: Dealer(space, worker, deal.one_bucket, space.share() / 64),
    spans: Dealer(space, worker, deal.one_bucket, space.share() / 64),
  }
}

fn Dealers.finish(take self) -> (Hand, Hand, Hand) {
  Dealers { by_parent, top_level, spans } = take self
  (by_parent.finish(), top_level.finish(), spans.finish())
}

// Returns the lines' pages.
simd fn Dealers.add_lines(edit self, seed: Seed, buffer: [u8], lines: [Line], first: Size) -> Int {
  var pages = 0
  for index, line in lines {
    id = buffer[line.start..]
    parsed = quick_parse.parse(id, Int(line.end) - line.start) catch _ { fail Refused {} }
    pages = pages.checked_add(parsed.pages) else fail Refused {}
    number = u32(first + index)
    @by_parent.add_sized(
      seed.hash(id, parsed.id.size),
      text_at + parsed.id.size + 1,
      (edit body) => {
        body.store_le32(0, number | is_id)
        deal.copy_padded<16>(edit body[text_at..], id, parsed.id.size)
        body[text_at + parsed.id.size] = 0
      },
    )

    edit dealer = if parsed.parent.is_empty() { @top_level } else { @by_parent }
    add_link(edit dealer, seed, id, parsed, number)
  }

  pages
}

inline fn add_link(edit dealer: Dealer, seed: Seed, line: [u8], parsed: Document, number: u32) {
  parent = line[parsed.id.size + 1..]
  has_fraction = parsed.date.nanoseconds > 0
  date_at = text_at + parsed.parent.size + 1
  id_at = date_at + date_bytes + 4 * Int(has_fraction)
  dealer.add_sized(seed.hash(parent, parsed.parent.size), id_at + parsed.id.size, (edit body) => {
    body.store_le32(0, number)
    deal.copy_padded<16>(edit body[text_at..], parent, parsed.parent.size)

    // The first of these eight bytes is the NUL.
    body.store_be64(date_at - 1, u64(2 * parsed.date.seconds + Int(has_fraction)) << 16)
    body.store_be32(date_at + date_bytes, parsed.date.nanoseconds)
    deal.copy_padded<16>(edit body[id_at..], line, parsed.id.size)
  })
}

fn add_spans(edit spans: Dealer, bits: Bits, piece: Piece, lines: [Line], first: Size) {
  var done = 0
  while done < lines.size {
    end = min((first + done + 1).round_up(1 << bits) - first, lines.size)
    start = lines[done].start
    text = piece.buffer[start..if end < lines.size { lines[end].start } else { piece.end }]
    spans.add(Span {
      first: u32(first + done),
      size: u32(text.size),
      at: piece.at + start,
      checksum: input.checksum(text),
    })

    done = end
  }
}

// Each run hashes in its own way, so that no input can be made to crowd one bucket.
data Seed { low: u64, high: u64 }

fn Seed.random() -> Seed {
  bytes = Random.bytes(16)
  Seed { low: bytes.load_le64(0), high: bytes.load_le64(8) }
}

// The 16 bytes from `16 - n` are a mask for the first `n` of 16.
const window: List<u8> = concat([List.filled(16, u8(255)), List.filled(16, u8(0))])

// An id has no NUL, so it can be padded with them.
inline fn Seed.hash(self, padded: [u8], size: Size) -> u32 {
  var state = @low
  for at in 0..size by 16 {
    (bytes, mask) = (padded[at..at + 16], window[max(at + 16 - size, 0)..][..16])
    low = (bytes.load_le64(0) & mask.load_le64(0)) ^ state
    high = (bytes.load_le64(8) & mask.load_le64(8)) ^ @high
    state = (low *% high) ^ low.mul_high(high)
  }

  u32((state *% 0x9e37_79b9_7f4a_7c15) >> 32)
}

pub Span is Record {
  width = 24

  fn key(self) -> u32 { @first }

  fn store(self, edit bytes: [u8]) {
    bytes.store_le32(0, @first)
    bytes.store_le32(4, @size)
    bytes.store_le64(8, u64(@at))
    bytes.store_le64(16, @checksum)
  }

  fn load(bytes: [u8]) -> Span {
    Span {
      first: bytes.load_le32(0),
      size: bytes.load_le32(4),
      at: Int(bytes.load_le64(8)),
      checksum: bytes.load_le64(16),
    }
  }
}
