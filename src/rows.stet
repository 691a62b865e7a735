// Reads the input a second time, and deals out its lines by their documents' positions. Only
// here do the lines meet their positions, so this is also where the tour is checked.
import ./audit { Audit, Stay }
import ./buffers { make_room }
import ./crew
import ./deal { Bits, Deal, Dealer, Hand, Ranges }
import ./families { Stray }
import ./input { Input, Lines, Piece }
import ./links { Span }
import ./positions { Position, Positions }
import ./printing
import ./scratch { Space }
import ./totals { Totals }

// A row is a sized record, whose key is a position and whose body is its `Span`'s byte for its
// pages, and then its line.
pub data Rows {
  placed: Deal,
  unplaced: Deal,    // Those that the tour doesn't reach, in one bucket.
  length: u32,       // The tour's.
  strays_from: u32,  // The first stray's position, or the tour's length if there's none.
}

const cached_bucket_bytes = 2 << 20  // Printing is fastest on a bucket that stays in the cache.
const usual_max_buckets = 1024

// The most that a bucket may take once it's printed. It takes a little less before.
pub fn bucket_bytes(space: Space) -> Size { buffers.within(min(space.share() / 2, 1 << 31)) }

// To put a bucket in order takes four bytes for each position that it spans, and that table gets
// a sixteenth of the share.
pub fn table_bits(space: Space) -> Bits { deal.bits_within(space.share() / 64) }

// The other quarter is left for a span's lines and their documents' positions.
fn slot_bytes(space: Space) -> Size { space.share() / 4 * 3 }

// About every other position has a row, and buckets vary a little.
fn row_ranges(space: Space, input_bytes: Size, all: Totals, length: u32) -> Ranges {
  wanted = max(cached_bucket_bytes, input_bytes / usual_max_buckets * 2)
  row_bytes = input_bytes / max(all.rows, 1) + deal.min_header_bytes + printing.growth(all, :ok)
  bits = deal.bits_within(min(bucket_bytes(space), wanted) / 16 * 15 / row_bytes * 2)
  Ranges(0, length, min(bits, table_bits(space)), slot_bytes(space))
}

// Fails if the lines aren't the ones that the spans were made from. Panics if the tour is wrong.
pub fn deal_out(
  space: Space,
  source: Input,
  all: Totals,
  take spans: Deal,
  take found: Positions,
  take strays: Deal,
) -> Rows {
  claim if succeeds { last Audit.passes returned true }

  Positions { by_document, length } = take found
  documents = by_document.ranges
  ranges = row_ranges(space, source.size, all, length)
  deals = [
    by_document,
    spans.deal_again_together(space, 0, documents),
    strays.deal_again_together(space, 0, documents),
  ]

  deal.release_all([spans, strays])

  blank = Audit(length)
  dealt = crew.run(space, documents.count, worker => {
    var placer = Placer {
      placed: Dealer(space, worker, ranges, min(slot_bytes(space), 2 * source.size)),
      unplaced: Dealer.for_pile(space, worker),
      length,
      audit: blank,
    }

    deal.work_through(
      space,
      worker,
      deals,
      (_, _) => links.span_bits(space),
      (narrow, part) => { placer.add_part(source, narrow, part) },
    )

    placer.finish()
  })

  deal.release_all(deals)
  var whole = copy blank
  for share in dealt { whole.merge(share.audit) }
  if not whole.passes() { panic("the tour failed its check") }
  Rows {
    placed: Deal { layout: :sized, ranges, hands: dealt.map(it => it.placed) },
    unplaced: deal.pile(dealt.map(it => it.unplaced)),
    length,
    strays_from: whole.strays_from,
  }
}

type Placer {
  placed: Dealer,
  unplaced: Dealer,
  length: u32,
  audit: Audit,
  stays: List<Stay> = [],
  are_strays: List<Bool> = [],
  buffer: List<u8> = [],
  piece: Piece = Piece {},
  lines: Lines = Lines(),
}

// `deals` are the Positions, the Spans and the Strays.
fn Placer.add_part(edit self, source: Input, deals: [Deal], part: Size) {
  (first, count) = (deals[0].ranges.first_key(part), deals[0].ranges.keys_in(part))
  make_room(edit @stays, count, Stay { entering: 0, leaving: 0 })
  deals[0].each(part, edit @buffer, (found: Position) => {
    @stays[found.document - first] = Stay { entering: found.position, leaving: found.leaving }
  })

  make_room(edit @are_strays, count, false)
  @are_strays.fill(false)
  deals[2].each(part, edit @buffer, (stray: Stray) => {
    @are_strays[stray.document - first] = true
  })

  var spans = List<u8>()
  deals[1].each_block(part, edit spans, (edit block) => deal.each_sized(block, (document, body) => {
    span = Span.decode(body)
    source.read_exactly(span.at, span.size, edit @piece)
    if input.checksum(@piece.text()) != span.checksum { fail source.changed() }
    if span.pages.is_empty() { return }
    @lines.find(@piece)
    @audit_lines(document - first)
    @add_lines(document - first, span.pages)
  }))
}

simd fn Placer.add_lines(edit self, first: Size, pages: [u8]) {
  for index, line in @lines.found() {
    (position, size) = (@stays[first + index].entering, Int(line.end) - line.start)
    edit dealer = if position < @length { @placed } else { @unplaced }
    dealer.add_sized(position, 1 + size, (edit body) => {
      body[0] = pages[index]
      deal.copy_padded<64>(edit body[1..], @piece.buffer[line.start..], size)
    })
  }
}

// This is fastest as a loop of its own, on a local copy.
simd fn Placer.audit_lines(edit self, first: Size) {
  var so_far = @audit
  (stays, are_strays) = (@stays[first..][..@lines.count], @are_strays[first..][..@lines.count])
  for index, line in @lines.found() {
    so_far.add(@piece.buffer[line.start..], stays[index], are_strays[index])
  }

  @audit = so_far
}

// What one worker has dealt, and its part of the check.
data Share { placed: Hand, unplaced: Hand, audit: Audit }

fn Placer.finish(take self) -> Share {
  Placer { placed, unplaced, audit, .. } = take self
  Share { placed: placed.finish(), unplaced: unplaced.finish(), audit }
}
