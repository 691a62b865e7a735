// Reads the input a second time, and deals out its lines by their documents' positions.
import ./buffers { make_room }
import ./crew { Jobs }
import ./deal { Bits, Deal, Dealer, Hand, Ranges }
import ./input { Input, Lines, Piece }
import ./links { Span }
import ./positions { Position, Positions }
import ./scratch { Space }

// A row is a sized record, whose key is a position and whose body is a line.
pub data Rows {
  placed: [Deal; 1],  // As `deal.each_part` takes it.
  unplaced: Deal,     // Those that the tour doesn't reach, in one bucket.
  length: u32,        // The tour's.
  strays_from: u32,   // The first stray's position, or the tour's length if there's none.
}

const usual_bucket_bytes = 4 << 20
const usual_max_buckets = 1024

// Two workers put buckets in order as fast as they can be written, and so each has half the memory.
pub fn ordering_space(space: Space) -> Space { Space { ..space, workers: min(space.workers, 2) } }

// The most that a part's rows may take. Its table has four bytes for each position that it spans.
pub fn part_bytes(space: Space) -> Size {
  buffers.within(min(ordering_space(space).share() / 4 * 3, 1 << 31))
}

pub fn table_bits(space: Space) -> Bits { deal.bits_within(ordering_space(space).share() / 32) }

fn slot_bytes(space: Space) -> Size { space.share() / 4 * 3 }

fn row_ranges(space: Space, input_bytes: Size, documents: Size, length: u32) -> Ranges {
  wanted = max(usual_bucket_bytes, input_bytes / usual_max_buckets)
  bytes_per_position = (input_bytes / max(documents, 1) + 5) / 2
  bits = deal.bits_within(min(part_bytes(space) / 8 * 7, wanted) / bytes_per_position)
  Ranges(0, length, min(bits, table_bits(space)), slot_bytes(space))
}

// Fails if the lines aren't the ones that the spans were made from.
pub fn deal_out(
  space: Space,
  source: Input,
  take spans: Deal,
  take found: Positions,
  first_stray: u32?,
) -> Rows {
  Positions { by_document, length } = take found
  documents = by_document.ranges
  ranges = row_ranges(space, source.size, by_document.total_records(), length)
  deals = [by_document, spans.deal_again(space, 0, 0, documents)]
  spans.release()

  dealt = crew.run(space, documents.count, worker => {
    var placer = Placer {
      placed: Dealer(space, worker, ranges, min(slot_bytes(space), 2 * source.size)),
      unplaced: Dealer(space, worker, deal.one_bucket, space.share() / 64),
      length,
      strays_from: length,
    }

    while Jobs.next() is some(bucket) {
      deal.each_part(
        space,
        worker,
        deals,
        bucket,
        (_, _) => links.span_bits(space),
        (narrow, part) => { placer.add_part(source, narrow, part, first_stray) },
      )
    }

    placer.finish()
  })

  deal.release_all(deals)
  Rows {
    placed: [Deal { layout: :sized, ranges, hands: dealt.map(all => all.0) }],
    unplaced: Deal { layout: :sized, ranges: deal.one_bucket, hands: dealt.map(all => all.1) },
    length,
    strays_from: dealt.map(all => all.2).min() else length,
  }
}

type Placer {
  placed: Dealer,
  unplaced: Dealer,
  length: u32,
  strays_from: u32,
  positions: List<u32> = [],
  buffer: List<u8> = [],
  piece: Piece = Piece {},
  lines: Lines = Lines(),
}

// `deals` are the Positions and the Spans.
fn Placer.add_part(edit self, source: Input, deals: [Deal], part: Size, first_stray: u32?) {
  (first, count) = (deals[0].ranges.first_key(part), deals[0].ranges.keys_in(part))
  make_room(edit @positions, count, 0)
  deals[0].each(part, edit @buffer, (found: Position) => {
    @positions[found.document - first] = found.position
  })

  if first_stray is some(stray) and first <= stray < first + count {
    @strays_from = @positions[stray - first]
  }

  var spans = List<u8>()
  deals[1].each(part, edit spans, (span: Span) => {
    source.read_exactly(span.at, span.size, edit @piece)
    if input.checksum(@piece.text()) != span.checksum { fail source.changed() }
    @lines.find(@piece)
    @add_lines(span.first - first)
  })
}

simd fn Placer.add_lines(edit self, first: Size) {
  for index, line in @lines.found() {
    (position, size) = (@positions[first + index], Int(line.end) - line.start)
    edit dealer = if position < @length { @placed } else { @unplaced }
    dealer.add_sized(position, size, (edit body) => {
      deal.copy_padded(edit body, @piece.buffer[line.start..], size)
    })
  }
}

fn Placer.finish(take self) -> (Hand, Hand, u32) {
  Placer { placed, unplaced, strays_from, .. } = take self
  (placed.finish(), unplaced.finish(), strays_from)
}
