// Runs the passes that put the documents in reading order.
import ./corrections { Corrections }
import ./coverage
import ./deal { Deal }
import ./families
import ./input { Input }
import ./links
import ./merging { Merged }
import ./positions
import ./problems { Refused }
import ./refusal
import ./revision { Revision }
import ./rows { Rows }
import ./scratch { Space }
import ./sources { Pair }
import ./totals { Totals }

// What the passes make of an input: its lines, dealt out by their positions in the reading order.
pub data ReadingOrder { space: Space, header: List<u8>, all: Totals, rows: Rows }

// All that it takes to write the output. If a batch is being added, there's a revision, and the
// lines have marks.
pub data Arrangement { order: ReadingOrder, revision: Revision? }

// Fails with a `BadInput` if the input has a problem. Nothing reads the input after this.
pub fn arrange(space: Space, source: Input) -> Arrangement {
  claim if succeeds {
    after Input.read_at returned _ { Input.check_size returned _ }
  }

  order = run_passes(space, source) catch Refused(_) {
    bad = refusal.explain(space, source)
    source.check_size()  // A line may only look bad because it was half written.
    fail bad
  }

  source.check_size()
  Arrangement { order, revision: none }
}

// The same, for the documents of an issued file and a batch together. If nothing else is wrong, it
// may fail with a `coverage.Fault`.
pub fn arrange_both(space: Space, pair: Pair) -> Arrangement {
  claim if succeeds { coverage.check returned _ }
  claim if succeeds {
    after Input.read_at returned _ { Pair.check_sizes returned _ }
  }

  (order, ranges, corrected) = merge_and_run(space, pair) catch Refused(_) {
    bad = refusal.explain_both(space, pair) catch input.Unreadable(e) {
      pair.check_sizes()  // This may tell which of them has changed.
      fail e
    }

    pair.check_sizes()
    fail bad
  }

  pair.check_sizes()
  Arrangement { order, revision: Revision(coverage.check(space, ranges), corrected) }
}

// Also returns the ranges of pages that were issued, and what was corrected.
fn merge_and_run(space: Space, pair: Pair) -> (ReadingOrder, Deal, Corrections) {
  claim if succeeds { merging.read_again(source: pair.issued) returned _ }
  claim if succeeds { merging.read_again(source: pair.batch) returned _ }

  Merged { collection, ranges, corrected, issued_checksum, batch_checksum } =
    merging.merge(space, pair)
  order = run_passes(space, collection)
  collection.release()
  merging.read_again(order.space, pair.issued, issued_checksum)
  merging.read_again(order.space, pair.batch, batch_checksum)
  (order, ranges, corrected)
}

fn run_passes(first_space: Space, source: Input) -> ReadingOrder {
  links.Links { header, all, by_parent, top_level, spans } = links.read(first_space, source)
  space = first_space.for_documents(all.rows)
  (lists, strays) = families.find(space, all.rows, by_parent, top_level)
  found = positions.find(space, all.rows, lists)
  ReadingOrder { space, header, all, rows: rows.deal_out(space, source, all, spans, found, strays) }
}
