// Checks, on every run, that the buckets of rows join up into one numbering as they're written.
//
// A bucket is told where to start before the one ahead of it has been printed, from a count of
// that one's rows and pages. Here that's compared with where the printing really ended.
import ./document { PageCount }
import ./pages { PageRange, Pager }
import ./totals { Totals }

// How far the output has got.
pub data Progress { rows: Size = 0, pager: Pager = Pager() }

// `totals` are a bucket's, apart from any pages that were issued earlier.
pub fn Progress.advance(edit self, totals: Totals) {
  claim @rows == old @rows + totals.rows and @pager.used == old @pager.used + totals.pages

  @rows += totals.rows
  _ = @pager.assign(totals.pages)
}

// A bucket that has been printed. Its rows' positions are at least `from`, and below `to`.
pub data Stretch {
  start: Progress = Progress {},
  end: Progress = Progress {},
  from: Size = 0,
  to: Size = 0,
}

pub type Ledger {
  pub readonly issued: PageCount,  // The highest page that was issued earlier, or 0.
  pub readonly written: Progress,
  position: Size = 0,
  stretches: ProofOnly<List<Stretch>> = proof_only([]),
}
  // The first bucket starts after the issued pages, and each other starts where the last one ended.
  claim @stretches.size == 0
    or (@stretches[0].start.rows == 0 and @stretches[0].start.pager.used == @issued)
  claim every at in 1..@stretches.size {
    @stretches[at].start == @stretches[at - 1].end and @stretches[at].from >= @stretches[at - 1].to
  }
  claim if @stretches.last() is some(last) {
    @written == last.end and @position == last.to
  } else {
    @written.rows == 0 and @written.pager.used == @issued
  }

pub fn Ledger.new(issued: PageCount = 0) -> Ledger {
  claim result.issued == issued

  Ledger { issued, written: Progress { pager: Pager(issued) } }
}

pub fn Ledger.record(edit self, stretch: Stretch) {
  claim @stretches == old @stretches + [stretch] and @issued == old @issued

  if stretch.start != @written or stretch.from < @position {
    panic("a bucket doesn't start where the last one ended")
  }

  (@written, @position) = (stretch.end, stretch.to)
  @stretches = proof_only(@stretches + [stretch])
}

// Documents with circular ancestry get no new page numbers, so they're counted apart. Returns the
// pages that this run has handed out.
pub fn Ledger.close(self, unplaced: Totals, input: Totals) -> PageRange? {
  claim @written.rows + unplaced.rows == input.rows
  claim @written.pager.used + unplaced.pages == input.pages
  claim if result is some(range) {
    range.first == @issued + 1 and range.last == @written.pager.used
  } else {
    @written.pager.used == @issued
  }

  if @written.rows != input.rows - unplaced.rows { panic("a document was lost") }
  if @written.pager.used != input.pages - unplaced.pages { panic("the pages don't add up") }
  if @written.pager.used == @issued { return none }
  PageRange { first: @issued + 1, last: @written.pager.used }
}
