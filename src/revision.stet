// What a batch does to the documents and the pages that were issued.
import ./corrections { Corrections }
import ./document { PageCount }
import ./pages { PageRange, Pager }

pub type Revision {
  pub readonly corrected: Size,       // How many documents got other text.
  pub readonly last_kept: PageCount,  // Other documents are numbered after this page.
  gained: PageRange?,                 // What a correction added after the highest issued page.
}

pub fn Revision.new(highest_issued: PageCount, made: Corrections) -> Revision {
  var pager = Pager(highest_issued)
  gained = pager.assign(made.added_pages)
  Revision { corrected: made.count, last_kept: pager.used, gained }
}

// All the pages that hadn't been issued, given those that were numbered after `last_kept`.
pub fn Revision.new_pages(self, numbered: PageRange?) -> PageRange? {
  gained = @gained else return numbered
  PageRange { first: gained.first, last: (numbered else gained).last }
}

test "the pages that a correction gains are the first of the new ones" {
  grown = Revision(6, Corrections { count: 1, added_pages: 2 })
  expect grown.last_kept == 8
  expect grown.new_pages(none) == PageRange { first: 7, last: 8 }
  expect grown.new_pages(PageRange { first: 9, last: 9 }) == PageRange { first: 7, last: 9 }
  expect Revision(6, Corrections {}).new_pages(none) is none
}
