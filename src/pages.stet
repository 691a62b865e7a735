// Hands out continuous page numbers.
import ./document { PageCount }

pub data PageRange { first: Int, last: Int }

// The pages from 1 to `used` have been handed out.
pub type Pager { pub readonly used: PageCount = 0 }

// It starts after the pages that were issued earlier.
pub fn Pager.new(issued: PageCount = 0) -> Pager {
  claim result.used == issued

  Pager { used: issued }
}

// A document with no pages, such as a folder, gets no numbers.
pub fn Pager.assign(edit self, count: PageCount) -> PageRange? {
  claim @used == old @used + count
  claim (result is none) == (count == 0)
  claim if result is some(range) { range.last - range.first + 1 == count }

  // No page is skipped, and none is handed out twice.
  claim every page: Int {
    (old @used < page <= @used) == (result is some(range) and range.first <= page <= range.last)
  }

  if count == 0 { return none }
  range = PageRange { first: @used + 1, last: @used + count }
  @used = range.last
  range
}

test "pages carry on past a document that has none" {
  var pager = Pager()
  expect pager.assign(3) == PageRange { first: 1, last: 3 }
  expect pager.assign(0) is none
  expect pager.assign(1) == PageRange { first: 4, last: 4 }
}
