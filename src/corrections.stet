// What a batch's corrections may do to the pages that were issued.
import ./document { PageCount }
import ./pages { PageRange }

// How many documents were corrected, and how many pages the one with the highest page has gained.
pub data Corrections { count: Size = 0, added_pages: PageCount = 0 }

// Two documents can only both gain pages if they overlap, and that's refused later.
pub fn Corrections.add(edit self, more: Corrections) {
  @count += more.count
  @added_pages = max(@added_pages, more.added_pages)
}

pub table Clash | message: Str {
  lost_page     | "a lower page count would take an issued page away"
  taken_page    | "a higher page count would overlap the next issued page"
}

// How many pages follow a document's `issued` ones once it's corrected to have `count`. The pages
// up to `highest` all have owners already.
pub fn added_pages(issued: PageRange, count: PageCount, highest: PageCount) -> PageCount {
  require 1 <= issued.first <= issued.last <= highest

  // It's refused just when an issued page would change hands.
  spec last = issued.first - 1 + count
  claim succeeds == every page in 1..=highest {
    (issued.first <= page <= issued.last) == (issued.first <= page <= last)
  }

  // The added pages are all those of the document that are beyond the highest.
  claim if succeeds {
    every page: Int {
      if page > highest { (issued.first <= page <= last) == (page <= highest + result) }
    }
  }

  added = PageCount.of(count - (issued.last - issued.first + 1)) else fail Clash.lost_page
  if added > 0 and issued.last < highest { fail Clash.taken_page }
  added
}

test "a numbered document can't shrink, and can only grow if its pages are the highest" {
  issued = PageRange { first: 5, last: 6 }
  expect added_pages(issued, 2, each(6, 7)) == 0
  expect added_pages(issued, each(0, 1), each(6, 7)) fails :lost_page
  expect added_pages(issued, 3, 7) fails :taken_page
  expect added_pages(issued, Int.max_value(), 6) == Int.max_value() - 2
}
