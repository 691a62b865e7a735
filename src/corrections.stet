// What a batch's corrections may do to the pages that were issued.
import ./document { PageCount }
import ./pages { PageRange }

// How many documents were corrected, and how many pages the one with the highest page has gained.
pub data Corrections { count: Size = 0, added_pages: PageCount = 0 }

// Two documents can only both gain pages if they overlap, and that's refused later.
pub fn Corrections.add(edit self, more: Corrections) {
  @count += more.count
  @added_pages = max(@added_pages, more.added_pages)
}

// Returns how many pages follow a document's `issued` ones once it's corrected to have `count`.
// It's none if the document would lose a page, or take one of the others up to the `highest`.
pub fn added_pages(issued: PageRange?, count: PageCount, highest: PageCount) -> PageCount? {
  range = issued else return 0
  added = try PageCount.of(count - (range.last - range.first + 1))
  if added == 0 or range.last == highest { added } else { none }
}

test "a numbered document can't shrink, and can only grow if its pages are the highest" {
  issued = PageRange { first: 5, last: 6 }
  expect added_pages(issued, 2, each(6, 7)) == 0
  expect added_pages(issued, each(0, 1), each(6, 7)) is none
  expect added_pages(issued, 3, 7) is none
  expect added_pages(issued, Int.max_value(), 6) == Int.max_value() - 2
  expect added_pages(none, each(0, 9), each(0, 6)) == 0
}
