// How many documents and pages there are, and the limits on those.
import ./document { PageCount }

// Each document has two steps in the tour, and a step's id is a u32.
const max_documents = (1 << 31) - 1

pub table Excess | message: Text {
  documents      | "there are more than {max_documents.with_commas()} documents"
  pages          | "the pages add up to more than 2^63 - 1"
}

// Those of a collection, or of part of one. Each document is one row of the output.
pub data Totals { rows: Size = 0, pages: PageCount = 0 }

// Totals that several workers add to.
pub locked port Count = Totals { add_rows, add_pages, so_far }

// Returns the number of the first, counting from 1.
pub fn Totals.add_rows(edit self, count: Size) -> Size fails Excess {
  if count > max_documents - @rows { fail Excess.documents }
  @rows += count
  @rows - count + 1
}

pub fn Totals.add_pages(edit self, pages: PageCount) fails Excess {
  @pages = @pages.checked_add(pages) else fail Excess.pages
}

fn Totals.so_far(self) -> Totals { self }

test "the documents have to be few enough to number" {
  var totals = Totals { rows: max_documents - 2 }
  expect totals.add_rows(2) == max_documents - 1
  expect totals.add_rows(1) fails Excess.documents
}
