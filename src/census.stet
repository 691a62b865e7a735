// Counts a refused collection a line at a time, to name the line that takes it over a limit. That's
// in the order of the lines, with the issued file's first.
import ./document { PageCount }
import ./input { Form }
import ./problems { only_problem }
import ./scratch { Space }
import ./text_sort
import ./totals { Totals }

pub type Census { space: Space, counted: Totals = Totals {}, waiting: text_sort.Sorter }

pub fn Census.new(space: Space) -> Census { Census { space, waiting: text_sort.Sorter(space) } }

// Counts the next line in order. Fails with a `BadInput` if it goes over a limit.
pub fn Census.count(edit self, form: Form, line_number: Int, pages: PageCount) {
  {
    _ = @counted.add_rows(1)
    @counted.add_pages(pages)
  } catch excess {
    fail only_problem(line_number, :excess(excess), form)
  }
}

// Keeps a line that has come out of order, for `finish` to count.
pub fn Census.count_later(edit self, form: Form, line_number: Int, pages: PageCount) {
  key = concat([[u8(form.is_batch())][..], u64(line_number).be_bytes(), [u8(Int(form))]])
  @waiting.add(key, u64(pages).le_bytes())
}

pub fn Census.finish(edit self) {
  var sorted = replace(edit @waiting, text_sort.Sorter(@space)).finish()
  while sorted.advance() {
    (line_number, form) = (Int(sorted.key().load_be64(1)), Form.all[sorted.key()[9]])
    @count(form, line_number, Int(sorted.value().load_le64(0)))
  }
}
