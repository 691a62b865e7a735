// What can be wrong with a line, and how that's put to the user.
import ./corrections { Clash }
import ./document { Mistake }
import ./input { Form }
import ./issued { Flaw }
import ./pages { PageRange }
import ./totals { Excess }

const max_listed_problems = 100

pub type Problem =
  | no_header
  | other_header
  | cr_endings
  | inner_cr
  | cut_short
  | extra_columns
  | mistake(Mistake)
  | flaw(Flaw)
  | repeated_id(first_line: Int)
  | other_text(issued_line: Int)
  | other_count(issued_line: Int, range: PageRange, clash: Clash)
  | long_line(max_bytes: Int)
  | excess(Excess)

// For a line of a file that has this form.
pub fn Problem.message(self, form: Form = :plain) -> Text {
  match self {
    :no_header => "expected a header that begins with id, parent, date and pages, separated by tabs"
    :other_header => "expected depth, first_page, last_page and status, and then the input's header"
    :cr_endings => "the lines end in CR alone, and have to end in LF or CR LF"
    :inner_cr => "the line has a CR inside it, and lines have to end in LF or CR LF"
    :cut_short => "the line doesn't end in LF, so the file may be cut short"
    :extra_columns => "the line has more columns than the header"
    :mistake(mistake) => mistake.message
    :flaw(flaw) => flaw.message
    :repeated_id(first_line) => "{line_name(first_line, form)} has the same id"
    :other_text(issued_line) => "{line_name(issued_line, :issued)} has the same id, but other text"
    :other_count(issued_line, range, clash) => {
      row = line_name(issued_line, :issued)
      "{row} has pages {range.first} to {range.last}, and {clash.message}"
    }
    :long_line(max_bytes) => "the line is over {max_bytes} bytes, and needs a larger --memory"
    :excess(excess) => excess.message
  }
}

fn line_name(line_number: Int, form: Form) -> Text {
  if form == :issued { "issued line {line_number}" } else { "line {line_number}" }
}

// `form` is that of the line's file.
pub data BadLine { line_number: Int, problem: Problem, form: Form = :plain }

pub fn BadLine.message(self) -> Text {
  "{line_name(@line_number, @form)}: {@problem.message(@form)}"
}

// Leaving out a bad line would change other documents' pages, so one is enough to refuse the input.
// `listed` has the first few that were found.
pub data BadInput { listed: List<BadLine> = [], count: Size = 0 }

pub fn BadInput.add(edit self, line_number: Int, problem: Problem, form: Form = :plain) {
  if @listed.size < max_listed_problems { @listed.push(BadLine { line_number, problem, form }) }
  @count += 1
}

pub fn only_problem(line_number: Int, problem: Problem, form: Form = :plain) -> BadInput {
  BadInput { listed: [BadLine { line_number, problem, form }], count: 1 }
}

// The failure of a pass that has noticed a problem.
pub data Refused {}
