// family-order [FILE] [--issued FILE [--corrections]] [-o FILE] [--memory SIZE] [--temp-dir FOLDER]
//
// The passes are, in order: links, families, positions (with splicing), rows and writing.
// With `--issued`, merging comes first.
import cli
import cores
import file_changes
import io
import settings
import system
import ./coverage
import ./crew { JobList, Jobs }
import ./input { Form, Unreadable }
import ./out_file
import ./printing { Status }
import ./problems { BadInput }
import ./reading_order { Arrangement }
import ./scratch { Space }
import ./sources { Paths }
import ./spool { Scratch, Store }
import ./writing { BatchSummary, Summary }

const program = "family-order"
const min_memory = 1 << 20

const some_are_flagged: u8 = 1
const input_is_refused: u8 = 2
const writing_failed: u8 = 3

// Puts documents in family order, with depths and continuous page numbers. The input's columns are
// id, parent, date and pages, separated by tabs, under a header that names them.
data Options {
  input: cli.FileOrDash?,  // the documents (default: standard input)
  issued: cli.File?,       // an earlier output to add them to, whose page numbers stay as they are
  corrections: Bool,       // let the input replace the text of issued documents that have its ids
  out: cli.FileOrDash?,    // where to write the reading order (default: standard output)
  memory: Text = "256M",   // how much memory to work in, at least 1M
  temp_dir: cli.File?,     // where to keep temporary files (default: $TMPDIR, or /tmp)
} where issued is not none or not corrections, "--corrections needs --issued FILE"

Options is cli.Cli {
  input as "FILE"
  issued as "--issued FILE"
  out as "-o --out FILE"
  memory as "-m --memory SIZE"
  temp_dir as "-T --temp-dir FOLDER"
}

fn Options.paths(self) -> Paths {
  Paths {
    input: @input?.path(),
    input_form: if @corrections { :corrections } else { :plain },
    issued: @issued?.path(),
  }
}

// Counts the uses of a long option, in arguments that `cli.read` has accepted. That keeps only the
// last value, and with a List field its help would say that the option can be repeated.
fn times_given(option: Str) -> Size {
  arguments = Env.args()
  end = arguments.find_where(argument => argument == "--") else arguments.size
  arguments[..end].count(argument => argument.cut('=').0 == option)
}

fn parse_memory(text: Str) -> Size? {
  bytes = try settings.SizeBase.binary.parse_size(text)
  if bytes < min_memory { none } else { Size.of(bytes) }
}

// All the work is inside the save, so an output that can't be written is noticed at the start.
fn run(alone: Space, paths: Paths, to: Path?) -> Summary {
  var summary: Summary? = none
  with Scratch = Store(alone, 0), Jobs = JobList() {
    if to is some(path) and out_file.is_plain_file(path) {
      file_changes.save_by_writer(path, (edit out) => {
        summary = arrange_and_write(alone, paths, arranged => writing.save(arranged, edit out))
      })
    } else {
      io.save_or_print(to, add => {
        summary = arrange_and_write(alone, paths, arranged => writing.write(arranged, add))
      })
    }
  }

  summary else panic("a save that succeeds has run its closure")
}

fn arrange_and_write<E>(
  alone: Space,
  paths: Paths,
  write: fn(Arrangement) -> Summary fails E,
) -> Summary {
  opened = paths.open(alone)
  space = alone.shared(cores.count(), opened.size(), is_merging: opened is :both(_))
  Scratch.restart(space, opened.size())
  summary = write(match opened {
    :alone(source) => reading_order.arrange(space, source)
    :both(pair) => reading_order.arrange_both(space, pair)
  })

  spool.close_files(space)
  summary
}

fn report(exit_code: u8, message: Str) -> u8 {
  io.report(exit_code, "family-order: {system.unquoted_line(message)}")
}

fn report_bad_input(bad: BadInput) -> u8 {
  for line in bad.listed { _ = report(input_is_refused, line.message()) }
  unlisted = bad.count - bad.listed.size
  if unlisted > 0 { _ = report(input_is_refused, "and {unlisted} more") }
  report_refusal()
}

fn report_fault(fault: coverage.Fault) -> u8 {
  _ = report(input_is_refused, fault.message())
  report_refusal()
}

fn report_refusal() -> u8 {
  report(input_is_refused, "the input was refused, and nothing was written")
}

fn report_batch(batch: BatchSummary, form: Form) {
  _ = if batch.new_pages is some(range) {
    report(0, "new pages: {range.first} to {range.last}")
  } else {
    report(0, "no new pages")
  }

  if form.replaces_text { _ = report(0, "documents corrected: {batch.corrected}") }
}

fn report_flagged(summary: Summary) -> u8 {
  (tally, is_batch) = (summary.tally, summary.batch is not none)
  unnumbered = if is_batch { "so it gets no new pages" } else { "so it has no pages" }
  var exit_code: u8 = 0
  for status in Status.all {
    if status == :ok or tally.of(status) == 0 { continue }
    documents = tally.of(status).with_noun("document", "documents")
    meaning: Text = if status.is_placed { status.meaning } else { "{status.meaning}, {unnumbered}" }
    exit_code = report(some_are_flagged, "{documents} marked {status.label}: {meaning}")
  }

  exit_code
}

fn main() -> u8 {
  options = cli.read<Options>(program) catch e { return cli.report(e) }
  if times_given("--issued") > 1 {
    return cli.report(cli.invalid(program, "--issued can only be given once"))
  }

  memory = parse_memory(options.memory)
    else return cli.report(cli.invalid(program, "--memory takes a size of 1M or more, such as 64M"))
  (paths, output) = (options.paths(), options.out?.path())
  if output is some(to) {
    objection = out_file.objection_to(to, paths) catch e { return report(input_is_refused, "{e}") }
    if objection is some(message) {
      return cli.report(cli.invalid(program, system.unquoted_line(message)))
    }
  }

  space = Space { folder: options.temp_dir?.path() else io.temp_folder(), memory }
  summary = run(space, paths, output) catch failure {
    return match failure {
      BadInput(bad) => report_bad_input(bad)
      coverage.Fault(fault) => report_fault(fault)
      Unreadable(e) => report(input_is_refused, "can't read {e.form.title}: {e.cause}")
      scratch.Error(e) => report(writing_failed, "can't use a temporary file: {e.cause}")
      io.Error(e) => report(writing_failed, "can't write the output: {e}")
    }
  }

  if summary.batch is some(batch) { report_batch(batch, paths.input_form) }
  report_flagged(summary)
}
