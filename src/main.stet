// family-order [FILE] [--issued FILE [--corrections]] [-o FILE] [--memory SIZE] [--temp-dir FOLDER]
//
// The passes are, in order: links, families, positions (with splicing), rows and reading_order.
// With `--issued`, merging comes first.
import cli
import cores
import file_changes
import file_details
import io
import settings
import system
import ./coverage
import ./crew { JobList, Jobs }
import ./input { Form, Input, Unreadable }
import ./printing { Status, Tally }
import ./reading_order { ReadingOrder }
import ./refusal { BadInput }
import ./scratch { Space }
import ./spool { Scratch, Store }

const program = "family-order"
const min_memory = 1 << 20

const some_are_flagged: u8 = 1
const input_is_refused: u8 = 2
const writing_failed: u8 = 3

// Puts documents in family order, with depths and continuous page numbers. The input's columns are
// id, parent, date and pages, separated by tabs, under a header that names them.
data Options {
  file: cli.FileOrDash?,  // the documents (default: standard input)
  issued: cli.File?,      // an earlier output to add them to, whose page numbers stay as they are
  corrections: Bool,      // let the input replace the text of issued documents that have its ids
  out: cli.FileOrDash?,   // where to write the reading order (default: standard output)
  memory: Text = "256M",  // how much memory to work in, at least 1M
  temp_dir: cli.File?,    // where to keep temporary files (default: $TMPDIR, or /tmp)
} where issued is not none or not corrections, "--corrections needs --issued FILE"

Options is cli.Cli {
  file as "FILE"
  issued as "--issued FILE"
  out as "-o --out FILE"
  memory as "-m --memory SIZE"
  temp_dir as "-T --temp-dir FOLDER"
}

// Counts the uses of a long option, in arguments that `cli.read` has accepted. That keeps only the
// last value, and with a List field its help would say that the option can be repeated.
fn times_given(option: Str) -> Size {
  arguments = Env.args()
  end = arguments.find_where(argument => argument == "--") else arguments.size
  arguments[..end].count(argument => argument.cut('=').0 == option)
}

fn parse_memory(text: Str) -> Size? {
  bytes = try settings.SizeBase.binary.parse_size(text)
  if bytes < min_memory { none } else { Size.of(bytes) }
}

// All the work is inside the save, so an output that can't be written is noticed at the start.
fn run(alone: Space, from: Path?, form: Form, issued: Path?, to: Path?) -> Tally {
  var tally = Tally()
  if to is some(path) and is_plain_file(path) {
    file_changes.save_by_writer(path, (edit out) => {
      (space, sources) = open(alone, from, form, issued)
      with Scratch = Store(space, sources.size()), Jobs = JobList() {
        tally = sources.arrange(space).save(edit out)
        spool.close_files(space)
      }
    })
  } else {
    io.save_or_print(to, add => {
      (space, sources) = open(alone, from, form, issued)
      with Scratch = Store(space, sources.size()), Jobs = JobList() {
        tally = sources.arrange(space).write(add)
        spool.close_files(space)
      }
    })
  }

  tally
}

// A link, a pipe or a device is left to `io.save_or_print`, and so is saying what's wrong with a
// path.
fn is_plain_file(path: Path) -> Bool {
  found = io.stat_no_follow(path) catch _ { return false }
  (found?.kind else :file) == :file
}

type Sources { file: Input?, batch: Input }

fn open(alone: Space, from: Path?, form: Form, issued: Path?) -> (Space, Sources) {
  file: Input? = if issued is none { none } else { input.open(alone, issued, :issued) }
  sources = Sources { file, batch: input.open(alone, from, form) }
  (alone.shared(cores.count(), sources.size(), is_merging: issued is not none), sources)
}

fn Sources.size(self) -> Size { (@file?.size else 0) + @batch.size }

fn Sources.arrange(self, space: Space) -> ReadingOrder {
  file = @file else return reading_order.arrange(space, @batch)
  reading_order.arrange_both(space, file, @batch)
}

fn report(exit_code: u8, message: Str) -> u8 {
  io.report(exit_code, "family-order: {system.unquoted_line(message)}")
}

fn report_bad_input(bad: BadInput) -> u8 {
  for line in bad.listed { _ = report(input_is_refused, line.message()) }
  unlisted = bad.count - bad.listed.size
  if unlisted > 0 { _ = report(input_is_refused, "and {unlisted} more") }
  report_refusal()
}

fn report_fault(fault: coverage.Fault) -> u8 {
  _ = report(input_is_refused, fault.message())
  report_refusal()
}

fn report_refusal() -> u8 {
  report(input_is_refused, "the input was refused, and nothing was written")
}

fn report_new_pages(tally: Tally) {
  _ = if tally.new_pages is some(range) {
    report(0, "new pages: {range.first} to {range.last}")
  } else {
    report(0, "no new pages")
  }
}

fn report_flagged(tally: Tally, is_batch: Bool) -> u8 {
  unnumbered = if is_batch { "so it gets no new pages" } else { "so it has no pages" }
  var exit_code: u8 = 0
  for status in Status.all {
    if status == :ok or tally.of(status) == 0 { continue }
    documents = tally.of(status).with_noun("document", "documents")
    meaning: Text = if status.is_placed { status.meaning } else { "{status.meaning}, {unnumbered}" }
    exit_code = report(some_are_flagged, "{documents} marked {status.label}: {meaning}")
  }

  exit_code
}

// Which of the files that are read is also the output, if either is.
fn replaced_by(out: Path, given: Path?, issued: Path?) -> Form? {
  if input.is_read_from(given, out) { return :plain }
  if issued is some(file) and io.is_same_file(file, out) { :issued } else { none }
}

const standard_streams: List<Text> = [
  "/dev/stdout", "/dev/fd/1", "/proc/self/fd/1", "/dev/stderr", "/dev/fd/2", "/proc/self/fd/2",
]

// Whether it's one of those, or a link straight to one.
fn is_standard_stream(path: Path) -> Bool {
  if standard_streams.has(path.display()) { return true }
  target = file_details.link_target(path) catch _ { return false }
  standard_streams.has(target.utf8_lossy())
}

// A standard stream isn't replaced, even if it's been sent to a file that has something in it.
fn is_occupied(out: Path) -> Bool {
  found = io.stat(out) else return false
  found.kind == :file and found.size > 0 and not is_standard_stream(out)
}

// Why the output can't go here, if it can't. With `--issued`, any file may be a later output, and
// so the only record of some pages.
fn objection_to(out: Path, given: Path?, issued: Path?) -> Text? {
  replaced = replaced_by(out, given, issued)
  if issued is not none and is_occupied(out) {
    title = replaced?.title else "a file that isn't empty"
    return "--out would replace {title}, so choose a new name"
  }

  replaced.map(form => "--out would replace {form.title}")
}

fn main() -> u8 {
  options = cli.read<Options>(program) catch e { return cli.report(e) }
  if times_given("--issued") > 1 {
    return cli.report(cli.invalid(program, "--issued can only be given once"))
  }

  memory = parse_memory(options.memory)
    else return cli.report(cli.invalid(program, "--memory takes a size of 1M or more, such as 64M"))
  (given, issued, output) = (options.file?.path(), options.issued?.path(), options.out?.path())
  if output is some(to) {
    objection = objection_to(to, given, issued) catch e { return report(input_is_refused, "{e}") }
    if objection is some(message) {
      return cli.report(cli.invalid(program, system.unquoted_line(message)))
    }
  }

  space = Space { folder: options.temp_dir?.path() else io.temp_folder(), memory }
  form: Form = if options.corrections { :corrections } else { :plain }
  tally = run(space, given, form, issued, output) catch failure {
    return match failure {
      BadInput(bad) => report_bad_input(bad)
      coverage.Fault(fault) => report_fault(fault)
      Unreadable(e) => report(input_is_refused, "can't read {e.form.title}: {e.cause}")
      scratch.Error(e) => report(writing_failed, "can't use a temporary file: {e.cause}")
      io.Error(e) => report(writing_failed, "can't write the output: {e}")
    }
  }

  if issued is not none { report_new_pages(tally) }
  if options.corrections { _ = report(0, "documents corrected: {tally.corrected}") }
  report_flagged(tally, is_batch: issued is not none)
}
