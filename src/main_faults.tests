// The command, when its files change or something fails while it runs.
import io
import sim
import server/scenarios {
  CommandResult, check_all_or_nothing, check_concurrent, read_file, run_command, set_disk_fault,
  start_command, write_file,
}
import ./helpers { tabbed }
import ./main { with_tool }
import ./main_helpers { chain, messages, titled_header, titled_out_header }

// Files that change.

// The result of a run, and the output file after it.
type Outcome = (CommandResult, Text?)

// What the output file has before a run. With `--issued`, it can't have anything.
fn old_output(command: Str) -> Text {
  if command.contains("--issued") { "" } else { "old" }
}

// Runs a command on the file "in", and rewrites that in place before one of its file operations.
// Returns none if it has fewer.
fn outcome_of_edit(command: Str, before: Str, after: Str, operation: Int) -> Outcome? {
  write_file("in", before)
  write_file("out", old_output(command))
  (result, edited) = sim.pause_at_file_operation(
    operation,
    1m,
    () => run_command(command),
    _ => write_file("in", after),
  )

  if edited is none { none } else { (result, read_file("out")) }
}

// Runs a command on the file "in" as it's changed before each file operation in turn. It has to be
// refused from when the file is opened until it has been read. Returns how often it was.
fn refusals_of_edits(command: Str, title: Str, before: Str, after: Str) -> Int {
  (of_before, of_after) =
    (outcome_of_edit(command, before, before, 1), outcome_of_edit(command, after, after, 1))
  stderr = messages(["can't read {title}: \"in\": {io.error("in", :changed).reason}"])
  as_changed: Outcome = (CommandResult { exit_code: 2, stderr }, old_output(command))

  var operation = 1, refusals = 0
  while outcome_of_edit(command, before, after, operation) is some(found) {
    // If it makes no difference to spoil the file at this point, it has been read.
    is_read = outcome_of_edit(command, before, "?".repeat(before.size), operation) == of_before
    is_unread = refusals == 0 and found == of_after
    expect found == as_changed or is_unread or (is_read and found == of_before)
    refusals += Int(found == as_changed)
    operation += 1
  }

  refusals
}

// A named file of up to 4,096 bytes is held in memory, and a larger one is read twice.
test "a file that grows before any read of it is refused, even in mid-line" with scenarios {
  set_time_limit(120s)
  with_tool(() => {
    command = each("in -m 1M", "in -m 1M -o out")
    title = "x".repeat(each(0, 3000))
    early = titled_header + tabbed("a,,,1,{title}\nb,,,1,{title}\n")
    whole = early + tabbed("late,,,120\n{each("", "later,,,1,{"x".repeat(900)}\n")}")
    part = whole[..each(0, early.size, early.size + 5, early.size + 9)]
    expect refusals_of_edits(command, "the input", part, whole) > 0
  })
}

test "an issued file or a batch that changes during the run is refused" with scenarios {
  set_time_limit(120s)
  with_tool(() => {
    (is_issued, size) = (each(true, false), each(1, 3000))
    (a, b) = (tabbed("a,,,1,{"x".repeat(size)}\n"), tabbed("b,,,1,{"x".repeat(size)}\n"))
    (file, batch) = (titled_out_header + "0\t1\t1\tok\t{a}0\t2\t2\tok\t{b}", titled_header + a + b)
    write_file("other", if is_issued { titled_header } else { titled_out_header })
    (command, title, before, late) = if is_issued {
      ("other --issued in -m 1M -o out", "the issued file", file, "0\t3\t3\tok\tc\t\t\t1\n")
    } else {
      ("in --issued other -m 1M -o out", "the input", batch, "c\t\t\t1\n")
    }

    (grown, edited) = (before + late, before.replace("x", "y"))
    for text in [before, grown, edited] {
      expect outcome_of_edit(command, text, text, 1)?.0.exit_code == 0
    }

    expect refusals_of_edits(command, title, before, grown) > 0

    // A small file is read just once.
    refusals = refusals_of_edits(command, title, before, edited)
    expect (refusals > 0) == (size > 1)
  })
}

// Failures, and other processes.

test "a full disk fails the run" with scenarios {
  with_tool(() => {
    set_disk_fault(:full, checks_next_run: false)
    expect run_command("long -m 1M -T spill") is CommandResult { exit_code: 3, stdout: "", .. }
  })
}

test "whatever fails, the output file is the old one or the whole new one" with scenarios {
  set_time_limit(120s)
  with_tool(() => check_all_or_nothing("long -o out -m 1M -T spill"))
}

fn check_batch_is_all_or_nothing(out: Str) {
  write_file("issued.tsv", run_command("", input: chain(1000)).stdout)
  check_all_or_nothing("long --issued issued.tsv -o {out} -m 1M -T spill")
}

test "whatever fails as a batch is added, a new output is whole or isn't there" with scenarios {
  set_time_limit(120s)
  with_tool(() => check_batch_is_all_or_nothing("new"))
}

test "whatever fails as a batch is added, an empty output is whole or still empty" with scenarios {
  set_time_limit(120s)
  with_tool(() => {
    write_file("out", "")
    check_batch_is_all_or_nothing("out")
  })
}

test "two runs can share a temporary folder and an output file" with scenarios {
  set_time_limit(120s)
  with_tool(() => check_concurrent("long -o out -m 1M -T spill", "in -o out -m 1M -T spill"))
}

test "a reader that goes away ends the tool with 141" with scenarios {
  with_tool(() => {
    process = start_command("in")
    process.close_output()
    expect process.wait_for_exit(1m) == 141
  })
}
