// These tests run the real main on a simulated machine.
import io
import sim
import server/scenarios {
  CommandResult, check_all_or_nothing, check_concurrent, read_file, run_command, set_disk_fault,
  start_command, write_file,
}
import ./document
import ./helpers { tabbed }
import ./problems { Problem }

const header = "id\tparent\tdate\tpages\n"
const family = header + tabbed("memo,box,2024-03-09T17:30:00Z,2\nbox,,,0\n")
const out_header = "depth\tfirst_page\tlast_page\tstatus\t" + header
const ordered = out_header + tabbed("0,,,ok,box,,,0\n1,1,2,ok,memo,box,2024-03-09T17:30:00Z,2\n")

// Enough to need temporary files at the smallest --memory.
fn chain(count: Size) -> Text {
  var text = header + "0\t\t\t1\n"
  for id in 1..count { text.add("{id}\t{id - 1}\t\t1\n") }
  text
}

fn with_tool(scene: fn()) {
  long = chain(1500)
  files: [(Str, [u8])] = [("in", family), ("long", long), ("out", "old"), ("spill/keep", "")]
  scenarios.run(main, autostart: false, files: files, scene)
}

fn refused(lines: [Str]) -> CommandResult {
  var stderr = ""
  for line in lines { stderr.add("family-order: {line}\n") }
  stderr.add("family-order: the input was refused, and nothing was written\n")
  CommandResult { exit_code: 2, stderr }
}

test "it reads a file or standard input, and writes a file or standard output" with scenarios {
  with_tool(() => {
    expect run_command("in") == CommandResult { stdout: ordered }
    expect run_command("", input: family) == CommandResult { stdout: ordered }
    expect run_command("- -o -", input: family) == CommandResult { stdout: ordered }
    expect run_command("in -o out") == CommandResult {}
    expect read_file("out") == ordered
    expect run_command("", input: header) == CommandResult { stdout: out_header }
  })
}

test "it takes a spreadsheet's byte-order mark and line endings" with scenarios {
  with_tool(() => {
    input = "\u{feff}" + family.replace("\n", "\r\n")
    expect run_command("", input: input) == CommandResult { stdout: ordered }
  })
}

test "a file whose lines end in CR alone isn't taken for one long header" with scenarios {
  with_tool(() => {
    input = tabbed("id,parent,date,pages,title\rmemo,box,,2,Memo\rbox,,,0,Box\r")
    expect run_command("", input: input)
      == refused(["line 1: the lines end in CR alone, and have to end in LF or CR LF"])
  })
}

const titled_header = "id\tparent\tdate\tpages\ttitle\n"
const inner_cr = "the line has a CR inside it, and lines have to end in LF or CR LF"

test "documents whose lines end in CR alone aren't taken for one" with scenarios {
  with_tool(() => {
    three = "mail,,2024-03-01,1,Offer\rscan,mail,2024-03-01,2,Signed copy\rfax,lost,,3,Cover\r"
    expect run_command("", input: titled_header + tabbed(three)) == refused(["line 2: {inner_cr}"])

    // Together, these are too long, and the next have a bad page count.
    memos = List.filled_by(250, id => tabbed("d{id},,2024-03-01,1,Memo\r")).join("")
    expect run_command("-m 1M", input: titled_header + memos) == refused(["line 2: {inner_cr}"])
    expect run_command("", input: header + tabbed("mail,,,1\rscan,mail,,2\r"))
      == refused(["line 2: {inner_cr}"])
  })
}

test "a CR is refused at the start of a line or in a title, but not at the end" with scenarios {
  with_tool(() => {
    input = titled_header + tabbed("\rmail,,,1,Offer\n\rscan,mail,,2,Signed copy\n")
    expect run_command("", input: input) == refused(["line 2: {inner_cr}", "line 3: {inner_cr}"])

    cr_lf_header = titled_header.replace("\n", "\r\n")
    write_file(
      "in.tsv",
      cr_lf_header + tabbed("mail,,2024-03-01,1,Offer\r\nscan,mail,2024-03-01,2,Signed\rcopy\r\n"),
    )
    expect run_command("in.tsv") == refused(["line 3: {inner_cr}"])

    accepted = cr_lf_header + tabbed("scan,mail,,2,Signed copy\r\r\nmail,,,12,Offer")
    expect run_command("", input: accepted) == CommandResult {
      stdout: tabbed("depth,first_page,last_page,status,")
        + titled_header
        + tabbed("0,1,12,ok,mail,,,12,Offer\n1,13,14,ok,scan,mail,,2,Signed copy\r\n"),
    }
  })
}

test "a pipe's bad lines are the same as a file's, after a long one with a CR" with scenarios {
  with_tool(() => {
    long = "a\t\t\t1\t".pad_end(each(9, 4094), 'x') + "\r" + "x".repeat(each(5000, 200_000))
    input = header + "{long}\nx\n{long}\n\t\t\t1\n{long}"
    write_file("in", input)
    expected = refused([
      "line 2: {inner_cr}",
      "line 3: {document.Mistake.few_columns.message}",
      "line 4: {inner_cr}",
      "line 5: the id is empty",
      "line 6: {inner_cr}",
    ])

    expect run_command("in -m 1M") == expected
    expect run_command("-m 1M", input: input) == expected
  })
}

test "broken ancestry is listed, counted and shown in the exit code" with scenarios {
  with_tool(() => {
    input = header + tabbed("a,b,,1\nb,a,,1\nc,a,,1\nd,lost,,1\ne,d,,1\n")
    expect run_command("", input: input) == CommandResult {
      exit_code: 1,
      stdout: out_header + tabbed("""
        0,1,1,missing-parent,d,lost,,1
        1,2,2,missing-ancestor,e,d,,1
        ,,,circular,a,b,,1
        ,,,circular,b,a,,1
        ,,,circular-ancestor,c,a,,1

        """),
      stderr: """
        family-order: 1 document marked missing-parent: the parent isn't in the input
        family-order: 1 document marked missing-ancestor: inside one whose parent is missing
        family-order: 2 documents marked circular: its own ancestor, so it has no pages
        family-order: 1 document marked circular-ancestor: inside a circle, so it has no pages

        """,
    }
  })
}

test "documents whose parents are missing are grouped by parent, and then by date" with scenarios {
  with_tool(() => {
    input = titled_header + tabbed("""
      fax,zip,2024-01-01,1,Fax
      ring,ring,,4,Ring
      note,box,2024-06-01,2,Note
      clip,ring,,1,Clip
      cover,note,,1,Cover
      memo,box,2024-05-01,1,Memo
      mail,,,3,Mail

      """)
    result = run_command("", input: input)
    expect result.exit_code == 1 and result.stderr.contains("3 documents marked missing-parent")
    expect result.stdout == output_of([
      "0,1,3,ok,mail,,,3,Mail",
      "0,4,4,missing-parent,memo,box,2024-05-01,1,Memo",
      "0,5,6,missing-parent,note,box,2024-06-01,2,Note",
      "1,7,7,missing-ancestor,cover,note,,1,Cover",
      "0,8,8,missing-parent,fax,zip,2024-01-01,1,Fax",
      ",,,circular-ancestor,clip,ring,,1,Clip",
      ",,,circular,ring,ring,,4,Ring",
    ])
  })
}

test "dates are compared as moments, and a leap second ties with the next" with scenarios {
  with_tool(() => {
    input = "\u{feff}{titled_header}\n" + tabbed("""
      a,,,1
      b,,2017-01-01T00:00:00.000000001Z,1
      d,,2016-12-31T23:59:60Z,1

      c,,2017-01-01,1
      Z,,2016-12-31T19:00:00-05:00,1
      e,,2017-01-01T00:30:00+01:00,1

      """)
    expect run_command("", input: input) == CommandResult {
      stdout: output_of([
        "0,1,1,ok,e,,2017-01-01T00:30:00+01:00,1",
        "0,2,2,ok,Z,,2016-12-31T19:00:00-05:00,1",
        "0,3,3,ok,c,,2017-01-01,1",
        "0,4,4,ok,d,,2016-12-31T23:59:60Z,1",
        "0,5,5,ok,b,,2017-01-01T00:00:00.000000001Z,1",
        "0,6,6,ok,a,,,1",
      ]),
    }
  })
}

test "ids that differ only near their start aren't taken for repeats" with scenarios {
  with_tool(() => {
    lines = List.filled_by(2000, index => "{index.zero_pad(6)}-ACME.msg\t\t\t1\n")
    rows = List.filled_by(2000, index => "0\t{index + 1}\t{index + 1}\tok\t{lines[index]}")
    expect run_command("", input: header + lines.reversed().join(""))
      == CommandResult { stdout: out_header + rows.join("") }
  })
}

test "bad input is refused, and the output file is left alone" with scenarios {
  with_tool(() => {
    no_header = "line 1: {Problem.no_header.message()}"
    expect run_command("-o out") == refused([no_header])
    expect run_command("-o out", input: "a\t\t\t1\n") == refused([no_header])
    expect run_command("-o out", input: family + "\t\t\t1\nbox\t\t\t1\n")
      == refused(["line 4: the id is empty", "line 5: line 3 has the same id"])
    expect run_command("-o out", input: header + "x\n".repeat(103)).stderr
      .contains(": and 3 more\n")
    expect read_file("out") == "old"
  })
}

test "a line that's too long for the memory is refused, and fits in more" with scenarios {
  with_tool(() => {
    input = family + "x".repeat(5000) + "\t\t\t1\n"
    expect run_command("-m 1M", input: input)
      == refused(["line 4: the line is over 4096 bytes, and needs a larger --memory"])
    expect run_command("-m 2M", input: input).exit_code == 0
  })
}

test "wrong options and missing files are named" with scenarios {
  with_tool(() => {
    for arguments in ["in -m 1023K", "in -m lots", "in -m 9000P", "in -o in", "in in"] {
      expect run_command(arguments) is CommandResult { exit_code: 2, stdout: "", .. }
    }

    expect read_file("in") == family
    expect run_command("x") == CommandResult {
      exit_code: 2,
      stderr: "family-order: can't read the input: \"x\": no such file or folder\n",
    }

    expect run_command("in -o x/out") == CommandResult {
      exit_code: 3,
      stderr: "family-order: can't write the output: \"x/out\": no such file or folder\n",
    }

    expect run_command("long -m 1M -T x") == CommandResult {
      exit_code: 3,
      stderr: "family-order: can't use a temporary file: \"x\": no such file or folder\n",
    }
  })
}

// The result of a run, and the output file after it.
type Outcome = (CommandResult, Text?)

// What the output file has before a run. With `--issued`, it can't have anything.
fn old_output(command: Str) -> Text {
  if command.contains("--issued") { "" } else { "old" }
}

// Runs a command on the file "in", and rewrites that in place before one of its file operations.
// Returns none if it has fewer.
fn outcome_of_edit(command: Str, before: Str, after: Str, operation: Int) -> Outcome? {
  write_file("in", before)
  write_file("out", old_output(command))
  (result, edited) = sim.pause_at_file_operation(
    operation,
    1m,
    () => run_command(command),
    _ => write_file("in", after),
  )

  if edited is none { none } else { (result, read_file("out")) }
}

// Runs a command on the file "in" as it's changed before each file operation in turn. It has to be
// refused from when the file is opened until it has been read. Returns how often it was.
fn refusals_of_edits(command: Str, title: Str, before: Str, after: Str) -> Int {
  (of_before, of_after) =
    (outcome_of_edit(command, before, before, 1), outcome_of_edit(command, after, after, 1))
  stderr = messages(["can't read {title}: \"in\": {io.error("in", :changed).reason}"])
  as_changed: Outcome = (CommandResult { exit_code: 2, stderr }, old_output(command))

  var operation = 1, refusals = 0
  while outcome_of_edit(command, before, after, operation) is some(found) {
    // If it makes no difference to spoil the file at this point, it has been read.
    is_read = outcome_of_edit(command, before, "?".repeat(before.size), operation) == of_before
    is_unread = refusals == 0 and found == of_after
    expect found == as_changed or is_unread or (is_read and found == of_before)
    refusals += Int(found == as_changed)
    operation += 1
  }

  refusals
}

// A named file of up to 4,096 bytes is held in memory, and a larger one is read twice.
test "a file that grows before any read of it is refused, even in mid-line" with scenarios {
  set_time_limit(120s)
  with_tool(() => {
    command = each("in -m 1M", "in -m 1M -o out")
    title = "x".repeat(each(0, 3000))
    early = titled_header + tabbed("a,,,1,{title}\nb,,,1,{title}\n")
    whole = early + tabbed("late,,,120\n{each("", "later,,,1,{"x".repeat(900)}\n")}")
    part = whole[..each(0, early.size, early.size + 5, early.size + 9)]
    expect refusals_of_edits(command, "the input", part, whole) > 0
  })
}

test "a full disk fails the run" with scenarios {
  with_tool(() => {
    set_disk_fault(:full, checks_next_run: false)
    expect run_command("long -m 1M -T spill") is CommandResult { exit_code: 3, stdout: "", .. }
  })
}

test "whatever fails, the output file is the old one or the whole new one" with scenarios {
  set_time_limit(120s)
  with_tool(() => check_all_or_nothing("long -o out -m 1M -T spill"))
}

test "two runs can share a temporary folder and an output file" with scenarios {
  set_time_limit(120s)
  with_tool(() => check_concurrent("long -o out -m 1M -T spill", "in -o out -m 1M -T spill"))
}

test "a reader that goes away ends the tool with 141" with scenarios {
  with_tool(() => {
    process = start_command("in")
    process.close_output()
    expect process.wait_for_exit(1m) == 141
  })
}

// Adding a batch.

const titled_out_header = "depth\tfirst_page\tlast_page\tstatus\t" + titled_header

fn output_of(rows: [Str]) -> Text { titled_out_header + tabbed(rows.join("\n")) + "\n" }

fn add_batch(issued: Str, lines: Str, options: Str = "") -> CommandResult {
  write_file("issued.tsv", issued)
  run_command("--issued issued.tsv {options}".trim(), input: titled_header + tabbed(lines))
}

fn messages(lines: [Str]) -> Text { lines.map(line => "family-order: {line}\n").join("") }

const one_stray = "1 document marked missing-parent: the parent isn't in the input"

const first_issue = output_of([
  "0,,,ok,inbox,,,0,Inbox",
  "1,1,3,ok,offer,inbox,2024-03-01,3,Offer",
  "1,4,4,ok,reply,inbox,2024-03-02,1,Re: Offer",
  "0,5,6,missing-parent,fax,lost,2024-02-01,2,Fax",
])

const second_issue = output_of([
  "0,,,ok,inbox,,,0,Inbox",
  "1,7,7,ok,memo,inbox,2024-01-15,1,Memo",
  "1,1,3,ok,offer,inbox,2024-03-01,3,Offer",
  "2,8,10,ok,terms,offer,,3,Terms",
  "1,4,4,ok,reply,inbox,2024-03-02,1,Re: Offer",
  "0,5,6,missing-parent,fax,lost,2024-02-01,2,Fax",
])

test "late documents are listed in their families, with pages after the issued" with scenarios {
  with_tool(() => {
    write_file("issued.tsv", first_issue)
    write_file(
      "batch.tsv",
      titled_header + tabbed("terms,offer,,3,Terms\nmemo,inbox,2024-01-15,1,Memo\n"),
    )
    stderr = messages(["new pages: 7 to 10", one_stray])
    expect run_command("--issued issued.tsv batch.tsv")
      == CommandResult { exit_code: 1, stdout: second_issue, stderr }
    expect run_command("--issued issued.tsv batch.tsv -o new")
      == CommandResult { exit_code: 1, stderr }
    expect read_file("new") == second_issue
  })
}

test "a late parent brings its family back" with scenarios {
  with_tool(() => {
    write_file("issued.tsv", second_issue)
    lines =
      titled_header + tabbed("offer,inbox,2024-03-01,3,Offer\nlost,inbox,2024-02-01,1,Cover note\n")
    expect run_command("--issued issued.tsv", input: lines.replace("\n", "\r\n")) == CommandResult {
      stdout: output_of([
        "0,,,ok,inbox,,,0,Inbox",
        "1,7,7,ok,memo,inbox,2024-01-15,1,Memo",
        "1,11,11,ok,lost,inbox,2024-02-01,1,Cover note",
        "2,5,6,ok,fax,lost,2024-02-01,2,Fax",
        "1,1,3,ok,offer,inbox,2024-03-01,3,Offer",
        "2,8,10,ok,terms,offer,,3,Terms",
        "1,4,4,ok,reply,inbox,2024-03-02,1,Re: Offer",
      ]),
      stderr: messages(["new pages: 11 to 11"]),
    }
  })
}

test "a document that the batch puts in a circle keeps its pages" with scenarios {
  with_tool(() => {
    issued = output_of([
      "0,1,1,ok,mail,,2024-03-01,1,Mail",
      "0,2,3,missing-parent,fax,zip,,2,Fax",
      "1,4,4,missing-ancestor,cover,fax,,1,Cover",
    ])

    expect add_batch(issued, "zip,fax,,5,Archive\nscan,mail,,2,Scan\n") == CommandResult {
      exit_code: 1,
      stdout: output_of([
        "0,1,1,ok,mail,,2024-03-01,1,Mail",
        "1,5,6,ok,scan,mail,,2,Scan",
        ",4,4,circular-ancestor,cover,fax,,1,Cover",
        ",2,3,circular,fax,zip,,2,Fax",
        ",,,circular,zip,fax,,5,Archive",
      ]),
      stderr: messages([
        "new pages: 5 to 6",
        "2 documents marked circular: its own ancestor, so it gets no new pages",
        "1 document marked circular-ancestor: inside a circle, so it gets no new pages",
      ]),
    }

    expect add_batch(output_of(["0,1,2,missing-parent,fax,zip,,2,Fax"]), "zip,fax,,5,Archive\n")
      == CommandResult {
        exit_code: 1,
        stdout: output_of([",1,2,circular,fax,zip,,2,Fax", ",,,circular,zip,fax,,5,Archive"]),
        stderr: messages([
          "no new pages",
          "2 documents marked circular: its own ancestor, so it gets no new pages",
        ]),
      }
  })
}

test "a parent or a date can be corrected in the issued file" with scenarios {
  with_tool(() => {
    (redated, first) = ("0,3,3,ok,b,,2024-01-01,1,Redated", "0,1,2,ok,a,,2024-02-01,2,First")
    expect add_batch(output_of([",,,circular,loop,a,,7,Freed", redated, first]), "")
      == CommandResult {
        stdout: output_of([redated, first, "1,4,10,ok,loop,a,,7,Freed"]),
        stderr: messages(["new pages: 4 to 10"]),
      }
  })
}

test "a document that's sent again comes out once, unless its text differs" with scenarios {
  with_tool(() => {
    expect add_batch(second_issue, "fax,lost,2024-02-01,2,Fax\ninbox,,,0,Inbox\n")
      == CommandResult {
        exit_code: 1,
        stdout: second_issue,
        stderr: messages(["no new pages", one_stray]),
      }

    expect add_batch(first_issue, "offer,inbox,2024-03-01,3,Offer (signed)\n")
      == refused(["line 2: issued line 3 has the same id, but other text"])
  })
}

test "issued pages that don't add up are refused, even if the batch would fill a gap"
    with scenarios {
  with_tool(() => {
    (a, d) = ("0,1,2,ok,a,,,2,A", "d,,,1,D\n")
    expect add_batch(output_of([a, "0,5,5,ok,c,,,1,C", "0,2,3,ok,b,,,2,B"]), d)
      == refused(["the issued file has an overlap: page 2 belongs to more than one row"])
    expect add_batch(output_of([a, "0,5,5,ok,c,,,1,C"]), d)
      == refused(["the issued file has a gap: page 3 belongs to no row"])
    expect add_batch(
      output_of(["0,1,3,ok,offer,,,3,Offer", "0,6,6,ok,scan,,,1,Scan"]),
      "memo,,,2,Memo\n",
    ) == refused(["the issued file has a gap: page 4 belongs to no row"])
    expect add_batch(output_of([a, "0,3,3,ok,b,,,1,B", "0,4,5,ok,c,,,3,C"]), d)
      == refused(["issued line 4: the page numbers don't span the document's page count"])
  })
}

test "an issued file that's missing, has another header or is the output is refused"
    with scenarios {
  with_tool(() => {
    expect run_command("in --issued x -o new") == CommandResult {
      exit_code: 2,
      stderr: messages(["can't read the issued file: \"x\": no such file or folder"]),
    }

    write_file("issued.tsv", each(first_issue, family, "", ordered.replace("\n", "\r\n")))
    expect run_command("in --issued issued.tsv -o new")
      == refused(["issued line 1: {Problem.other_header.message()}"])
    expect read_file("new") is none

    write_file("issued.tsv", ordered)
    result = run_command("in --issued issued.tsv -o ./issued.tsv")
    expect result.exit_code == 2 and result.stderr.contains("--out would replace the issued file")
    expect read_file("issued.tsv") == ordered
  })
}

test "an issued file or a batch that changes during the run is refused" with scenarios {
  set_time_limit(120s)
  with_tool(() => {
    (is_issued, size) = (each(true, false), each(1, 3000))
    (a, b) = (tabbed("a,,,1,{"x".repeat(size)}\n"), tabbed("b,,,1,{"x".repeat(size)}\n"))
    (file, batch) = (titled_out_header + "0\t1\t1\tok\t{a}0\t2\t2\tok\t{b}", titled_header + a + b)
    write_file("other", if is_issued { titled_header } else { titled_out_header })
    (command, title, before, late) = if is_issued {
      ("other --issued in -m 1M -o out", "the issued file", file, "0\t3\t3\tok\tc\t\t\t1\n")
    } else {
      ("in --issued other -m 1M -o out", "the input", batch, "c\t\t\t1\n")
    }

    (grown, edited) = (before + late, before.replace("x", "y"))
    for text in [before, grown, edited] {
      expect outcome_of_edit(command, text, text, 1)?.0.exit_code == 0
    }

    expect refusals_of_edits(command, title, before, grown) > 0

    // A small file is read just once.
    refusals = refusals_of_edits(command, title, before, edited)
    expect (refusals > 0) == (size > 1)
  })
}

fn check_batch_is_all_or_nothing(out: Str) {
  write_file("issued.tsv", run_command("", input: chain(1000)).stdout)
  check_all_or_nothing("long --issued issued.tsv -o {out} -m 1M -T spill")
}

test "whatever fails as a batch is added, a new output is whole or isn't there" with scenarios {
  set_time_limit(120s)
  with_tool(() => check_batch_is_all_or_nothing("new"))
}

test "whatever fails as a batch is added, an empty output is whole or still empty" with scenarios {
  set_time_limit(120s)
  with_tool(() => {
    write_file("out", "")
    check_batch_is_all_or_nothing("out")
  })
}

test "with an empty batch, an output of the oddest input comes back byte for byte" with scenarios {
  with_tool(() => {
    first_line = document.columns + "\t\t" + each("\n", "\r\r\n", "h".repeat(4073) + "\n")
    lines = "\u{feff}a\t\t\t007\t\r\r\r\nb\tb\t\t2\t\t\nc\tlost\t\t0\r\n\n"
    longest = "d\t{each("a", "b")}\t\t1\t".pad_end(4095, 'x') + each("x", "\r", "\n")
    first = run_command("-m 1M", input: first_line + lines + longest)
    write_file("issued.tsv", first.stdout)
    counts = first.stderr.replace("so it has no pages", "so it gets no new pages")
    again = CommandResult { ..first, stderr: messages(["no new pages"]) + counts }
    expect first.exit_code == 1
    expect run_command("-m 1M --issued issued.tsv", input: first_line) == again
    expect run_command("-m 1M --issued issued.tsv", input: first_line + lines + longest) == again
  })
}

// Corrections.

fn correct(issued: Str, lines: Str) -> CommandResult { add_batch(issued, lines, "--corrections") }

const one_thread = output_of([
  "0,,,ok,inbox,,,0,Inbox",
  "1,1,3,ok,offer,inbox,2024-03-01,3,Offer",
  "1,4,4,ok,reply,inbox,2024-03-02,1,Re: Offer",
  "2,5,6,ok,scan,reply,,2,Scan",
])

const two_messages = output_of([
  "0,,,ok,inbox,,,0,Inbox",
  "1,1,3,ok,offer,inbox,2024-03-01,3,Offer",
  "1,4,5,ok,reply,inbox,2024-03-02,2,Reply",
])

test "a correction replaces its document's text, and only counts if that differs" with scenarios {
  with_tool(() => {
    expect correct(one_thread, "offer,inbox,2024-03-01,3,Offer (signed)\n") == CommandResult {
      stdout: one_thread.replace("\tOffer", "\tOffer (signed)"),
      stderr: messages(["no new pages", "documents corrected: 1"]),
    }

    lines = (titled_header + tabbed("scan,reply,,2,Scan\n")).replace("\n", "\r\n")
    expect run_command("--issued issued.tsv --corrections", input: lines) == CommandResult {
      stdout: one_thread,
      stderr: messages(["no new pages", "documents corrected: 0"]),
    }
  })
}

test "a batch may mix corrections, new documents and unchanged ones" with scenarios {
  with_tool(() => {
    lines = """
      terms,offer,,2,Terms
      reply,inbox,2024-02-28,1,Re: Offer
      offer,inbox,2024-03-01,3,Offer
      inbox,,,0,Mail

      """
    expect correct(one_thread, lines) == CommandResult {
      stdout: output_of([
        "0,,,ok,inbox,,,0,Mail",
        "1,4,4,ok,reply,inbox,2024-02-28,1,Re: Offer",
        "2,5,6,ok,scan,reply,,2,Scan",
        "1,1,3,ok,offer,inbox,2024-03-01,3,Offer",
        "2,7,8,ok,terms,offer,,2,Terms",
      ]),
      stderr: messages(["new pages: 7 to 8", "documents corrected: 2"]),
    }
  })
}

test "a corrected parent moves a family, or frees a document from a circle" with scenarios {
  with_tool(() => {
    issued = one_thread + tabbed(",,,circular,loop,loop,2024-01-05,7,Bad export\n")
    expect correct(issued, "loop,inbox,,7,\nreply,lost,2024-03-02,1,Re: Offer\n") == CommandResult {
      exit_code: 1,
      stdout: output_of([
        "0,,,ok,inbox,,,0,Inbox",
        "1,1,3,ok,offer,inbox,2024-03-01,3,Offer",
        "1,7,13,ok,loop,inbox,,7,",
        "0,4,4,missing-parent,reply,lost,2024-03-02,1,Re: Offer",
        "1,5,6,missing-ancestor,scan,reply,,2,Scan",
      ]),
      stderr: messages([
        "new pages: 7 to 13",
        "documents corrected: 2",
        one_stray,
        "1 document marked missing-ancestor: inside one whose parent is missing",
      ]),
    }
  })
}

test "a page count that would change an issued page's owner is refused" with scenarios {
  with_tool(() => {
    lower = "a lower page count would take an issued page away"
    higher = "a higher page count would overlap the next issued page"
    expect correct(two_messages, "offer,inbox,2024-03-01,4,Offer\n")
      == refused(["line 2: issued line 3 has pages 1 to 3, and {higher}"])

    // Together, these would leave no gap or overlap, but page 4 would change hands.
    expect correct(one_thread, "offer,inbox,,4,Offer\nreply,inbox,,0,Re: Offer\n") == refused([
      "line 2: issued line 3 has pages 1 to 3, and {higher}",
      "line 3: issued line 4 has pages 4 to 4, and {lower}",
    ])

    // Page 6 would be issued again, by this batch or a later one.
    expect correct(one_thread, "scan,reply,,1,Scan\n")
      == refused(["line 2: issued line 5 has pages 5 to 6, and {lower}"])
  })
}

test "the document with the highest page may grow, and new pages come after it" with scenarios {
  with_tool(() => {
    expect correct(one_thread, "inbox,,,1,Inbox\nscan,offer,,4,Scan\n") == CommandResult {
      stdout: output_of([
        "0,9,9,ok,inbox,,,1,Inbox",
        "1,1,3,ok,offer,inbox,2024-03-01,3,Offer",
        "2,5,8,ok,scan,offer,,4,Scan",
        "1,4,4,ok,reply,inbox,2024-03-02,1,Re: Offer",
      ]),
      stderr: messages(["new pages: 7 to 9", "documents corrected: 2"]),
    }

    count = each(3, Int.max_value())
    expect correct(output_of(["0,1,2,ok,a,,,2,A"]), "a,a,,{count},A\n") == CommandResult {
      exit_code: 1,
      stdout: output_of([",1,{count},circular,a,a,,{count},A"]),
      stderr: messages([
        "new pages: 3 to {count}",
        "documents corrected: 1",
        "1 document marked circular: its own ancestor, so it gets no new pages",
      ]),
    }
  })
}

test "a correction with fewer columns drops the rest" with scenarios {
  with_tool(() => {
    expect correct(two_messages, "memo,inbox,2024-02-01,1,Memo\nreply,inbox,2024-03-02,4\n")
      == CommandResult {
        stdout: output_of([
          "0,,,ok,inbox,,,0,Inbox",
          "1,8,8,ok,memo,inbox,2024-02-01,1,Memo",
          "1,1,3,ok,offer,inbox,2024-03-01,3,Offer",
          "1,4,7,ok,reply,inbox,2024-03-02,4",
        ]),
        stderr: messages(["new pages: 6 to 8", "documents corrected: 1"]),
      }
  })
}

test "the pages that a correction gives up don't count towards the limit" with scenarios {
  with_tool(() => {
    mail = "0,1,1,ok,mail,,,1,Mail"
    issued = output_of([mail, ",,,circular,ring,ring,,9223372036854775806,Ring"])
    expect correct(issued, "ring,mail,,2,Ring\nscan,mail,,5,Scan\n") == CommandResult {
      stdout: output_of([mail, "1,2,3,ok,ring,mail,,2,Ring", "1,4,8,ok,scan,mail,,5,Scan"]),
      stderr: messages(["new pages: 2 to 8", "documents corrected: 1"]),
    }
  })
}

test "a correction can't make up for a bad row, a gap or an overlap" with scenarios {
  with_tool(() => {
    (a, most) = ("0,1,2,ok,a,,,2,A", Int.max_value())
    expect correct(output_of(["0,1,2,ok,a,,,3,A"]), "a,,,2,A\n")
      == refused(["issued line 2: the page numbers don't span the document's page count"])
    expect correct(output_of([a, "0,{most},{most},ok,b,,,1,B"]), "b,,,2,B\n")
      == refused(["the issued file has a gap: page 3 belongs to no row"])
    expect correct(output_of([a, "0,2,2,ok,b,,,1,B"]), "a,,,3,A\nb,,,2,B\n")
      == refused(["the issued file has an overlap: page 2 belongs to more than one row"])
  })
}

test "a bad line, a repeated id or --corrections by itself is refused" with scenarios {
  with_tool(() => {
    expect correct(one_thread, "scan,reply,,2,Signed copy\nscan,reply,,2,Signed scan\n")
      == refused(["line 3: line 2 has the same id"])
    expect correct(one_thread, "inbox,,,0,Mail\nscan,reply,,,Scan\n")
      == refused(["line 3: {document.Mistake.bad_pages.message}"])

    result =
      run_command("--corrections", input: titled_header + tabbed("offer,,2024-03-01,3,Offer\n"))
    expect result is CommandResult { exit_code: 2, stdout: "", .. }
    expect result.stderr.contains("--corrections needs --issued")
  })
}

test "the oddest corrections change nothing when they're made again" with scenarios {
  with_tool(() => {
    write_file("issued.tsv", titled_out_header + tabbed("0,1,7,ok,a,,,7\n0,8,8,ok,b,,,1\n"))
    longest = "b\t{each("a", "b")}\t\t2\t".pad_end(4093, 'x') + each("xx\n", "x\r\n", "\r\r\n")
    write_file("in", "\u{feff}{titled_header}a\t\t\t007\t\r\r\r\n\n{longest}")
    first = run_command("in -m 1M --issued issued.tsv --corrections -o new")
    again = run_command("in -m 1M --issued new --corrections")
    expect first.stderr.starts_with(messages(["new pages: 9 to 9", "documents corrected: 2"]))
    expect again.stderr.starts_with(messages(["no new pages", "documents corrected: 0"]))
    expect read_file("new") == again.stdout and again.exit_code == first.exit_code
  })
}

// Files that are cut short.

const cut_short = "the line doesn't end in LF, so the file may be cut short"

test "an issued file or a batch of corrections that ends in mid-line is refused" with scenarios {
  with_tool(() => {
    issued = output_of(["0,,,ok,inbox,,,0,Inbox", "1,1,3,ok,offer,inbox,2024-03-01,3,Offer"])
    expect add_batch(issued.trim_suffix("er\n"), "memo,inbox,2024-03-05,2,Memo\n")
      == refused(["issued line 3: {cut_short}"])
    expect correct(one_thread, "reply,inbox,2024-03-02,1,Re: Of")
      == refused(["line 2: {cut_short}"])
  })
}

test "corrections that are cut inside their header are named along with the mismatch"
    with scenarios {
  with_tool(() => {
    write_file("issued.tsv", two_messages)
    expect run_command(
      "--issued issued.tsv --corrections",
      input: tabbed("id,parent,date,pages,ti"),
    ) == refused(["issued line 1: {Problem.other_header.message()}", "line 1: {cut_short}"])
  })
}

// Mistakes on the command line that would give cited pages away.

test "an old command doesn't replace a newer output" with scenarios {
  with_tool(() => {
    write_file("older.tsv", first_issue)
    write_file("newer.tsv", second_issue)
    batch = titled_header + tabbed("note,inbox,2024-03-05,2,Note\n")
    expect run_command("--issued older.tsv -o newer.tsv", input: batch) == CommandResult {
      exit_code: 2,
      stderr: messages([
        "--out would replace a file that isn't empty, so choose a new name (see --help)",
      ]),
    }

    expect read_file("newer.tsv") == second_issue
  })
}

const issued_twice = "--issued can only be given once (see --help)"

test "a second --issued doesn't take the place of the first" with scenarios {
  with_tool(() => {
    write_file("older.tsv", first_issue)
    write_file("newer.tsv", second_issue)
    batch = titled_header + tabbed("note,inbox,2024-03-05,2,Note\n")
    expect run_command("--issued newer.tsv --issued older.tsv", input: batch)
      == CommandResult { exit_code: 2, stderr: messages([issued_twice]) }
  })
}

test "however it's spelled, --issued is refused twice, and other options aren't" with scenarios {
  set_time_limit(120s)
  with_tool(() => {
    for name in ["a", "b"] { write_file(name, ordered) }
    write_file("--issued", family)
    first = each("--issued a", "--issued=a")
    second = each("", "--issued a", "--issued b", "--issued=b", "--issued=b --issued=a")
    others = each("", "-m 1M -m 2M", "--corrections --corrections", "-o--issued=x -o -")
    result = run_command("{others} {first} {others} {second} {each("in", "-- --issued")}".trim())
    if second.is_empty() {
      expect result is CommandResult { exit_code: 0, .. } and result.stdout == ordered
    } else {
      expect result == CommandResult { exit_code: 2, stderr: messages([issued_twice]) }
    }
  })
}

// Lines with more columns than their header.

test "two exports that are joined in mid-line don't hide a document" with scenarios {
  with_tool(() => {
    expect run_command("", input: titled_header + tabbed("top,,,0,Inbox\na,,,1,Memob,,,2,Scan\n"))
      == refused(["line 3: the line has more columns than the header"])
  })
}

test "an issued row may have more columns, and a batch's line fewer or no ending" with scenarios {
  with_tool(() => {
    (inbox, offer) = ("0,,,ok,inbox,,,0,Inbox", "1,1,3,ok,offer,inbox,2024-03-01,3,Offer,of sale")
    expect add_batch(output_of([inbox, offer]), "memo,inbox,2024-02-05,2\nscan,offer,,1,Scan")
      == CommandResult {
        stdout: output_of([
          inbox,
          "1,4,5,ok,memo,inbox,2024-02-05,2",
          offer,
          "2,6,6,ok,scan,offer,,1,Scan",
        ]),
        stderr: messages(["new pages: 4 to 6"]),
      }
  })
}

// A CR inside a header.

test "either file's header is refused if a space follows its CR" with scenarios {
  with_tool(() => {
    expect run_command("", input: tabbed("id,parent,date,pages,title\r \na,,,1,x\n"))
      == refused(["line 1: {inner_cr}"])

    issued = output_of(["0,1,3,ok,offer,,,3,Offer"]).replace("title", "title\r ")
    expect add_batch(issued, "") == refused(["issued line 1: {inner_cr}"])
  })
}

test "a CR anywhere inside either file's header is refused, and is mentioned" with scenarios {
  set_time_limit(120s)
  with_tool(() => {
    (is_issued, crs) = (each(false, true), each("\r", "\r\r ", "\r\t"))
    whole = if is_issued { titled_out_header } else { titled_header }
    for at in 0..whole.size - Int(crs == "\r") {
      spoiled = whole[..at] + crs + whole[at..]
      result = if is_issued { add_batch(spoiled, "") } else { run_command("", input: spoiled) }
      named = if is_issued { "family-order: issued line 1: " } else { "family-order: line 1: " }
      expect result is CommandResult { exit_code: 2, stdout: "", .. }
      expect result.stderr.starts_with(named) and result.stderr.contains(" CR ")
    }
  })
}
