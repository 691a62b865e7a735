// These tests run the real main on a simulated machine. So do those in main_lines.tests,
// main_batches.tests, main_corrections.tests and main_faults.tests.
import server/scenarios { CommandResult, read_file, run_command, write_file }
import ./helpers { tabbed }
import ./main_helpers {
  chain, family, first_issue, header, messages, ordered, out_header, output_of, refused,
  second_issue, titled_header,
}
import ./problems { Problem }

pub fn with_tool(scene: fn()) {
  long = chain(1500)
  files: [(Str, [u8])] = [("in", family), ("long", long), ("out", "old"), ("spill/keep", "")]
  scenarios.run(main, autostart: false, files: files, scene)
}

// Ordering a collection.

test "it reads a file or standard input, and writes a file or standard output" with scenarios {
  with_tool(() => {
    expect run_command("in") == CommandResult { stdout: ordered }
    expect run_command("", input: family) == CommandResult { stdout: ordered }
    expect run_command("- -o -", input: family) == CommandResult { stdout: ordered }
    expect run_command("in -o out") == CommandResult {}
    expect read_file("out") == ordered
    expect run_command("", input: header) == CommandResult { stdout: out_header }
  })
}

test "broken ancestry is listed, counted and shown in the exit code" with scenarios {
  with_tool(() => {
    input = header + tabbed("a,b,,1\nb,a,,1\nc,a,,1\nd,lost,,1\ne,d,,1\n")
    expect run_command("", input: input) == CommandResult {
      exit_code: 1,
      stdout: out_header + tabbed("""
        0,1,1,missing-parent,d,lost,,1
        1,2,2,missing-ancestor,e,d,,1
        ,,,circular,a,b,,1
        ,,,circular,b,a,,1
        ,,,circular-ancestor,c,a,,1

        """),
      stderr: """
        family-order: 1 document marked missing-parent: the parent isn't in the input
        family-order: 1 document marked missing-ancestor: inside one whose parent is missing
        family-order: 2 documents marked circular: its own ancestor, so it has no pages
        family-order: 1 document marked circular-ancestor: inside a circle, so it has no pages

        """,
    }
  })
}

test "documents whose parents are missing are grouped by parent, and then by date" with scenarios {
  with_tool(() => {
    input = titled_header + tabbed("""
      fax,zip,2024-01-01,1,Fax
      ring,ring,,4,Ring
      note,box,2024-06-01,2,Note
      clip,ring,,1,Clip
      cover,note,,1,Cover
      memo,box,2024-05-01,1,Memo
      mail,,,3,Mail

      """)
    result = run_command("", input: input)
    expect result.exit_code == 1 and result.stderr.contains("3 documents marked missing-parent")
    expect result.stdout == output_of([
      "0,1,3,ok,mail,,,3,Mail",
      "0,4,4,missing-parent,memo,box,2024-05-01,1,Memo",
      "0,5,6,missing-parent,note,box,2024-06-01,2,Note",
      "1,7,7,missing-ancestor,cover,note,,1,Cover",
      "0,8,8,missing-parent,fax,zip,2024-01-01,1,Fax",
      ",,,circular-ancestor,clip,ring,,1,Clip",
      ",,,circular,ring,ring,,4,Ring",
    ])
  })
}

test "dates are compared as moments, and a leap second ties with the next" with scenarios {
  with_tool(() => {
    input = "\u{feff}{titled_header}\n" + tabbed("""
      a,,,1
      b,,2017-01-01T00:00:00.000000001Z,1
      d,,2016-12-31T23:59:60Z,1

      c,,2017-01-01,1
      Z,,2016-12-31T19:00:00-05:00,1
      e,,2017-01-01T00:30:00+01:00,1

      """)
    expect run_command("", input: input) == CommandResult {
      stdout: output_of([
        "0,1,1,ok,e,,2017-01-01T00:30:00+01:00,1",
        "0,2,2,ok,Z,,2016-12-31T19:00:00-05:00,1",
        "0,3,3,ok,c,,2017-01-01,1",
        "0,4,4,ok,d,,2016-12-31T23:59:60Z,1",
        "0,5,5,ok,b,,2017-01-01T00:00:00.000000001Z,1",
        "0,6,6,ok,a,,,1",
      ]),
    }
  })
}

test "ids that differ only near their start aren't taken for repeats" with scenarios {
  with_tool(() => {
    lines = List.filled_by(2000, index => "{index.zero_pad(6)}-ACME.msg\t\t\t1\n")
    rows = List.filled_by(2000, index => "0\t{index + 1}\t{index + 1}\tok\t{lines[index]}")
    expect run_command("", input: header + lines.reversed().join(""))
      == CommandResult { stdout: out_header + rows.join("") }
  })
}

test "bad input is refused, and the output file is left alone" with scenarios {
  with_tool(() => {
    no_header = "line 1: {Problem.no_header.message()}"
    expect run_command("-o out") == refused([no_header])
    expect run_command("-o out", input: "a\t\t\t1\n") == refused([no_header])
    expect run_command("-o out", input: family + "\t\t\t1\nbox\t\t\t1\n")
      == refused(["line 4: the id is empty", "line 5: line 3 has the same id"])
    expect run_command("-o out", input: header + "x\n".repeat(103)).stderr
      .contains(": and 3 more\n")
    expect read_file("out") == "old"
  })
}

// The command line.

test "wrong options and missing files are named" with scenarios {
  with_tool(() => {
    for arguments in ["in -m 1023K", "in -m lots", "in -m 9000P", "in -o in", "in in"] {
      expect run_command(arguments) is CommandResult { exit_code: 2, stdout: "", .. }
    }

    expect read_file("in") == family
    expect run_command("x") == CommandResult {
      exit_code: 2,
      stderr: "family-order: can't read the input: \"x\": no such file or folder\n",
    }

    expect run_command("in -o x/out") == CommandResult {
      exit_code: 3,
      stderr: "family-order: can't write the output: \"x/out\": no such file or folder\n",
    }

    expect run_command("long -m 1M -T x") == CommandResult {
      exit_code: 3,
      stderr: "family-order: can't use a temporary file: \"x\": no such file or folder\n",
    }
  })
}

test "an issued file that's missing, has another header or is the output is refused"
    with scenarios {
  with_tool(() => {
    expect run_command("in --issued x -o new") == CommandResult {
      exit_code: 2,
      stderr: messages(["can't read the issued file: \"x\": no such file or folder"]),
    }

    write_file("issued.tsv", each(first_issue, family, "", ordered.replace("\n", "\r\n")))
    expect run_command("in --issued issued.tsv -o new")
      == refused(["issued line 1: {Problem.other_header.message()}"])
    expect read_file("new") is none

    write_file("issued.tsv", ordered)
    result = run_command("in --issued issued.tsv -o ./issued.tsv")
    expect result.exit_code == 2 and result.stderr.contains("--out would replace the issued file")
    expect read_file("issued.tsv") == ordered
  })
}

test "an old command doesn't replace a newer output" with scenarios {
  with_tool(() => {
    write_file("older.tsv", first_issue)
    write_file("newer.tsv", second_issue)
    batch = titled_header + tabbed("note,inbox,2024-03-05,2,Note\n")
    expect run_command("--issued older.tsv -o newer.tsv", input: batch) == CommandResult {
      exit_code: 2,
      stderr: messages([
        "--out would replace a file that isn't empty, so choose a new name (see --help)",
      ]),
    }

    expect read_file("newer.tsv") == second_issue
  })
}

const issued_twice = "--issued can only be given once (see --help)"

test "a second --issued doesn't take the place of the first" with scenarios {
  with_tool(() => {
    write_file("older.tsv", first_issue)
    write_file("newer.tsv", second_issue)
    batch = titled_header + tabbed("note,inbox,2024-03-05,2,Note\n")
    expect run_command("--issued newer.tsv --issued older.tsv", input: batch)
      == CommandResult { exit_code: 2, stderr: messages([issued_twice]) }
  })
}

test "however it's spelled, --issued is refused twice, and other options aren't" with scenarios {
  set_time_limit(120s)
  with_tool(() => {
    for name in ["a", "b"] { write_file(name, ordered) }
    write_file("--issued", family)
    first = each("--issued a", "--issued=a")
    second = each("", "--issued a", "--issued b", "--issued=b", "--issued=b --issued=a")
    others = each("", "-m 1M -m 2M", "--corrections --corrections", "-o--issued=x -o -")
    result = run_command("{others} {first} {others} {second} {each("in", "-- --issued")}".trim())
    if second.is_empty() {
      expect result is CommandResult { exit_code: 0, .. } and result.stdout == ordered
    } else {
      expect result == CommandResult { exit_code: 2, stderr: messages([issued_twice]) }
    }
  })
}
