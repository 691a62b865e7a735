// The command, as it adds a batch to an issued file.
import server/scenarios { CommandResult, read_file, run_command, write_file }
import ./document
import ./helpers { tabbed }
import ./main { with_tool }
import ./main_helpers {
  add_batch, first_issue, messages, one_stray, output_of, refused, second_issue, titled_header,
}

test "late documents are listed in their families, with pages after the issued" with scenarios {
  with_tool(() => {
    write_file("issued.tsv", first_issue)
    write_file(
      "batch.tsv",
      titled_header + tabbed("terms,offer,,3,Terms\nmemo,inbox,2024-01-15,1,Memo\n"),
    )
    stderr = messages(["new pages: 7 to 10", one_stray])
    expect run_command("--issued issued.tsv batch.tsv")
      == CommandResult { exit_code: 1, stdout: second_issue, stderr }
    expect run_command("--issued issued.tsv batch.tsv -o new")
      == CommandResult { exit_code: 1, stderr }
    expect read_file("new") == second_issue
  })
}

test "a late parent brings its family back" with scenarios {
  with_tool(() => {
    write_file("issued.tsv", second_issue)
    lines =
      titled_header + tabbed("offer,inbox,2024-03-01,3,Offer\nlost,inbox,2024-02-01,1,Cover note\n")
    expect run_command("--issued issued.tsv", input: lines.replace("\n", "\r\n")) == CommandResult {
      stdout: output_of([
        "0,,,ok,inbox,,,0,Inbox",
        "1,7,7,ok,memo,inbox,2024-01-15,1,Memo",
        "1,11,11,ok,lost,inbox,2024-02-01,1,Cover note",
        "2,5,6,ok,fax,lost,2024-02-01,2,Fax",
        "1,1,3,ok,offer,inbox,2024-03-01,3,Offer",
        "2,8,10,ok,terms,offer,,3,Terms",
        "1,4,4,ok,reply,inbox,2024-03-02,1,Re: Offer",
      ]),
      stderr: messages(["new pages: 11 to 11"]),
    }
  })
}

test "a document that the batch puts in a circle keeps its pages" with scenarios {
  with_tool(() => {
    issued = output_of([
      "0,1,1,ok,mail,,2024-03-01,1,Mail",
      "0,2,3,missing-parent,fax,zip,,2,Fax",
      "1,4,4,missing-ancestor,cover,fax,,1,Cover",
    ])

    expect add_batch(issued, "zip,fax,,5,Archive\nscan,mail,,2,Scan\n") == CommandResult {
      exit_code: 1,
      stdout: output_of([
        "0,1,1,ok,mail,,2024-03-01,1,Mail",
        "1,5,6,ok,scan,mail,,2,Scan",
        ",4,4,circular-ancestor,cover,fax,,1,Cover",
        ",2,3,circular,fax,zip,,2,Fax",
        ",,,circular,zip,fax,,5,Archive",
      ]),
      stderr: messages([
        "new pages: 5 to 6",
        "2 documents marked circular: its own ancestor, so it gets no new pages",
        "1 document marked circular-ancestor: inside a circle, so it gets no new pages",
      ]),
    }

    expect add_batch(output_of(["0,1,2,missing-parent,fax,zip,,2,Fax"]), "zip,fax,,5,Archive\n")
      == CommandResult {
        exit_code: 1,
        stdout: output_of([",1,2,circular,fax,zip,,2,Fax", ",,,circular,zip,fax,,5,Archive"]),
        stderr: messages([
          "no new pages",
          "2 documents marked circular: its own ancestor, so it gets no new pages",
        ]),
      }
  })
}

test "a parent or a date can be corrected in the issued file" with scenarios {
  with_tool(() => {
    (redated, first) = ("0,3,3,ok,b,,2024-01-01,1,Redated", "0,1,2,ok,a,,2024-02-01,2,First")
    expect add_batch(output_of([",,,circular,loop,a,,7,Freed", redated, first]), "")
      == CommandResult {
        stdout: output_of([redated, first, "1,4,10,ok,loop,a,,7,Freed"]),
        stderr: messages(["new pages: 4 to 10"]),
      }
  })
}

test "a document that's sent again comes out once, unless its text differs" with scenarios {
  with_tool(() => {
    expect add_batch(second_issue, "fax,lost,2024-02-01,2,Fax\ninbox,,,0,Inbox\n")
      == CommandResult {
        exit_code: 1,
        stdout: second_issue,
        stderr: messages(["no new pages", one_stray]),
      }

    expect add_batch(first_issue, "offer,inbox,2024-03-01,3,Offer (signed)\n")
      == refused(["line 2: issued line 3 has the same id, but other text"])
  })
}

test "issued pages that don't add up are refused, even if the batch would fill a gap"
    with scenarios {
  with_tool(() => {
    (a, d) = ("0,1,2,ok,a,,,2,A", "d,,,1,D\n")
    expect add_batch(output_of([a, "0,5,5,ok,c,,,1,C", "0,2,3,ok,b,,,2,B"]), d)
      == refused(["the issued file has an overlap: page 2 belongs to more than one row"])
    expect add_batch(output_of([a, "0,5,5,ok,c,,,1,C"]), d)
      == refused(["the issued file has a gap: page 3 belongs to no row"])
    expect add_batch(
      output_of(["0,1,3,ok,offer,,,3,Offer", "0,6,6,ok,scan,,,1,Scan"]),
      "memo,,,2,Memo\n",
    ) == refused(["the issued file has a gap: page 4 belongs to no row"])
    expect add_batch(output_of([a, "0,3,3,ok,b,,,1,B", "0,4,5,ok,c,,,3,C"]), d)
      == refused(["issued line 4: the page numbers don't span the document's page count"])
  })
}

test "with an empty batch, an output of the oddest input comes back byte for byte" with scenarios {
  with_tool(() => {
    first_line = document.columns + "\t\t" + each("\n", "\r\r\n", "h".repeat(4073) + "\n")
    lines = "\u{feff}a\t\t\t007\t\r\r\r\nb\tb\t\t2\t\t\nc\tlost\t\t0\r\n\n"
    longest = "d\t{each("a", "b")}\t\t1\t".pad_end(4095, 'x') + each("x", "\r", "\n")
    first = run_command("-m 1M", input: first_line + lines + longest)
    write_file("issued.tsv", first.stdout)
    counts = first.stderr.replace("so it has no pages", "so it gets no new pages")
    again = CommandResult { ..first, stderr: messages(["no new pages"]) + counts }
    expect first.exit_code == 1
    expect run_command("-m 1M --issued issued.tsv", input: first_line) == again
    expect run_command("-m 1M --issued issued.tsv", input: first_line + lines + longest) == again
  })
}
