// The command, with `--corrections`.
import server/scenarios { CommandResult, read_file, run_command, write_file }
import ./document
import ./helpers { tabbed }
import ./main { with_tool }
import ./main_helpers {
  correct, messages, one_stray, one_thread, output_of, refused, titled_header, titled_out_header,
  two_messages,
}

test "a correction replaces its document's text, and only counts if that differs" with scenarios {
  with_tool(() => {
    expect correct(one_thread, "offer,inbox,2024-03-01,3,Offer (signed)\n") == CommandResult {
      stdout: one_thread.replace("\tOffer", "\tOffer (signed)"),
      stderr: messages(["no new pages", "documents corrected: 1"]),
    }

    lines = (titled_header + tabbed("scan,reply,,2,Scan\n")).replace("\n", "\r\n")
    expect run_command("--issued issued.tsv --corrections", input: lines) == CommandResult {
      stdout: one_thread,
      stderr: messages(["no new pages", "documents corrected: 0"]),
    }
  })
}

test "a correction with fewer columns drops the rest" with scenarios {
  with_tool(() => {
    expect correct(two_messages, "memo,inbox,2024-02-01,1,Memo\nreply,inbox,2024-03-02,4\n")
      == CommandResult {
        stdout: output_of([
          "0,,,ok,inbox,,,0,Inbox",
          "1,8,8,ok,memo,inbox,2024-02-01,1,Memo",
          "1,1,3,ok,offer,inbox,2024-03-01,3,Offer",
          "1,4,7,ok,reply,inbox,2024-03-02,4",
        ]),
        stderr: messages(["new pages: 6 to 8", "documents corrected: 1"]),
      }
  })
}

test "a batch may mix corrections, new documents and unchanged ones" with scenarios {
  with_tool(() => {
    lines = """
      terms,offer,,2,Terms
      reply,inbox,2024-02-28,1,Re: Offer
      offer,inbox,2024-03-01,3,Offer
      inbox,,,0,Mail

      """
    expect correct(one_thread, lines) == CommandResult {
      stdout: output_of([
        "0,,,ok,inbox,,,0,Mail",
        "1,4,4,ok,reply,inbox,2024-02-28,1,Re: Offer",
        "2,5,6,ok,scan,reply,,2,Scan",
        "1,1,3,ok,offer,inbox,2024-03-01,3,Offer",
        "2,7,8,ok,terms,offer,,2,Terms",
      ]),
      stderr: messages(["new pages: 7 to 8", "documents corrected: 2"]),
    }
  })
}

test "a corrected parent moves a family, or frees a document from a circle" with scenarios {
  with_tool(() => {
    issued = one_thread + tabbed(",,,circular,loop,loop,2024-01-05,7,Bad export\n")
    expect correct(issued, "loop,inbox,,7,\nreply,lost,2024-03-02,1,Re: Offer\n") == CommandResult {
      exit_code: 1,
      stdout: output_of([
        "0,,,ok,inbox,,,0,Inbox",
        "1,1,3,ok,offer,inbox,2024-03-01,3,Offer",
        "1,7,13,ok,loop,inbox,,7,",
        "0,4,4,missing-parent,reply,lost,2024-03-02,1,Re: Offer",
        "1,5,6,missing-ancestor,scan,reply,,2,Scan",
      ]),
      stderr: messages([
        "new pages: 7 to 13",
        "documents corrected: 2",
        one_stray,
        "1 document marked missing-ancestor: inside one whose parent is missing",
      ]),
    }
  })
}

test "the oddest corrections change nothing when they're made again" with scenarios {
  with_tool(() => {
    write_file("issued.tsv", titled_out_header + tabbed("0,1,7,ok,a,,,7\n0,8,8,ok,b,,,1\n"))
    longest = "b\t{each("a", "b")}\t\t2\t".pad_end(4093, 'x') + each("xx\n", "x\r\n", "\r\r\n")
    write_file("in", "\u{feff}{titled_header}a\t\t\t007\t\r\r\r\n\n{longest}")
    first = run_command("in -m 1M --issued issued.tsv --corrections -o new")
    again = run_command("in -m 1M --issued new --corrections")
    expect first.stderr.starts_with(messages(["new pages: 9 to 9", "documents corrected: 2"]))
    expect again.stderr.starts_with(messages(["no new pages", "documents corrected: 0"]))
    expect read_file("new") == again.stdout and again.exit_code == first.exit_code
  })
}

// Page counts.

test "a page count that would change an issued page's owner is refused" with scenarios {
  with_tool(() => {
    lower = "a lower page count would take an issued page away"
    higher = "a higher page count would overlap the next issued page"
    expect correct(two_messages, "offer,inbox,2024-03-01,4,Offer\n")
      == refused(["line 2: issued line 3 has pages 1 to 3, and {higher}"])

    // Together, these would leave no gap or overlap, but page 4 would change hands.
    expect correct(one_thread, "offer,inbox,,4,Offer\nreply,inbox,,0,Re: Offer\n") == refused([
      "line 2: issued line 3 has pages 1 to 3, and {higher}",
      "line 3: issued line 4 has pages 4 to 4, and {lower}",
    ])

    // Page 6 would be issued again, by this batch or a later one.
    expect correct(one_thread, "scan,reply,,1,Scan\n")
      == refused(["line 2: issued line 5 has pages 5 to 6, and {lower}"])
  })
}

test "the document with the highest page may grow, and new pages come after it" with scenarios {
  with_tool(() => {
    expect correct(one_thread, "inbox,,,1,Inbox\nscan,offer,,4,Scan\n") == CommandResult {
      stdout: output_of([
        "0,9,9,ok,inbox,,,1,Inbox",
        "1,1,3,ok,offer,inbox,2024-03-01,3,Offer",
        "2,5,8,ok,scan,offer,,4,Scan",
        "1,4,4,ok,reply,inbox,2024-03-02,1,Re: Offer",
      ]),
      stderr: messages(["new pages: 7 to 9", "documents corrected: 2"]),
    }

    count = each(3, Int.max_value())
    expect correct(output_of(["0,1,2,ok,a,,,2,A"]), "a,a,,{count},A\n") == CommandResult {
      exit_code: 1,
      stdout: output_of([",1,{count},circular,a,a,,{count},A"]),
      stderr: messages([
        "new pages: 3 to {count}",
        "documents corrected: 1",
        "1 document marked circular: its own ancestor, so it gets no new pages",
      ]),
    }
  })
}

test "the pages that a correction gives up don't count towards the limit" with scenarios {
  with_tool(() => {
    mail = "0,1,1,ok,mail,,,1,Mail"
    issued = output_of([mail, ",,,circular,ring,ring,,9223372036854775806,Ring"])
    expect correct(issued, "ring,mail,,2,Ring\nscan,mail,,5,Scan\n") == CommandResult {
      stdout: output_of([mail, "1,2,3,ok,ring,mail,,2,Ring", "1,4,8,ok,scan,mail,,5,Scan"]),
      stderr: messages(["new pages: 2 to 8", "documents corrected: 1"]),
    }
  })
}

// What else is refused.

test "a correction can't make up for a bad row, a gap or an overlap" with scenarios {
  with_tool(() => {
    (a, most) = ("0,1,2,ok,a,,,2,A", Int.max_value())
    expect correct(output_of(["0,1,2,ok,a,,,3,A"]), "a,,,2,A\n")
      == refused(["issued line 2: the page numbers don't span the document's page count"])
    expect correct(output_of([a, "0,{most},{most},ok,b,,,1,B"]), "b,,,2,B\n")
      == refused(["the issued file has a gap: page 3 belongs to no row"])
    expect correct(output_of([a, "0,2,2,ok,b,,,1,B"]), "a,,,3,A\nb,,,2,B\n")
      == refused(["the issued file has an overlap: page 2 belongs to more than one row"])
  })
}

test "a bad line, a repeated id or --corrections by itself is refused" with scenarios {
  with_tool(() => {
    expect correct(one_thread, "scan,reply,,2,Signed copy\nscan,reply,,2,Signed scan\n")
      == refused(["line 3: line 2 has the same id"])
    expect correct(one_thread, "inbox,,,0,Mail\nscan,reply,,,Scan\n")
      == refused(["line 3: {document.Mistake.bad_pages.message}"])

    result =
      run_command("--corrections", input: titled_header + tabbed("offer,,2024-03-01,3,Offer\n"))
    expect result is CommandResult { exit_code: 2, stdout: "", .. }
    expect result.stderr.contains("--corrections needs --issued")
  })
}
