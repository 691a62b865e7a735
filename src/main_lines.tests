// How the command takes lines: their endings, their length and their columns.
import server/scenarios { CommandResult, run_command, write_file }
import ./document
import ./helpers { tabbed }
import ./main { with_tool }
import ./main_helpers {
  add_batch, correct, family, header, messages, one_thread, ordered, output_of, refused,
  titled_header, titled_out_header, two_messages,
}
import ./problems { Problem }

// Endings and CRs.

const inner_cr = "the line has a CR inside it, and lines have to end in LF or CR LF"

test "it takes a spreadsheet's byte-order mark and line endings" with scenarios {
  with_tool(() => {
    input = "\u{feff}" + family.replace("\n", "\r\n")
    expect run_command("", input: input) == CommandResult { stdout: ordered }
  })
}

test "a file whose lines end in CR alone isn't taken for one long header" with scenarios {
  with_tool(() => {
    input = tabbed("id,parent,date,pages,title\rmemo,box,,2,Memo\rbox,,,0,Box\r")
    expect run_command("", input: input)
      == refused(["line 1: the lines end in CR alone, and have to end in LF or CR LF"])
  })
}

test "documents whose lines end in CR alone aren't taken for one" with scenarios {
  with_tool(() => {
    three = "mail,,2024-03-01,1,Offer\rscan,mail,2024-03-01,2,Signed copy\rfax,lost,,3,Cover\r"
    expect run_command("", input: titled_header + tabbed(three)) == refused(["line 2: {inner_cr}"])

    // Together, these are too long, and the next have a bad page count.
    memos = List.filled_by(250, id => tabbed("d{id},,2024-03-01,1,Memo\r")).join("")
    expect run_command("-m 1M", input: titled_header + memos) == refused(["line 2: {inner_cr}"])
    expect run_command("", input: header + tabbed("mail,,,1\rscan,mail,,2\r"))
      == refused(["line 2: {inner_cr}"])
  })
}

test "a CR is refused at the start of a line or in a title, but not at the end" with scenarios {
  with_tool(() => {
    input = titled_header + tabbed("\rmail,,,1,Offer\n\rscan,mail,,2,Signed copy\n")
    expect run_command("", input: input) == refused(["line 2: {inner_cr}", "line 3: {inner_cr}"])

    cr_lf_header = titled_header.replace("\n", "\r\n")
    write_file(
      "in.tsv",
      cr_lf_header + tabbed("mail,,2024-03-01,1,Offer\r\nscan,mail,2024-03-01,2,Signed\rcopy\r\n"),
    )
    expect run_command("in.tsv") == refused(["line 3: {inner_cr}"])

    accepted = cr_lf_header + tabbed("scan,mail,,2,Signed copy\r\r\nmail,,,12,Offer")
    expect run_command("", input: accepted) == CommandResult {
      stdout: tabbed("depth,first_page,last_page,status,")
        + titled_header
        + tabbed("0,1,12,ok,mail,,,12,Offer\n1,13,14,ok,scan,mail,,2,Signed copy\r\n"),
    }
  })
}

test "a pipe's bad lines are the same as a file's, after a long one with a CR" with scenarios {
  with_tool(() => {
    long = "a\t\t\t1\t".pad_end(each(9, 4094), 'x') + "\r" + "x".repeat(each(5000, 200_000))
    input = header + "{long}\nx\n{long}\n\t\t\t1\n{long}"
    write_file("in", input)
    expected = refused([
      "line 2: {inner_cr}",
      "line 3: {document.Mistake.few_columns.message}",
      "line 4: {inner_cr}",
      "line 5: the id is empty",
      "line 6: {inner_cr}",
    ])

    expect run_command("in -m 1M") == expected
    expect run_command("-m 1M", input: input) == expected
  })
}

test "either file's header is refused if a space follows its CR" with scenarios {
  with_tool(() => {
    expect run_command("", input: tabbed("id,parent,date,pages,title\r \na,,,1,x\n"))
      == refused(["line 1: {inner_cr}"])

    issued = output_of(["0,1,3,ok,offer,,,3,Offer"]).replace("title", "title\r ")
    expect add_batch(issued, "") == refused(["issued line 1: {inner_cr}"])
  })
}

test "a CR anywhere inside either file's header is refused, and is mentioned" with scenarios {
  set_time_limit(120s)
  with_tool(() => {
    (is_issued, crs) = (each(false, true), each("\r", "\r\r ", "\r\t"))
    whole = if is_issued { titled_out_header } else { titled_header }
    for at in 0..whole.size - Int(crs == "\r") {
      spoiled = whole[..at] + crs + whole[at..]
      result = if is_issued { add_batch(spoiled, "") } else { run_command("", input: spoiled) }
      named = if is_issued { "family-order: issued line 1: " } else { "family-order: line 1: " }
      expect result is CommandResult { exit_code: 2, stdout: "", .. }
      expect result.stderr.starts_with(named) and result.stderr.contains(" CR ")
    }
  })
}

// Files that are cut short.

const cut_short = "the line doesn't end in LF, so the file may be cut short"

test "an issued file or a batch of corrections that ends in mid-line is refused" with scenarios {
  with_tool(() => {
    issued = output_of(["0,,,ok,inbox,,,0,Inbox", "1,1,3,ok,offer,inbox,2024-03-01,3,Offer"])
    expect add_batch(issued.trim_suffix("er\n"), "memo,inbox,2024-03-05,2,Memo\n")
      == refused(["issued line 3: {cut_short}"])
    expect correct(one_thread, "reply,inbox,2024-03-02,1,Re: Of")
      == refused(["line 2: {cut_short}"])
  })
}

test "corrections that are cut inside their header are named along with the mismatch"
    with scenarios {
  with_tool(() => {
    write_file("issued.tsv", two_messages)
    expect run_command(
      "--issued issued.tsv --corrections",
      input: tabbed("id,parent,date,pages,ti"),
    ) == refused(["issued line 1: {Problem.other_header.message()}", "line 1: {cut_short}"])
  })
}

// Length and columns.

test "a line that's too long for the memory is refused, and fits in more" with scenarios {
  with_tool(() => {
    input = family + "x".repeat(5000) + "\t\t\t1\n"
    expect run_command("-m 1M", input: input)
      == refused(["line 4: the line is over 4096 bytes, and needs a larger --memory"])
    expect run_command("-m 2M", input: input).exit_code == 0
  })
}

test "two exports that are joined in mid-line don't hide a document" with scenarios {
  with_tool(() => {
    expect run_command("", input: titled_header + tabbed("top,,,0,Inbox\na,,,1,Memob,,,2,Scan\n"))
      == refused(["line 3: the line has more columns than the header"])
  })
}

test "an issued row may have more columns, and a batch's line fewer or no ending" with scenarios {
  with_tool(() => {
    (inbox, offer) = ("0,,,ok,inbox,,,0,Inbox", "1,1,3,ok,offer,inbox,2024-03-01,3,Offer,of sale")
    expect add_batch(output_of([inbox, offer]), "memo,inbox,2024-02-05,2\nscan,offer,,1,Scan")
      == CommandResult {
        stdout: output_of([
          inbox,
          "1,4,5,ok,memo,inbox,2024-02-05,2",
          offer,
          "2,6,6,ok,scan,offer,,1,Scan",
        ]),
        stderr: messages(["new pages: 4 to 6"]),
      }
  })
}
