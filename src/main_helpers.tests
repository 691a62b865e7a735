// What the tests of the whole command share.
import server/scenarios { CommandResult, run_command, write_file }
import ./helpers { tabbed }

pub const header = "id\tparent\tdate\tpages\n"
pub const titled_header = "id\tparent\tdate\tpages\ttitle\n"
pub const out_header = "depth\tfirst_page\tlast_page\tstatus\t" + header
pub const titled_out_header = "depth\tfirst_page\tlast_page\tstatus\t" + titled_header

pub fn output_of(rows: [Str]) -> Text { titled_out_header + tabbed(rows.join("\n")) + "\n" }

pub fn messages(lines: [Str]) -> Text { lines.map(line => "family-order: {line}\n").join("") }

pub fn refused(lines: [Str]) -> CommandResult {
  stderr = messages(lines) + messages(["the input was refused, and nothing was written"])
  CommandResult { exit_code: 2, stderr }
}

pub fn add_batch(issued: Str, lines: Str, options: Str = "") -> CommandResult {
  write_file("issued.tsv", issued)
  run_command("--issued issued.tsv {options}".trim(), input: titled_header + tabbed(lines))
}

pub fn correct(issued: Str, lines: Str) -> CommandResult {
  add_batch(issued, lines, "--corrections")
}

pub const family = header + tabbed("memo,box,2024-03-09T17:30:00Z,2\nbox,,,0\n")

pub const ordered =
  out_header + tabbed("0,,,ok,box,,,0\n1,1,2,ok,memo,box,2024-03-09T17:30:00Z,2\n")

// Enough to need temporary files at the smallest --memory.
pub fn chain(count: Size) -> Text {
  var text = header + "0\t\t\t1\n"
  for id in 1..count { text.add("{id}\t{id - 1}\t\t1\n") }
  text
}

pub const one_stray = "1 document marked missing-parent: the parent isn't in the input"

pub const first_issue = output_of([
  "0,,,ok,inbox,,,0,Inbox",
  "1,1,3,ok,offer,inbox,2024-03-01,3,Offer",
  "1,4,4,ok,reply,inbox,2024-03-02,1,Re: Offer",
  "0,5,6,missing-parent,fax,lost,2024-02-01,2,Fax",
])

pub const second_issue = output_of([
  "0,,,ok,inbox,,,0,Inbox",
  "1,7,7,ok,memo,inbox,2024-01-15,1,Memo",
  "1,1,3,ok,offer,inbox,2024-03-01,3,Offer",
  "2,8,10,ok,terms,offer,,3,Terms",
  "1,4,4,ok,reply,inbox,2024-03-02,1,Re: Offer",
  "0,5,6,missing-parent,fax,lost,2024-02-01,2,Fax",
])

pub const one_thread = output_of([
  "0,,,ok,inbox,,,0,Inbox",
  "1,1,3,ok,offer,inbox,2024-03-01,3,Offer",
  "1,4,4,ok,reply,inbox,2024-03-02,1,Re: Offer",
  "2,5,6,ok,scan,reply,,2,Scan",
])

pub const two_messages = output_of([
  "0,,,ok,inbox,,,0,Inbox",
  "1,1,3,ok,offer,inbox,2024-03-01,3,Offer",
  "1,4,5,ok,reply,inbox,2024-03-02,2,Reply",
])
