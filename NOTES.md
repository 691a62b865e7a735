# Notes

## Rules that must always hold
1. If the exit code is 0 or 1, every document that was in my files when the command finished reading them comes out exactly once. Its text is unchanged unless I correct it, and a correction changes the text of no other document.
2. Two different ids are never taken for the same one.
3. Every document is followed immediately by all its descendants, and is one level deeper than its parent.
4. Siblings are in date order.
5. Every page from 1 to the highest belongs to exactly one document, after any number of batches.
6. A page number, once issued, always belongs to the same document.
7. Any output that today's program writes comes back byte for byte with an empty batch. So does a batch's result if that batch is run on it again, which corrects nothing.
8. I'm told of every document whose parent is missing or whose ancestry is circular.
9. However many documents the input and the issued file have, the command stays within the memory that I give it (plus a few megabytes for itself), and never follows parent links around the disk.
10. Adding a batch takes at most a few times as long as an ordinary run on the collection.
11. A run that fails says so, and never leaves a partial result in my output file.
12. An issued file that's cut anywhere but just after an LF is refused.
13. A run with `--issued` never replaces an output that was there when it started.

## Other rules
These are the ones that neither SPEC.md nor README.md gives.

### Order and pages
- Top-level documents are siblings of each other. Undated siblings come last, and ties go by id, so the order of a file's lines never changes a page number.
- A day with no time counts as midnight UTC. Times are compared to the nanosecond, and a leap second counts as the second after it.
- Documents whose parent is missing are grouped by that parent's id, and are in date order within a group. Those with circular ancestry are in order of id.
- A document with 0 pages has a place and a depth, but no page numbers.

### Lines
- Ids and texts are compared byte by byte, so case and spaces matter, and `7` pages in place of `007` is a correction. An id can't be empty or have a NUL byte. There's no quoting, and the text needn't be UTF-8.
- In either file, the header has to be the very first line, and even an empty batch needs one. A byte-order mark before it and empty lines after it are skipped.
- An input's CR LF is written as LF, and any further CRs at the end of its line are part of the text. Only LF ends a line of the issued file, so there a CR before it is part of the text too.
- An extra column is refused even if it's empty, or if the line is exactly an issued row's text.
- A line's ending counts towards the limit on its length. An issued row's added columns and its LF don't, since an input's last line may fill the limit and have no ending.
- A row's page columns have to be both empty, or numbers from 1 up with no sign or leading zero. If they're empty, it's numbered like a new document, and a correction may give it any page count.

### Refusals and messages
- One bad line refuses the whole run, because leaving it out would change other documents' pages. So does an id that's repeated within either file, even on a line that's sent again.
- The issued file's bad lines are listed first, then the input's, and then the repeated ids and refused corrections. The first 100 are named, and the rest are counted. A bad line isn't compared with others for a repeated id.
- A line gets one complaint. A CR inside it comes first, then its length, its extra columns, what its columns hold, and a missing LF. In a line that's too long, a CR only counts if the first byte after the CRs is within the limit.
- A wrong header, a line that's too long or a total that's too large is the only problem that's named. But if the headers differ and a batch of corrections is only a header with no LF, both are named.
- Of the gaps and overlaps in the issued pages, the lowest is named, and only if nothing else is wrong.
- Towards the limits on a collection, a document that's sent again counts once, and a corrected one counts by its new line.
- With `--issued`, the counts of documents with circular ancestry end "so it gets no new pages", and not "so it has no pages". They do even if one of those has the highest page and grows, which it may, since its row has to span its page count.
- `documents corrected: N` follows the line on new pages. A run that's refused says neither.

### Files and options
- Any option but `--issued` may be repeated, and has its last value.
- A file is read twice. But a named one of up to 1/256 of `--memory`, and at most 128K, is read just once, and is only refused as changed if its size changes meanwhile.
- A pipe is read once, to wherever it ends. So is standard input that's open for writing too (`<> FILE`), or that's been partly read. A pipe is given up on if an issued row, or a line with a CR inside it, goes on for 1G beyond the limit.
- `--out` can't name the issued file or the input, even one that's given as `< FILE`. That can't be noticed through a pipe or with `<> FILE`, so without `--issued` it can replace an input that's read in those ways.
- With `--issued`, `--out` is looked at once, before anything is read. It may be an empty file, a device or a pipe. It may also name standard output or standard error (as `/dev/stdout`, `/dev/fd/1` or `/proc/self/fd/1` does), or be a link straight to such a name, wherever that stream has been sent. Any other link counts as the file that it leads to.
- Rows may already be on standard output when one of the run's own checks fails.
- Temporary files have no names, and vanish however the run ends. But a run that's killed, or that fails one of its own checks, leaves a hidden draft beside its `--out` file. A later run to that file removes it, unless it was written while another run was writing there too. Then it may stay until it's removed by hand.
