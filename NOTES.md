# Notes

## Rules that must always hold
1. If the exit code is 0 or 1, every document that was in my files when the command finished reading them comes out exactly once. Its text is unchanged unless I correct it, and a correction changes the text of no other document.
2. Two different ids are never taken for the same one.
3. Every document is followed immediately by all its descendants, and is one level deeper than its parent.
4. Siblings are in date order.
5. Every page from 1 to the highest belongs to exactly one document, after any number of batches.
6. A page number, once issued, always belongs to the same document.
7. Any output that today's program writes comes back byte for byte with an empty batch. So does a batch's result if that batch is run on it again, which corrects nothing.
8. I'm told of every document whose parent is missing or whose ancestry is circular.
9. However many documents the input and the issued file have, the command stays within the memory that I give it (plus a few megabytes for itself), and never follows parent links around the disk.
10. Adding a batch takes at most a few times as long as an ordinary run on the collection.
11. A run that fails says so, and never leaves a partial result in my output file.
12. An issued file that's cut anywhere but just after an LF is refused.
13. A run with `--issued` never replaces an output that was there when it started.

## Other rules
- A document whose parent is missing heads a family of its own. That family gets pages, after all the complete families.
- Documents with circular ancestry get no new pages, and nor does anything inside them, but they keep any that were issued. They're listed at the end, in order of id.
- A repeated id refuses the input, and the lines at fault are named.
- Undated siblings come last, and ties go by id, so the order of a file's lines never changes a page number.
- Ids are compared and ordered byte by byte, so case and spaces matter. An id can't be empty or have a NUL byte. There's no quoting, and the text needn't be UTF-8.
- A day with no time counts as midnight UTC. Times are compared to the nanosecond, and a leap second counts as the second after it.
- Top-level documents are siblings of each other, and so are in date order.
- Documents whose parent is missing are grouped by that parent's id, and are in date order within a group.
- A document with 0 pages has a place and a depth, but no page numbers.
- The header has to be the first line. A byte-order mark before it and empty lines after it are skipped, and CR LF is written as LF. A CR alone doesn't end a line.
- A document's line is a bad line if it has a CR with anything but more CRs after it. That takes the place of any other complaint about the line. It even does for a line that's too long, if the first byte after the CRs is within the limit. Extra CRs at the very end of a line are part of its text.
- A header with such a CR is refused too, in the input or an issued file, and is the only problem that's named. So an older output whose header has one is refused until the CR is removed.
- A line of the input that has more columns than its header is a bad line, even if the extra ones are empty. Only a CR inside it or its length is complained of first. It may have fewer, down to four.
- One bad line refuses the whole input, because leaving it out would change other documents' pages. The first 100 that are found are named, and the rest are counted.
- A line may take 1/256 of `--memory` (1M by default), up to 1G. A longer one refuses the input, and is the only problem that's named. If it's refused for a CR instead, the lines after it are still checked, but a pipe is given up on after another 1G with no LF.
- Input with 2^31 documents or more, or 2^63 pages or more in all, is refused.
- An input file is read twice, and refused with exit code 2 if it changes. That includes having grown by the time the reading ends. A named file of up to 1/256 of `--memory`, and at most 128K, is read just once, and is refused if its size changes meanwhile.
- A pipe is read once, to wherever it ends. So is standard input that's open for writing too (`<> FILE`), or that's been partly read.
- The input's last line needs no ending, unless there's `--corrections`.
- `--out` can't name the input file, even one that's given as `< FILE`. That can't be noticed through a pipe, or with `<> FILE`.
- Rows may already be on standard output when one of the run's own checks fails.
- Temporary files have no names, and vanish however the run ends. But a run that's killed, or that fails one of its own checks, leaves a hidden draft beside its `--out` file. A later run to that file removes it, unless it was written while another run was writing there too. Then it may stay until it's removed by hand.

### With `--issued FILE`
- It's refused if it's given more than once, even for the same file. Any other option that's repeated has its last value.
- The collection is FILE's documents and the batch's. Only its page numbers differ from an ordinary run's. A row that has them in FILE keeps them, and the other documents are numbered in reading order, after FILE's highest page.
- FILE's row order, depths and statuses are ignored, whatever they hold. A row with empty page columns is numbered like a new document.
- A batch line with exactly the text of an issued document is that document. The same id with any other text refuses the run, unless there's `--corrections`. An id that's repeated within either file always does, even on a line that's sent again.
- FILE's header has to be the four added columns and then exactly the batch's header. So an empty batch still needs its header.
- A row is refused if its document would be a bad line in the input, except that it may have more columns than the header, as older outputs do. A batch's line can't, even if it's that row's text. A row is also refused unless its page columns are both empty, or are numbers from 1 up, with no sign or leading zero, that span its page count.
- A gap or an overlap in FILE's pages refuses the run. The lowest such page is named, and only if nothing else is wrong.
- Only LF ends a line in FILE, so a CR before it is part of the text. A byte-order mark before the header and empty lines after it are skipped there too.
- FILE has to end in LF, even if it's only a header. Otherwise its last line is a bad line, and unless it's bad for another reason, the message says that the file may be cut short. Like any bad line, it isn't compared with others for a repeated id.
- Neither a row's added columns nor its LF count towards the limit on a line, since an input's last line may fill the limit and have no ending. If FILE is a pipe, it's given up on after a row that's 1G over the limit.
- The limits on documents and pages are the collection's, in which a document that's sent again counts once.
- Both counts of documents with circular ancestry end "so it gets no new pages", where an ordinary run's end "so it has no pages".
- FILE's bad lines are listed before the batch's, and then the repeated ids of both.
- FILE is read twice, or just once, by the rules for the input, and is refused if it changes. `--out` can't name it.
- `--out` is refused if it leads to a file with anything in it, even the bytes that would be written. That's looked at once, before anything is read.
- Standard output and standard error are written to wherever they've been sent, if `--out` names one (as `/dev/stdout`, `/dev/fd/1` or `/proc/self/fd/1` does) or is a link straight to such a name. Any other link counts as the file that it leads to.

### With `--corrections`
- It's refused without `--issued`.
- The batch has to end in LF, by the same rule as FILE. If it's only a header with no LF, and FILE's header differs, both are named.
- A batch line with an issued document's id and any other text replaces that text, whole. Texts are compared byte by byte, so `7` pages in place of `007` is a correction.
- A corrected document's pages start where they did. One that had no page numbers may have any page count, and is numbered like a new document.
- A correction is refused if it lowers the page count of a document that has page numbers, or raises that of one whose pages aren't FILE's highest, since an issued page would change hands. Both lines are named, among the repeated ids.
- The document with FILE's highest page may grow. Its added pages are the first of the `new pages`, and other documents are numbered after them.
- It may grow even while its ancestry is circular, since its row has to span its page count. Standard error then still says that it "gets no new pages".
- The limit on pages counts a corrected document by its new line.
- `documents corrected: N` follows the line on new pages. A run that's refused doesn't say it.
