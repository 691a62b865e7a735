# Reviews

## 2027-01-08, at 570ef82

One small bug, which loses nothing. No run gave a wrong order or page number on whole files, panicked, or went over its memory.

### What was tried
- About 7,000 runs against a model written for this review, on series of batches and corrections, from 0 to over 100,000 documents and with 1M to 4G of memory. They mixed chains, circles, missing parents, ties, zones, odd bytes, long lines, huge page counts, shuffled issued rows, files and pipes. All agreed byte for byte.
- About 20,000 pairs of an issued file and a batch, most of them damaged or with a line near the limit. Pipes and files gave the same answers, and each accepted batch changed nothing when it was run again.
- Eight million documents as one chain, one circle, a few folders, all top-level, all their own parents and all with missing parents. Also up to 600 MB of ids, parents and titles near the limit on a line. Each was ordered, corrected throughout, and refused. The slowest run took 13 seconds, at `-m 1M`, and none took 6M more than its `--memory`.
- An issued file that grew, shrank, was edited or was renamed over during a run, kills, three runs with one `--out`, links, named pipes, a full output device, a missing temporary folder, and piping the command into itself.

### Bug
1. **A CR inside the header is accepted if only spaces or tabs follow it.**
   - Input: `printf 'id\tparent\tdate\tpages\ttitle\r \na\t\t\t1\tx\n' | tmp/main`, or the same with a tab in place of the space.
   - Right answer: exit code 2. NOTES.md says that a CR "that's inside the header refuses the input", and a document's line that ends this way is refused.
   - What it did: it exited with 0, and wrote the CR into the output's header.

### Gaps for the owner to decide
None of these is counted as a bug. The files are those of README.md's examples.

1. **An issued file that's cut short gives cited pages to other documents.** Without the last row of third.tsv, a new document got pages 12 and 13, which were `loop`'s. `loop` was gone, and the exit code was 0. README.md gives this limit. But a first run's pages rise down the file, so losing rows from its end never leaves a gap. Should the command be told the highest page to expect?
2. **A last line that's cut inside its title changes an issued document.** `head -c -5 example/corrections.tsv | tmp/main --issued third.tsv --corrections` changed `Export` to `Ex`, and counted it as a correction. The same cut in third.tsv itself did so with no message. Both exited with 0. The command always ends its output with LF, so should an issued file without one be refused?
3. **Joining files can hide a document.** If the first doesn't end in LF and the second has no header, the input has a line like `a\t\t\t1\tMemob\t\t\t2\tScan`. That gave one row for the two documents, and exit code 0. Should a line with more columns than the header be refused?
4. **`--issued` given twice uses the last, without saying so.** With `--issued third.tsv --issued first.tsv`, a new document got pages 8 and 9, which third.tsv has issued. Two input files are refused. Should this be too?
5. **A mistaken page count can't be taken back.** A correction that gave `loop` 700 pages in place of 7 was accepted, since its pages are third.tsv's highest, and correcting it back was refused. That correction also made it circular, so standard error said both `new pages: 19 to 711` and "so it gets no new pages". These follow from the two open questions in NOTES.md.
6. **`--out` can replace a file that's read through a pipe,** as NOTES.md says. `--issued <(cat second.tsv) --corrections -o second.tsv` gave the right result, but the texts from before the corrections were gone.
