# Reviews

## 2027-01-08, at 570ef82

One small bug, which loses nothing. No run gave a wrong order or page number on whole files, panicked, or went over its memory.

### What was tried
- About 7,000 runs against a model written for this review, on series of batches and corrections, from 0 to over 100,000 documents and with 1M to 4G of memory. They mixed chains, circles, missing parents, ties, zones, odd bytes, long lines, huge page counts, shuffled issued rows, files and pipes. All agreed byte for byte.
- About 20,000 pairs of an issued file and a batch, most of them damaged or with a line near the limit. Pipes and files gave the same answers, and each accepted batch changed nothing when it was run again.
- Eight million documents as one chain, one circle, a few folders, all top-level, all their own parents and all with missing parents. Also up to 600 MB of ids, parents and titles near the limit on a line. Each was ordered, corrected throughout, and refused. The slowest run took 13 seconds, at `-m 1M`, and none took 6M more than its `--memory`.
- An issued file that grew, shrank, was edited or was renamed over during a run, kills, three runs with one `--out`, links, named pipes, a full output device, a missing temporary folder, and piping the command into itself.

### Bug
1. **A CR inside the header is accepted if only spaces or tabs follow it.**
   - Input: `printf 'id\tparent\tdate\tpages\ttitle\r \na\t\t\t1\tx\n' | tmp/main`, or the same with a tab in place of the space.
   - Right answer: exit code 2. NOTES.md says that a CR "that's inside the header refuses the input", and a document's line that ends this way is refused.
   - What it did: it exited with 0, and wrote the CR into the output's header.

### Gaps for the owner to decide
None of these is counted as a bug. The files are those of README.md's examples.

1. **An issued file that's cut short gives cited pages to other documents.** Without the last row of third.tsv, a new document got pages 12 and 13, which were `loop`'s. `loop` was gone, and the exit code was 0. README.md gives this limit. But a first run's pages rise down the file, so losing rows from its end never leaves a gap. Should the command be told the highest page to expect?
2. **A last line that's cut inside its title changes an issued document.** `head -c -5 example/corrections.tsv | tmp/main --issued third.tsv --corrections` changed `Export` to `Ex`, and counted it as a correction. The same cut in third.tsv itself did so with no message. Both exited with 0. The command always ends its output with LF, so should an issued file without one be refused?
3. **Joining files can hide a document.** If the first doesn't end in LF and the second has no header, the input has a line like `a\t\t\t1\tMemob\t\t\t2\tScan`. That gave one row for the two documents, and exit code 0. Should a line with more columns than the header be refused?
4. **`--issued` given twice uses the last, without saying so.** With `--issued third.tsv --issued first.tsv`, a new document got pages 8 and 9, which third.tsv has issued. Two input files are refused. Should this be too?
5. **A mistaken page count can't be taken back.** A correction that gave `loop` 700 pages in place of 7 was accepted, since its pages are third.tsv's highest, and correcting it back was refused. That correction also made it circular, so standard error said both `new pages: 19 to 711` and "so it gets no new pages". These follow from the two open questions in NOTES.md.
6. **`--out` can replace a file that's read through a pipe,** as NOTES.md says. `--issued <(cat second.tsv) --corrections -o second.tsv` gave the right result, but the texts from before the corrections were gone.

## 2027-01-08, at d9a1aca

A second look at the same code, where the first didn't look. One small bug, which loses nothing. No run gave a wrong order or page number, panicked or hung. The bug and the gaps above are still open.

### What was tried
- Sizes beyond the first review's, built from a known answer: 110 million documents (5 GB), one folder of 40 million, 5 GB of 1 MB lines, and two lines of nearly 1G. They ran with `-m` from 256M to 256G, and came back byte for byte with an empty batch. The slowest run took 66 seconds.
- About 1,200 runs against a new model, with and without corrections, on 2 to 16 cores and with round and odd amounts of memory. Each collection mixed shapes and line lengths, such as many circles of middling size, combs, and siblings that differ by nanoseconds. All agreed, apart from four that were rightly refused for a long line. The most over `--memory` was 7.1M, at `-m 12M`.
- Every day from the year 0 to 9999, and 1.5 million times near the edges of zones, leap seconds and fractions, most of them invalid. The order and the refusals matched a separate parser's.
- The temporary space and a batch's time, on the shortest lines and on ids of up to 1,000 bytes that differ only at the end. The space stayed within README.md's figures, and an empty batch took under twice as long as an ordinary run.
- Spellings of the options, odd file names and sizes, hard links, the output's permissions, closed standard streams, sockets, non-blocking pipes, stopping and continuing, and few file descriptors. Also a limit on file size that struck in the temporary files or in the output, which always left the old output whole.

### Bug
1. **A killed run's draft stays if another run was writing to the same `--out`.**
   - Input:

         (sleep 2; cat example/documents.tsv) | tmp/main -o out.tsv &
         sleep 0.3; sleep 1 | timeout 0.5 tmp/main -o out.tsv; wait
         tmp/main example/documents.tsv -o out.tsv; ls -A

   - Right answer: no draft is left. NOTES.md says that a killed run leaves a hidden draft, "which a later run removes". A run that's killed by itself does have its draft removed.
   - What it did: `.out.tsv.d914e03d42dbc2ec-2.saving~` was still there after three more runs. With a large input, that was a hidden file with 71 MB of the documents' rows. It also stayed when it was dated 60 days back. out.tsv itself was right.

### Gaps for the owner to decide
None of these is counted as a bug. The files are those of README.md's examples, and the first can do the most harm.

1. **Naming an older output as `--issued` gives cited pages away, and can replace the only record of them.** With a new document, `--issued second.tsv -o third.tsv` gave it pages 12 and 13, which were `loop`'s in third.tsv. It then replaced third.tsv, so both corrections were gone too, with no warning. Recalling the last command for the next batch is enough to do that. Should a run with `--issued` refuse an `--out` file that already exists and would change?
2. **An old batch undoes later corrections.** `tmp/main example/documents.tsv --issued third.tsv --corrections` put back the old `reply` and `loop`. That's what the ticket asks for, but the only sign was `documents corrected: 2`. Among millions of rows, nothing says which changed. Should the corrected ids be listed?
3. **A correction with fewer columns than the header drops the rest.** A line for `offer` that ended at its page count removed its title, and left a row of eight columns under a header of nine. Should a line with too few columns be refused?
4. **Standard output can be the issued file, though `--out` can't.** `tmp/main example/batch.tsv --issued first.tsv >> first.tsv` added a second header and all the rows to first.tsv, with no warning. The next run refused that file, and nothing was lost.
5. **An empty line before the header is refused,** with a clear message, in either file. A test asks for that in the input, but NOTES.md only says that empty lines are skipped.
