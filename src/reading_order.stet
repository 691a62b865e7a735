// Runs the passes that put the documents in reading order, and writes them out.
import file_changes
import ./circles
import ./corrections { Corrections }
import ./coverage
import ./crew
import ./deal { Deal }
import ./document
import ./families
import ./input { Input }
import ./ledger { Ledger }
import ./links
import ./merging { Merged }
import ./pages { PageRange }
import ./positions
import ./printing { Printer, Status, Tally }
import ./problems { Refused }
import ./refusal
import ./revision { Revision }
import ./rows { Rows }
import ./saving { Saver, Saving }
import ./scratch { Space }
import ./sources { Pair }
import ./totals { Totals }
import ./turns { Printers, Shop, wait_for_turn, write_bucket }

// What the passes make of an input: its lines, dealt out by their positions in the reading order.
pub data ReadingOrder { space: Space, header: List<u8>, all: Totals, rows: Rows }

// All that it takes to write the output. If a batch is being added, there's a revision, and the
// lines have marks.
pub data Arrangement { order: ReadingOrder, revision: Revision? }

// Fails with a `BadInput` if the input has a problem. Nothing reads the input after this.
pub fn arrange(space: Space, source: Input) -> Arrangement {
  claim if succeeds {
    after Input.read_at returned _ { Input.check_size returned _ }
  }

  order = run_passes(space, source) catch Refused(_) {
    bad = refusal.explain(space, source)
    source.check_size()  // A line may only look bad because it was half written.
    fail bad
  }

  source.check_size()
  Arrangement { order, revision: none }
}

// The same, for the documents of an issued file and a batch together. If nothing else is wrong, it
// may fail with a `coverage.Fault`.
pub fn arrange_both(space: Space, pair: Pair) -> Arrangement {
  claim if succeeds { coverage.check returned _ }
  claim if succeeds {
    after Input.read_at returned _ { Pair.check_sizes returned _ }
  }

  (order, ranges, corrected) = merge_and_run(space, pair) catch Refused(_) {
    bad = refusal.explain_both(space, pair) catch input.Unreadable(e) {
      pair.check_sizes()  // This may tell which of them has changed.
      fail e
    }

    pair.check_sizes()
    fail bad
  }

  pair.check_sizes()
  Arrangement { order, revision: Revision(coverage.check(space, ranges), corrected) }
}

// Also returns the ranges of pages that were issued, and what was corrected.
fn merge_and_run(space: Space, pair: Pair) -> (ReadingOrder, Deal, Corrections) {
  claim if succeeds { merging.read_again(source: pair.issued) returned _ }
  claim if succeeds { merging.read_again(source: pair.batch) returned _ }

  Merged { collection, ranges, corrected, issued_checksum, batch_checksum } =
    merging.merge(space, pair)
  order = run_passes(space, collection)
  collection.release()
  merging.read_again(order.space, pair.issued, issued_checksum)
  merging.read_again(order.space, pair.batch, batch_checksum)
  (order, ranges, corrected)
}

fn run_passes(first_space: Space, source: Input) -> ReadingOrder {
  links.Links { header, all, by_parent, top_level, spans } = links.read(first_space, source)
  space = first_space.for_documents(all.rows)
  (lists, strays) = families.find(space, all.rows, by_parent, top_level)
  found = positions.find(space, all.rows, lists)
  ReadingOrder { space, header, all, rows: rows.deal_out(space, source, all, spans, found, strays) }
}

// A wave is the buckets that the workers are given at one time. A longer one has less of a pause at
// its start, but delays the disk.
const saved_buckets_each = 12

// What a run reports once it has written the output.
pub data Summary { tally: Tally, batch: BatchSummary? }
pub data BatchSummary { new_pages: PageRange?, corrected: Size }

// Writes a header, and then each document's row. Only this core can call `add`, so the workers
// print a bucket each, and then wait while those are written.
pub fn Arrangement.write<E>(self, add: fn([u8]) fails E) -> Summary {
  claim if succeeds { Ledger.close returned _ }

  add(@order.header_row())
  with Printers = Shop(@order.printers(), @revision?.last_kept) {
    @order.each_wave(@order.rows.placed, @order.printers(), (placed, buckets) => {
      crew.each_at_once(buckets.size, worker => {
        var printer = Printers.borrow(worker)
        _ = @order.print(edit printer, placed, buckets[worker], worker)
        Printers.give_back(worker, printer)
      })

      for worker in 0..buckets.size {
        printer = Printers.borrow(worker)
        write_bucket(printer, add)
        Printers.give_back(worker, printer)
      }
    })

    @finish(add)
  }
}

// Writes the same as `write`, but each worker saves what it has printed while the others print
// more.
pub fn Arrangement.save(self, edit out: file_changes.Writer) -> Summary {
  claim if succeeds { Ledger.close returned _ }

  with Printers = Shop(@order.printers(), @revision?.last_kept), Saving = Saver(out.take()) {
    Saving.add(@order.header_row())
    @order.each_wave(
      @order.rows.placed,
      @order.printers() * saved_buckets_each,
      (placed, buckets) => {
        crew.each_at_once(
          min(@order.printers(), buckets.size),
          worker => @order.save_share(placed, buckets, worker),
        )
        Saving.send_to_disk()
      },
    )

    out = Saving.finish()
    @finish(bytes => out.add(bytes))
  }
}

fn ReadingOrder.save_share(self, placed: Deal, buckets: [Size], worker: Size) {
  var printer = Printers.borrow(worker)
  for index in worker..buckets.size by @printers() {
    if not @print(edit printer, placed, buckets[index], index) { return }
    if not wait_for_turn(:saving, index) { return }
    write_bucket(printer, text => Saving.add(text))
    Printers.end_turn(:saving)
  }

  Printers.give_back(worker, printer)
}

// A printer fills a whole share of the memory, and three print as fast as the rows can be written.
fn ReadingOrder.printers(self) -> Size { @space.workers - @space.workers / 4 }

fn ReadingOrder.header_row(self) -> List<u8> { concat([document.added_columns, @header, "\n"]) }

// Passes on the buckets that have rows, in order and up to `size` at a time. One that's too large
// to print is first dealt out again.
fn ReadingOrder.each_wave<E>(self, placed: Deal, size: Size, visit: fn(Deal, [Size]) fails E)
    fails E | scratch.Error {
  var wave = List<Size>()
  for bucket in 0..placed.ranges.count {
    bits = @widest_bits(placed, bucket)
    is_too_large = bits < placed.ranges.bits
    if not is_too_large and placed.records(bucket) > 0 { wave.push(bucket) }
    is_last = bucket == placed.ranges.count - 1
    if not wave.is_empty() and (wave.size == size or is_too_large or is_last) {
      Printers.begin_wave()
      visit(placed, wave.take())
    }

    if is_too_large {
      narrow =
        placed.deal_again_together(@space, bucket, placed.ranges.within(@space, bucket, bits))
      @each_wave(narrow, size, visit)
      narrow.release()
    }
  }
}

// How many bits of position the parts of this bucket may span, if they're to fit in memory.
fn ReadingOrder.widest_bits(self, placed: Deal, bucket: Size) -> deal.Bits {
  if placed.records(bucket) == 0 { return placed.ranges.bits }
  excess = @max_printed_bytes(placed, bucket) / rows.bucket_bytes(@space)
  (placed.ranges.bits - excess.bit_width()).clamp(0, rows.table_bits(@space))
}

fn ReadingOrder.max_printed_bytes(self, placed: Deal, bucket: Size) -> Size {
  end = placed.ranges.first_key(bucket) + placed.ranges.keys_in(bucket)
  longest: Status = if end <= @rows.strays_from { :ok } else { :missing_ancestor }
  placed.bytes(bucket)
    + placed.records(bucket) * printing.growth(@all, longest)
    + input.padding_bytes
}

// Prints the bucket that's at this index in its wave. Returns false if another worker has failed.
fn ReadingOrder.print(
  self,
  edit printer: Printer,
  placed: Deal,
  bucket: Size,
  index: Size,
) -> Bool {
  totals = printer.load(placed, bucket)
  if not wait_for_turn(:numbering, index) { return false }
  start = Printers.advance(totals)
  Printers.end_turn(:numbering)
  printer.print(start, @rows.strays_from, @max_printed_bytes(placed, bucket))
  true
}

// Ends the output with the rows that have no place, and checks that everything adds up.
fn Arrangement.finish<E>(self, add: fn([u8]) fails E) -> Summary {
  var tally = Printers.dismiss()  // Sorting those rows needs the printers' memory.
  are_marked = @revision is not none
  unplaced = circles.write(@order.space, @order.rows, are_marked, edit tally, add)
  numbered = Printers.close(unplaced, @order.all)
  batch = @revision.map(revised => {
    BatchSummary { new_pages: revised.new_pages(numbered), corrected: revised.corrected }
  })

  Summary { tally, batch }
}
