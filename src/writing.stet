// The last pass. It has the buckets of rows printed, and writes them out in order.
import file_changes
import ./circles
import ./crew
import ./deal { Deal }
import ./document
import ./input
import ./ledger { Ledger }
import ./pages { PageRange }
import ./printing { Printer, Status, Tally }
import ./reading_order { Arrangement, ReadingOrder }
import ./rows
import ./saving { Saver, Saving }
import ./scratch
import ./turns { Printers, Shop, wait_for_turn, write_bucket }

// A wave is the buckets that the workers are given at one time. A longer one has less of a pause at
// its start, but delays the disk.
const saved_buckets_each = 12

// What a run reports once it has written the output.
pub data Summary { tally: Tally, batch: BatchSummary? }
pub data BatchSummary { new_pages: PageRange?, corrected: Size }

// Writes a header, and then each document's row. Only this core can call `add`, so the workers
// print a bucket each, and then wait while those are written.
pub fn write<E>(arranged: Arrangement, add: fn([u8]) fails E) -> Summary {
  claim if succeeds { Ledger.close returned _ }

  (order, printers) = (arranged.order, printer_count(arranged.order))
  add(header_row(order))
  with Printers = Shop(printers, arranged.revision?.last_kept) {
    each_wave(order, order.rows.placed, printers, (placed, buckets) => {
      crew.each_at_once(buckets.size, worker => {
        var printer = Printers.borrow(worker)
        _ = print_bucket(order, edit printer, placed, buckets[worker], worker)
        Printers.give_back(worker, printer)
      })

      for worker in 0..buckets.size {
        printer = Printers.borrow(worker)
        write_bucket(printer, add)
        Printers.give_back(worker, printer)
      }
    })

    finish(arranged, add)
  }
}

// Writes the same as `write`, but each worker saves what it has printed while the others print
// more.
pub fn save(arranged: Arrangement, edit out: file_changes.Writer) -> Summary {
  claim if succeeds { Ledger.close returned _ }

  (order, printers) = (arranged.order, printer_count(arranged.order))
  with Printers = Shop(printers, arranged.revision?.last_kept), Saving = Saver(out.take()) {
    Saving.add(header_row(order))
    each_wave(order, order.rows.placed, printers * saved_buckets_each, (placed, buckets) => {
      busy = min(printers, buckets.size)
      crew.each_at_once(busy, worker => save_share(order, placed, buckets, worker))
      Saving.send_to_disk()
    })

    out = Saving.finish()
    finish(arranged, bytes => out.add(bytes))
  }
}

fn save_share(order: ReadingOrder, placed: Deal, buckets: [Size], worker: Size) {
  var printer = Printers.borrow(worker)
  for index in worker..buckets.size by printer_count(order) {
    if not print_bucket(order, edit printer, placed, buckets[index], index) { return }
    if not wait_for_turn(:saving, index) { return }
    write_bucket(printer, text => Saving.add(text))
    Printers.end_turn(:saving)
  }

  Printers.give_back(worker, printer)
}

// A printer fills a whole share of the memory, and three print as fast as the rows can be written.
fn printer_count(order: ReadingOrder) -> Size { order.space.workers - order.space.workers / 4 }

fn header_row(order: ReadingOrder) -> List<u8> {
  concat([document.added_columns, order.header, "\n"])
}

// Passes on the buckets that have rows, in order and up to `size` at a time. One that's too large
// to print is first dealt out again.
fn each_wave<E>(order: ReadingOrder, placed: Deal, size: Size, visit: fn(Deal, [Size]) fails E)
    fails E | scratch.Error {
  var wave = List<Size>()
  for bucket in 0..placed.ranges.count {
    bits = widest_bits(order, placed, bucket)
    is_too_large = bits < placed.ranges.bits
    if not is_too_large and placed.records(bucket) > 0 { wave.push(bucket) }
    is_last = bucket == placed.ranges.count - 1
    if not wave.is_empty() and (wave.size == size or is_too_large or is_last) {
      Printers.begin_wave()
      visit(placed, wave.take())
    }

    if is_too_large {
      ranges = placed.ranges.within(order.space, bucket, bits)
      narrow = placed.deal_again_together(order.space, bucket, ranges)
      each_wave(order, narrow, size, visit)
      narrow.release()
    }
  }
}

// How many bits of position the parts of this bucket may span, if they're to fit in memory.
fn widest_bits(order: ReadingOrder, placed: Deal, bucket: Size) -> deal.Bits {
  if placed.records(bucket) == 0 { return placed.ranges.bits }
  excess = max_printed_bytes(order, placed, bucket) / rows.bucket_bytes(order.space)
  (placed.ranges.bits - excess.bit_width()).clamp(0, rows.table_bits(order.space))
}

fn max_printed_bytes(order: ReadingOrder, placed: Deal, bucket: Size) -> Size {
  end = placed.ranges.first_key(bucket) + placed.ranges.keys_in(bucket)
  longest: Status = if end <= order.rows.strays_from { :ok } else { :missing_ancestor }
  placed.bytes(bucket)
    + placed.records(bucket) * printing.growth(order.all, longest)
    + input.padding_bytes
}

// Prints the bucket that's at this index in its wave. Returns false if another worker has failed.
fn print_bucket(
  order: ReadingOrder,
  edit printer: Printer,
  placed: Deal,
  bucket: Size,
  index: Size,
) -> Bool {
  totals = printer.load(placed, bucket)
  if not wait_for_turn(:numbering, index) { return false }
  start = Printers.advance(totals)
  Printers.end_turn(:numbering)
  printer.print(start, order.rows.strays_from, max_printed_bytes(order, placed, bucket))
  true
}

// Ends the output with the rows that have no place, and checks that everything adds up.
fn finish<E>(arranged: Arrangement, add: fn([u8]) fails E) -> Summary {
  var tally = Printers.dismiss()  // Sorting those rows needs the printers' memory.
  (order, are_marked) = (arranged.order, arranged.revision is not none)
  unplaced = circles.write(order.space, order.rows, are_marked, edit tally, add)
  numbered = Printers.close(unplaced, order.all)
  batch = arranged.revision.map(revised => {
    BatchSummary { new_pages: revised.new_pages(numbered), corrected: revised.corrected }
  })

  Summary { tally, batch }
}
