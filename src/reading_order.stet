// Runs the passes that put the documents in reading order, and writes them out.
import cores
import tasks
import ./deal { Deal }
import ./families
import ./input { Input }
import ./links
import ./positions
import ./printing { Printer, Progress, Status, Tally, Totals }
import ./refusal { Refused }
import ./rows { Rows }
import ./scratch { Space }
import ./text_sort

pub data ReadingOrder { space: Space, header: List<u8>, all: Totals, rows: Rows }

// Fails with a `refusal.BadInput` if the input has a problem.
pub fn arrange(space: Space, source: Input) -> ReadingOrder {
  run_passes(space, source) catch Refused(_) { fail refusal.explain(space, source) }
}

fn run_passes(space: Space, source: Input) -> ReadingOrder {
  links.Links { header, count, pages, by_parent, top_level, spans } = links.read(space, source)
  lists = families.find(space, count, by_parent, top_level)
  first_stray = lists.first_stray
  found = positions.find(space, count, lists)
  all = Totals { rows: count, pages }
  ReadingOrder {
    space,
    header,
    all,
    rows: rows.deal_out(space, source, all, spans, found, first_stray),
  }
}

const turn_ended = tasks.Notify.new()

// Each worker's printer is here while it isn't at work. `turn` is the next worker of a batch to
// learn where its bucket starts.
type Shop { printers: List<Printer>, progress: Progress = Progress {}, turn: Size = 0 }

locked port Printers = Shop { borrow, give_back, begin_batch, is_turn, take_turn }

fn Shop.borrow(edit self, worker: Size) -> Printer { replace(edit @printers[worker], Printer()) }

fn Shop.give_back(edit self, worker: Size, take printer: Printer) { @printers[worker] = printer }

fn Shop.begin_batch(edit self) { @turn = 0 }

fn Shop.is_turn(self, worker: Size) -> Bool { @turn == worker }

fn Shop.take_turn(edit self, totals: Totals) -> Progress {
  start = @progress
  @progress.advance(totals)
  @turn += 1
  turn_ended.wake_all()
  start
}

// Writes a header, and then each document's row.
pub fn ReadingOrder.write<E>(self, add: fn([u8]) fails E) -> Tally {
  add(concat(["depth\tfirst_page\tlast_page\tstatus\t", @header, "\n"]))
  var tally = Tally()
  with Printers = Shop { printers: List.filled(@space.workers, Printer()) } {
    @write_placed(@rows.placed, add)
    for worker in 0..@space.workers {
      printed = Printers.borrow(worker).tally
      for status in Status.all { tally.add(status, printed.of(status)) }
    }
  }

  @write_unplaced(tally, add)
}

// The workers print a batch of buckets, and then this core writes them. The two don't overlap,
// because the runtime only sends a saved file to the disk as it grows while no other core is at
// work. Otherwise the whole file would wait for the final sync.
fn ReadingOrder.write_placed<E>(self, placed: Deal, add: fn([u8]) fails E) fails E | scratch.Error {
  var batch = List<Size>()
  for bucket in 0..placed.ranges.count {
    bits = @widest_bits(placed, bucket)
    if bits < placed.ranges.bits {
      @write_batch(placed, batch.take(), add)
      narrow = placed.deal_again(@space, 0, bucket, placed.ranges.within(@space, bucket, bits))
      @write_placed(narrow, add)
      narrow.release()
    } else if placed.records(bucket) > 0 {
      batch.push(bucket)
      if batch.size == @space.workers { @write_batch(placed, batch.take(), add) }
    }
  }

  @write_batch(placed, batch, add)
}

// How many bits of position the parts of this bucket may span, if they're to fit in memory.
fn ReadingOrder.widest_bits(self, placed: Deal, bucket: Size) -> deal.Bits {
  if placed.records(bucket) == 0 { return placed.ranges.bits }
  excess = @max_printed_bytes(placed, bucket) / rows.bucket_bytes(@space)
  (placed.ranges.bits - excess.bit_width()).clamp(0, rows.table_bits(@space))
}

fn ReadingOrder.max_printed_bytes(self, placed: Deal, bucket: Size) -> Size {
  end = placed.ranges.first_key(bucket) + placed.ranges.keys_in(bucket)
  longest: Status = if end <= @rows.strays_from { :ok } else { :missing_ancestor }
  placed.bytes(bucket) + placed.records(bucket) * printing.growth(@all, longest)
}

fn ReadingOrder.write_batch<E>(self, placed: Deal, buckets: [Size], add: fn([u8]) fails E) {
  Printers.begin_batch()
  if buckets.size == 1 {
    @print(placed, buckets[0], 0)
  } else {
    cores.each(buckets.size, worker => @print(placed, buckets[worker], worker))
  }

  for worker in 0..buckets.size {
    printer = Printers.borrow(worker)
    add(printer.text())
    Printers.give_back(worker, printer)
  }
}

fn ReadingOrder.print(self, placed: Deal, bucket: Size, worker: Size) {
  var printer = Printers.borrow(worker)
  totals = printer.load(placed, bucket)

  // The wait only ends early if another worker has failed, and then nothing more is written.
  if not turn_ended.wait_until(() => Printers.is_turn(worker)) { return }
  printer.print(Printers.take_turn(totals), @rows.strays_from, @max_printed_bytes(placed, bucket))
  Printers.give_back(worker, printer)
}

// Writes the documents that the tour doesn't reach, in order of id, and adds them to the tally.
fn ReadingOrder.write_unplaced<E>(self, placed: Tally, add: fn([u8]) fails E) -> Tally {
  var sorter = text_sort.Sorter(Space { ..@space, workers: 1 })
  var buffer = List<u8>(), row = List<u8>(), tally = placed
  @rows.unplaced.each_block(
    0,
    edit buffer,
    (edit block) => deal.each_sized(block, (position, body) => {
      line = body[1..]
      status: Status = if position > @rows.length { :circular } else { :circular_ancestor }
      tally.add(status, 1)
      row.clear()
      row.extend("\t\t\t")
      row.extend(status.label)
      row.push('\t')
      row.extend(line)
      row.push('\n')
      sorter.add(line.cut('\t').0, row)
    }),
  )

  var sorted = sorter.finish(), written = placed.total()
  while sorted.advance() {
    add(sorted.value())
    written += 1
  }

  if written != @all.rows { panic("a document was lost") }
  tally
}
