// Has several workers print at once, and still make one numbering. They're given a wave of buckets
// at a time, and take turns in the order of those.
import tasks
import ./document { PageCount }
import ./ledger { Ledger, Progress, Stretch }
import ./pages { PageRange }
import ./printing { Printer, Tally }
import ./totals { Totals }

const turn_ended = tasks.Notify.new()

// The buckets of a wave take turns to learn where they start, and again to be saved.
pub type Stage = numbering | saving

// Each worker's printer is here between waves. The `progress` runs ahead of what's written.
pub type Shop {
  printers: List<Printer>,
  progress: Progress,
  ledger: Ledger,
  turns: [Size; 2] = [0; 2],
}

pub locked port Printers = Shop {
  borrow,
  give_back,
  begin_wave,
  is_turn,
  end_turn,
  advance,
  record,
  dismiss,
  close,
}

pub fn Shop.new(printers: Size, issued: PageCount?) -> Shop {
  ledger = Ledger(issued else 0)
  Shop {
    printers: List.filled(printers, Printer(are_marked: issued is not none)),
    progress: ledger.written,
    ledger,
  }
}

fn Shop.borrow(edit self, worker: Size) -> Printer { replace(edit @printers[worker], Printer()) }

fn Shop.give_back(edit self, worker: Size, take printer: Printer) { @printers[worker] = printer }

fn Shop.begin_wave(edit self) { @turns = [0; 2] }

fn Shop.is_turn(self, stage: Stage, index: Size) -> Bool { @turns[Int(stage)] == index }

fn Shop.end_turn(edit self, stage: Stage) {
  @turns[Int(stage)] += 1
  turn_ended.wake_all()
}

// Returns where the output had got to.
fn Shop.advance(edit self, totals: Totals) -> Progress {
  claim result == old @progress
  claim @progress.rows == result.rows + totals.rows
  claim @progress.pager.used == result.pager.used + totals.pages

  start = @progress
  @progress.advance(totals)
  start
}

fn Shop.record(edit self, stretch: Stretch) { @ledger.record(stretch) }

// Frees the printers' memory, and returns the tally of all that they've printed.
fn Shop.dismiss(edit self) -> Tally {
  var tally = Tally()
  for printer in @printers.take() { tally.add_all(printer.tally) }
  tally
}

fn Shop.close(self, unplaced: Totals, input: Totals) -> PageRange? {
  @ledger.close(unplaced, input)
}

// Every bucket is written through here, so that the ledger has it first.
pub fn write_bucket<E>(printer: Printer, add: fn([u8]) fails E) {
  Printers.record(printer.stretch)
  add(printer.text())
}

// Returns false if another worker has failed, and then its failure ends the wave.
pub fn wait_for_turn(stage: Stage, index: Size) -> Bool {
  turn_ended.wait_until(() => Printers.is_turn(stage, index))
}
