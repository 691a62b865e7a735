// Writes the reading order on three cores. Two take turns: while one prints a bucket of rows, the
// other puts the next in order. The third only writes, so that the disk is kept busy.
import cores
import file_changes
import io
import queue
import tasks
import ./crew { Jobs }
import ./reading_order { Part, Printer, ReadingOrder, Tally }
import ./rows

// The kinds of output that can be written from another core.
type Sink = file(file_changes.Writer) | standard_output

fn Sink.add(edit self, bytes: [u8]) {
  match edit self {
    :file(writer) => writer.add(bytes)
    :standard_output => io.write_stdout(bytes)
  }
}

const max_waiting_pieces = 4
const turn_ended = tasks.Notify.new()

// The printer and the sink are here while no core has them. `turn` is the next bucket to print.
type Table { turn: Size = 0, printer: Printer?, sink: Sink? }

locked port Shared = Table { is_turn, take_printer, end_turn, take_sink, return_sink }
locked port Pieces = queue.Queue<List<u8>> { handle }

fn Table.is_turn(self, bucket: Size) -> Bool { @turn == bucket }

fn Table.take_printer(edit self) -> Printer { @printer.take() else panic("only one core prints") }

fn Table.end_turn(edit self, take printer: Printer) {
  @printer = printer
  @turn += 1
  turn_ended.wake_all()
}

fn Table.take_sink(edit self) -> Sink { @sink.take() else panic("only one core writes") }

fn Table.return_sink(edit self, take sink: Sink) { @sink = sink }

fn pieces(take request: queue.Request<List<u8>>) -> queue.Response<List<u8>> {
  Pieces.handle(request)
}

// These two write the same as `order.write`.
pub fn write_file(order: ReadingOrder, edit out: file_changes.Writer) -> Tally {
  (tally, :file(writer)) = write(order, :file(out.take())) else panic("the sink comes back")
  out = writer
  tally
}

pub fn print(order: ReadingOrder) -> Tally { write(order, :standard_output).0 }

fn write(order: ReadingOrder, take to: Sink) -> (Tally, Sink) {
  var sink = take to
  if order.space.workers == 1 { return (order.write(bytes => sink.add(bytes)), sink) }

  table = Table { printer: Printer(order), sink }
  with Shared = take table, Pieces = queue.Queue<List<u8>>.new(max_waiting_pieces) {
    Jobs.restart(order.buckets())
    printers = rows.ordering_space(order.space).workers
    cores.each(printers + 1, core => {
      if core < printers { print_buckets(core, order) } else { write_pieces() }
    })

    var printer = Shared.take_printer(), returned = Shared.take_sink()
    (printer.finish(order, (edit piece) => returned.add(piece)), returned)
  }
}

fn write_pieces() {
  var sink = Shared.take_sink()
  while queue.pop(pieces) is :ok(piece) { sink.add(piece) }
  Shared.return_sink(sink)
}

// Another core has failed, and its failure is the one that counts.
data Canceled {}

fn print_buckets(worker: Size, order: ReadingOrder) {
  var part = Part()
  while Jobs.next() is some(bucket) {
    print_bucket(worker, order, bucket, edit part) catch Canceled(_) { return }
    if bucket == order.buckets() - 1 { queue.close(pieces) }
  }
}

fn print_bucket(worker: Size, order: ReadingOrder, bucket: Size, edit part: Part) {
  var held: Printer? = none
  order.each_part(worker, bucket, edit part, ordered => {
    var printer = held.take() else wait_for_turn(bucket)
    printer.print_part(order.rows, ordered, (edit piece) => {
      if not queue.put(pieces, piece.take()) { fail Canceled {} }
    })

    held = printer
  })

  Shared.end_turn(held.take() else wait_for_turn(bucket))
}

fn wait_for_turn(bucket: Size) -> Printer {
  if not turn_ended.wait_until(() => Shared.is_turn(bucket)) { fail Canceled {} }
  Shared.take_printer()
}
