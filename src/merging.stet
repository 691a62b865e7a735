// With `--issued`, this comes before the other passes. It merges the issued documents and the batch
// into one input, which has each document once, with a mark for its pages.
//
// The lines of both files are dealt out by the hash of their ids, and each bucket is sorted by id.
// So a line that's sent again, or a correction, comes straight after the issued one.
import ./corrections { Corrections }
import ./coverage { Collector }
import ./crew { Jobs }
import ./deal { Deal, Dealer, Hand, Ranges }
import ./document { PageCount }
import ./hashing { Seed }
import ./input { Form, Input, Lines, Piece }
import ./issued
import ./links
import ./marks
import ./pages { PageRange }
import ./problems { Refused }
import ./quick_parse
import ./scratch { Space }
import ./sources { Pair, read_piece }
import ./spool { Spool }
import ./text_sort

pub data Merged {
  collection: Input,
  ranges: Deal,  // The issued pages, for `coverage` to check.
  corrected: Corrections,
  issued_checksum: u64,
  batch_checksum: u64,
}

// Fails with `Refused` at the first sign of a problem. The limits on the whole collection are left
// to the next pass.
pub fn merge(space: Space, pair: Pair) -> Merged {
  header = links.read_header(space, pair.batch)
  var piece = Piece {}
  header_checksum = read_piece(space, pair.issued, 0, 1, edit piece)
  if not issued.is_header(piece.text().cut('\n').0, header.names) { fail Refused {} }
  if pair.issued.form.is_cut_short(piece.text()) { fail Refused {} }
  if header.is_cut_short() { fail Refused {} }

  (ranges, seed) = (links.hash_ranges(space, pair.size()), Seed.random())
  (rows, issued_pages) = deal_rows(space, pair.issued, ranges, seed)
  lines = deal_lines(space, pair.batch, header.columns(), ranges, seed)
  deals = [take rows.records, take lines.records]
  shares = crew.run(space, ranges.count, worker => {
    merge_buckets(space, worker, header.names, deals, issued_pages.highest)
  })

  deal.release_all(deals)
  var corrected = Corrections {}
  for share in shares { corrected.add(share.corrected) }
  Merged {
    collection: input.of_spools(shares.map(share => share.lines)),
    ranges: issued_pages.ranges,
    corrected,
    issued_checksum: header_checksum +% rows.checksum,
    batch_checksum: header.piece.checksum() +% lines.checksum,
  }
}

// The second reading of a file, which fails unless it's what the first found.
pub fn read_again(space: Space, source: Input, checksum: u64) {
  var piece = Piece {}
  header_checksum = read_piece(space, source, 0, 1, edit piece)
  shares = crew.run(space, pieces_in(space, source), _ => each_piece(space, source, _ => {}))
  if header_checksum +% wrapping_sum(shares) != checksum { fail source.changed() }
}

fn wrapping_sum(checksums: [u64]) -> u64 {
  var sum: u64 = 0
  for checksum in checksums { sum = sum +% checksum }
  sum
}

fn pieces_in(space: Space, source: Input) -> Size { source.size.ceil_div(input.piece_bytes(space)) }

// Takes the pieces after the header from `Jobs`, and returns the sum of their checksums.
fn each_piece<E>(space: Space, source: Input, visit: fn(Piece) fails E) -> u64 {
  var piece = Piece {}, sum: u64 = 0
  size = input.piece_bytes(space)
  while Jobs.next() is some(job) {
    sum = sum +% read_piece(space, source, 1 + job * size, 1 + (job + 1) * size, edit piece)
    visit(piece)
  }

  sum
}

// A file's records, and the checksum of all that follows its header.
data DealtFile { records: Deal, checksum: u64 }

// One worker's part of that.
data FileShare { records: Hand, checksum: u64 }

fn DealtFile.new(ranges: Ranges, shares: [FileShare]) -> DealtFile {
  DealtFile {
    records: Deal { layout: :sized, ranges, hands: shares.map(it => it.records) },
    checksum: wrapping_sum(shares.map(it => it.checksum)),
  }
}

// The issued file's ranges of pages, and the highest page in those.
data IssuedPages { ranges: Deal, highest: PageCount }

data IssuedShare { rows: FileShare, ranges: Hand, highest: PageCount }

fn deal_rows(space: Space, source: Input, ranges: Ranges, seed: Seed) -> (DealtFile, IssuedPages) {
  shares = crew.run(space, pieces_in(space, source), worker => {
    var dealer = links.hash_dealer(space, worker, ranges, source.size)
    var collector = Collector(space, worker)
    checksum = each_piece(space, source, piece => {
      if source.form.is_cut_short(piece.text()) { fail Refused {} }
      add_rows(space, edit dealer, edit collector, seed, piece)
    })

    rows = FileShare { records: dealer.finish(), checksum }
    IssuedShare { rows, highest: collector.highest, ranges: collector.finish() }
  })

  issued_pages = IssuedPages {
    ranges: deal.pile(shares.map(it => it.ranges)),
    highest: shares.map(it => it.highest).max() else panic("there's always a worker"),
  }

  (DealtFile(ranges, shares.map(it => it.rows)), issued_pages)
}

simd fn add_rows(
  space: Space,
  edit dealer: Dealer,
  edit collector: Collector,
  seed: Seed,
  piece: Piece,
) {
  var next = piece.start
  for text in piece.text().split('\n') {
    end = next + text.size
    next = end + 1
    if text.is_empty() { continue }
    row = issued.split(text) catch _ { fail Refused {} }
    if row.is_too_long(space) or input.has_inner_cr(row.line) { fail Refused {} }
    padded = piece.buffer[end - row.line.size..]
    parsed = quick_parse.parse(padded, row.line.size) catch _ { fail Refused {} }
    range = row.range(parsed.pages) catch _ { fail Refused {} }
    if range is some(pages) { collector.add(pages) }
    add_record(edit dealer, seed.hash(padded, parsed.id.size), row.line, row.first_page, :issued)
  }
}

fn deal_lines(space: Space, batch: Input, columns: Size, ranges: Ranges, seed: Seed) -> DealtFile {
  shares = crew.run(space, pieces_in(space, batch), worker => {
    var dealer = links.hash_dealer(space, worker, ranges, batch.size), lines = Lines()
    checksum = each_piece(space, batch, piece => {
      lines.find(piece)
      if batch.has_bad_line(space, columns, piece, lines) { fail Refused {} }
      if batch.form.is_cut_short(piece.text()) { fail Refused {} }
      add_lines(edit dealer, seed, batch.form, piece.buffer, lines.found())
    })

    FileShare { records: dealer.finish(), checksum }
  })

  DealtFile(ranges, shares)
}

// A line has to be parsed before it's marked, or the mark could pass for a column that it lacks.
simd fn add_lines(edit dealer: Dealer, seed: Seed, form: Form, buffer: [u8], lines: [input.Line]) {
  for line in lines {
    (padded, size) = (buffer[line.start..], Int(line.end) - line.start)
    parsed = quick_parse.parse(padded, size) catch _ { fail Refused {} }
    add_record(edit dealer, seed.hash(padded, parsed.id.size), padded[..size], "", form)
  }
}

// A record's body is a marked line, and then a byte for the form of its file.
inline fn add_record(edit dealer: Dealer, hash: u32, line: [u8], first_page: [u8], form: Form) {
  size = marks.marked_size(line, first_page)
  dealer.add_sized(hash, size + 1, (edit body) => {
    marks.store(edit body[..size], line, first_page)
    body[size] = u8(Int(form))
  })
}

data MergedShare { lines: Spool, corrected: Corrections }

// `deals` are the issued file's records and then the batch's. The sort keeps that order within an
// id.
fn merge_buckets(
  space: Space,
  worker: Size,
  header: [u8],
  deals: [Deal],
  highest: PageCount,
) -> MergedShare {
  var out = spool.Writer(space, worker), buffer = List<u8>()
  var sieve = Sieve {}, corrected = Corrections {}

  // The header's own text may end in a CR, which an LF alone would make part of the ending.
  if worker == 0 { out.add(concat([header, "\r\n"])) }
  while Jobs.next() is some(bucket) {
    var sorted = sort_bucket(space, deals, bucket, edit buffer)
    while sorted.advance() {
      record = Record.decode(sorted.key(), sorted.value())
      match sieve.kind_of(record) {
        :new => sieve.write(edit out)
        :sent_again => {}
        :correction => corrected.add(sieve.correction_by(record, highest))
      }

      sieve.hold(record)
    }
  }

  sieve.write(edit out)
  MergedShare { lines: out.finish(), corrected }
}

fn sort_bucket(
  space: Space,
  deals: [Deal],
  bucket: Size,
  edit buffer: List<u8>,
) -> text_sort.Sorted {
  var sorter = text_sort.Sorter(space)
  for dealt in deals {
    dealt.each_block(bucket, edit buffer, (edit block) => deal.each_sized(block, (_, body) => {
      id_size = body.find_or_end('\t')
      sorter.add(body[..id_size], body[id_size..])
    }))
  }

  sorter.finish()
}

// A line is its id and the rest.
data Record { id: [u8], rest: [u8], mark: [u8], form: Form }

inline fn Record.decode(id: [u8], after_id: [u8]) -> Record {
  marked = after_id[..after_id.size - 1]
  rest = marks.line_of(marked)
  Record { id, rest, mark: marked[rest.size..], form: Form.all[after_id[marked.size]] }
}

// Holds the latest line until another id comes, since the next line may correct it.
type Sieve { id: List<u8> = [], rest: List<u8> = [], mark: List<u8> = [], form: Form = :plain }

type Kind = new | sent_again | correction

// Refuses a repeated id, unless it's an issued document that's sent again or may be corrected.
fn Sieve.kind_of(self, next: Record) -> Kind {
  // A line only takes another's place if it's the batch's, and that's an issued one with its id.
  spec is_resent = @form == :issued and next.form is :plain | :corrections and next.id == @id
  claim (succeeds and result is :sent_again) == (is_resent and next.rest == @rest)
  claim (succeeds and result is :correction)
    == (is_resent and next.rest != @rest and next.form == :corrections)
  claim (succeeds and result is :new) == (next.id != @id)

  if next.id != @id { return :new }
  if @form != :issued or not next.form.is_batch() { fail Refused {} }
  if next.rest == @rest { return :sent_again }
  if not next.form.replaces_text { fail Refused {} }
  :correction
}

// Refuses a correction whose page count doesn't suit the pages that were issued.
fn Sieve.correction_by(self, next: Record, highest: PageCount) -> Corrections {
  first = marks.take_off(@mark, true).1 else return Corrections { count: 1 }
  kept = PageRange { first, last: first - 1 + document.pages_of(@rest) }
  added_pages = corrections.added_pages(kept, document.pages_of(next.rest), highest) catch _ {
    fail Refused {}
  }

  Corrections { count: 1, added_pages }
}

// A document has its latest line, and the mark of its first.
fn Sieve.hold(edit self, next: Record) {
  claim @id == next.id and @rest == next.rest and @form == next.form
  claim if next.id == old @id { @mark == old @mark } else { @mark == next.mark }

  if next.id != @id {
    @id.clear()
    @id.extend(next.id)
    @mark.clear()
    @mark.extend(next.mark)
  }

  @rest.clear()
  @rest.extend(next.rest)
  @form = next.form
}

fn Sieve.write(self, edit out: spool.Writer) {
  if @id.is_empty() { return }
  out.add(@id)
  out.add(@rest)
  out.add(@mark)
  out.add("\n")
}
