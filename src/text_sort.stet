// A stable external merge sort of entries, by their keys' bytes.
import ./sort_buffer { SortBuffer }
import ./scratch { Space }
import ./text_tape

// Each run that's being merged has an open file, and a buffer of one block or one entry. Every
// worker may be merging, and a line's limit doesn't depend on their number.
fn max_fan_in(space: Space) -> Size { 32 / space.workers }

// A sorted tape, whose entries have been through `merges` merges.
type Run { tape: text_tape.Reader, merges: Size }

// The runs are in the order that their entries arrived.
pub type Sorter { space: Space, buffer: SortBuffer, runs: List<Run> = [] }

pub fn Sorter.new(space: Space) -> Sorter { Sorter { space, buffer: SortBuffer(space) } }

pub fn Sorter.add(edit self, key: [u8], value: [u8]) {
  if not @buffer.has_room(key, value) { @end_run() }
  @buffer.add(key, value)
}

// Runs carry like the digits of a counter, so few are ever open, and each entry is seldom merged.
fn Sorter.end_run(edit self) {
  var out = text_tape.Writer(@space)
  @buffer.drain(edit out)
  @runs.push(Run { tape: out.rewind(), merges: 0 })
  fan_in = max_fan_in(@space)
  while @runs.size >= fan_in and @runs[@runs.size - fan_in].merges == @runs[@runs.size - 1].merges {
    @merge_last(fan_in)
  }
}

fn Sorter.merge_last(edit self, count: Size) {
  merges = @runs[@runs.size - count].merges + 1
  var merged = Sorted(@runs.split_off(@runs.size - count)), out = text_tape.Writer(@space)
  while merged.advance() { out.add_encoded(merged.current().encoded()) }
  @runs.push(Run { tape: out.rewind(), merges })
}

// This frees the buffer, so that the result can be read while another sorter is filled.
pub fn Sorter.finish(take self) -> Sorted {
  var sorter = take self
  sorter.end_run()
  fan_in = max_fan_in(sorter.space)
  while sorter.runs.size > fan_in {
    sorter.merge_last(min(sorter.runs.size - fan_in + 1, fan_in))
  }

  Sorted(take sorter.runs)
}

type Source { tape: text_tape.Reader, is_done: Bool }

// A merge by a tree of losers. Source `s` is the leaf `sources.size + s`, and the parent of node
// `n` is `n / 2`. Each node has the source that lost the match there.
pub type Sorted { sources: List<Source>, losers: List<Size>, winner: Size = 0, has_begun: Bool }

fn Sorted.new(take runs: List<Run>) -> Sorted {
  var sources = List<Source>()
  for run in take runs {
    var tape = take run.tape
    is_done = not tape.advance()
    sources.push(Source { tape, is_done })
  }

  var sorted = Sorted { losers: List.filled(sources.size, 0), sources, has_begun: false }
  sorted.winner = sorted.play_below(1)
  sorted
}

// Plays all the matches at and below a node, and returns their winner.
fn Sorted.play_below(edit self, node: Size) -> Size {
  if node >= @sources.size { return node - @sources.size }
  left = @play_below(2 * node)
  right = @play_below(2 * node + 1)
  (winner, loser) = if @beats(left, right) { (left, right) } else { (right, left) }
  @losers[node] = loser
  winner
}

// The earlier run wins a tie, which keeps the sort stable.
inline fn Sorted.beats(self, a: Size, b: Size) -> Bool {
  if @sources[a].is_done or @sources[b].is_done { return @sources[b].is_done }
  (earlier, later) = (min(a, b), max(a, b))
  @sources[later].tape.key().less(@sources[earlier].tape.key()) == (a == later)
}

// Moves to the next entry, or at first to the first. Returns false if none is left.
pub fn Sorted.advance(edit self) -> Bool {
  if @has_begun {
    var winner = @winner, node = (@sources.size + @winner) / 2
    @sources[winner].is_done = not @sources[winner].tape.advance()
    while node > 0 {
      if @beats(@losers[node], winner) { swap(edit @losers[node], edit winner) }
      node /= 2
    }

    @winner = winner
  }

  @has_begun = true
  not @sources[@winner].is_done
}

inline fn Sorted.current(self) -> read text_tape.Reader { @sources[@winner].tape }

pub inline fn Sorted.key(self) -> [u8] { @current().key() }

pub inline fn Sorted.value(self) -> [u8] { @current().value() }
