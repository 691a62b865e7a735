import runtime
import sim
import tasks

fn progress(rows: Size, pages: PageCount) -> Progress {
  var made = Progress {}
  made.advance(Totals { rows, pages })
  made
}

const first = Stretch { start: Progress {}, end: progress(2, 5), from: 0, to: 4 }
const second = Stretch { start: progress(2, 5), end: progress(3, 6), from: 8, to: 12 }
const whole = Totals { rows: 4, pages: 9 }

// Why the run stops, if it does, where one more document has three pages and no place.
fn complaint(stretches: [Stretch], input: Totals) -> Text? {
  tasks.isolated(() => {
    var ledger = Ledger()
    for stretch in stretches { ledger.record(stretch) }
    _ = ledger.close(Totals { rows: 1, pages: 3 }, input)
  }) catch _ {
    return runtime.last_stop()?.message
  }

  none
}

test "buckets that join up and add up pass" { expect complaint([first, second], whole) is none }

test "a gap, an overlap or a bucket out of turn stops the run" {
  cases: List<List<Stretch>> = [
    [second, first],
    [first, first],
    [first, Stretch { ..second, start: progress(2, 4) }],
    [first, Stretch { ..second, start: progress(2, 6) }],
    [first, Stretch { ..second, start: progress(1, 5) }],
    [first, Stretch { ..second, from: 3 }],
  ]

  sim.allow_panics(cases.size)
  for wrong in cases {
    expect complaint(wrong, whole) == "a bucket doesn't start where the last one ended"
  }
}

test "so does an end that isn't the input's" {
  sim.allow_panics(2)
  expect complaint([first], whole) == "a document was lost"
  expect complaint([first, second], Totals { ..whole, pages: each(8, 10) })
    == "the pages don't add up"
}
