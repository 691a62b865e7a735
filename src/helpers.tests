import ./families { Families }
import ./input { Input }
import ./ledger { Totals }
import ./links
import ./positions
import ./rows { Rows }
import ./scratch { Space }

// So small that a few documents spill to disk, and a line may have 64 bytes.
pub fn small_space() -> Space { Space { folder: ".", memory: 1 << 14, workers: 2 } }

// The input with these lines after its header. Their columns are separated by commas.
pub fn input_of(lines: [Str]) -> Input {
  input.of_bytes("id,parent,date,pages\n{lines.join("\n")}".replace(",", "\t"))
}

pub fn families_of(space: Space, lines: [Str]) -> Families {
  found = links.read(space, input_of(lines))
  families.find(space, found.count, found.by_parent, found.top_level).0
}

// The first reading is of `source`, and the second of `again`.
pub fn rows_of(space: Space, source: Input, again: Input) -> Rows {
  found = links.read(space, source)
  (lists, strays) = families.find(space, found.count, found.by_parent, found.top_level)
  all = Totals { rows: found.count, pages: found.pages }
  rows.deal_out(space, again, all, found.spans, positions.find(space, found.count, lists), strays)
}
