import ./document
import ./families { Families }
import ./input { Form, Input }
import ./links
import ./positions
import ./rows { Rows }
import ./scratch { Space }
import ./sources { Pair }

// The tests write commas for tabs.
pub fn tabbed(text: Str) -> Text { text.replace(",", "\t") }

pub fn untabbed(bytes: [u8]) -> Text { bytes.utf8_lossy().replace("\t", ",") }

// So small that a few documents spill to disk, and a line may have 64 bytes.
pub fn small_space() -> Space { Space { folder: ".", memory: 1 << 14, workers: 2 } }

// That of the files below, whose lines may have up to six columns.
pub const wide_header = document.columns + "\ttitle\tnote"

// The input with these lines after its header. Their columns are separated by commas. The last only
// gets an LF if they're corrections, which need one.
pub fn input_of(lines: [Str], form: Form = :plain) -> Input {
  ending = if form == :corrections { "\n" } else { "" }
  input.of_bytes(tabbed("{wide_header}\n{lines.join("\n")}{ending}"), form)
}

// Tries every size of id up to 300, and a few up to the longest that the default memory allows.
pub fn each_id_size() -> Size {
  sizes = List<Size>.filled_by(300, index => index + 1) + [1000, 70_000, 1 << 20]
  sizes[each(0..sizes.size)]
}

// Ids that have this letter at one place, and are otherwise all "s". There's one for each place,
// unless they're very long. They're in order.
pub fn ids_with(letter: Char, size: Size) -> List<Text> {
  places = if size <= 300 { List.filled_by(size, at => at) } else { [0, size / 2, size - 1] }
  places.map(at => "{"s".repeat(at)}{letter}{"s".repeat(size - at - 1)}")
}

pub fn families_of(space: Space, lines: [Str]) -> Families {
  found = links.read(space, input_of(lines))
  families.find(space, found.all.rows, found.by_parent, found.top_level).0
}

// The first reading is of `source`, and the second of `again`.
pub fn dealt_rows(space: Space, source: Input, again: Input) -> Rows {
  found = links.read(space, source)
  (lists, strays) = families.find(space, found.all.rows, found.by_parent, found.top_level)
  tour = positions.find(space, found.all.rows, lists)
  rows.deal_out(space, again, found.all, found.spans, tour, strays)
}

// The issued file with these rows after its header. Their columns are separated by commas.
fn issued_of(rows: [Str]) -> Input {
  text = "{document.added_columns}{wide_header}\n{rows.join("\n")}\n"
  input.of_bytes(tabbed(text), :issued)
}

pub fn pair_of(rows: [Str], lines: [Str], form: Form = :plain) -> Pair {
  Pair { issued: issued_of(rows), batch: input_of(lines, form) }
}
