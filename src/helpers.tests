import io
import ./catalog { Catalog }
import ./families { Families }
import ./input { Input }
import ./links
import ./scratch { Space }

// So small that a few documents spill to disk, and a line may have 64 bytes.
pub fn small_space() -> Space { Space { folder: ".", memory: 1 << 14, workers: 2 } }

// Reads lines whose columns are separated by commas, after a header.
pub fn catalog_of(lines: [Str]) -> Catalog {
  io.save("in", "id,parent,date,pages\n{lines.join("\n")}".replace(",", "\t"))
  catalog.read(small_space(), io.reader("in"))
}

// The input with these lines after its header. Their columns are separated by commas.
pub fn input_of(lines: [Str]) -> Input {
  input.of_bytes("id,parent,date,pages\n{lines.join("\n")}".replace(",", "\t"))
}

pub fn families_of(space: Space, lines: [Str]) -> Families {
  found = links.read(space, input_of(lines))
  families.find(space, found.count, found.by_parent, found.top_level)
}
