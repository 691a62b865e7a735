// Lets the workers write a file that's being saved, while it goes to the disk as it grows.
//
// The runtime starts each 8 MB of such a file on its way when a write passes the end of it, but
// only if no other core is at work. Otherwise it all waits for the final sync, which then takes
// longer than the writing did. So between waves, the main core writes the two bytes around each
// of those ends again. That changes nothing in the file.
import file_changes { Writer }
import io

const stretch_bytes = 8 << 20

// The last byte of a stretch is at `at`.
data Seam { at: Size, bytes: [u8; 2] }

pub type Saver { out: Writer?, stretch_bytes: Size, seams: List<Seam> = [], last_byte: u8 = 0 }

pub locked port Saving = Saver { add, send_to_disk, finish }

pub fn Saver.new(take out: Writer) -> Saver { Saver { out, stretch_bytes } }

fn Saver.writer(self) -> edit Writer { @out else panic("the save is over") }

fn Saver.add(edit self, bytes: [u8]) fails io.Error {
  start = @writer().position()
  for end in max(start, 1).round_up(@stretch_bytes)..start + bytes.size by @stretch_bytes {
    before = if end == start { @last_byte } else { bytes[end - start - 1] }
    @seams.push(Seam { at: end - 1, bytes: [before, bytes[end - start]] })
  }

  @last_byte = bytes.last() else @last_byte
  @writer().add(bytes)
}

fn Saver.send_to_disk(edit self) fails io.Error {
  for seam in @seams.take() { @writer().rewrite(seam.at, seam.bytes) }
}

fn Saver.finish(edit self) -> Writer { @out.take() else panic("the save is over") }
