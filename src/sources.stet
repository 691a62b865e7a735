// The files that a run reads.
import io
import ./input { Form, Input, Piece, Unreadable }
import ./issued
import ./scratch { Space }

// The files as the command line gives them. With no path, the input is standard input.
pub data Paths { input: Path?, input_form: Form, issued: Path? }

pub type Sources = alone(Input) | both(Pair)

// An issued file, and the batch that's added to it.
pub data Pair { issued: Input, batch: Input }

pub fn Paths.open(self, space: Space) -> Sources {
  if @issued is none { return :alone(input.open(space, @input, @input_form)) }
  :both(Pair {
    issued: input.open(space, @issued, :issued),
    batch: input.open(space, @input, @input_form),
  })
}

// Which of the files this is, if it's either.
pub fn Paths.form_of(self, file: Path) -> Form? {
  if input.is_read_from(@input, file) { return @input_form }
  if @issued is some(path) and io.is_same_file(path, file) { :issued } else { none }
}

pub fn Sources.size(self) -> Size {
  match self {
    :alone(source) => source.size
    :both(pair) => pair.size()
  }
}

pub fn Pair.size(self) -> Size { @issued.size + @batch.size }

pub fn Pair.check_sizes(self) {
  claim if succeeds {
    Input.check_size(@issued) returned _ and Input.check_size(@batch) returned _
  }

  @issued.check_size()
  @batch.check_size()
}

// The same as `Input.changed`, where it's not known which of the two has.
pub fn Pair.changed(self) -> Unreadable {
  Unreadable {
    cause: io.Error { path: "{@issued.name} or {@batch.name}", reason: :changed },
    form: :merged,
  }
}

// Reads the lines that start from offset `from` up to `to`, in the way that suits their file's
// form. Returns a checksum of what it read.
pub fn read_piece(space: Space, source: Input, from: Size, to: Size, edit piece: Piece) -> u64 {
  if source.form == :issued { return issued.read_rows(space, source, from, to, edit piece) }
  source.read_lines(space, from, to, edit piece)
  piece.checksum()
}
