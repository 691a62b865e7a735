// Says when to give up on a stream that's being copied, since it may never end. That's at a wrong
// header or a line that's too long, and what's been copied by then is enough for a refusal.
import ./input { Form }
import ./scratch { Space }

pub type Advice =
  | go_on
  | skip_line  // Leave out the rest of this line, and then go on.
  | stop       // What's been copied will be refused.
  | too_large  // The stream can't be read.

// `opening` and `line` have only as much of the stream's start and its latest line as the rules
// need.
pub type Watch {
  form: Form,
  max_line_bytes: Size,
  opening: List<u8> = [],
  is_past_header: Bool = false,
  line: List<u8> = [],
  line_size: Size = 0,
}

pub fn Watch.new(space: Space, form: Form) -> Watch {
  Watch { form, max_line_bytes: space.max_line_bytes() }
}

pub fn Watch.add(edit self, chunk: [u8]) {
  opening_bytes = input.byte_order_mark.size + @form.header_start().size
  @opening.extend(chunk.first_items(opening_bytes - @opening.size))
  line_start = (chunk.find_last('\n') else -1) + 1
  if line_start > 0 {
    (@is_past_header, @line_size) = (true, 0)
    @line.clear()
  }

  @line.extend(chunk[line_start..].first_items(@max_line_bytes - @line.size))
  @line_size += chunk.size - line_start
}

pub fn Watch.advice(self) -> Advice {
  has_header = input.without_mark(@opening).starts_with(@form.header_start())
  if @is_past_header and not has_header { return :stop }
  if @form == :issued { @advice_on_row() } else { @advice_on_line() }
}

// A long line with an inner CR is only one bad line among others, so those are still needed.
fn Watch.advice_on_line(self) -> Advice {
  if @line_size <= @max_line_bytes { return :go_on }
  if @is_past_header and input.has_inner_cr(@line) { :skip_line } else { :stop }
}

// The added columns don't count towards the limit, and in a row they may be of any length.
fn Watch.advice_on_row(self) -> Advice {
  excess = @line_size - @max_line_bytes
  if not @is_past_header and excess > @opening.size { return :stop }
  if excess > scratch.longest_line_bytes { :too_large } else { :go_on }
}
