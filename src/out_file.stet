// The rules for `--out`: where the output may go, and how it's saved there.
import file_details
import io
import ./sources { Paths }

// Why the output can't go here, if it can't. With `--issued`, any file may be a later output, and
// so the only record of some pages.
pub fn objection_to(out: Path, paths: Paths) -> Text? {
  replaced = paths.form_of(out)
  if paths.issued is not none and is_occupied(out) {
    title = replaced?.title else "a file that isn't empty"
    return "--out would replace {title}, so choose a new name"
  }

  replaced.map(form => "--out would replace {form.title}")
}

// A standard stream isn't replaced, even if it's been sent to a file that has something in it.
fn is_occupied(out: Path) -> Bool {
  found = io.stat(out) else return false
  found.kind == :file and found.size > 0 and not is_standard_stream(out)
}

const standard_streams: List<Text> = [
  "/dev/stdout", "/dev/fd/1", "/proc/self/fd/1", "/dev/stderr", "/dev/fd/2", "/proc/self/fd/2",
]

// Whether it's one of those, or a link straight to one.
fn is_standard_stream(path: Path) -> Bool {
  if standard_streams.has(path.display()) { return true }
  target = file_details.link_target(path) catch _ { return false }
  standard_streams.has(target.utf8_lossy())
}

// Whether the workers can save it themselves. A link, a pipe or a device is left to
// `io.save_or_print`, and so is saying what's wrong with a path.
pub fn is_plain_file(path: Path) -> Bool {
  found = io.stat_no_follow(path) catch _ { return false }
  (found?.kind else :file) == :file
}
