// Finds the files that have changed between the start of a review and its yes.
import cli
import file_changes { Snapshot }
import io
import ./grid { Grid }
import ./service { InService }

pub data Watch {
  feeders: cli.File?,  // An input is none if it isn't a plain file. A pipe can only be read once.
  bands: cli.File?,
  in_service: cli.File?,
  old_table: Snapshot,  // This is what --out had when the run began.
  is_out_a_pipe: Bool,  // One that only appears later isn't waited for.
}

pub const no_file = Snapshot { bytes: none }

pub fn Watch.new(
  feeders: cli.File,
  bands: cli.File,
  in_service: cli.File?,
  out: cli.File,
) -> Watch {
  old_table = if is_replaceable(out.path()) { file_changes.snapshot(out.path()) } else { no_file }
  Watch {
    feeders: watchable(feeders),
    bands: watchable(bands),
    in_service: if in_service is some(file) { watchable(file) } else { none },
    old_table,
    is_out_a_pipe: is_pipe(out.path()),
  }
}

fn watchable(file: cli.File) -> cli.File? {
  if is_special(file.path()) { none } else { file }
}

// Whether something other than a plain file has this name.
pub fn is_special(path: Path) -> Bool { io.stat(path) is some(stat) and stat.kind != :file }

// Such a name is written to directly, and nothing is replaced, even if it leads to a plain file.
pub fn is_stream(path: Path) -> Bool {
  name = path.display()
  name is "/dev/stdout" | "/dev/stderr" or name.starts_with("/dev/fd/")
}

// Whether this is a pipe, other than standard output or standard error.
pub fn is_pipe(path: Path) -> Bool {
  path.display() is not "/dev/stdout" | "/dev/stderr" | "/dev/fd/1" | "/dev/fd/2"
    and io.stat(path)?.kind == :pipe
}

// Whether a save would take the place of a plain file.
fn is_replaceable(path: Path) -> Bool { not is_stream(path) and io.stat(path)?.kind == :file }

// Returns their names. A file that can no longer be read or accepted has changed too.
pub fn Watch.changed_files(self, known: Grid, in_service: InService?, out: cli.File) -> List<Text> {
  var changed = List<Text>()
  if @feeders is some(file) and not gives_feeders(file, known) { changed.push(file.text()) }
  if @bands is some(file) and not gives_bands(file, known) { changed.push(file.text()) }
  is_out_changed = has_new_table(out, @old_table)
  if @in_service is some(file) and in_service is some(was) and not gives_settings(file, was) {
    if not (is_out_changed and is_same(file, out)) { changed.push(file.text()) }
  }

  if is_out_changed { changed.push(out.text()) }
  changed
}

// A file that can't be looked at is only known by its name.
fn is_same(one: cli.File, other: cli.File) -> Bool {
  one.text() == other.text() or (io.is_same_file(one.path(), other.path()) catch _ { false })
}

// The order of the feeders doesn't count.
fn gives_feeders(file: cli.File, known: Grid) -> Bool {
  (grid.read_feeders(read_again(file)) == known.feeders) catch _ { false }
}

fn gives_bands(file: cli.File, known: Grid) -> Bool {
  (grid.read_bands(read_again(file)) == known.bands) catch _ { false }
}

// Its loads, its comments and its order don't count.
fn gives_settings(file: cli.File, was: InService) -> Bool {
  (service.read(read_again(file)).settings == was.settings) catch _ { false }
}

fn read_again(file: cli.File) -> Text {
  // If a pipe has taken the file's place, a read could wait forever.
  if is_special(file.path()) { fail io.error(file.path(), :not_file) }
  io.read_text(file.path())
}

fn has_new_table(out: cli.File, old_table: Snapshot) -> Bool {
  (is_replaceable(out.path()) and io.read(out.path()) != old_table.bytes) catch e {
    e.reason != :missing
  }
}
