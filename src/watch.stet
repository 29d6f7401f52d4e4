// Finds the files that have changed between the start of a review and its yes.
import cli
import io
import ./grid { Grid }

// An input is none if it isn't a plain file. A pipe, for one, can only be read once.
pub data Watch { feeders: cli.File?, bands: cli.File? }

pub fn Watch.new(feeders: cli.File, bands: cli.File) -> Watch {
  Watch { feeders: watchable(feeders), bands: watchable(bands) }
}

fn watchable(file: cli.File) -> cli.File? {
  if is_special(file) { none } else { file }
}

// Whether something other than a plain file has this name.
fn is_special(file: cli.File) -> Bool { io.stat(file.path()) is some(stat) and stat.kind != :file }

// Returns their names. A file that can no longer be read or accepted has changed too.
pub fn Watch.changed_files(self, known: Grid) -> List<Text> {
  var changed = List<Text>()
  if @feeders is some(file) and not gives_feeders(file, known) { changed.push(file.text()) }
  if @bands is some(file) and not gives_bands(file, known) { changed.push(file.text()) }
  changed
}

// The order of the feeders doesn't count.
fn gives_feeders(file: cli.File, known: Grid) -> Bool {
  (grid.read_feeders(read_again(file)) == known.feeders) catch _ { false }
}

fn gives_bands(file: cli.File, known: Grid) -> Bool {
  (grid.read_bands(read_again(file)) == known.bands) catch _ { false }
}

fn read_again(file: cli.File) -> Text {
  // If a pipe has taken the file's place, a read could wait forever.
  if is_special(file) { fail io.error(file.path(), :not_file) }
  io.read_text(file.path())
}

// Such a name is written to directly, and nothing is replaced, even if it leads to a plain file.
pub fn is_stream(path: Path) -> Bool {
  name = path.display()
  name is "/dev/stdout" | "/dev/stderr" or name.starts_with("/dev/fd/")
}
