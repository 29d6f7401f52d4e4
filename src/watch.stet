// Finds the files that have changed between the start of a review and its yes.
import cli
import io
import ./band_file
import ./feeder_file
import ./grid { Grid }
import ./output { Output }
import ./service { InService }

// The inputs to read again. One is none if it isn't a plain file, since a pipe can only be read
// once.
pub type Watch { feeders: cli.File?, bands: cli.File?, in_service: cli.File? }

pub fn Watch.new(feeders: cli.File, bands: cli.File, in_service: cli.File?) -> Watch {
  Watch {
    feeders: watchable(feeders),
    bands: watchable(bands),
    in_service: if in_service is some(file) { watchable(file) } else { none },
  }
}

fn watchable(file: cli.File) -> cli.File? {
  if is_unsafe_to_reread(file) { none } else { file }
}

// Whether something other than a plain file has this name. A read of it could wait forever.
fn is_unsafe_to_reread(file: cli.File) -> Bool {
  io.stat(file.path()) is some(stat) and stat.kind != :file
}

// Returns their names. A file that can no longer be read or accepted has changed too.
pub fn Watch.changed_files(self, known: Grid, in_service: InService?, out: Output) -> List<Text> {
  var changed = List<Text>()
  if @feeders is some(file) and not gives_feeders(file, known) { changed.push(file.text()) }
  if @bands is some(file) and not gives_bands(file, known) { changed.push(file.text()) }
  is_out_changed = out.has_changed()
  if @in_service is some(file) and in_service is some(was) and not gives_settings(file, was) {
    if not (is_out_changed and is_same(file, out.file)) { changed.push(file.text()) }
  }

  if is_out_changed { changed.push(out.file.text()) }
  changed
}

// A file that can't be looked at is only known by its name.
fn is_same(one: cli.File, other: cli.File) -> Bool {
  one.text() == other.text() or (io.is_same_file(one.path(), other.path()) catch _ { false })
}

// The order of the feeders doesn't count.
fn gives_feeders(file: cli.File, known: Grid) -> Bool {
  (feeder_file.read(read_again(file)) == known.feeders) catch _ { false }
}

fn gives_bands(file: cli.File, known: Grid) -> Bool {
  (band_file.read(read_again(file)) == known.bands) catch _ { false }
}

// Its loads, its comments and its order don't count.
fn gives_settings(file: cli.File, was: InService) -> Bool {
  (service.read(read_again(file)).settings == was.settings) catch _ { false }
}

fn read_again(file: cli.File) -> Text {
  // A pipe may have taken the file's place.
  if is_unsafe_to_reread(file) { fail io.error(file.path(), :not_file) }
  io.read_text(file.path())
}
