// A copy of the engineer's latest edits. It's saved each time the editor closes, and not when the
// run ends, so that it outlasts a kill or a lost connection too.
import io
import uuid

type State = no_edits | saved | unsaved(text: Text)

// `rescued` is the file of an editor that ended badly, which is newer than the copy.
pub type Backup { path: Path, state: State, rescued: Path? = none }

pub fn Backup.new() -> Backup { Backup { path: new_path(), state: :no_edits } }

fn new_path() -> Path {
  // Others may share the folder, so the name mustn't be one that they could guess.
  name = "block-review-{uuid.v4(Random.bytes(16))}.txt"
  "{io.temp_folder()}/{name}"
}

// Gives the file of an editor that ended badly a name like a copy's. It doesn't replace the run's
// own copy, since the editor may have stopped halfway through a save.
pub fn Backup.rescue(edit self, left: Path) {
  claim never uses files except [io.rename_new]
  claim if last io.rename_new(from, to) returned _ and from == left {
    @rescued == to
  } else {
    @rescued == left
  }

  path = new_path()
  io.rename_new(left, path, durable: false) catch _ {
    @rescued = left
    return
  }

  @rescued = path
}

// A failure doesn't end the run, since the table itself may still be written.
pub fn Backup.keep(edit self, lines: [Text]) {
  claim never uses files except [io.save_private]
  claim before io.save_private(path, _) { path == old @path }
  claim @path == old @path
  claim match @state {
    :saved => last io.save_private(path, text) returned _
      and path == @path
      and text == "{lines.join("\n")}\n".bytes
    :unsaved(text) => text == "{lines.join("\n")}\n"
    :no_edits => false
  }

  text = lines.join("\n") + "\n"
  io.save_private(@path, text) catch e {
    io.print_error("block-review: can't keep a copy of your edits: {e.unquoted()}")
    @state = :unsaved(text)
    return
  }

  @state = :saved
}

// For a run that ends without writing its table. The file that's offered is always the newest.
pub fn Backup.hand_over(self, is_revision: Bool) {
  match (@state, @rescued) {
    (:no_edits, none) => {}
    (:saved, none) => offer(@path, is_revision)
    (:unsaved(text), none) =>
      io.print_error("block-review: your edits are only here:\n{text.trim_end()}")
    (:no_edits, some(newest)) => offer(newest, is_revision)
    (:saved, some(newest)) => {
      io.print_error("block-review: your earlier edits are in {@path}")
      offer(newest, is_revision)
    }
    (:unsaved(text), some(newest)) => {
      io.print_error("block-review: your earlier edits are only here:\n{text.trim_end()}")
      offer(newest, is_revision)
    }
  }
}

// A revision that's resumed with --from alone would be written with no list of changes.
fn offer(path: Path, is_revision: Bool) {
  how = if is_revision { "keep --revise and add" } else { "run again with" }
  io.print_error("block-review: to resume your edits, {how} --from {path}")
}

// For a run that has written its table.
pub fn Backup.discard(self) {
  claim never uses files except [io.remove]
  claim before io.remove(path, _) { path == @path }

  io.remove(@path) catch e {
    io.print_error("block-review: can't remove the copy of your edits: {e.unquoted()}")
  }
}
