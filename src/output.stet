// What kind of thing --out is, and how each kind is refused, compared and written.
import cli
import exec
import file_changes { Snapshot }
import file_details
import io
import system { FileKind }

pub type Kind =
  | missing                 // It's created, and is refused if it has no folder.
  | plain_file              // It's replaced, if it still has what it had when the run began.
  | pipe                    // It isn't compared, and the write waits for a reader.
  | stream                  // It isn't compared, and is written to directly. A device is one too.
  | unusable(reason: Text)  // It's refused.

// What a name stands for. A descriptor is one that the run was given, already open.
pub type NameKind = standard_stream | descriptor | in_proc | ordinary

pub fn name_kind(path: Path) -> NameKind {
  name = path.display()
  if name is "/dev/stdout" | "/dev/stderr" | "/dev/fd/1" | "/dev/fd/2" { return :standard_stream }
  if name.starts_with("/dev/fd/") { return :descriptor }
  if name.starts_with("/proc/") { :in_proc } else { :ordinary }
}

// `found` is what the name leads to, past any links. The runtime has some descriptors of its own,
// which are of no known kind.
table kind_of(name: NameKind, found: FileKind?) -> Kind {
  _                                    | some(:folder)          => :unusable("is a folder")
  :standard_stream or :descriptor      | none or some(:unknown) => :unusable("isn't open")
  :descriptor or :in_proc or :ordinary | some(:pipe)            => :pipe
  :standard_stream or :descriptor      | _                      => :stream
  _                                    | none                   => :missing
  _                                    | some(:file)            => :plain_file
  _                                    | some(:socket)          => :unusable("is a socket")
  _                                    | _                      => :stream
}

fn kind_at(path: Path) -> Kind { kind_of(name_kind(path), io.stat(path)?.kind) }

// --out, and what was there when the run began. Each step looks again, since that can change.
pub type Output { pub readonly file: cli.File, was_pipe: Bool, old_table: Snapshot }

const no_file = Snapshot { bytes: none }

pub fn Output.new(file: cli.File) -> Output {
  kind = kind_at(file.path())
  old_table = if kind is :plain_file { file_changes.snapshot(file.path()) } else { no_file }
  Output { file, was_pipe: kind is :pipe, old_table }
}

// Says why no table could be written there, if that's already plain.
pub fn Output.obstacle(self) -> Text? {
  kind = kind_at(@file.path())
  match kind {
    :unusable(reason) => reason
    :plain_file | :stream => none
    :missing | :pipe => {
      target = follow_link(@file.path()) catch io.Error { reason: :denied, .. } {
        return "is a link that can't be followed, as into a folder that doesn't exist"
      }

      if kind is :missing and has_no_folder(target) {
        "is in a folder that doesn't exist"
      } else {
        none
      }
    }
  }
}

// The limits don't let this program look at the folder itself, but only open it for this file.
fn has_no_folder(path: Path) -> Bool {
  path.display().ends_with("/")
    or FileInfo.open_parent(path, :read) is :failed(:missing | :not_folder)
}

// Returns the name that a write goes to. A descriptor in /proc, as zsh passes for >(…), has no
// other.
fn follow_link(path: Path) -> Path {
  if name_kind(path) is :in_proc { path } else { file_details.resolve_link(path) }
}

// Whether another table has been put there since the run began. One that can't be read counts, and
// one that has only been removed doesn't.
pub fn Output.has_changed(self) -> Bool {
  path = @file.path()
  (kind_at(path) is :plain_file and io.read(path) != @old_table.bytes) catch e {
    e.reason != :missing
  }
}

// Fails with :exists or :changed if another table has just been put there. `replaces` is what the
// question said. If it's false, whatever has appeared since is left alone, as nobody agreed to
// replace it.
pub fn Output.write(self, text: Str, replaces: Bool) {
  spec out = @file.path()
  claim before io.save(path, contents, _) { replaces and path == out and contents == text.bytes }
  claim before io.save_new(path, contents, _) { path == out and contents == text.bytes }
  claim before Snapshot.replace_if_unchanged(_, path, contents, _) {
    replaces and path == out and contents == text.bytes
  }

  claim before exec.output_to(path, _) {
    replaces
      and last follow_link(out) returned path
      and last io.stat(out) returned some(stat)
      and stat.kind == :pipe
  }

  claim if succeeds {
    io.save returned _
      or io.save_new returned _
      or Snapshot.replace_if_unchanged returned _
      or exec.output_to returned _
  }

  claim never uses files except [
    io.stat,
    io.save,
    io.save_new,
    Snapshot.replace_if_unchanged,
    follow_link,
    exec.output_to,
  ]

  destination = @file.path()
  if not replaces { return io.save_new(destination, text) }
  match kind_at(destination) {
    :missing => no_file.replace_if_unchanged(destination, text)
    :plain_file => @old_table.replace_if_unchanged(destination, text)

    // Unlike `io.save_or_print`, this can be canceled while it waits for the reader.
    :pipe if @was_pipe => exec.output_to(follow_link(destination), add => add(text))

    // A pipe that only appeared during the review isn't waited for. `io.save` fails on that, as it
    // does on what has become unusable.
    :stream | :pipe | :unusable(_) => io.save(destination, text)
  }
}
