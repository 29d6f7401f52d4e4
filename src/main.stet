// block-review FEEDERS BANDS --out FILE [--from FILE] [--revise FILE]
import cli
import exec
import file_changes { Snapshot }
import io
import sockets
import system
import tasks
import user
import ./backup { Backup }
import ./bad_input { BadInput }
import ./band_file
import ./carry
import ./draft { Draft }
import ./editing { Stop }
import ./feeder_file
import ./grid { Grid }
import ./output { Output }
import ./proposal
import ./questions
import ./renames
import ./review
import ./rows
import ./service { InService }
import ./watch { Watch }

// Reviews a table of load-shedding blocks.
data Options {
  feeders: cli.File,  // a CSV file with feeder, load_mw, essential and perhaps former_name columns
  bands: cli.File,    // a CSV file with the columns stage, min_percent and max_percent
  out: cli.File,      // where to write the accepted table
  start: cli.File?,   // start from this table, and not from a new proposal
  revise: cli.File?,  // the table in service, to carry forward and to list the changes from
}

Options is cli.Cli {
  feeders as "FEEDERS",
  bands as "BANDS",
  out as "-o --out FILE",
  start as "--from FILE",
  revise as "--revise FILE"
}

// What's written is the table that the engineer last saved and then approved, below the summary
// that they saw. It goes where they agreed to, and passes against the files that they named.
claim before Output.write(out, text, replaces) {
  last read_grid(options) returned known
    and (any cli.read<Options>(_, _, _, _, _) returned given { given == options })
    and last read_in_service(options, known) returned in_service
    and last editing.edit_until_it_passes returned table
    and last approve(known, in_service, table, options.out, replaces) returned true
    and out.file == options.out
    and draft.read(text).lines == table.lines
    and review.has_summary(
      text,
      review.summary_to_approve(known, in_service, table),
      table.lines.size,
    )
    and review.passes(known, table.lines)
}

// After the yes, each input is read again, and still gives what the table was checked against. Only
// one that isn't a plain file is let off.
claim before Output.write(_, _, _) {
  last read_grid(options) returned known
    and (is_not_plain(options.feeders)
      or after approve(_, _, _, _, _) returned _ { has_read_feeders(options.feeders, known) })
    and (is_not_plain(options.bands)
      or after approve(_, _, _, _, _) returned _ { has_read_bands(options.bands, known) })
}

// The table in service is the one that --revise names. It's read again too, and still gives the
// settings that the changes were counted from.
claim before Output.write(_, _, _) {
  last read_in_service(options, _) returned in_service and match (options.revise, in_service) {
    (some(file), some(was)) => is_not_plain(file)
      or after approve(_, _, _, _, _) returned _ { has_read_settings(file, was) }
    (none, none) => true
    _ => false
  }
}

spec fn is_not_plain(file: cli.File) -> Bool {
  any io.stat(path) returned some(stat) { path == file.path() and stat.kind != :file }
}

spec fn has_read_feeders(file: cli.File, known: Grid) -> Bool {
  any io.read_text(path, _) returned text {
    path == file.path() and feeder_file.read(text) returns feeders and feeders == known.feeders
  }
}

spec fn has_read_bands(file: cli.File, known: Grid) -> Bool {
  any io.read_text(path, _) returned text {
    path == file.path() and band_file.read(text) returns bands and bands == known.bands
  }
}

spec fn has_read_settings(file: cli.File, was: InService) -> Bool {
  any io.read_text(path, _) returned text {
    path == file.path() and service.read(text) returns now and now.settings == was.settings
  }
}

// A plain file is only replaced if it still has what it had before any input was read.
claim before file_changes.snapshot(_, _) { read_grid never called }

claim before Snapshot.replace_if_unchanged(expected, path, _, _) {
  expected.bytes is none or any file_changes.snapshot(from, _) returned found {
    from == path and found.bytes == expected.bytes
  }
}

claim before io.save(path, _, _) inside Output.write {
  output.name_kind(path) is :standard_stream | :descriptor
    or last io.stat(path) returned some(stat) and stat.kind != :file
}

// The copy of the edits stays until the table is safely written.
claim before Backup.discard(_) { Output.write returned _ }

claim never uses files except [
  files.read,
  user.any_editor,
  Backup.keep,
  Backup.discard,
  Backup.rescue,
  Output.write,
]

// The claims about what the editor shows and saves are on this one way of opening it.
claim never uses user.any_editor except [editing.edit_once]

// The editor is the only program that's run. Writing to a pipe runs none.
claim never uses programs except [user.any_editor, exec.output_to]

// Why a run can't start.
data Refusal { message: Text }

fn read_input(file: cli.File) -> Text {
  io.read_text(file.path()) catch e { fail Refusal { message: "{e.unquoted()}" } }
}

fn read_grid(options: Options) -> Grid {
  claim if succeeds {
    any io.read_text(path, _) returned text {
      path == options.feeders.path()
        and feeder_file.read(text) returns feeders
        and identical(result.feeders, feeders)
    }
  }

  claim if succeeds {
    any io.read_text(path, _) returned text {
      path == options.bands.path() and band_file.read(text) returns bands and result.bands == bands
    }
  }

  bands = band_file.read(read_input(options.bands)) catch BadInput(e) {
    fail Refusal { message: "{options.bands.text()}: {e.message}" }
  }

  Grid.new(feeder_file.read(read_input(options.feeders)), bands) catch BadInput(e) {
    fail Refusal { message: "{options.feeders.text()}: {e.message}" }
  }
}

fn read_in_service(options: Options, known: Grid) -> InService? {
  proved require grid.has_usable_names(known.feeders)
  claim if succeeds and result is some(was) { renames.leaves_no_doubt(known, was.settings) }
  claim if succeeds and options.revise is some(file) {
    result is some(was) and has_read_settings(file, was)
  }

  file = try options.revise
  {
    in_service = service.read(read_input(file))
    renames.check(known, in_service.settings)
    in_service
  } catch BadInput(e) {
    fail Refusal { message: "{file.text()}: {e.message}" }
  }
}

fn first_draft(known: Grid, file: cli.File?, in_service: InService?) -> Draft {
  proved require grid.has_usable_names(known.feeders)
  proved require if in_service is some(table) { renames.leaves_no_doubt(known, table.settings) }

  match (file, in_service) {
    (some(named), _) => draft.read(read_input(named))
    (none, some(table)) => carry.forward(known, table)
    (none, none) => draft.read(rows.write_lines(proposal.propose(known)).join("\n"))
  }
}

// Refuses an output that can't be right before the engineer has spent any time on the table.
fn check_output(options: Options, out: Output) {
  path = out.file.path()
  (is_input, obstacle) = (
    io.is_same_file(path, options.feeders.path()) or io.is_same_file(path, options.bands.path()),
    out.obstacle(),
  ) catch e {
    fail Refusal { message: "{e.unquoted()}" }
  }

  if is_input { fail Refusal { message: "--out would overwrite an input" } }
  if obstacle is some(reason) { fail Refusal { message: "--out {reason}" } }
}

// Shows each stage's share of system load and any list of changes, and asks whether to write the
// table.
fn approve(
  known: Grid,
  in_service: InService?,
  table: Draft,
  out: cli.File,
  replaces: Bool,
) -> Bool {
  claim if succeeds { last questions.ask returned answer and result == answer }

  // The question comes after all of this table's summary, and names the file. Enter means no.
  claim before questions.ask(question, default) {
    io.printed() == review.summary_to_approve(known, in_service, table).bytes
      and question.contains(out.text())
      and question.starts_with("Replace") == replaces
      and not default
  }

  // If there's a terminal to ask on, the summary is on it too.
  claim before questions.ask(_, _) {
    last Terminal.is_terminal(:output) returned true
      or last Terminal.is_terminal(:error) returned false
      or last io.print_error(text) returned _
        and text == review.summary_to_approve(known, in_service, table).trim_end()
  }

  summary = review.summary_to_approve(known, in_service, table)
  io.write_stdout(summary)
  if not Terminal.is_terminal(:output) and Terminal.is_terminal(:error) {
    io.print_error(summary.trim_end())
  }

  questions.ask(approval_question(out.text(), replaces), false)
}

fn approval_question(file: Str, replaces: Bool) -> Text {
  claim result.contains(file) and result.starts_with("Replace") == replaces

  if replaces {
    "Replace {file} with this table for review?"
  } else {
    "Write this table to {file} for review?"
  }
}

// What a run works from. All of it is read and checked before the editor opens.
type Session { known: Grid, in_service: InService?, start: Draft, watched: Watch, out: Output }

// Only the first refusal is reported, so the order of these steps matters.
fn Session.new(options: Options) -> Session {
  (out, watched) = (
    Output.new(options.out),
    Watch.new(options.feeders, options.bands, options.revise),
  ) catch e {
    fail Refusal { message: "{e.unquoted()}" }
  }

  known = read_grid(options)
  check_output(options, out)
  in_service = read_in_service(options, known)
  start = first_draft(known, options.start, in_service)
  Session { known, in_service, start, watched, out }
}

// Has the table edited and written, says how that ended, and returns the exit code.
fn Session.run(self) -> u8 {
  claim after editing.edit_until_it_passes(_, _, _) failed _ { Backup.hand_over called }
  claim after Session.write_if_approved(_, _) failed _ { Backup.hand_over called }

  // Even a table that wasn't edited is copied, since the file that it came from may be gone.
  claim before Backup.hand_over(_, _) {
    after Session.write_if_approved(_, table) failed :changed(_) {
      Backup.keep(_, table.lines) returned _
    }
  }

  var edits = Backup.new()
  table = editing.edit_until_it_passes(@known, @start, edit edits) catch stop {
    return @report_stop(stop, edits)
  }

  @write_if_approved(table) catch stop {
    if stop is :changed(_) { as_cleanup(() => edits.keep(table.lines)) }
    return @report_stop(stop, edits)
  }

  as_cleanup(() => edits.discard())
  report(0, "wrote {@out.file.text()}")
}

// Fails with a `Stop` unless the engineer says yes, no file has changed and the write succeeds.
fn Session.write_if_approved(self, table: Draft) {
  {
    replaces = io.exists(@out.file.path())
    if not approve(@known, @in_service, table, @out.file, replaces) { fail Stop.abandoned }
    text = review.for_reviewers(@known, @in_service, table)
    changed = @watched.changed_files(@known, @in_service, @out)

    // A request to stop makes reads fail, which doesn't mean that a file has changed.
    if tasks.is_canceled() { fail Stop.interrupted }
    if not changed.is_empty() { fail Stop.changed(changed) }
    @out.write(text, replaces)
  } catch io.Error(e) {
    if e.reason is :exists | :changed { fail Stop.changed([@out.file.text()]) }
    fail Stop.broke("{e.unquoted()}")
  }
}

// Says why no table was written and where the edits are, and returns the exit code.
fn Session.report_stop(self, stop: Stop, edits: Backup) -> u8 {
  exit_code = match stop {
    :no_editor => report(2, "set VISUAL or EDITOR to the editor that you want to use")
    :abandoned => report(1, "nothing was written")
    :interrupted => report(3, "the run was interrupted")
    :changed(files) => {
      for file in files { _ = report(3, "{file} changed during the review") }
      report(3, "nothing was written")
    }
    :broke(reason) => report(3, reason)
  }

  edits.hand_over(is_revision: @in_service is not none)
  exit_code
}

// Prints the message on standard error, with any control characters escaped, and returns the code.
fn report(exit_code: u8, message: Str) -> u8 {
  io.report(exit_code, "block-review: {system.unquoted_line(message)}")
}

fn main() -> u8 {
  options = cli.read<Options>("block-review") catch e { return cli.report(e) }
  session = Session.new(options) catch e { return report(2, e.message) }

  // From here on there may be edits to keep, so a signal cancels the run before it ends it. An open
  // editor still has Ctrl-C and Ctrl-\ to itself.
  (exit_code, received) = sockets.until_signal([:hup, :int, :quit, :term], 5s, () => session.run())
  if received is some(signal) { Signals.exit_with_signal(signal) }
  exit_code
}
