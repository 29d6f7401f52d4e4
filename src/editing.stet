// Opens a table in the engineer's editor, again and again until it passes.
import exec
import io
import tasks
import user
import ./backup { Backup }
import ./draft { Draft }
import ./grid { Grid }
import ./questions
import ./review
import ./rows

// Why a run ended before its table was written.
pub type Stop =
  | no_editor
  | abandoned
  | interrupted
  | changed(files: List<Text>)
  | broke(reason: Text)

pub fn edit_until_it_passes(known: Grid, take start: Draft, edit edits: Backup) -> Draft {
  claim if succeeds { review.passes(known, result.lines) }
  claim if succeeds { last edit_once returned result }

  // The editor always shows the table as it was last saved, with all that's wrong with it.
  claim before edit_once(text, table, _) {
    (if edit_once called { last edit_once returned table } else { table == start })
      and text == review.for_editor(known, table, review.check(known, table))
  }

  var table = start, findings = review.check(known, table)
  loop {
    invariant findings == review.check(known, table)
    invariant if edit_once called { last edit_once returned table } else { table == old start }

    saved = edit_once(review.for_editor(known, table, findings), table, edit edits)
    if has_no_rows(saved) { fail Stop.abandoned }
    is_unchanged = saved == table
    table = saved
    findings = review.check(known, table)
    if findings.is_empty() { return table }

    // Without this question, an editor that returns at once would be started forever.
    problems = findings.size.with_noun("problem", "problems")
    if is_unchanged
        and not questions.ask("The table is unchanged, with {problems}. Edit it again?", true) {
      fail Stop.abandoned
    }
  }
}

fn has_no_rows(table: Draft) -> Bool { table.lines.all(line => rows.read_line(line) is :remark) }

// Opens `text`, which shows `table`, and keeps a copy of any changes. A cancel closes the editor,
// and ends the run once what it saved is safe.
fn edit_once(text: Str, table: Draft, edit edits: Backup) -> Draft {
  claim before user.any_editor(shown, _, _) { shown == text }
  claim if succeeds {
    last user.any_editor returned :saved(saved) and result == draft.read(saved)
  }

  // However this ends, what the editor handed back is kept.
  claim after user.any_editor(_, _, _) returned :saved(saved) {
    if edits_to_keep(table, draft.read(saved)) is some(lines) { Backup.keep(_, lines) returned _ }
  }

  edited = draft.read(open_editor(text, edit edits))
  if edits_to_keep(table, edited) is some(kept) { as_cleanup(() => edits.keep(kept)) }
  if tasks.is_canceled() { fail Stop.interrupted }
  edited
}

// Deleting every row gives up, and mustn't wipe out the copy of the earlier edits. But new comments
// are edits too, and may be the rows themselves, commented out.
fn edits_to_keep(table: Draft, saved: Draft) -> List<Text>? {
  spec kept = result else table.lines
  claim every line in saved.lines { line.is_empty() or kept.has(line) }
  claim if has_no_rows(saved) { table.lines.is_prefix_of(kept) } else { kept == saved.lines }

  if saved == table { return none }
  if not has_no_rows(saved) { return saved.lines }
  earlier = Set.of(table.lines)
  comments = saved.lines.filter(line => not line.is_empty() and not earlier.has(line))
  if comments.is_empty() { none } else { table.lines + comments }
}

fn open_editor(text: Str, edit edits: Backup) -> Text {
  // A kill leaves the editor's file where it is, so its name has to say whose it is.
  outcome = user.any_editor(text, io.temp_folder(), ".block-review.txt") catch e {
    fail Stop.broke("can't pass the table to the editor: {e.unquoted()}")
  }

  match take outcome {
    :saved(edited) => edited
    :no_editor => fail Stop.no_editor
    :failed(status) => fail Stop.broke("the editor {describe(status)}")
    :draft_left(left, status) => {
      as_cleanup(() => edits.rescue(left))
      fail Stop.broke("the editor {describe(status)}")
    }
  }
}

fn describe(status: exec.ExitStatus) -> Text {
  match status {
    :exited(code) => "exited with code {code}"
    :killed(signal) => "was killed by signal {signal}"
    :canceled => "was interrupted"
    else => "couldn't be run"
  }
}
