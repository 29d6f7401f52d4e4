// Opens a table in the engineer's editor, again and again until it passes.
import exec
import io
import user
import ./backup { Backup }
import ./draft { Draft }
import ./grid { Grid }
import ./questions
import ./review
import ./rows

// Why a run ended before its table was written.
pub type Stop = no_editor | abandoned | broke(reason: Text)

pub fn edit_until_it_passes(known: Grid, take start: Draft, edit edits: Backup) -> Draft {
  claim if succeeds { review.passes(known, result.lines) }

  var table = start, findings = review.check(known, table)
  loop {
    saved = draft.read(open_editor(review.for_editor(known, table, findings)))
    if saved.lines.all(line => rows.read_line(line) is :remark) { fail Stop.abandoned }
    is_unchanged = saved == table
    if not is_unchanged { edits.keep(saved) }
    table = saved
    findings = review.check(known, table)
    if findings.is_empty() { return table }

    // Without this question, an editor that returns at once would be started forever.
    problems = findings.size.with_noun("problem", "problems")
    if is_unchanged
        and not questions.ask("The table is unchanged, with {problems}. Edit it again?", true) {
      fail Stop.abandoned
    }
  }
}

fn open_editor(text: Str) -> Text {
  outcome = user.any_editor(text, io.temp_folder(), ".txt") catch e {
    fail Stop.broke("can't pass the table to the editor: {e.unquoted()}")
  }

  match take outcome {
    :saved(edited) => edited
    :no_editor => fail Stop.no_editor
    :failed(status) => fail Stop.broke("the editor {describe(status)}")
    :draft_left(path, status) =>
      fail Stop.broke("the editor {describe(status)}, and what it last saved is in {path}")
  }
}

fn describe(status: exec.ExitStatus) -> Text {
  match status {
    :exited(code) => "exited with code {code}"
    :killed(signal) => "was killed by signal {signal}"
    else => "couldn't be run"
  }
}
