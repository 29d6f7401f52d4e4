// Checks a draft's text, and writes what the engineer and the reviewers see.
import ./changes
import ./draft { Annotations, Draft }
import ./grid { Grid }
import ./rows { Row }
import ./rules
import ./service { InService }
import ./shares

// What the engineer is told, about a `rules.Fault` or a line that can't be read. `line` is the
// index of the faulty line, or none if the fault is in what the table leaves out.
pub data Finding { line: Size?, message: Text }

pub spec fn passes(known: Grid, lines: [Text]) -> Bool {
  is_readable(lines) and rules.is_acceptable(known, rows_in(lines))
}

spec fn is_readable(lines: [Text]) -> Bool {
  every line in lines { rows.read_line(line) is not :unreadable(_) }
}

pub fn rows_in(lines: [Text]) -> List<Row> {
  // The rules see every row, in order, and nothing else.
  claim result.size == count_rows(lines)
  claim every at, line in lines {
    if rows.read_line(line) is :row(row) { result.get(count_rows(lines[..at])) == row }
  }

  var listed = List<Row>()
  for done, line in lines {
    invariant listed.size == count_rows(lines[..done])

    if rows.read_line(line) is :row(row) { listed.push(row) }
  }

  listed
}

// The line is the one that this row was read from, or there's neither.
spec fn is_line_of(lines: [Text], line: Size?, row: Size?) -> Bool {
  at = line else return row is none
  at < lines.size and rows.read_line(lines[at]) is :row(_) and row == count_rows(lines[..at])
}

spec fn count_rows(lines: [Text]) -> Int { lines.count(line => rows.read_line(line) is :row(_)) }

// A line that can't be read doesn't stop the others from being checked.
pub fn check(known: Grid, table: Draft) -> List<Finding> {
  claim result.is_empty() == passes(known, table.lines)

  // Each unreadable line and each fault is found, at its own line, and nothing else is.
  spec faults = rules.find_faults(known, rows_in(table.lines))
  claim every index, line in table.lines {
    if rows.read_line(line) is :unreadable(reason) {
      result.has(Finding { line: index, message: reason.message() })
    }
  }

  claim every fault in faults {
    any finding in result {
      is_line_of(table.lines, finding.line, fault.row)
        and finding.message == fault.problem.message()
    }
  }

  claim result.size
    == faults.size + table.lines.count(line => rows.read_line(line) is :unreadable(_))
  claim every finding in result {
    if finding.line is some(index) { index < table.lines.size }
  }

  var findings = List<Finding>(), row_lines = List<Size>()
  for index, line in table.lines {
    invariant findings.is_empty() == is_readable(table.lines[..index])
    invariant row_lines.size == count_rows(table.lines[..index])
    invariant every row, at in row_lines { is_line_of(table.lines, at, row) }

    match rows.read_line(line) {
      :row(_) => row_lines.push(index)
      :remark => {}
      :unreadable(reason) => findings.push(Finding { line: index, message: reason.message() })
    }
  }

  findings + rules.find_faults(known, rows_in(table.lines)).map(fault => Finding {
    line: fault.row.map(row => row_lines[row]),
    message: fault.problem.message(),
  })
}

const help = """
  Each line is a feeder, its block, its stage and its typical load in MW.
  Give - as the block and the stage of a feeder that's never dropped.
  Lines that start with #> are rewritten each time. Your own # lines are kept.
  Save and quit to check the table. To give up, delete every line first.
  """

// Returns the text to open in the editor, with a comment under each faulty line.
pub fn for_editor(known: Grid, table: Draft, findings: [Finding]) -> Text {
  proved require every finding in findings {
    if finding.line is some(index) { index < table.lines.size }
  }

  claim draft.read(result).lines == table.lines

  // Each finding is under its line, or above the table if it has none.
  claim every finding in findings {
    match finding.line {
      some(index) => draft.has_comment(draft.lines_of(result), "^ {finding.message}", index + 1)
      none => draft.has_comment(draft.lines_of(result), "- {finding.message}", 0)
    }
  }

  var top = List<Text>(), under = Map<Size, List<Text>>()
  for done, finding in findings {
    invariant every seen in findings[..done] {
      match seen.line {
        some(index) => under.get(index) is some(comments) and comments.has(seen.message)
        none => top.has("- {seen.message}")
      }
    }

    match finding.line {
      some(line) => under.get_or_insert(line, []).push(finding.message)
      none => top.push("- {finding.message}")
    }
  }

  for line in "\n{summary(known, table)}\n{help}\n\n".lines() { top.push(line) }
  title = if findings.is_empty() {
    "This table passes every check."
  } else {
    "This table has {findings.size.with_noun("problem", "problems")}."
  }

  table.annotated(Annotations { title, top, under })
}

// The text has this summary below its title, and no other comment but a blank one on each side.
pub spec fn has_summary(text: Str, shown: Str, table_size: Int) -> Bool {
  lines = draft.lines_of(text)
  lines.size == shown.lines().size + 3 + table_size
    and lines[1] == "#>"
    and lines[shown.lines().size + 2] == "#>"
    and every at, line in shown.lines() { draft.says(lines[at + 2], line) }
}

// Returns the file to write: the engineer's lines, below the summary that they confirmed.
pub fn for_reviewers(known: Grid, in_service: InService?, table: Draft) -> Text {
  claim draft.read(result).lines == table.lines
  claim has_summary(result, summary_to_approve(known, in_service, table), table.lines.size)

  var top: List<Text> = [""]
  top.append(summary_to_approve(known, in_service, table).lines().map(line => Text(line)))
  top.push("")
  table.annotated(Annotations { title: "Block table for review", top })
}

// Returns each stage's share of system load, beside its target.
pub fn summary(known: Grid, table: Draft) -> Text { shares.summary(known, rows_in(table.lines)) }

// Returns what the engineer is asked to approve: the summary, and in a revision the list of
// changes.
pub fn summary_to_approve(known: Grid, in_service: InService?, table: Draft) -> Text {
  spec listed = rows_in(table.lines)
  claim result == match in_service {
    none => shares.summary(known, listed)
    some(was) =>
      "{shares.summary(known, listed)}{changes.list(changes.between(known, was, listed))}"
  }

  was = in_service else return summary(known, table)
  "{summary(known, table)}{changes.list(changes.between(known, was, rows_in(table.lines)))}"
}
