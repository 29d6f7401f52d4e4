// Checks a draft's text, and writes what the engineer and the reviewers see.
import ./draft { Annotations, Draft }
import ./grid { Grid }
import ./rows { Row }
import ./rules
import ./shares

// `line` is the index of the faulty line, or none if the fault is in what the table leaves out.
pub data Finding { line: Size?, message: Text }

pub spec fn passes(known: Grid, lines: [Text]) -> Bool {
  is_readable(lines) and rules.is_acceptable(known, rows_in(lines))
}

spec fn is_readable(lines: [Text]) -> Bool {
  every line in lines { rows.read_line(line) is not :unreadable(_) }
}

pub fn rows_in(lines: [Text]) -> List<Row> {
  lines.filter_map(line => if rows.read_line(line) is :row(row) { row } else { none })
}

// A line that can't be read doesn't stop the others from being checked.
pub fn check(known: Grid, table: Draft) -> List<Finding> {
  claim result.is_empty() == passes(known, table.lines)

  var findings = List<Finding>(), row_lines = List<Size>()
  for index, line in table.lines {
    invariant findings.is_empty() == is_readable(table.lines[..index])

    match rows.read_line(line) {
      :row(_) => row_lines.push(index)
      :remark => {}
      :unreadable(reason) => findings.push(Finding { line: index, message: reason.message() })
    }
  }

  findings + rules.find_faults(known, rows_in(table.lines)).map(fault => Finding {
    line: fault.row.map(row => row_lines[row]),
    message: fault.problem.message(),
  })
}

const help = """
  Each line is a feeder, its block, its stage and its typical load in MW.
  Give - as the block and the stage of a feeder that's never dropped.
  Lines that start with #> are rewritten each time. Your own # lines are kept.
  Save and quit to check the table. To give up, delete every line first.
  """

// Returns the text to open in the editor, with a comment under each faulty line.
pub fn for_editor(known: Grid, table: Draft, findings: [Finding]) -> Text {
  claim draft.read(result).lines == table.lines

  var top = List<Text>(), under = Map<Size, List<Text>>()
  for finding in findings {
    match finding.line {
      some(line) => under.get_or_insert(line, []).push(finding.message)
      none => top.push("- {finding.message}")
    }
  }

  for line in "\n{summary(known, table)}\n{help}\n\n".lines() { top.push(line) }
  title = if findings.is_empty() {
    "This table passes every check."
  } else {
    "This table has {findings.size.with_noun("problem", "problems")}."
  }

  table.annotated(Annotations { title, top, under })
}

// Returns the file to write: the engineer's lines, below the summary that they confirmed.
pub fn for_reviewers(known: Grid, table: Draft) -> Text {
  claim draft.read(result).lines == table.lines

  top = "\n{summary(known, table)}\n".lines().map(line => Text(line))
  table.annotated(Annotations { title: "Block table for review", top })
}

// Returns each stage's share of system load, beside its target.
pub fn summary(known: Grid, table: Draft) -> Text { shares.summary(known, rows_in(table.lines)) }
