// A CSV file whose cells are found by the headings of their columns.
import csv
import ./bad_input { BadInput }

pub type Sheet {
  text: Str,
  pub readonly headings: List<Text>,  // These are trimmed, and in lower case.
  pub readonly records: List<List<Text>>,
}
  claim every record in @records { record.size == @headings.size }

const padding = ascii_set(" \t")

// The cell is on one line, or else none of its lines could be a row with several cells.
spec fn hides_no_row(cell: [u8]) -> Bool {
  (every byte in cell { byte != '\n' and byte != '\r' }) or every byte in cell { byte != ',' }
}

// The csv library proves that `csv.rows` gives the cells that the text has. It doesn't for its
// readers, which know line numbers, so one of those is only used to word a refusal.
pub fn read(text: Str) -> Sheet {
  claim if succeeds {
    csv.rows(text, ',') returns all
      and result.records == all[min(1, all.size)..]
      and result.headings == (all.first() else []).map(name => name.trim().lower_ascii())
  }

  claim if succeeds {
    csv.rows(text, ',') returns all and every row in all {
      every cell in row { hides_no_row(cell.bytes) }
    }
  }

  var records = csv.rows(text, ',') catch e { fail BadInput { message: "{e}" } }
  if records.find_where(record => could_hide_a_row(record)) is some(row) {
    reason = "quotes enclose a line break and a comma, as when ditto marks hide a row"
    fail BadInput.on_line(line_of(text, row), reason)
  }

  header = if records.is_empty() { [] } else { records.remove(0) }
  headings = header.map(name => name.trim().lower_ascii())
  named = headings.filter(heading => not heading.is_empty())
  if Set.of(named).size < named.size { fail malformed(text, 0, :duplicate_column) }
  if records.find_where(record => record.size != headings.size) is some(index) {
    fail malformed(text, index + 1, :wrong_cell_count)
  }

  Sheet { text, headings, records }
}

// A ditto mark (") is a quote to CSV, so a pair of them makes one cell of all that's between them.
fn could_hide_a_row(record: [Text]) -> Bool {
  record.any(cell => has_line_break_and_comma(cell)) or has_row_after_quoted_line_break(record)
}

// This is how marks at the ends of two lines are read. The cell has the whole second line.
fn has_line_break_and_comma(cell: Str) -> Bool {
  cell.has(',') and (cell.has('\n') or cell.has('\r'))
}

// If one mark ends a line and another starts the next, their cell is only the line break. A further
// pair can then enclose the rest of the second line, in a cell that starts with a comma:
//
//     x,x,Mill,10,no,",","
//     ",",Works,50,no,x,x,"
//
// That's one record, Mill's, whose last cells are `,` and the line break and `,Works,50,no,x,x,`.
// With a space at the end of Mill's line it isn't caught, which is a limit that the owner accepts.
fn has_row_after_quoted_line_break(record: [Text]) -> Bool {
  record.any(cell => cell is "\n" | "\r\n") and record.any(cell => cell.starts_with(","))
}

// Returns a record's cell, without the spaces and tabs around it.
pub fn Sheet.cell(self, index: Size, heading: Str) -> Str {
  require index < @records.size
  claim if succeeds {
    any column, name in @headings {
      name == heading and result == @records[index][column].trim_chars(padding)
    }
  }

  column = @headings.find_where(name => name == heading) else fail BadInput {
    message: "{heading}: there's no column with this name, on line {@line(index)}",
  }

  @records[index][column].trim_chars(padding)
}

// Says what's wrong with a record, and on which line of the file it starts.
pub fn Sheet.refusal(self, index: Size, reason: Str) -> BadInput {
  BadInput.on_line(@line(index), reason)
}

// The line of the file on which a record starts.
pub fn Sheet.line(self, index: Size) -> Size { line_of(@text, index + 1) }

fn malformed(text: Str, row: Int, kind: csv.ErrorKind) -> BadInput {
  BadInput { message: "{csv.ParseError { line: line_of(text, row), kind }}" }
}

// Row 0 is the header. Blank lines are skipped, and a quoted cell can span lines.
fn line_of(text: Str, row: Int) -> Size {
  var reader = csv.reader(text, ',')
  for _ in 0..=row {
    _ = reader.next() catch _ { panic("this text has been read once already") }
  }

  reader.line
}
