// Carries the table in service forward to today's feeders. Nothing is moved, so the result may not
// pass.
import ./draft { Draft }
import ./grid { Grid }
import ./rows { Row }
import ./service { InService }

pub fn forward(known: Grid, in_service: InService) -> Draft {
  today = unplaced_rows(known)
  var lines = in_service.table.lines.map(line => carry_line(today, line))
  last_row = in_service.table.lines.last_where(line => rows.read_line(line) is :row(_))
    else panic("a table in service has a row")
  for key, row in today {
    if not in_service.settings.has(key) { lines.push(rows.write_like(last_row, row)) }
  }

  draft.of(lines)
}

// Returns a row for each known feeder, by its resemblance key, in the feeder file's order.
fn unplaced_rows(known: Grid) -> Map<Text, Row> {
  var today = Map<Text, Row>()
  for name, feeder in known.feeders {
    today[grid.resemblance_key(name)] = Row { feeder: name, place: none, load: feeder.load }
  }

  today
}

fn carry_line(today: Map<Text, Row>, line: Text) -> Text {
  :row(was) = rows.read_line(line) else return line
  unplaced = today.get(grid.resemblance_key(was.feeder)) else return "# retired: {line}"
  row = Row { ..unplaced, place: was.place }
  if row == was { line } else { rows.write_like(line, row) }
}
