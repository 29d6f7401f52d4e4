// Carries the table in service forward to today's feeders. Nothing is moved, so the result may not
// pass.
import ./draft { Draft }
import ./encoding
import ./grid { Grid }
import ./naming { resemblance_key }
import ./renames
import ./rows { Row }
import ./service { InService }

spec fn reads_as(line: Text, row: Row) -> Bool {
  if rows.read_line(line) returns found { found == :row(row) }
}

// A known feeder keeps its place, and gets today's name and load. Any other is commented out.
// Every other line is kept, and so is one that's already right.
spec fn is_carried(known: Grid, in_service: InService, line: Text, carried: Text) -> Bool {
  :row(was) = rows.read_line(line) else return carried == line
  key = resemblance_key(was.feeder)
  (every name, feeder in known.feeders {
    if renames.row_key_spec(known, in_service.settings, name) == key {
      reads_as(carried, Row { feeder: name, place: was.place, load: feeder.load })
        and if was.feeder == name and was.load == feeder.load { carried == line }
    }
  })
    and if (every name, _ in known.feeders {
      renames.row_key_spec(known, in_service.settings, name) != key
    }) {
      carried.bytes == "# retired: ".bytes + line.bytes
    }
}

// The line has a known feeder that the table in service lacks, and doesn't drop it.
spec fn is_new(known: Grid, in_service: InService, line: Text) -> Bool {
  any name, feeder in known.feeders {
    reads_as(line, Row { feeder: name, place: none, load: feeder.load })
      and not in_service.settings.has(renames.row_key_spec(known, in_service.settings, name))
  }
}

pub fn forward(known: Grid, in_service: InService) -> Draft {
  proved require grid.has_usable_names(known.feeders)
  proved require renames.leaves_no_doubt(known, in_service.settings)
  spec was = in_service.table.lines
  claim result.lines.size >= was.size
  claim every at, line in was { is_carried(known, in_service, line, result.lines[at]) }
  claim every line in result.lines[was.size..] { is_new(known, in_service, line) }

  names = names_by_key(known, in_service)
  var lines = List<Text>()
  for done, line in in_service.table.lines {
    invariant lines.size == done

    lines.push(carry_line(known, in_service, names, line))
  }

  draft.of(lines + new_lines(known, names, in_service))
}

// The harms that a former name could do, or be too weak to prevent: a row loses its block or stage,
// or goes to another feeder than one that has its name today, or had it before.
pub proof fn rows_stay_with_their_feeders(known: Grid, in_service: InService, at: Size, was: Row) {
  require grid.has_usable_names(known.feeders), renames.leaves_no_doubt(known, in_service.settings)
  require at < in_service.table.lines.size
  require rows.read_line(in_service.table.lines[at]) == :row(was)

  spec key = resemblance_key(was.feeder)
  claim if forward(known, in_service) returns carried {
    every name, feeder in known.feeders {
      if renames.could_own(name, feeder, key) {
        reads_as(carried.lines[at], Row { feeder: name, place: was.place, load: feeder.load })
      }
    }
  }
}

// Each known feeder's name is there under the key of its row, and there are no others.
spec fn indexes(names: Map<Text, Text>, known: Grid, in_service: InService) -> Bool {
  (every name, _ in known.feeders {
    names.get(renames.row_key_spec(known, in_service.settings, name)) == name
  })
    and every key, name in names {
      key == renames.row_key_spec(known, in_service.settings, name)
        and known.feeders.has(name)
        and naming.is_name(name.bytes)
    }
}

// The names are in the feeder file's order.
fn names_by_key(known: Grid, in_service: InService) -> Map<Text, Text> {
  proved require grid.has_usable_names(known.feeders)
  proved require renames.leaves_no_doubt(known, in_service.settings)
  claim indexes(result, known, in_service)

  proof renames.each_row_has_one_owner(known, in_service.settings)
  var names = Map<Text, Text>()
  for name, _ in known.feeders {
    invariant every key, seen in names {
      key == renames.row_key_spec(known, in_service.settings, seen)
        and known.feeders.has(seen)
        and naming.is_name(seen.bytes)
    }

    names[renames.row_key(known, in_service.settings, name)] = name
  }

  names
}

fn carry_line(known: Grid, in_service: InService, names: Map<Text, Text>, line: Text) -> Text {
  proved require indexes(names, known, in_service) and draft.is_own_line(line)
  claim draft.is_own_line(result) and is_carried(known, in_service, line, result)

  :row(was) = rows.read_line(line) else return line
  name = names.get(resemblance_key(was.feeder)) else return "# retired: {line}"
  row = Row { feeder: name, place: was.place, load: known.feeders[name].load }
  proof encoding.words_are_intact(line.bytes)
  if row == was { line } else { rows.write_like(line, row) }
}

fn new_lines(known: Grid, names: Map<Text, Text>, in_service: InService) -> List<Text> {
  proved require indexes(names, known, in_service)
  claim every line in result { draft.is_own_line(line) and is_new(known, in_service, line) }

  last_row = in_service.table.lines.last_where(line => rows.read_line(line) is :row(_))
    else panic("a table in service has a row")
  var lines = List<Text>()
  for key, name in names {
    invariant every line in lines { draft.is_own_line(line) and is_new(known, in_service, line) }

    if in_service.settings.has(key) { continue }
    row = Row { feeder: name, place: none, load: known.feeders[name].load }
    lines.push(rows.write_like(last_row, row))
  }

  lines
}
