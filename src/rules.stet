// The rules that a table has to pass. Each has a spec function, which states it, and a function
// that finds where it's broken, which is proved to find nothing exactly when the rule holds.
import ./grid { Grid, Load }
import ./rows { Row }

pub type Problem =
  | missing(feeder: Text, load: Load)
  | repeated(feeder: Text, times: Int)
  | unknown(feeder: Text)
  | wrong_load(known: Load)
  | essential(feeder: Text)

// `row` is the index of the row at fault, or none if the fault is in what the table leaves out.
pub data Fault { row: Size?, problem: Problem }

pub spec fn is_acceptable(grid: Grid, rows: [Row]) -> Bool {
  lists_every_feeder_once(grid, rows)
    and has_only_known_loads(grid, rows)
    and spares_essential_feeders(grid, rows)
}

// Checks the whole table, and returns all that's wrong with it.
pub fn find_faults(grid: Grid, rows: [Row]) -> List<Fault> {
  claim result.is_empty() == is_acceptable(grid, rows)

  listing_faults(grid, rows) + load_faults(grid, rows) + essential_faults(grid, rows)
}

pub spec fn lists_every_feeder_once(grid: Grid, rows: [Row]) -> Bool {
  every name, _ in grid.feeders { rows.count(row => row.feeder == name) == 1 }
}

fn listing_faults(grid: Grid, rows: [Row]) -> List<Fault> {
  claim result.is_empty() == lists_every_feeder_once(grid, rows)

  listings = rows_by_feeder(rows)
  var faults = List<Fault>()
  for name, feeder in grid.feeders {
    found = listings.get(name) else {
      faults.push(Fault { row: none, problem: :missing(name, feeder.load) })
      continue
    }

    if found.size > 1 {
      faults.append(found.map(at => Fault { row: at, problem: :repeated(name, found.size) }))
    }
  }

  faults
}

// Returns the indexes of the rows that name each feeder.
fn rows_by_feeder(rows: [Row]) -> Map<Text, List<Size>> {
  claim every name: Text {
    match result.get(name) {
      some(found) => found.size > 0 and found.size == rows.count(row => row.feeder == name)
      none => rows.count(row => row.feeder == name) == 0
    }
  }

  var listings = Map<Text, List<Size>>()
  for at, row in rows { listings.get_or_insert(row.feeder, []).push(at) }
  listings
}

pub spec fn has_only_known_loads(grid: Grid, rows: [Row]) -> Bool {
  every row in rows {
    grid.feeders.get(row.feeder) is some(feeder) and feeder.load == row.load
  }
}

fn load_faults(grid: Grid, rows: [Row]) -> List<Fault> {
  claim result.is_empty() == has_only_known_loads(grid, rows)

  var faults = List<Fault>()
  for at, row in rows {
    match grid.feeders.get(row.feeder) {
      none => faults.push(Fault { row: at, problem: :unknown(row.feeder) })
      some(feeder) => if feeder.load != row.load {
        faults.push(Fault { row: at, problem: :wrong_load(feeder.load) })
      }
    }
  }

  faults
}

pub spec fn spares_essential_feeders(grid: Grid, rows: [Row]) -> Bool {
  every row in rows {
    if grid.feeders.get(row.feeder) is some(feeder) and feeder.is_essential { row.place is none }
  }
}

fn essential_faults(grid: Grid, rows: [Row]) -> List<Fault> {
  claim result.is_empty() == spares_essential_feeders(grid, rows)

  var faults = List<Fault>()
  for at, row in rows {
    if row.place is not none and grid.feeders.get(row.feeder)?.is_essential == true {
      faults.push(Fault { row: at, problem: :essential(row.feeder) })
    }
  }

  faults
}

pub fn Problem.message(self) -> Text {
  match self {
    :missing(feeder, load) => "{feeder} is missing; mend its line, or add: {feeder} - - {load}"
    :repeated(feeder, times) => "{feeder} is listed {times} times; keep one of its lines"
    :unknown(feeder) => "{feeder} isn't a known feeder"
    :wrong_load(known) => "this feeder's typical load is {known} MW"
    :essential(feeder) => "{feeder} is essential, so its block and stage must be -"
  }
}
