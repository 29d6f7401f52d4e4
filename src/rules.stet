// The rules that a table has to pass. Each has a spec function, which states it, and a function
// that finds where it's broken, which is proved to find nothing exactly when the rule holds.
import ./grid { Grid, Load }
import ./rows { Row, Stage }

pub type Problem =
  | missing(feeder: Text, load: Load)
  | repeated(feeder: Text, times: Int)
  | unknown(feeder: Text)
  | wrong_load(known: Load)
  | essential(feeder: Text)
  | after_gap(skipped: Stage)
  | split_block(block: Text, first_stage: Stage)

// `row` is the index of the row at fault, or none if the fault is in what the table leaves out.
pub data Fault { row: Size?, problem: Problem }

pub spec fn is_acceptable(grid: Grid, rows: [Row]) -> Bool {
  lists_every_feeder_once(grid, rows)
    and has_only_known_loads(grid, rows)
    and spares_essential_feeders(grid, rows)
    and skips_no_stage(rows)
    and has_one_stage_per_block(rows)
}

// Checks the whole table, and returns all that's wrong with it.
pub fn find_faults(grid: Grid, rows: [Row]) -> List<Fault> {
  claim result.is_empty() == is_acceptable(grid, rows)

  listing_faults(grid, rows)
    + load_faults(grid, rows)
    + essential_faults(grid, rows)
    + numbering_faults(rows)
    + block_faults(rows)
}

pub spec fn lists_every_feeder_once(grid: Grid, rows: [Row]) -> Bool {
  every name, _ in grid.feeders { rows.count(row => row.feeder == name) == 1 }
}

fn listing_faults(grid: Grid, rows: [Row]) -> List<Fault> {
  claim result.is_empty() == lists_every_feeder_once(grid, rows)

  listings = rows_by_feeder(rows)
  var faults = List<Fault>()
  for name, feeder in grid.feeders {
    found = listings.get(name) else {
      faults.push(Fault { row: none, problem: :missing(name, feeder.load) })
      continue
    }

    if found.size > 1 {
      faults.append(found.map(at => Fault { row: at, problem: :repeated(name, found.size) }))
    }
  }

  faults
}

// Returns the indexes of the rows that name each feeder.
fn rows_by_feeder(rows: [Row]) -> Map<Text, List<Size>> {
  claim every name: Text {
    match result.get(name) {
      some(found) => found.size > 0 and found.size == rows.count(row => row.feeder == name)
      none => rows.count(row => row.feeder == name) == 0
    }
  }

  var listings = Map<Text, List<Size>>()
  for at, row in rows { listings.get_or_insert(row.feeder, []).push(at) }
  listings
}

pub spec fn has_only_known_loads(grid: Grid, rows: [Row]) -> Bool {
  every row in rows {
    grid.feeders.get(row.feeder) is some(feeder) and feeder.load == row.load
  }
}

fn load_faults(grid: Grid, rows: [Row]) -> List<Fault> {
  claim result.is_empty() == has_only_known_loads(grid, rows)

  var faults = List<Fault>()
  for at, row in rows {
    match grid.feeders.get(row.feeder) {
      none => faults.push(Fault { row: at, problem: :unknown(row.feeder) })
      some(feeder) => if feeder.load != row.load {
        faults.push(Fault { row: at, problem: :wrong_load(feeder.load) })
      }
    }
  }

  faults
}

pub spec fn spares_essential_feeders(grid: Grid, rows: [Row]) -> Bool {
  every row in rows {
    if grid.feeders.get(row.feeder) is some(feeder) and feeder.is_essential { row.place is none }
  }
}

fn essential_faults(grid: Grid, rows: [Row]) -> List<Fault> {
  claim result.is_empty() == spares_essential_feeders(grid, rows)

  var faults = List<Fault>()
  for at, row in rows {
    if row.place is not none and grid.feeders.get(row.feeder)?.is_essential == true {
      faults.push(Fault { row: at, problem: :essential(row.feeder) })
    }
  }

  faults
}

pub spec fn has_stage(rows: [Row], stage: Int) -> Bool {
  any row in rows { row.place is some(place) and place.stage == stage }
}

pub spec fn skips_no_stage(rows: [Row]) -> Bool {
  every row in rows {
    if row.place is some(place) {
      every earlier in 1..place.stage { has_stage(rows, earlier) }
    }
  }
}

fn numbering_faults(rows: [Row]) -> List<Fault> {
  claim result.is_empty() == skips_no_stage(rows)

  unused = first_unused_stage(rows)
  var faults = List<Fault>()
  for at, row in rows {
    if row.place is some(place) and place.stage > unused {
      faults.push(Fault { row: at, problem: :after_gap(unused) })
    }
  }

  faults
}

fn first_unused_stage(rows: [Row]) -> Stage {
  claim not has_stage(rows, result)
  claim every earlier in 1..result { has_stage(rows, earlier) }

  var used = Set<Int>()
  for at, row in rows {
    invariant every number: Int { used.has(number) == has_stage(rows[..at], number) }

    if row.place is some(place) { used.add(place.stage) }
  }

  var stage = 1
  while used.has(stage) {
    invariant stage >= 1 and every earlier in 1..stage { used.has(earlier) }

    stage += 1
  }

  stage
}

pub spec fn has_one_stage_per_block(rows: [Row]) -> Bool {
  every one in rows {
    every other in rows {
      if one.place is some(a) and other.place is some(b) and a.block == b.block {
        a.stage == b.stage
      }
    }
  }
}

fn block_faults(rows: [Row]) -> List<Fault> {
  claim result.is_empty() == has_one_stage_per_block(rows)

  var first_stages = Map<Text, Stage>(), faults = List<Fault>()
  for at, row in rows {
    invariant every block, stage in first_stages {
      any i in 0..at {
        rows[i].place is some(seen) and seen.block == block and seen.stage == stage
      }
    }

    invariant if faults.is_empty() {
      every i in 0..at {
        if rows[i].place is some(seen) { first_stages.get(seen.block) == seen.stage }
      }
    } else {
      not has_one_stage_per_block(rows)
    }

    place = row.place else continue
    first_stage = first_stages.get_or_insert(place.block, place.stage)
    if first_stage != place.stage {
      faults.push(Fault { row: at, problem: :split_block(place.block, first_stage) })
    }
  }

  faults
}

pub fn Problem.message(self) -> Text {
  match self {
    :missing(feeder, load) => "{feeder} is missing; mend its line, or add: {feeder} - - {load}"
    :repeated(feeder, times) => "{feeder} is listed {times} times; keep one of its lines"
    :unknown(feeder) => "{feeder} isn't a known feeder"
    :wrong_load(known) => "this feeder's typical load is {known} MW"
    :essential(feeder) => "{feeder} is essential, so its block and stage must be -"
    :after_gap(skipped) => "stage {skipped} is skipped; number the stages from 1 with no gaps"
    :split_block(block, stage) => "block {block} is in stage {stage} above, and can't be in two"
  }
}
