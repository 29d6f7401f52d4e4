// What the claims mean by a fault that's real, and by a row that's at fault. None of this is run.
part of rules

import ./naming { resemblance_key }

// The fault is true of the table, and names the row that it's about.
pub spec fn is_real(grid: Grid, rows: [Row], fault: Fault) -> Bool {
  at = fault.row else return is_left_out(grid, rows, fault.problem)
  at < rows.size and is_true_of_row(grid, rows, at, fault.problem)
}

spec fn is_left_out(grid: Grid, rows: [Row], problem: Problem) -> Bool {
  match problem {
    :missing(name, load) =>
      grid.feeders.get(name)?.load == load and rows.count(row => row.feeder == name) == 0
    :under_band(stage, _, _) | :over_band(stage, _, _) =>
      not has_stage(rows, stage) and misses_band(grid, rows, stage, problem)
    else => false
  }
}

spec fn is_true_of_row(grid: Grid, rows: [Row], at: Int, problem: Problem) -> Bool {
  row = rows.get(at) else return false
  match problem {
    :missing(_, _) => false
    :repeated(name, times) =>
      row.feeder == name and times > 1 and times == rows.count(other => other.feeder == name)
    :unknown(name) => row.feeder == name and not grid.feeders.has(name)
    :wrong_load(known) => grid.feeders.get(row.feeder)?.load == known and row.load != known
    :essential(name) =>
      row.feeder == name and row.place is not none and grid.feeders.get(name)?.is_essential == true
    :after_gap(skipped) =>
      row.place is some(place) and skipped < place.stage and not has_stage(rows, skipped)
    :respelled_block(block, spelling) => row.place?.block == block
      and block != spelling
      and is_spelled_above(rows, at, block, spelling)
    :split_block(block, stage) => row.place is some(place)
      and place.block == block
      and place.stage != stage
      and any first in 0..at {
        opens_block(rows, first, block) and rows[first].place?.stage == stage
      }
    :no_band(stage) => row.place?.stage == stage and stage > grid.bands.size
    :under_band(stage, _, _) | :over_band(stage, _, _) =>
      opens_stage(rows, at, stage) and misses_band(grid, rows, stage, problem)
  }
}

spec fn misses_band(grid: Grid, rows: [Row], stage: Stage, problem: Problem) -> Bool {
  band = grid.bands.get(stage - 1) else return false
  match problem {
    :under_band(_, shed, least) => shed.units == shed_kilowatts(grid, rows, stage)
      and shed < least
      and least == grid.least_load(band)
    :over_band(_, shed, most) => shed.units == shed_kilowatts(grid, rows, stage)
      and shed > most
      and most == grid.most_load(band)
    else => false
  }
}

pub spec fn are_real(grid: Grid, rows: [Row], faults: [Fault]) -> Bool {
  every fault in faults { is_real(grid, rows, fault) }
}

pub spec fn marks(faults: [Fault], at: Int) -> Bool {
  any fault in faults { fault.row == at }
}

pub spec fn is_faulty(grid: Grid, rows: [Row], at: Int) -> Bool {
  is_repeated(grid, rows, at)
    or has_unknown_load(grid, rows, at)
    or drops_essential(grid, rows, at)
    or follows_gap(rows, at)
    or respells_block(rows, at)
    or splits_block(rows, at)
    or lacks_band(grid, rows, at)
    or opens_missed_stage(grid, rows, at)
}

spec fn is_repeated(grid: Grid, rows: [Row], at: Int) -> Bool {
  row = rows.get(at) else return false
  grid.feeders.has(row.feeder) and rows.count(other => other.feeder == row.feeder) > 1
}

// This covers a feeder that isn't known at all.
spec fn has_unknown_load(grid: Grid, rows: [Row], at: Int) -> Bool {
  rows.get(at) is some(row) and grid.feeders.get(row.feeder)?.load != row.load
}

spec fn drops_essential(grid: Grid, rows: [Row], at: Int) -> Bool {
  row = rows.get(at) else return false
  row.place is not none and grid.feeders.get(row.feeder)?.is_essential == true
}

spec fn follows_gap(rows: [Row], at: Int) -> Bool {
  place = rows.get(at)?.place else return false
  any earlier in 1..place.stage { not has_stage(rows, earlier) }
}

// The first block that resembles this row's has another spelling.
spec fn respells_block(rows: [Row], at: Int) -> Bool {
  opaque
  place = rows.get(at)?.place else return false
  any first in 0..at {
    first_spells(rows, first, resemblance_key(place.block))
      and rows[first].place?.block != place.block
  }
}

// The first row of this row's block has another stage.
spec fn splits_block(rows: [Row], at: Int) -> Bool {
  place = rows.get(at)?.place else return false
  any first in 0..at {
    opens_block(rows, first, place.block) and rows[first].place?.stage != place.stage
  }
}

spec fn lacks_band(grid: Grid, rows: [Row], at: Int) -> Bool {
  rows.get(at)?.place is some(place) and place.stage > grid.bands.size
}

spec fn opens_missed_stage(grid: Grid, rows: [Row], at: Int) -> Bool {
  place = rows.get(at)?.place else return false
  band = grid.bands.get(place.stage - 1) else return false
  opens_stage(rows, at, place.stage)
    and not is_in_band(shed_kilowatts(grid, rows, place.stage), band, grid)
}

// This is the spelling of the first block that resembles `block`.
spec fn is_spelled_above(rows: [Row], at: Int, block: Text, spelling: Text) -> Bool {
  opaque
  any first in 0..at {
    first_spells(rows, first, resemblance_key(block)) and rows[first].place?.block == spelling
  }
}

spec fn first_spells(rows: [Row], at: Int, key: Text) -> Bool {
  0 <= at < rows.size
    and has_block_like(rows[at], key)
    and every i in 0..at { not has_block_like(rows[i], key) }
}

spec fn has_block_like(row: Row, key: Text) -> Bool {
  row.place is some(place) and resemblance_key(place.block) == key
}

spec fn opens_block(rows: [Row], at: Int, block: Text) -> Bool {
  0 <= at < rows.size
    and rows[at].place?.block == block
    and every i in 0..at { rows[i].place?.block != block }
}

spec fn opens_stage(rows: [Row], at: Int, stage: Int) -> Bool {
  0 <= at < rows.size
    and rows[at].place?.stage == stage
    and every i in 0..at { rows[i].place?.stage != stage }
}

spec fn reports_missing_feeders(grid: Grid, rows: [Row], faults: [Fault]) -> Bool {
  every name, feeder in grid.feeders {
    if rows.count(row => row.feeder == name) == 0 {
      faults.has(Fault { row: none, problem: :missing(name, feeder.load) })
    }
  }
}

spec fn reports_empty_stages(grid: Grid, rows: [Row], faults: [Fault]) -> Bool {
  every index, band in grid.bands {
    if band.low > 0 and not has_stage(rows, index + 1) {
      any fault in faults {
        fault.row is none and fault.problem is :under_band(stage, _, _) and stage == index + 1
      }
    }
  }
}
