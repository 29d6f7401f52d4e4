// The rules that a table has to pass. Each has a spec function, which states it, and a function
// that finds where it's broken, which is proved to find nothing exactly when the rule holds.
part fault_specs

import ./grid { Band, Grid, Load, Megawatts }
import ./naming { resemblance_key }
import ./rows { Row, Stage }

// What's wrong, without saying where. A `Fault` adds the row, and a `review.Finding` turns that
// into a line of the text and a message.
pub type Problem =
  | missing(feeder: Text, load: Load)
  | repeated(feeder: Text, times: Int)
  | unknown(feeder: Text)
  | wrong_load(known: Load)
  | essential(feeder: Text)
  | after_gap(skipped: Stage)
  | respelled_block(block: Text, first_spelling: Text)
  | split_block(block: Text, first_stage: Stage)
  | no_band(stage: Stage)
  | under_band(stage: Stage, shed: Megawatts, least: Megawatts)
  | over_band(stage: Stage, shed: Megawatts, most: Megawatts)

// A problem, and where it is. `row` counts only the table's rows, and not its other lines. It's
// none if the fault is in what the table leaves out.
pub data Fault { row: Size?, problem: Problem }

pub spec fn is_acceptable(grid: Grid, rows: [Row]) -> Bool {
  lists_every_feeder_once(grid, rows)
    and has_only_known_loads(grid, rows)
    and spares_essential_feeders(grid, rows)
    and skips_no_stage(rows)
    and has_one_spelling_per_block(rows)
    and has_one_stage_per_block(rows)
    and has_band_for_every_stage(grid, rows)
    and meets_every_band(grid, rows)
}

// Checks the whole table, and returns all that's wrong with it.
pub fn find_faults(grid: Grid, rows: [Row]) -> List<Fault> {
  claim result.is_empty() == is_acceptable(grid, rows)
  claim are_real(grid, rows, result)
  claim every at in 0..rows.size {
    if is_faulty(grid, rows, at) { marks(result, at) }
  }

  claim reports_missing_feeders(grid, rows, result) and reports_empty_stages(grid, rows, result)

  faults = listing_faults(grid, rows)
    + load_faults(grid, rows)
    + essential_faults(grid, rows)
    + numbering_faults(rows)
    + respelled_block_faults(rows)
    + split_block_faults(rows)
    + extra_stage_faults(grid, rows)
    + band_faults(grid, rows)

  // Following every rule's faults into the list at once is too much for the prover.
  prove every at in 0..rows.size {
    if is_repeated(grid, rows, at) or has_unknown_load(grid, rows, at) { marks(faults, at) }
  }

  prove every at in 0..rows.size {
    if drops_essential(grid, rows, at) or follows_gap(rows, at) { marks(faults, at) }
  }

  prove every at in 0..rows.size {
    if respells_block(rows, at) or splits_block(rows, at) { marks(faults, at) }
  }

  faults
}

// The harms that the rules are there to prevent, from the operator's side.
pub proof fn accepted_tables_do_no_harm(grid: Grid, rows: [Row]) {
  require is_acceptable(grid, rows)

  // No stage counts on a feeder that an earlier stage has already dropped.
  claim every i, one in rows {
    every j, other in rows {
      if i < j { one.feeder != other.feeder }
    }
  }

  // What a crew would read as one block trips at one stage.
  claim every one in rows {
    every other in rows {
      if one.place is some(a) and other.place is some(b) and a.stage != b.stage {
        resemblance_key(a.block) != resemblance_key(b.block)
      }
    }
  }

  // A stage that's meant to shed load really drops a loaded feeder that isn't essential.
  claim every index, band in grid.bands {
    if band.low > 0 {
      any row in rows {
        row.place is some(place)
          and place.stage == index + 1
          and grid.feeders.get(row.feeder) is some(feeder)
          and feeder.load > 0
          and not feeder.is_essential
      }
    }
  }
}

// So a table needn't be checked again against files that give the same feeders in another order.
pub proof fn order_of_feeders_is_ignored(grid: Grid, reread: Grid, rows: [Row]) {
  require is_acceptable(grid, rows), reread.feeders == grid.feeders, reread.bands == grid.bands
  claim is_acceptable(reread, rows)

  permutation_of_equal_maps(reread.feeders, grid.feeders)
  prove every name: Text { reread.feeders.get(name) == grid.feeders.get(name) }
  prove every stage: Int {
    shed_kilowatts(reread, rows, stage) == shed_kilowatts(grid, rows, stage)
  }
}

pub spec fn lists_every_feeder_once(grid: Grid, rows: [Row]) -> Bool {
  every name, _ in grid.feeders { rows.count(row => row.feeder == name) == 1 }
}

fn listing_faults(grid: Grid, rows: [Row]) -> List<Fault> {
  claim result.is_empty() == lists_every_feeder_once(grid, rows)
  claim are_real(grid, rows, result)
  claim every at in 0..rows.size {
    if is_repeated(grid, rows, at) { marks(result, at) }
  }

  claim reports_missing_feeders(grid, rows, result)

  listings = rows_by_feeder(rows)
  var faults = List<Fault>()
  for name, feeder in grid.feeders {
    invariant every at, row in rows {
      if is_repeated(grid, rows, at) and not _rest.has(row.feeder) { marks(faults, at) }
    }

    found = listings.get(name) else {
      faults.push(Fault { row: none, problem: :missing(name, feeder.load) })
      continue
    }

    if found.size > 1 {
      faults.append(found.map(at => Fault { row: at, problem: :repeated(name, found.size) }))
    }
  }

  faults
}

// Returns the indexes of the rows that name each feeder.
fn rows_by_feeder(rows: [Row]) -> Map<Text, List<Size>> {
  claim every name: Text {
    match result.get(name) {
      some(found) => found.size > 0 and found.size == rows.count(row => row.feeder == name)
      none => rows.count(row => row.feeder == name) == 0
    }
  }

  claim every name, found in result {
    every at in found { at < rows.size and rows[at].feeder == name }
  }

  claim every at, row in rows { result.get(row.feeder) is some(found) and found.has(at) }

  var listings = Map<Text, List<Size>>()
  for at, row in rows { listings.get_or_insert(row.feeder, []).push(at) }
  listings
}

pub spec fn has_only_known_loads(grid: Grid, rows: [Row]) -> Bool {
  every row in rows {
    grid.feeders.get(row.feeder) is some(feeder) and feeder.load == row.load
  }
}

fn load_faults(grid: Grid, rows: [Row]) -> List<Fault> {
  claim result.is_empty() == has_only_known_loads(grid, rows)
  claim are_real(grid, rows, result)
  claim every at in 0..rows.size {
    if has_unknown_load(grid, rows, at) { marks(result, at) }
  }

  var faults = List<Fault>()
  for at, row in rows {
    match grid.feeders.get(row.feeder) {
      none => faults.push(Fault { row: at, problem: :unknown(row.feeder) })
      some(feeder) => if feeder.load != row.load {
        faults.push(Fault { row: at, problem: :wrong_load(feeder.load) })
      }
    }
  }

  faults
}

pub spec fn spares_essential_feeders(grid: Grid, rows: [Row]) -> Bool {
  every row in rows {
    if grid.feeders.get(row.feeder) is some(feeder) and feeder.is_essential { row.place is none }
  }
}

fn essential_faults(grid: Grid, rows: [Row]) -> List<Fault> {
  claim result.is_empty() == spares_essential_feeders(grid, rows)
  claim are_real(grid, rows, result)
  claim every at in 0..rows.size {
    if drops_essential(grid, rows, at) { marks(result, at) }
  }

  var faults = List<Fault>()
  for at, row in rows {
    if row.place is not none and grid.feeders.get(row.feeder)?.is_essential == true {
      faults.push(Fault { row: at, problem: :essential(row.feeder) })
    }
  }

  faults
}

pub spec fn has_stage(rows: [Row], stage: Int) -> Bool {
  any row in rows { row.place is some(place) and place.stage == stage }
}

pub spec fn skips_no_stage(rows: [Row]) -> Bool {
  every row in rows {
    if row.place is some(place) {
      every earlier in 1..place.stage { has_stage(rows, earlier) }
    }
  }
}

fn numbering_faults(rows: [Row]) -> List<Fault> {
  claim result.is_empty() == skips_no_stage(rows)
  claim every grid: Grid { are_real(grid, rows, result) }
  claim every at in 0..rows.size {
    if follows_gap(rows, at) { marks(result, at) }
  }

  unused = first_unused_stage(rows)
  var faults = List<Fault>()
  for at, row in rows {
    if row.place is some(place) and place.stage > unused {
      faults.push(Fault { row: at, problem: :after_gap(unused) })
    }
  }

  faults
}

fn first_unused_stage(rows: [Row]) -> Stage {
  claim not has_stage(rows, result)
  claim every earlier in 1..result { has_stage(rows, earlier) }

  var used = Set<Int>()
  for at, row in rows {
    invariant every number: Int { used.has(number) == has_stage(rows[..at], number) }

    if row.place is some(place) { used.add(place.stage) }
  }

  var stage = 1
  while used.has(stage) { stage += 1 }

  stage
}

pub spec fn has_one_spelling_per_block(rows: [Row]) -> Bool {
  every one in rows {
    every other in rows {
      if one.place is some(a) and other.place is some(b) and a.block != b.block {
        resemblance_key(a.block) != resemblance_key(b.block)
      }
    }
  }
}

// The first spelling of a block stands, and each row with another is at fault.
fn respelled_block_faults(rows: [Row]) -> List<Fault> {
  claim result.is_empty() == has_one_spelling_per_block(rows)
  claim every grid: Grid { are_real(grid, rows, result) }
  claim every at in 0..rows.size {
    if respells_block(rows, at) { marks(result, at) }
  }

  var first_spellings = Map<Text, Text>(), faults = List<Fault>()
  for at, row in rows {
    invariant every key, block in first_spellings {
      any i in 0..at { first_spells(rows, i, key) and rows[i].place?.block == block }
    }

    invariant every i in 0..at {
      if rows[i].place is some(seen) { first_spellings.has(resemblance_key(seen.block)) }
    }

    invariant every i in 0..at {
      if respells_block(rows, i) { marks(faults, i) }
    }

    // Comparing each row with the first that resembles it is as good as comparing every pair.
    invariant if faults.is_empty() {
      every i in 0..at {
        if rows[i].place is some(seen) {
          first_spellings.get(resemblance_key(seen.block)) == seen.block
        }
      }
    } else {
      not has_one_spelling_per_block(rows)
    }

    place = row.place else continue
    first_spelling = first_spellings.get_or_insert(resemblance_key(place.block), place.block)
    if first_spelling != place.block {
      faults.push(Fault { row: at, problem: :respelled_block(place.block, first_spelling) })
    }
  }

  faults
}

pub spec fn has_one_stage_per_block(rows: [Row]) -> Bool {
  every one in rows {
    every other in rows {
      if one.place is some(a) and other.place is some(b) and a.block == b.block {
        a.stage == b.stage
      }
    }
  }
}

// The stage of a block's first row stands, and each row with another is at fault. Two spellings
// count as two blocks here, since `respelled_block_faults` finds those.
fn split_block_faults(rows: [Row]) -> List<Fault> {
  claim result.is_empty() == has_one_stage_per_block(rows)
  claim every grid: Grid { are_real(grid, rows, result) }
  claim every at in 0..rows.size {
    if splits_block(rows, at) { marks(result, at) }
  }

  var first_stages = Map<Text, Stage>(), faults = List<Fault>()
  for at, row in rows {
    invariant every block, stage in first_stages {
      any i in 0..at {
        opens_block(rows, i, block) and rows[i].place?.stage == stage
      }
    }

    invariant every i in 0..at {
      if rows[i].place is some(seen) { first_stages.has(seen.block) }
    }

    invariant every i in 0..at {
      if splits_block(rows, i) { marks(faults, i) }
    }

    // Comparing each row with its block's first is as good as comparing every pair.
    invariant if faults.is_empty() {
      every i in 0..at {
        if rows[i].place is some(seen) { first_stages.get(seen.block) == seen.stage }
      }
    } else {
      not has_one_stage_per_block(rows)
    }

    place = row.place else continue
    first_stage = first_stages.get_or_insert(place.block, place.stage)
    if first_stage != place.stage {
      faults.push(Fault { row: at, problem: :split_block(place.block, first_stage) })
    }
  }

  faults
}

pub spec fn has_band_for_every_stage(grid: Grid, rows: [Row]) -> Bool {
  every row in rows {
    if row.place is some(place) { place.stage <= grid.bands.size }
  }
}

fn extra_stage_faults(grid: Grid, rows: [Row]) -> List<Fault> {
  claim result.is_empty() == has_band_for_every_stage(grid, rows)
  claim are_real(grid, rows, result)
  claim every at in 0..rows.size {
    if lacks_band(grid, rows, at) { marks(result, at) }
  }

  var faults = List<Fault>()
  for at, row in rows {
    if row.place is some(place) and place.stage > grid.bands.size {
      faults.push(Fault { row: at, problem: :no_band(place.stage) })
    }
  }

  faults
}

// The loads are the known ones, whatever the table says.
pub spec fn shed_kilowatts(grid: Grid, rows: [Row], stage: Int) -> Int {
  rows.sum(row => match (row.place, grid.feeders.get(row.feeder)) {
    (some(place), some(feeder)) if place.stage == stage => feeder.load.units
    else => 0
  })
}

// A band's units are hundredths of a percent, so there are 10,000 in the whole.
pub spec fn is_in_band(kilowatts: Int, band: Band, grid: Grid) -> Bool {
  total = grid.system_load.units
  band.low.units * total <= kilowatts * 10_000 <= band.high.units * total
}

// This covers a stage that the table leaves out too, which sheds nothing.
pub spec fn meets_every_band(grid: Grid, rows: [Row]) -> Bool {
  every index, band in grid.bands {
    is_in_band(shed_kilowatts(grid, rows, index + 1), band, grid)
  }
}

// A stage's load isn't any one line's fault, so it's reported once, at the stage's first row.
fn band_faults(grid: Grid, rows: [Row]) -> List<Fault> {
  claim result.is_empty() == meets_every_band(grid, rows)
  claim are_real(grid, rows, result)
  claim every at in 0..rows.size {
    if opens_missed_stage(grid, rows, at) { marks(result, at) }
  }

  claim reports_empty_stages(grid, rows, result)

  var faults = List<Fault>()
  for index, band in grid.bands {
    stage = index + 1
    if band_problem(grid, band, stage, shed_load(grid, rows, stage)) is some(problem) {
      faults.push(Fault { row: rows.find_where(row => row.place?.stage == stage), problem })
    }
  }

  faults
}

pub fn band_problem(grid: Grid, band: Band, stage: Stage, shed: Megawatts) -> Problem? {
  claim (result is none) == is_in_band(shed.units, band, grid)

  if shed < grid.least_load(band) { return :under_band(stage, shed, grid.least_load(band)) }
  if shed > grid.most_load(band) { return :over_band(stage, shed, grid.most_load(band)) }
  none
}

pub fn shed_load(grid: Grid, rows: [Row], stage: Stage) -> Megawatts {
  claim result.units == shed_kilowatts(grid, rows, stage)

  var shed: Megawatts = 0
  for row in rows {
    if row.place?.stage == stage and grid.feeders.get(row.feeder) is some(feeder) {
      shed += feeder.load
    }
  }

  shed
}

pub fn Problem.message(self) -> Text {
  match self {
    :missing(feeder, load) => "{feeder} is missing; mend its line, or add: {feeder} - - {load}"
    :repeated(feeder, times) => "{feeder} is listed {times} times; keep one of its lines"
    :unknown(feeder) => "{feeder} isn't a known feeder"
    :wrong_load(known) => "this feeder's typical load is {known} MW"
    :essential(feeder) => "{feeder} is essential, so its block and stage must be -"
    :after_gap(skipped) => "stage {skipped} is skipped; number the stages from 1 with no gaps"
    :respelled_block(block, first) =>
      "block {block} resembles {first} above; retype it as that, or give it another name"
    :split_block(block, stage) => "block {block} is in stage {stage} above, and can't be in two"
    :no_band(stage) => "stage {stage} has no target band"
    :under_band(stage, shed, least) =>
      "stage {stage} sheds {shed} MW, which is {least - shed} MW under its band"
    :over_band(stage, shed, most) =>
      "stage {stage} sheds {shed} MW, which is {shed - most} MW over its band"
  }
}
