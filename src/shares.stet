// Each stage's share of system load, as the engineer sees it before saying yes.
import unicode
import ./grid { Band, Grid, Megawatts, Percent }
import ./rows { Row }
import ./rules

// What one stage sheds, or all of them together.
data Shed { feeders: Int, load: Megawatts, share: Percent }

// The share, in hundredths of a percent, is the nearest to the true one. A tie rounds up.
spec fn is_share_of(hundredths: Int, kilowatts: Int, known: Grid) -> Bool {
  total = known.system_load.units
  (2 * hundredths - 1) * total <= 2 * kilowatts * 10_000 < (2 * hundredths + 1) * total
}

spec fn feeders_in(listed: [Row], stage: Int) -> Int {
  listed.count(row => row.place is some(place) and place.stage == stage)
}

fn shed(known: Grid, feeders: Int, load: Megawatts) -> Shed {
  proved require load >= 0
  claim result.feeders == feeders and result.load == load
  claim is_share_of(result.share.units, load.units, known)

  share = Percent.from_ratio(load.units * 100, known.system_load.units, :half_up)
    else panic("system load is positive, and a row sheds no more than all of it")
  Shed { feeders, load, share }
}

fn shed_by_stage(known: Grid, listed: [Row]) -> List<Shed> {
  claim result.size == known.bands.size
  claim every index, stage in result {
    stage.feeders == feeders_in(listed, index + 1)
      and stage.load.units == rules.shed_kilowatts(known, listed, index + 1)
      and stage.load >= 0
      and is_share_of(stage.share.units, stage.load.units, known)
  }

  // Rounding never makes a stage that's inside its band look as if it's outside.
  claim if rules.meets_every_band(known, listed) {
    every index, band in known.bands { band.low <= result[index].share <= band.high }
  }

  var stages = List<Shed>()
  for index in 0..known.bands.size {
    feeders = listed.count(row => row.place?.stage == index + 1)
    stages.push(shed(known, feeders, rules.shed_load(known, listed, index + 1)))
  }

  stages
}

fn shed_in_all(known: Grid, stages: [Shed]) -> Shed {
  proved require every stage in stages { stage.load >= 0 }
  claim result.feeders == stages.sum(stage => stage.feeders)
  claim result.load.units == stages.sum(stage => stage.load.units)
  claim is_share_of(result.share.units, result.load.units, known)

  shed(
    known,
    stages.sum(stage => stage.feeders),
    Megawatts.units(stages.sum(stage => stage.load.units)),
  )
}

// The row starts with this label, and has each figure under its heading.
spec fn shows(row: [Text], label: [u8], figures: Shed) -> Bool {
  row.size >= 4
    and row[0].bytes == label
    and row[1].bytes == signed_decimal(figures.feeders)
    and row[2].bytes == fixed_point_text(figures.load.units, 3)
    and row[3].bytes == fixed_point_text(figures.share.units, 2) + ['%']
}

fn cells(known: Grid, listed: [Row]) -> List<List<Text>> {
  spec stages = shed_by_stage(known, listed)
  claim result.size == known.bands.size + 2
  claim result[0] == ["stage", "feeders", "shed MW", "share", "target", "target MW"]
  claim every index, band in known.bands {
    row = result[index + 1]
    shows(row, signed_decimal(index + 1), stages[index])
      and row[4..]
        == ["{band.low}-{band.high}%", "{known.least_load(band)}-{known.most_load(band)}"]
  }

  claim shows(result[result.size - 1], "all", shed_in_all(known, stages))

  by_stage = shed_by_stage(known, listed)
  var table: List<List<Text>> = [["stage", "feeders", "shed MW", "share", "target", "target MW"]]
  for index, band in known.bands {
    table.push(by_stage[index].cells("{index + 1}") + target_cells(known, band))
  }

  table.push(shed_in_all(known, by_stage).cells("all"))
  table
}

fn Shed.cells(self, label: Str) -> List<Text> { [label, "{@feeders}", "{@load}", "{@share}%"] }

fn target_cells(known: Grid, band: Band) -> List<Text> {
  ["{band.low}-{band.high}%", "{known.least_load(band)}-{known.most_load(band)}"]
}

pub fn summary(known: Grid, listed: [Row]) -> Text {
  claim result == "System load is {known.system_load} MW.\n{in_columns(cells(known, listed))}"

  "System load is {known.system_load} MW.\n{in_columns(cells(known, listed))}"
}

fn in_columns(table: [List<Text>]) -> Text {
  unicode.format_table(table, List.filled(table[0].size, unicode.Align.right))
}
