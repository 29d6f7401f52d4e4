// What the tool knows about the power system: its feeders, and each stage's target band. A table is
// judged against these, and can't change them.
import csv

// The limit is more than the whole world's load. It's only here to keep the arithmetic in range.
pub const max_megawatts = 10_000_000

pub type Megawatts = Decimal(3)
pub type Percent = Decimal(2)
pub type Load = Megawatts where 0 <= it <= 10_000_000
pub type Share = Percent where 0 <= it <= 100

const whole: Percent = 100

// This stands where bytes that weren't UTF-8 have been replaced, as they are in what an editor
// saves.
pub const lost_character = "\u{fffd}"

pub data Feeder { load: Load, is_essential: Bool }

// The share of system load that a stage has to shed. Both ends are inside the band.
pub data Band { low: Share, high: Share }

pub type Grid {
  pub readonly feeders: Map<Text, Feeder>,
  pub readonly bands: List<Band>,  // Stage 1's band comes first.
  pub readonly system_load: Load,
}
  // System load is the load of all known feeders, essential or not.
  claim @system_load.units == @feeders.values().sum(feeder => feeder.load.units)
  claim @system_load > 0

// A feeder file or a band file that can't be used.
pub data BadInput { message: Text }

pub fn Grid.new(take feeders: Map<Text, Feeder>, take bands: List<Band>) -> Grid {
  total = feeders.values().sum(feeder => feeder.load.units)
  if total == 0 {
    fail BadInput { message: "the feeders have no load to shed" }
  }

  system_load = Load.of(Megawatts.units(total))
    else fail BadInput { message: "the loads add up to over {max_megawatts.with_commas()} MW" }
  Grid { feeders, bands, system_load }
}

// The least load that's inside the band. Rounding up keeps a comparison with it exact.
pub fn Grid.least_load(self, band: Band) -> Megawatts {
  Megawatts.units((@system_load.units * band.low.units).ceil_div(whole.units))
}

// The most load that's inside the band. Rounding down keeps a comparison with it exact.
pub fn Grid.most_load(self, band: Band) -> Megawatts {
  Megawatts.units(@system_load.units * band.high.units / whole.units)
}

data FeederRecord { feeder: Text, load_mw: Text, essential: Text }
data BandRecord { stage: Text, min_percent: Text, max_percent: Text }
FeederRecord is csv.Csv
BandRecord is csv.Csv

// Reads a CSV file with the columns feeder, load_mw and essential.
pub fn read_feeders(text: Str) -> Map<Text, Feeder> {
  var feeders = Map<Text, Feeder>()
  for (line, record) in read_records<FeederRecord>(text) {
    // A table's columns are separated by spaces, so it can't tell one space in a name from two.
    name = record.feeder.words().list().join(" ")
    if name.is_empty() { fail bad_line(line, "the feeder has no name") }
    if name.starts_with("#") {
      fail bad_line(line, "a name can't start with #, as comments do")
    }

    if name.char_list().any(char => char.is_unsafe_to_print()) {
      fail bad_line(line, "the name has a control character")
    }

    if name.contains(lost_character) {
      fail bad_line(line, "the name has U+FFFD, which stands for a character that was lost")
    }

    if feeders.has(name) { fail bad_line(line, "{name} is listed twice") }
    load = read_load(record.load_mw) else fail bad_line(line, "load_mw {load_format()}")

    // A blank doesn't mean "no", or an oversight could drop a hospital.
    is_essential = match record.essential.lower_ascii() {
      "yes" => true
      "no" => false
      else => fail bad_line(line, "essential must be yes or no")
    }

    feeders[name] = Feeder { load, is_essential }
  }

  feeders
}

// Reads a CSV file with the columns stage, min_percent and max_percent.
pub fn read_bands(text: Str) -> List<Band> {
  var bands = List<Band>()
  for (line, record) in read_records<BandRecord>(text) {
    stage = bands.size + 1
    if record.stage.to_int() != stage { fail bad_line(line, "expected stage {stage}") }
    (some(low), some(high)) = (read_share(record.min_percent), read_share(record.max_percent))
      else fail bad_line(line, "a percentage must be from 0 to 100, with at most 2 decimals")
    if low > high { fail bad_line(line, "min_percent is above max_percent") }
    bands.push(Band { low, high })
  }

  if bands.is_empty() { fail BadInput { message: "there are no stages" } }
  bands
}

pub fn read_load(text: Str) -> Load? { Load.of(try Megawatts.read(text)) }

// Says what `read_load` accepts.
pub fn load_format() -> Text {
  "must be a number from 0 to {max_megawatts.with_commas()}, with at most 3 decimals"
}

fn read_share(text: Str) -> Share? { Share.of(try Percent.read(text)) }

// Returns each record after the header, with the number of its line.
fn read_records<T: csv.Csv + Owned>(text: Str) -> List<(Int, T)> {
  var records = List<(Int, T)>()
  {
    var reader = csv.named_reader(text, ',')
    reader.rename_columns(name => name.trim().lower_ascii())
    while reader.next() {
      records.push((reader.line, reader.decode<T>(csv.RecordOptions { trim_cells: true })))
    }
  } catch e {
    fail BadInput { message: "{e}" }
  }

  records
}

fn bad_line(line: Int, reason: Str) -> BadInput { BadInput { message: "line {line}: {reason}" } }
