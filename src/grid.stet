// What the tool knows about the power system: its feeders, and each stage's target band. A table is
// judged against these, and can't change them.
import ./bad_input { BadInput }
import ./naming { resemblance_key }
import ./sheet { Sheet }

// The limit is more than the whole world's load. It's only here to keep the arithmetic in range.
pub const max_megawatts = 10_000_000

pub type Megawatts = Decimal(3)
pub type Percent = Decimal(2)
pub type Load = Megawatts where 0 <= it <= 10_000_000
pub type Share = Percent where 0 <= it <= 100

const whole: Percent = 100

pub data Feeder { load: Load, is_essential: Bool, former_name: Text? = none }

// The share of system load that a stage has to shed. Both ends are inside the band.
pub data Band { low: Share, high: Share }

pub type Grid {
  pub readonly feeders: Map<Text, Feeder>,
  pub readonly bands: List<Band>,  // Stage 1's band comes first.
  pub readonly system_load: Load,
}
  // System load is the load of all known feeders, essential or not.
  claim @system_load.units == @feeders.values().sum(feeder => feeder.load.units)
  claim @system_load > 0

pub fn Grid.new(take feeders: Map<Text, Feeder>, take bands: List<Band>) -> Grid {
  claim if succeeds { identical(result.feeders, feeders) and result.bands == bands }

  total = feeders.values().sum(feeder => feeder.load.units)
  if total == 0 {
    fail BadInput { message: "the feeders have no load to shed" }
  }

  system_load = Load.of(Megawatts.units(total))
    else fail BadInput { message: "the loads add up to over {max_megawatts.with_commas()} MW" }
  Grid { feeders, bands, system_load }
}

// The least load that's inside the band. Rounding up keeps a comparison with it exact.
pub fn Grid.least_load(self, band: Band) -> Megawatts {
  claim (result.units - 1) * 10_000 < @system_load.units * band.low.units <= result.units * 10_000

  Megawatts.units((@system_load.units * band.low.units).ceil_div(whole.units))
}

// The most load that's inside the band. Rounding down keeps a comparison with it exact.
pub fn Grid.most_load(self, band: Band) -> Megawatts {
  claim result.units * 10_000 <= @system_load.units * band.high.units < (result.units + 1) * 10_000

  Megawatts.units(@system_load.units * band.high.units / whole.units)
}

// The record has this feeder's names and load, and says whether it's essential.
spec fn gives_feeder(file: Sheet, index: Size, name: Text, feeder: Feeder) -> Bool {
  index < file.records.size
    and file.cell(index, "feeder") returns spelled
    and name == spelled.words().list().join(" ")
    and file.cell(index, "load_mw") returns load
    and Megawatts.read(load) == feeder.load
    and file.cell(index, "essential") returns answer
    and answer.lower_ascii() == if feeder.is_essential { "yes" } else { "no" }
    and gives_former_name(file, index, feeder.former_name)
}

spec fn gives_former_name(file: Sheet, index: Size, name: Text?) -> Bool {
  if not file.headings.has("former_name") { return name is none }
  index < file.records.size
    and file.cell(index, "former_name") returns spelled
    and (name else "") == spelled.words().list().join(" ")
    and name != ""
}

pub fn Feeder.former_key(self) -> Text? { resemblance_key(try @former_name) }

pub spec fn has_usable_names(feeders: Map<Text, Feeder>) -> Bool {
  every one, _ in feeders {
    naming.is_name(one.bytes) and every other, _ in feeders {
      if one != other { resemblance_key(one) != resemblance_key(other) }
    }
  }
}

// Reads a CSV file with the columns feeder, load_mw and essential, and perhaps former_name.
pub fn read_feeders(text: Str) -> Map<Text, Feeder> {
  // There's a feeder for each record, and no other.
  claim if succeeds {
    sheet.read(text) returns file
      and result.size == file.records.size
      and every index, entry in result.entry_list() {
        gives_feeder(file, index, entry.key, entry.value)
      }
  }

  // No feeder can be dropped under a name that resembles another's.
  claim if succeeds {
    every one, _ in result {
      every other, _ in result {
        if one != other { resemblance_key(one) != resemblance_key(other) }
      }
    }
  }

  // Each name can be written in a table.
  claim if succeeds {
    every name, _ in result { naming.is_name(name.bytes) }
  }

  file = sheet.read(text)
  var feeders = Map<Text, Feeder>(), index_by_key = Map<Text, Size>()
  for index in 0..file.records.size {
    invariant feeders.size == index
    invariant every name, _ in feeders { naming.is_name(name.bytes) }
    invariant every at, entry in feeders.entry_list() {
      gives_feeder(file, at, entry.key, entry.value)
    }

    invariant every at, entry in feeders.entry_list() {
      index_by_key.get(resemblance_key(entry.key)) == at
    }

    name = read_name(file, index)
    if feeders.has(name) { fail file.refusal(index, "{name} is listed twice") }
    key = resemblance_key(name)
    if index_by_key.get(key) is some(earlier) {
      fail file.refusal(index, "{name} resembles the name on line {file.line(earlier)}")
    }

    index_by_key[key] = index
    load = read_load(file.cell(index, "load_mw"))
      else fail file.refusal(index, "load_mw {load_format()}")

    // A blank doesn't mean "no", or an oversight could drop a hospital.
    is_essential = match file.cell(index, "essential").lower_ascii() {
      "yes" => true
      "no" => false
      else => fail file.refusal(index, "essential must be yes or no")
    }

    feeders[name] = Feeder { load, is_essential, former_name: read_former_name(file, index) }
  }

  feeders
}

fn read_name(file: Sheet, index: Size) -> Text {
  require index < file.records.size
  claim if succeeds {
    naming.is_name(result.bytes)
      and file.cell(index, "feeder") returns spelled
      and result == spelled.words().list().join(" ")
  }

  // A table's columns are separated by spaces, so it can't tell one space in a name from two.
  name = file.cell(index, "feeder").words().list().join(" ")
  if name.is_empty() { fail file.refusal(index, "the feeder has no name") }
  if naming.objection_to(name) is some(fault) { fail file.refusal(index, fault) }
  proof naming.joined_words_are_a_phrase(file.cell(index, "feeder").bytes.word_list())
  name
}

fn read_former_name(file: Sheet, index: Size) -> Text? {
  require index < file.records.size
  claim if succeeds { gives_former_name(file, index, result) }

  if not file.headings.has("former_name") { return none }
  name = file.cell(index, "former_name").words().list().join(" ")
  if naming.objection_to(name) is some(fault) { fail file.refusal(index, "former_name: {fault}") }
  if name.is_empty() { none } else { name }
}

// The record is the one for stage `index + 1`, and has this band.
spec fn gives_band(file: Sheet, index: Size, band: Band) -> Bool {
  index < file.records.size
    and file.cell(index, "stage") returns stage
    and stage.to_int() == index + 1
    and file.cell(index, "min_percent") returns low
    and Percent.read(low) == band.low
    and file.cell(index, "max_percent") returns high
    and Percent.read(high) == band.high
}

// Reads a CSV file with the columns stage, min_percent and max_percent.
pub fn read_bands(text: Str) -> List<Band> {
  // There's a band for each record, and no other.
  claim if succeeds {
    sheet.read(text) returns file
      and result.size == file.records.size
      and every index, band in result { gives_band(file, index, band) }
  }

  file = sheet.read(text)
  var bands = List<Band>()
  for index in 0..file.records.size {
    invariant bands.size == index

    stage = index + 1
    if file.cell(index, "stage").to_int() != stage {
      fail file.refusal(index, "expected stage {stage}")
    }

    (some(low), some(high)) = (
      read_share(file.cell(index, "min_percent")),
      read_share(file.cell(index, "max_percent")),
    ) else fail file.refusal(index, "a percentage must be from 0 to 100, with at most 2 decimals")
    if low > high { fail file.refusal(index, "min_percent is above max_percent") }
    bands.push(Band { low, high })
  }

  if bands.is_empty() { fail BadInput { message: "there are no stages" } }
  bands
}

pub fn read_load(text: Str) -> Load? { Load.of(try Megawatts.read(text)) }

// Says what `read_load` accepts.
pub fn load_format() -> Text {
  "must be a number from 0 to {max_megawatts.with_commas()}, with at most 3 decimals"
}

fn read_share(text: Str) -> Share? { Share.of(try Percent.read(text)) }
