// What the tool knows about the power system: its feeders, and each stage's target band. A table is
// judged against these, and can't change them.
import ./bad_input { BadInput }
import ./naming { resemblance_key }

// The limit is more than the whole world's load. It's only here to keep the arithmetic in range.
pub const max_megawatts = 10_000_000

pub type Megawatts = Decimal(3)
pub type Percent = Decimal(2)
pub type Load = Megawatts where 0 <= it <= 10_000_000
pub type Share = Percent where 0 <= it <= 100

const whole: Percent = 100

pub data Feeder { load: Load, is_essential: Bool, former_name: Text? = none }

pub fn Feeder.former_key(self) -> Text? { resemblance_key(try @former_name) }

// The share of system load that a stage has to shed. Both ends are inside the band.
pub data Band { low: Share, high: Share }

pub type Grid {
  pub readonly feeders: Map<Text, Feeder>,
  pub readonly bands: List<Band>,  // Stage 1's band comes first.
  pub readonly system_load: Load,
}
  // System load is the load of all known feeders, essential or not.
  claim @system_load.units == @feeders.values().sum(feeder => feeder.load.units)
  claim @system_load > 0

pub fn Grid.new(take feeders: Map<Text, Feeder>, take bands: List<Band>) -> Grid {
  claim if succeeds { identical(result.feeders, feeders) and result.bands == bands }

  total = feeders.values().sum(feeder => feeder.load.units)
  if total == 0 {
    fail BadInput { message: "the feeders have no load to shed" }
  }

  system_load = Load.of(Megawatts.units(total))
    else fail BadInput { message: "the loads add up to over {max_megawatts.with_commas()} MW" }
  Grid { feeders, bands, system_load }
}

// The least load that's inside the band. Rounding up keeps a comparison with it exact.
pub fn Grid.least_load(self, band: Band) -> Megawatts {
  claim (result.units - 1) * 10_000 < @system_load.units * band.low.units <= result.units * 10_000

  Megawatts.units((@system_load.units * band.low.units).ceil_div(whole.units))
}

// The most load that's inside the band. Rounding down keeps a comparison with it exact.
pub fn Grid.most_load(self, band: Band) -> Megawatts {
  claim result.units * 10_000 <= @system_load.units * band.high.units < (result.units + 1) * 10_000

  Megawatts.units(@system_load.units * band.high.units / whole.units)
}

pub spec fn has_usable_names(feeders: Map<Text, Feeder>) -> Bool {
  every one, _ in feeders {
    naming.is_name(one.bytes) and every other, _ in feeders {
      if one != other { resemblance_key(one) != resemblance_key(other) }
    }
  }
}

pub fn read_load(text: Str) -> Load? { Load.of(try Megawatts.read(text)) }

// Says what `read_load` accepts.
pub fn load_format() -> Text {
  "must be a number from 0 to {max_megawatts.with_commas()}, with at most 3 decimals"
}
