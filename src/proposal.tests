import random
import ./grid { Feeder }
import ./rules
import ./samples { rows_of, sample_grid }

test "fills each stage toward the middle of its band" {
  expect propose(sample_grid()) == rows_of(samples.good_table)
}

test "aims at the top of a band if the middle falls short" {
  proposed = propose(sample_grid("stage,min_percent,max_percent\n1,1,4"))
  expect proposed.filter(row => row.place is not none) == rows_of("Depot B1 1 4")
}

test "leaves a stage short sooner than drop an essential feeder" {
  known = sample_grid("stage,min_percent,max_percent\n1,55,65")
  expect rules.find_faults(known, propose(known)).map(fault => fault.problem)
    == [:under_band(1, 40, 55)]
}

test "a system of ordinary size gets a proposal that passes" (seed: u64) {
  var rng = random.new(seed), feeders = Map<Text, Feeder>()
  for number in 0..300 {
    load = Megawatts.units(200 + rng.below(12_000))
    feeders["F{number}"] = Feeder { load, is_essential: number % 10 == 0 }
  }

  known = Grid.new(feeders, List.filled(8, Band { low: 5, high: 6 }))
  expect rules.find_faults(known, propose(known)).is_empty()
}

test "a proposal's only faults are stages that it couldn't fill" (
  loads: List<(u16, Bool)>,
  shares: List<(grid.Share, grid.Share)>,
) {
  var feeders = Map<Text, Feeder>()
  for index, (kilowatts, is_essential) in loads {
    feeders["F{index}"] = Feeder { load: Megawatts.units(kilowatts), is_essential }
  }

  bands = shares.map(((a, b)) => Band { low: min(a, b), high: max(a, b) })
  known = Grid.new(feeders, bands) catch _ { return }  // There's no load at all.
  for fault in rules.find_faults(known, propose(known)) {
    expect fault.problem is :under_band(_, _, _) | :after_gap(_)
  }
}
