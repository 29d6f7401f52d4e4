import ./feeder_file
import ./samples { good_table, rows_of, sample_grid }

// Returns the faults of the good table with one piece of it replaced.
fn faults_with(from: Str, to: Str) -> List<Fault> {
  find_faults(sample_grid(), rows_of(good_table.replace(from, to)))
}

test "a good table has no faults" {
  expect find_faults(sample_grid(), rows_of(good_table)).is_empty()
}

test "a feeder that's left out is missing, even if it's essential" {
  expect faults_with("Hospital - - 60", "")
    == [Fault { row: none, problem: :missing("Hospital", 60) }]
}

test "each line of a repeated feeder is at fault" {
  expect faults_with("Depot - - 4", "Depot - - 4\nQuay - - 10") == [
    Fault { row: 1, problem: :repeated("Quay", 2) },
    Fault { row: 5, problem: :repeated("Quay", 2) },
  ]
}

test "a misspelled feeder is unknown, and leaves the real one missing" {
  expect faults_with("Farm", "farm") == [
    Fault { row: none, problem: :missing("Farm", 6) },
    Fault { row: 3, problem: :unknown("farm") },
  ]
}

test "a load can't be retyped" {
  expect faults_with("2 10", "2 10.001") == [Fault { row: 1, problem: :wrong_load(10) }]
}

test "an essential feeder can't be in a block" {
  expect faults_with("Hospital - -", "Hospital B1 1") == [
    Fault { row: 2, problem: :essential("Hospital") },
    Fault { row: 0, problem: :over_band(1, 80, 24) },
  ]
}

test "each line after a skipped stage is at fault" {
  expect numbering_faults(rows_of("A X 4 1\nB Y 1 1\nC Z 3 1\nD - - 1"))
    == [Fault { row: 0, problem: :after_gap(2) }, Fault { row: 2, problem: :after_gap(2) }]

  expect numbering_faults(rows_of("A X {each(2, Int.max_value())} 1"))
    == [Fault { row: 0, problem: :after_gap(1) }]
}

test "stages can be listed in any order, and can have several blocks" {
  expect faults_with(
    good_table,
    "Quay C 2 10\nMill Road A 1 20\nDepot B 2 4\nHospital - - 60\nFarm - - 6",
  ).is_empty()
}

test "a block can't be in two stages" {
  expect faults_with("B2", "B1") == [Fault { row: 1, problem: :split_block("B1", 1) }]
}

test "each row with another spelling of a block is at fault, in whatever stage" {
  (first, other) =
    each(("b1", "B1"), ("B1", "B\u{ad}1"), ("B1\u{a0}", "B1"), ("Sü", "SU\u{308}"), ("ß", "SS"))
  table = "A - - 1\nB {first} 1 1\nC {other} 1 1\nD {first} 1 1\nE {other} 2 1"
  expect respelled_block_faults(rows_of(table)) == [
    Fault { row: 2, problem: :respelled_block(other, first) },
    Fault { row: 4, problem: :respelled_block(other, first) },
  ]
}

test "other likenesses are two blocks" {
  expect faults_with("B2", each("Bl", "B01", "\u{412}1", "B\u{a0}1")).is_empty()
}

test "a stage needs a band" {
  expect faults_with("Farm - -", "Farm B3 3") == [Fault { row: 3, problem: :no_band(3) }]
}

test "both ends of a band are inside it" {
  expect faults_with("Depot - -", "Depot B1 1").is_empty()
  expect faults_with(
    "Quay B2 2 10\nHospital - - 60\nFarm - -",
    "Quay - - 10\nHospital - - 60\nFarm B2 2",
  ).is_empty()
}

test "a stage outside its band is reported at its first line" {
  expect faults_with("Farm - -", "Farm B2 2") == [Fault { row: 1, problem: :over_band(2, 16, 14) }]
}

test "retyping a load doesn't bring a stage into its band" {
  expect faults_with("Farm - - 6", "Farm B2 2 0")
    == [Fault { row: 3, problem: :wrong_load(6) }, Fault { row: 1, problem: :over_band(2, 16, 14) }]
}

test "the last stage can be left out only if its band starts at 0" {
  expect faults_with("Quay B2 2", "Quay - -")
    == [Fault { row: none, problem: :under_band(2, 0, 6) }]
  optional_third = sample_grid("{samples.bands_file}3,0,5")
  expect find_faults(optional_third, rows_of(good_table)).is_empty()
}

test "a share isn't rounded into its band" {
  feeders = feeder_file.read("feeder,load_mw,essential\nA,1,no\nB,2,no")
  third = rows_of("A X 1 1\nB - - 2")
  expect find_faults(Grid.new(feeders, [Band { low: 33.33, high: 33.34 }]), third).is_empty()
  expect find_faults(Grid.new(feeders, [Band { low: 0, high: 33.33 }]), third)
    == [Fault { row: 0, problem: :over_band(1, 1, 0.999) }]
  expect find_faults(Grid.new(feeders, [Band { low: 33.34, high: 50 }]), third)
    == [Fault { row: 0, problem: :under_band(1, 1, 1.001) }]
}
