import ./samples { good_table, rows_of, sample_grid }

// Returns the faults of the good table with one piece of it replaced.
fn faults_with(from: Str, to: Str) -> List<Fault> {
  find_faults(sample_grid(), rows_of(good_table.replace(from, to)))
}

test "a good table has no faults" {
  expect find_faults(sample_grid(), rows_of(good_table)).is_empty()
}

test "a feeder that's left out is missing, even if it's essential" {
  expect faults_with("Hospital - - 60", "")
    == [Fault { row: none, problem: :missing("Hospital", 60) }]
}

test "each line of a repeated feeder is at fault" {
  expect faults_with("Depot - - 4", "Depot - - 4\nQuay - - 10") == [
    Fault { row: 1, problem: :repeated("Quay", 2) },
    Fault { row: 5, problem: :repeated("Quay", 2) },
  ]
}

test "a misspelled feeder is unknown, and leaves the real one missing" {
  expect faults_with("Farm", "farm") == [
    Fault { row: none, problem: :missing("Farm", 6) },
    Fault { row: 3, problem: :unknown("farm") },
  ]
}

test "a load can't be retyped" {
  expect faults_with("2 10", "2 10.001") == [Fault { row: 1, problem: :wrong_load(10) }]
}

test "an essential feeder can't be in a block" {
  expect faults_with("Hospital - -", "Hospital B1 1")
    .has(Fault { row: 2, problem: :essential("Hospital") })
}

test "each line after a skipped stage is at fault" {
  expect numbering_faults(rows_of("A X 4 1\nB Y 1 1\nC Z 3 1\nD - - 1"))
    == [Fault { row: 0, problem: :after_gap(2) }, Fault { row: 2, problem: :after_gap(2) }]

  expect numbering_faults(rows_of("A X {each(2, Int.max_value())} 1"))
    == [Fault { row: 0, problem: :after_gap(1) }]
}

test "stages can be listed in any order, and can have several blocks" {
  expect faults_with(
    good_table,
    "Quay C 2 10\nMill Road A 1 20\nDepot B 2 4\nHospital - - 60\nFarm - - 6",
  ).is_empty()
}

test "a block can't be in two stages" {
  expect faults_with("B2", "B1") == [Fault { row: 1, problem: :split_block("B1", 1) }]
}
