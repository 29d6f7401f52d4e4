import ./feeder_file

test "reads a feeder with a place, and one without" {
  expect read_line("  Mill  Road #2\tB1  3  4.5 ")
    == :row(Row { feeder: "Mill Road #2", place: Place { block: "B1", stage: 3 }, load: 4.5 })
  expect read_line("Hospital - - 7") == :row(Row { feeder: "Hospital", place: none, load: 7 })
}

test "comments and blank lines aren't rows" {
  expect read_line(each("", " \t", "# Quay B1 1 4", "  #Quay B1 1 4")) == :remark
}

test "says why a line can't be read" {
  expect read_line(each("# Ren\u{fffd}", "Quay B\u{fffd} 1 4")) == :unreadable(:lost_character)
  expect read_line(each("Quay", "Quay B1 4")) == :unreadable(:too_few_columns)
  expect read_line(each("Quay B1 1 -4", "Quay B1 1 4 MW", "Quay B1 1 4 # moved"))
    == :unreadable(:bad_load)
  expect read_line("Quay B1 {each("0", "-1", "1.5", "one", "99999999999999999999")} 4")
    == :unreadable(:bad_stage)
  expect read_line(each("Quay B1 - 4", "Quay - 1 4")) == :unreadable(:half_placed)
}

test "writes rows in columns" {
  rows = [
    Row { feeder: "Mill Road", place: Place { block: "B1", stage: 1 }, load: 20 },
    Row { feeder: "Hospital", place: none, load: 7.25 },
  ]

  expect write_lines(rows) == [
    "# feeder   block  stage  load MW",
    "Mill Road  B1         1   20.000",
    "Hospital   -          -    7.250",
  ]
}

// Whatever name the feeder file allows has to survive, or no table could ever pass.
fn expect_reads_back(name: Str, stage: Stage?, load: Load) {
  cell = name.replace("\"", "\"\"")
  feeders = feeder_file.read("feeder,load_mw,essential\n\"{cell}\",1,no") catch _ { return }
  place = stage.map(number => Place { block: "B", stage: number })
  row = Row { feeder: feeders.keys()[0], place, load }
  expect write_lines([row]).map(line => read_line(line)) == [:remark, :row(row)]
}

test "a row that's written reads back the same" (name: Text, stage: Stage?, load: Load) {
  expect_reads_back(name, stage, load)
}

test "odd names read back the same" {
  name = each("-", "- - 1", "Søby Nord", "東 1", "A\u{a0}B", "A\u{200e}", "\u{61c}A", "\u{feff}A")
  expect_reads_back(name, 1, 1)
}

fn rewritten(model: Str, line: Str) -> Text {
  :row(row) = read_line(line) else panic("a test's line has to be a row")
  write_like(model, row)
}

test "a row is written in another's columns" {
  expect rewritten("Mill Road  B1     1      9", "Quay B1 1 10.5") == "Quay       B1     1 10.500"
  expect rewritten("  Quay   B10  10  100.000", "Farm - - 9") == "  Farm   -     -    9.000"
  expect rewritten("Cafe\u{301}  B1  1  1.000", "東 B1 1 2") == "東    B1  1  2.000"
}

test "a cell that has no room only moves the others as far as it must" {
  expect rewritten("Quay  B1      1   4.000", "Mill Road B1 1 4") == "Mill Road B1  1   4.000"
  expect rewritten("Quay B1 1 4", "Mill Road B1 1 10") == "Mill Road B1 1 10.000"
}

test "gaps that have tabs are kept" {
  expect rewritten("\tQUAY\t\tB1 \t1\t4", "Quay B1 1 10") == "\tQuay\t\tB1 \t1\t10.000"
}
