fn error_in(text: Str) -> Text {
  _ = read(text) catch e { return e.message }
  "no error"
}

test "a table that today's checks would fault is read" {
  expect read("# mine\nOld  Quay B1 7 4\nFarm B1 9 0\n\nTown - - 1").settings.values() == [
    Setting { feeder: "Old Quay", place: Place { block: "B1", stage: 7 } },
    Setting { feeder: "Farm", place: Place { block: "B1", stage: 9 } },
    Setting { feeder: "Town", place: none },
  ]
}

test "a table with no rows is refused" {
  expect error_in(each("", "\n", "#> Title\n\n# Quay B1 1 10\n")) == "the table has no rows"
}

test "the first line that's at fault is reported" {
  expect error_in("oops") == "line 1: expected a feeder, a block, a stage and a load"
  expect error_in("A - - 1\nA - - 1\nB - 1 1") == "line 2: A is listed twice"
  expect error_in("A - - 1\nB - 1 1\nA - - 1")
    == "line 2: give both a block and a stage, or - for both"
  expect error_in("A - - 1\n# Ren\u{fffd}").starts_with("line 2: a character here wasn't saved")
}

test "every line of the file is counted, whatever it ends with" {
  text = "\u{feff}#> Title\n\nCafé B1 1 9\n  #> ^ a fault\n# mine\nCAFE\u{301} - - 9\n"
  expect error_in(text.replace("\n", each("\n", "\r\n", "\r", "\r\r\n")))
    == "line 6: CAFE\u{301} resembles the name on line 3"
}
