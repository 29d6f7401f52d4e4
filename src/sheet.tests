fn error_in(text: Str) -> Text {
  _ = read(text).cell(0, "name") catch e { return e.message }
  "no error"
}

test "a cell is found by its heading, however that's typed" {
  file = read("\u{feff}Area, NAME ,,\r\nN,\t Quay ,,\r\n\r\nS,\"Mill, Road\",,")
  expect file.records.size == 2
  expect file.cell(0, "name") == "Quay" and file.cell(1, "name") == "Mill, Road"
}

test "refuses a file in which a cell could be taken for another" {
  expect error_in("area\nN") == "name: there's no column with this name, on line 2"
  expect error_in("name, Name\nA,B") == "two columns have the same name, on line 1"
  expect error_in("name,area\nA,N\n{each("B", "B,N,S")}")
    == "a row has a different number of cells than the header, on line 3"
  expect error_in("name\n\"A\nB") == "a quote isn't closed, on line 2"
}

test "a refusal counts blank lines, and those inside a cell" {
  expect read("\nname\n\"A\nB\"\n\nC\n").refusal(1, "no").message == "line 6: no"
}
