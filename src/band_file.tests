fn bands_error(rows: Str) -> Text {
  _ = read("stage,min_percent,max_percent\n{rows}") catch e { return e.message }
  "no error"
}

test "reads bands in stage order" {
  expect read("stage,min_percent,max_percent\n1,4.5,5.25\n2,0,100\n")
    == [Band { low: 4.5, high: 5.25 }, Band { low: 0, high: 100 }]
}

test "refuses bands that are out of order or out of range" {
  expect bands_error("") == "there are no stages"
  expect bands_error("1,1,2\n3,1,2") == "line 3: expected stage 2"
  expect bands_error("1,2,1") == "line 2: min_percent is above max_percent"
  expect bands_error(each("1,-1,2", "1,1,100.01", "1,1.001,2", "1,,2"))
    == "line 2: a percentage must be from 0 to 100, with at most 2 decimals"
}
