import ./feeder_file

fn grid_of(rows: Str) -> Grid {
  Grid.new(feeder_file.read("feeder,load_mw,essential\n{rows}"), [])
}

test "system load counts every feeder, and has to be in range" {
  expect grid_of("A,1.5,yes\nB,2,no").system_load == 3.5
  expect grid_of("A,10000000,no").system_load == 10_000_000
  expect grid_of(each("", "A,0,no", "A,10000000,no\nB,0.001,no")) fails BadInput { .. }
}
