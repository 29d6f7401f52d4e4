import ./samples { grid_with_names }

// Returns the first part of any refusal.
fn doubt_in(names: Str, in_service: Str) -> Text {
  check(grid_with_names(names), service.read(in_service).settings) catch e {
    return e.message.cut(';').0
  }

  "no doubt"
}

test "a former name that no row has is never refused" {
  expect doubt_in(each("A,X\nB,X", "A,X\nX,", "X,Y\nY,X"), "A - - 1\nB - - 1") == "no doubt"
}

test "nor is one that resembles the feeder's own" {
  expect doubt_in("A,a\nB,B", "A - - 1\nB - - 1") == "no doubt"
}

test "a former name can stay filled in once it has been used again" {
  expect doubt_in(each("B,A\nA,", "A,X\nB,A"), "A B1 1 1\nB B2 2 1") == "no doubt"
}

test "a row that could be either of two feeders is refused" {
  expect doubt_in("B,A\nC,a", "A B1 1 1") == "the row for A could be feeder B or feeder C"
  expect doubt_in(each("B,A\nA,", "A,\nB,A"), "a B1 1 1")
    == "the row for a could be feeder A or feeder B"
  expect doubt_in("C,B\nB,A", "A B1 1 1\nB B2 2 1") == "the row for B could be feeder B or feeder C"
}

test "a swap is refused, since the table in service may have had it already" {
  expect doubt_in("A,B\nB,A", "A B1 1 1\nB B2 2 1") == "the row for B could be feeder B or feeder A"
}

test "a feeder that could be either of two rows is refused" {
  expect doubt_in("B,A", "A B1 1 1\nb - - 1") == "the rows for b and A could both be feeder B"
}
