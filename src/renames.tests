import ./carry
import ./changes
import ./samples { grid_with_names, rows_of }

// Returns the first part of any refusal.
fn doubt_in(names: Str, in_service: Str) -> Text {
  check(grid_with_names(names), service.read(in_service).settings) catch e {
    return e.message.cut(';').0
  }

  "no doubt"
}

test "a former name that no row has is never refused" {
  expect doubt_in(each("A,X\nB,X", "A,X\nX,", "X,Y\nY,X"), "A - - 1\nB - - 1") == "no doubt"
}

test "nor is one that resembles the feeder's own" {
  expect doubt_in("A,a\nB,B", "A - - 1\nB - - 1") == "no doubt"
}

test "a former name that's been used again is refused, since a renumbering looks the same" {
  expect doubt_in(each("B,A\nA,", "A,X\nB,A"), "A B1 1 1\nB B2 2 1")
    == "the row for A could be feeder A or feeder B"
  expect doubt_in("C,B\nB,A\nA,", "A B1 1 1\nB B2 2 1\nC - - 1")
    == "the row for B could be feeder B or feeder C"
}

test "a row that could be either of two feeders is refused" {
  expect doubt_in("B,A\nC,a", "A B1 1 1") == "the row for A could be feeder B or feeder C"
  expect doubt_in(each("B,A\nA,", "A,\nB,A"), "a B1 1 1")
    == "the row for a could be feeder A or feeder B"
  expect doubt_in("C,B\nB,A", "A B1 1 1\nB B2 2 1") == "the row for B could be feeder B or feeder C"
}

test "a swap is refused, since the table in service may have had it already" {
  in_service = "A - - 1\nB - - 1\nC - - 1"
  expect doubt_in(each("A,B\nB,A", "A,B\nB,C\nC,A"), in_service)
    == "the row for B could be feeder B or feeder A"
  expect doubt_in("C,A\nA,B\nB,A", in_service) == "the row for A could be feeder A or feeder C"
}

test "a feeder that could be either of two rows is refused" {
  expect doubt_in("B,A", "A B1 1 1\nb - - 1") == "the rows for b and A could both be feeder B"
}

data Named { name: Text, former: Text? }

// Returns the name that the feeder has in the table in service, or else today's.
fn name_in(listed: [Text], feeder: Named) -> Text {
  if not listed.has(feeder.name) and feeder.former is some(was) and listed.has(was) {
    was
  } else {
    feeder.name
  }
}

fn Named.answers_to(self, row: Text) -> Bool { @name == row or @former == row }

// A row could be either of two feeders, or a feeder either of two rows.
fn is_in_doubt(listed: [Text], feeders: [Named]) -> Bool {
  listed.any(row => feeders.count(feeder => feeder.answers_to(row)) > 1)
    or feeders.any(feeder => listed.count(row => feeder.answers_to(row)) > 1)
}

// Each row's block is named after it. The former names and the rows are in capitals.
test "every way to name three feeders matches a plain model, and can be revised again" {
  var feeders = List<Named>(), listed: List<Text> = ["gone"]
  for name in ["a", "b", "c"] {
    feeders.push(Named { name, former: each(none, some("a"), some("b"), some("c"), some("gone")) })
    if each(true, false) { listed.push(name) }
  }

  known = grid_with_names(
    feeders.map(feeder => "{feeder.name},{(feeder.former else "").upper_ascii()}").join("\n")
  )

  in_service = service.read(listed.map(name => "{name.upper_ascii()} {name} 1 1\n").join(""))
  if is_in_doubt(listed, feeders) {
    expect check(known, in_service.settings) fails BadInput { .. }
    return
  }

  var rows = List<Text>(), work = List<Text>()
  for feeder in feeders {
    was = name_in(listed, feeder)
    rows.push("{feeder.name} {if listed.has(was) { "{was} 1" } else { "- -" }} 1")
    if not listed.has(was) { work.push("{feeder.name}: new -> not dropped\n") }
  }

  for name in listed.filter(was => feeders.all(feeder => name_in(listed, feeder) != was)) {
    work.push("{name.upper_ascii()}: {name} stage 1 -> retired\n")
  }

  check(known, in_service.settings)
  carried = carry.forward(known, in_service).lines.join("\n")
  revised = rows_of(carried)
  expect revised.sorted_by(row => row.feeder[..]) == rows_of(rows.join("\n"))
  expect changes.list(changes.between(known, in_service, revised))
    == "Changes from the table in service: {work.size}\n{work.sorted().join("")}"

  // A year later, the column is still filled in. That's refused if a name has been used again.
  next = service.read(carried)
  if is_in_doubt(feeders.map(feeder => feeder.name), feeders) {
    expect check(known, next.settings) fails BadInput { .. }
    return
  }

  check(known, next.settings)
  expect carry.forward(known, next) == next.table
  expect changes.between(known, next, revised).is_empty()
}
