import ./samples { grid_with_names, rows_of, sample_grid }

// The grid only supplies former names, and the sample has none.
fn listed(in_service: Str, revised: Str, known: Grid = sample_grid()) -> Text {
  list(between(known, service.read(in_service), rows_of(revised)))
}

test "a new load, spelling or order isn't a change" {
  expect listed("QUAY B1 01 4\nFarm - - 6", "Farm - - 7\nQuay B1 1 5")
    == "Changes from the table in service: 0\n"
}

test "each kind of change is listed, under today's spelling" {
  in_service = "a B1 1 1\nB B1 1 1\nC B1 1 1\nD - - 1\nE B3 3 1\nF - - 1"
  expect listed(in_service, "A b1 1 1\nB B1 2 1\nC - - 1\nD B2 2 1\nG B2 2 1\nH - - 1") == """
    Changes from the table in service: 8
    A: B1 stage 1 -> b1 stage 1
    B: B1 stage 1 -> B1 stage 2
    C: B1 stage 1 -> not dropped
    D: not dropped -> B2 stage 2
    E: B3 stage 3 -> retired
    F: not dropped -> retired
    G: new -> B2 stage 2
    H: new -> not dropped

    """
}

test "changes are sorted by the code points of the names, and not of the lines" {
  revised = rows_of("\u{1f3e5} - - 1\n\u{ff21} - - 1\nÅ - - 1\nb - - 1\nZ 10 - - 1\nZ - - 1")
  expect between(sample_grid(), service.read("Z 2 - - 1"), revised).map(change => change.feeder)
    == ["Z", "Z 10", "Z 2", "b", "Å", "\u{ff21}", "\u{1f3e5}"]
}

test "a renamed feeder that has moved has both names, and is sorted by today's" {
  known = grid_with_names("A,Y\nB,\nC,c\nD,X\nZ,Old A")
  in_service = "OLD\u{b}A B1 1 1\nB - - 1\nc - - 1\nX B3 3 1\ny B2 2 1"
  expect listed(in_service, "A B2 1 1\nB B1 1 1\nC B1 1 1\nD B3 3 1\nZ - - 1", known) == """
    Changes from the table in service: 4
    A (was y): B2 stage 2 -> B2 stage 1
    B: not dropped -> B1 stage 1
    C: not dropped -> B1 stage 1
    Z (was OLD\u{fffd}A): B1 stage 1 -> not dropped

    """
}

type Name = clinic | farm | quay | town
type Block = b1 | b2
type Few = Int where 1 <= it <= 2
type Entry { place: (Block, Few)?, is_upper: Bool }

fn Entry.line(self, name: Str) -> Text {
  place = if @place is some((block, stage)) { "{block.name} {stage}" } else { "- -" }
  "{if @is_upper { name.upper_ascii() } else { name }} {place} 1\n"
}

fn wording(entry: Entry?, if_absent: Str) -> Text {
  (block, stage) = (entry else return if_absent).place else return "not dropped"
  "{block.name} stage {stage}"
}

test "the list matches a plain model" (was: Map<Name, Entry>, now: Map<Name, Entry>) {
  if was.is_empty() { return }  // Such a table is refused.
  var expected = List<Text>()
  for name in Name.all {
    shown = now.get(name) else was.get(name) else continue
    (from, to) = (wording(was.get(name), "new"), wording(now.get(name), "retired"))
    if from != to {
      expected.push(
        "{if shown.is_upper { name.name.upper_ascii() } else { name.name }}: {from} -> {to}\n"
      )
    }
  }

  expect listed(
    was.map((name, entry) => entry.line(name.name)).join(""),
    now.map((name, entry) => entry.line(name.name)).join(""),
  ) == "Changes from the table in service: {expected.size}\n{expected.sorted().join("")}"
}
