import ./feeder_file
import ./samples { good_table, grid_with_names, sample_grid }

fn carried(text: Str) -> Text { forward(sample_grid(), service.read(text)).lines.join("\n") }

test "a table that's already right stays as it is" {
  table = "\n  # mine\n{good_table.replace("Mill Road B1 1 20", " Mill  Road\tB1 01 20.0")}\n\n"
  expect carried("{table}\n") == table
}

test "a feeder gets today's spelling and load, and isn't moved even if it's essential" {
  expect carried(good_table.replace("Hospital - - 60", "HOSPITAL B7 7 60").replace("10", "3"))
    == good_table.replace("Hospital - - 60", "Hospital B7 7 60.000").replace("10", "10.000")
}

test "new feeders go at the end, in the feeder file's order, even if every old one is retired" {
  expect carried("  Old Hospital  B1  1  70.000\n# the end") == """
    # retired:   Old Hospital  B1  1  70.000
    # the end
      Hospital      -   -  60.000
      Mill Road     -   -  20.000
      Quay          -   -  10.000
      Farm          -   -   6.000
      Depot         -   -   4.000
    """
}

test "a first line keeps an invisible character that a file would start with" {
  feeders = feeder_file.read("feeder,load_mw,essential\n\u{feff}Quay,1,no")
  lines = forward(Grid.new(feeders, []), service.read("Quay - - 1")).lines
  expect lines == ["\u{feff}Quay - - 1.000"]
}

fn renamed(names: Str, text: Str) -> Text {
  forward(grid_with_names(names), service.read(text)).lines.join("\n")
}

test "a renamed feeder stays on its line, and is lined up as for a new spelling" {
  expect renamed(
    "New,\nQuay,Old Quay\nLong Meadow,Lea",
    "OLD QUAY  B1  1  9.000\nLea       B2  2  1",
  ) == "Quay      B1  1  1.000\nLong Meadow B2 2 1.000\nNew       -   - 1.000"
}

test "a former name that no row has, or that resembles the feeder's own, does nothing" {
  expect renamed("A,X\nB,b\nC,X", "A B1 1 1\nB B2 2 1") == "A B1 1 1\nB B2 2 1\nC -  - 1.000"
}

table Gap   | text: Str {
  space     | " "
  spaces    | "   "
  tab       | " \t"
  form_feed | "\u{c}"
}

test "any name, block and spacing is carried forward, with the comment above it" (
  name: Text,
  block: Text,
  stage: rows.Stage,
  gaps: [Gap; 4],
  loads: (grid.Load, grid.Load),
  comment: Text,
) {
  file = "feeder,load_mw,essential\n\"x{name.replace("\"", "\"\"")}\",{loads.1},no"
  known = Grid.new(feeder_file.read(file), []) catch _ { return }
  feeder = known.feeders.keys()[0]
  place = rows.Place { block: "B{block.words().list().join("")}", stage }
  cells = Row { feeder: feeder.upper_ascii(), place, load: loads.0 }.cells()
  var text = "# {comment.words().list().join(" ")}\n"
  for at, cell in cells { text.add("{gaps[at].text}{cell}") }
  if text.contains(encoding.lost_character) { return }  // Such a table is refused.

  [above, line] = forward(known, service.read(text)).lines else panic("there are two lines")
  expect above == draft.read(text).lines[0]
  expect rows.read_line(line) == :row(Row { feeder, place, load: loads.1 })
}
