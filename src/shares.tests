import ./feeder_file
import ./grid { Feeder }
import ./rows { Place }
import ./samples { rows_of }

type FewStages = Int where 1 <= it <= 3

// The figures are proved as far as `cells`. This follows them through the layout.
test "laying out the summary changes no figure" (feeders: List<(u32, FewStages?)>) {
  var loads = Map<Text, Feeder>(), listed = List<Row>()
  for index, (kilowatts, stage) in feeders {
    load = Megawatts.units(kilowatts)
    loads["F{index}"] = Feeder { load, is_essential: false }
    listed.push(Row {
      feeder: "F{index}",
      place: stage.map(n => Place { block: "B", stage: n }),
      load,
    })
  }

  known = Grid.new(loads, List.filled(3, Band { low: 0.5, high: 99 })) catch _ { return }
  lines = summary(known, listed).lines().map(line => line.words().list().join(" "))
  expect lines[0] == "System load is {known.system_load} MW."
  expect lines[1..] == cells(known, listed).map(row => row.join(" "))
}

test "a share that's halfway between two hundredths rounds up" {
  feeders = feeder_file.read("feeder,load_mw,essential\nA,0.001,no\nB,19.999,no")
  known = Grid.new(feeders, [Band { low: 0, high: 1 }])
  expect cells(known, rows_of("A X 1 0.001"))[1][3] == "0.01%"
}
