// The table that the engineer starts from. It's a first guess, which is checked like any other
// table, and may miss a band that some other choice of feeders would meet.
import ./grid { Band, Grid, Load, Megawatts }
import ./rows { Place, Row }

// Gives each stage one block, and lists the feeders that aren't dropped last.
pub fn propose(known: Grid) -> List<Row> {
  var free = known.feeders
    .filter_map((name, feeder) => if feeder.is_essential or feeder.load == 0 {
      none
    } else {
      Candidate { name, load: feeder.load }
    })
    .sorted_by(candidate => -candidate.load)

  var table = List<Row>(), placed = Set<Text>()
  for index, band in known.bands {
    place = Place { block: "B{index + 1}", stage: index + 1 }
    for chosen in choose(known, band, free) {
      table.push(Row { feeder: chosen.name, place, load: chosen.load })
      placed.add(chosen.name)
    }

    free.retain(candidate => not placed.has(candidate.name))
  }

  for name, feeder in known.feeders {
    if not placed.has(name) {
      table.push(Row { feeder: name, place: none, load: feeder.load })
    }
  }

  table
}

data Candidate { name: Text, load: Load }

// Aims at the middle of the band, which leaves room for loads to drift either way. If that falls
// short of the band, aims at its top.
fn choose(known: Grid, band: Band, free: [Candidate]) -> List<Candidate> {
  least = known.least_load(band)
  most = known.most_load(band)
  chosen = fill(free, (least + most).div(2, :down))
  if not chosen.is_empty() and chosen.sum(candidate => candidate.load) >= least { return chosen }
  fill(free, most)
}

// Takes each candidate in turn that still fits within the limit.
fn fill(free: [Candidate], limit: Megawatts) -> List<Candidate> {
  var chosen = List<Candidate>(), room = limit
  for candidate in free {
    if candidate.load > room { continue }
    chosen.push(candidate)
    room -= candidate.load
  }

  chosen
}
