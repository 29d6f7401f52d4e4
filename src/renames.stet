// Finds each known feeder's row in the table in service, under its own name or its former one.
import ./grid { Grid }
import ./service { Setting }
import ./sheet { BadInput }

// Returns the resemblance key of the feeder's former name, unless that name does nothing.
fn former_key(known: Grid, settings: Map<Text, Setting>, name: Str) -> Text? {
  key = grid.resemblance_key(try known.feeders.get(name)?.former_name)
  if settings.has(key) and key != grid.resemblance_key(name) { key } else { none }
}

// Returns the key of the feeder's row. If it's new, that's its own name's key, which no row has.
pub fn row_key(known: Grid, settings: Map<Text, Setting>, name: Str) -> Text {
  own = grid.resemblance_key(name)
  if settings.has(own) { own } else { former_key(known, settings, name) else own }
}

// A former name may be left over from an earlier year, and may have gone to another feeder since.
// So this refuses to guess whose a row is, which could give a feeder another's block unnoticed.
pub fn check(known: Grid, settings: Map<Text, Setting>) {
  if known.feeders.all((_, feeder) => feeder.former_name is none) { return }

  var owners = Map<Text, Text>()
  for name, _ in known.feeders { owners[grid.resemblance_key(name)] = name }
  for name, _ in known.feeders {
    key = former_key(known, settings, name) else continue
    was = settings[key].feeder
    own_row = settings.get(grid.resemblance_key(name))
    if owners.get(key) is some(other) {
      // The name has been used again. But if the other has a former row too, they may have swapped.
      if own_row is not none and former_key(known, settings, other) is none { continue }
      fail unclear("the row for {was} could be feeder {other} or feeder {name}", name)
    }

    if own_row is some(own) {
      fail unclear("the rows for {own.feeder} and {was} could both be feeder {name}", name)
    }

    owners[key] = name
  }
}

fn unclear(doubt: Str, name: Str) -> BadInput {
  BadInput { message: "{doubt}; give each row today's name, and empty the former_name of {name}" }
}
