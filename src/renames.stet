// Finds each known feeder's row in the table in service, under its own name or its former one.
import ./grid { Grid }
import ./service { Setting }
import ./sheet { BadInput }

// Returns the resemblance key of the feeder's former name, unless that name does nothing.
fn former_key(known: Grid, settings: Map<Text, Setting>, name: Str) -> Text? {
  key = grid.resemblance_key(try known.feeders.get(name)?.former_name)
  if settings.has(key) and key != grid.resemblance_key(name) { key } else { none }
}

// Returns the key of the feeder's row. If it's new, that's its own name's key, which no row has.
pub fn row_key(known: Grid, settings: Map<Text, Setting>, name: Str) -> Text {
  own = grid.resemblance_key(name)
  if settings.has(own) { own } else { former_key(known, settings, name) else own }
}

// A former name may be left over from an earlier year, and may have gone to another feeder since.
// So this refuses to guess whose a row is, which could give a feeder another's block unnoticed.
pub fn check(known: Grid, settings: Map<Text, Setting>) {
  if known.feeders.all((_, feeder) => feeder.former_name is none) { return }

  var owners = Map<Text, Text>(), reused_by = Map<Text, Text>()
  for name, _ in known.feeders { owners[grid.resemblance_key(name)] = name }
  for name, _ in known.feeders {
    key = former_key(known, settings, name) else continue
    was = settings[key].feeder
    match (settings.get(grid.resemblance_key(name)), owners.get(key)) {
      (none, none) => owners[key] = name
      (some(_), some(other)) if grid.resemblance_key(other) == key => reused_by[name] = other
      (none, some(other)) =>
        fail unclear("the row for {was} could be feeder {other} or feeder {name}", name)
      (some(own), _) =>
        fail unclear("the rows for {own.feeder} and {was} could both be feeder {name}", name)
    }
  }

  // The table in service looks the same before a swap and after it.
  if find_in_ring(reused_by) is some(name) {
    fail unclear("the row for {name} may be from before or after a swap of names", name)
  }
}

// Returns a name that leads back to itself, if there's one.
fn find_in_ring(leads_to: Map<Text, Text>) -> Text? {
  var reached_from = Map<Text, Text>()
  for start, _ in leads_to {
    var name = start
    while not reached_from.has(name) and leads_to.get(name) is some(next) {
      reached_from[name] = start
      name = next
    }

    if reached_from.get(name) == start { return name }
  }

  none
}

fn unclear(doubt: Str, name: Str) -> BadInput {
  BadInput { message: "{doubt}; give each row today's name, and empty the former_name of {name}" }
}
