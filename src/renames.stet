// Finds each known feeder's row in the table in service, under its own name or its former one.
import ./bad_input { BadInput }
import ./grid { Feeder, Grid }
import ./naming { resemblance_key }
import ./service { Setting }

// A row with this key has the feeder's name today, or its former one.
pub spec fn could_own(name: Text, feeder: Feeder, key: Text) -> Bool {
  resemblance_key(name) == key or feeder.former_key() == key
}

// When a revision may go on: no row could be either of two feeders, and no feeder could be either
// of two rows.
pub spec fn leaves_no_doubt(known: Grid, settings: Map<Text, Setting>) -> Bool {
  every name, feeder in known.feeders {
    every key, _ in settings {
      if could_own(name, feeder, key) {
        (every other, rival in known.feeders {
          if could_own(other, rival, key) { other == name }
        })
          and every second, _ in settings {
            if could_own(name, feeder, second) { second == key }
          }
      }
    }
  }
}

// What `row_key` has to return: the key of the row under the feeder's own name, or of the one under
// its former name. `check` refuses a revision in which it has both.
pub spec fn row_key_spec(known: Grid, settings: Map<Text, Setting>, name: Text) -> Text {
  own = resemblance_key(name)
  feeder = known.feeders.get(name) else return own
  former = feeder.former_key() else return own
  if settings.has(former) and not settings.has(own) { former } else { own }
}

// In a revision that goes on, each feeder has a key of its own, and gets any row that could be its.
pub proof fn each_row_has_one_owner(known: Grid, settings: Map<Text, Setting>) {
  require grid.has_usable_names(known.feeders), leaves_no_doubt(known, settings)
  claim every one, _ in known.feeders {
    every other, _ in known.feeders {
      if one != other {
        row_key_spec(known, settings, one) != row_key_spec(known, settings, other)
      }
    }
  }

  claim every name, feeder in known.feeders {
    every key, _ in settings {
      if could_own(name, feeder, key) { row_key_spec(known, settings, name) == key }
    }
  }
}

// Returns the key of the row that has the feeder's former name, unless that's its own name too.
fn former_row(known: Grid, settings: Map<Text, Setting>, name: Text) -> Text? {
  feeder = try known.feeders.get(name)
  key = try feeder.former_key()
  if settings.has(key) and key != resemblance_key(name) { key } else { none }
}

// Returns the key of the feeder's row. If it's new, that's its own name's key, which no row has.
pub fn row_key(known: Grid, settings: Map<Text, Setting>, name: Text) -> Text {
  claim result == row_key_spec(known, settings, name)

  own = resemblance_key(name)
  if settings.has(own) { own } else { former_row(known, settings, name) else own }
}

// A former name may be left over from an earlier year, and may have gone to another feeder since.
// So this refuses to guess whose a row is, which could give a feeder another's block unnoticed.
pub fn check(known: Grid, settings: Map<Text, Setting>) {
  proved require grid.has_usable_names(known.feeders)
  claim succeeds == leaves_no_doubt(known, settings)

  if known.feeders.all((_, feeder) => feeder.former_name is none) { return }

  var owners = Map<Text, Text>()
  for name, _ in known.feeders {
    invariant every key, seen in owners { key == resemblance_key(seen) and known.feeders.has(seen) }

    owners[resemblance_key(name)] = name
  }

  for name, _ in known.feeders {
    invariant every other, _ in known.feeders { owners.get(resemblance_key(other)) == other }

    invariant every key, owner in owners {
      known.feeders.get(owner) is some(feeder)
        and could_own(owner, feeder, key)
        and (key == resemblance_key(owner) or not _rest.has(owner))
    }

    invariant every seen, feeder in known.feeders {
      every key, _ in settings {
        if not _rest.has(seen) and could_own(seen, feeder, key) {
          owners.get(key) == seen and key == row_key_spec(known, settings, seen)
        }
      }
    }

    key = former_row(known, settings, name) else continue
    was = settings[key].feeder
    match (settings.get(resemblance_key(name)), owners.get(key)) {
      (none, none) => owners[key] = name
      (_, some(other)) =>
        fail unclear("the row for {was} could be feeder {other} or feeder {name}", name)
      (some(own), none) =>
        fail unclear("the rows for {own.feeder} and {was} could both be feeder {name}", name)
    }
  }
}

fn unclear(doubt: Str, name: Str) -> BadInput {
  advice = "give each row today's name, or an unused one if it's retired"
  BadInput { message: "{doubt}; {advice}, and empty the former_name of {name}" }
}
