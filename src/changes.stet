// What the crews must change to get from the table in service to a revised one.
import printf
import ./grid
import ./rows { Place, Row }
import ./service { InService }

// A feeder that's absent is new if that's before the change, and retired if it's after.
pub type Standing = absent | listed(Place?)

pub data Change { feeder: Text, from: Standing, to: Standing }

// `revised` has the rows of a table that passes, so its feeders are just the known ones.
pub fn between(in_service: InService, revised: [Row]) -> List<Change> {
  var found = List<Change>(), kept = Set<Text>()
  for row in revised {
    key = grid.resemblance_key(row.feeder)
    kept.add(key)
    from: Standing = if in_service.settings.get(key) is some(was) {
      :listed(was.place)
    } else {
      :absent
    }

    if from != :listed(row.place) {
      found.push(Change { feeder: row.feeder, from, to: :listed(row.place) })
    }
  }

  for key, was in in_service.settings {
    if not kept.has(key) {
      found.push(Change { feeder: was.feeder, from: :listed(was.place), to: :absent })
    }
  }

  // The order of UTF-8's bytes is that of its code points.
  found.sort_by(change => change.feeder[..])
  found
}

pub fn list(found: [Change]) -> Text {
  var text = "Changes from the table in service: {found.size}\n"
  for change in found { text.add("{change.line()}\n") }
  text
}

// Nothing has checked a retired feeder's name, or a block's, for control characters. The written
// file would replace them, so the list that's confirmed has to as well.
fn Change.line(self) -> Text {
  printf.replace_control_chars("{@feeder}: {describe(@from, "new")} -> {describe(@to, "retired")}")
}

fn describe(standing: Standing, if_absent: Str) -> Text {
  match standing {
    :absent => if_absent
    :listed(none) => "not dropped"
    :listed(some(place)) => "{place.block} stage {place.stage}"
  }
}
