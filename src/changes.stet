// What the crews must change to get from the table in service to a revised one.
import printf
import ./grid { Grid }
import ./renames
import ./rows { Place, Row }
import ./rules
import ./service { InService, Setting }

// A feeder that's absent is new if that's before the change, and retired if it's after.
pub type Standing = absent | listed(Place?)

// `old_name` is a renamed feeder's name in the table in service, which its relay may still bear.
pub data Change { feeder: Text, old_name: Text? = none, from: Standing, to: Standing }

// How the table in service has this feeder, under any spelling.
spec fn standing_in(settings: Map<Text, Setting>, feeder: Text) -> Standing {
  if settings.get(grid.resemblance_key(feeder)) is some(was) { :listed(was.place) } else { :absent }
}

spec fn is_retired(feeder: Text, revised: [Row]) -> Bool {
  every row in revised {
    grid.resemblance_key(row.feeder) != grid.resemblance_key(feeder)
  }
}

// The change starts from what's in service, ends at what the revised table has, and isn't idle.
spec fn is_real(change: Change, settings: Map<Text, Setting>, revised: [Row]) -> Bool {
  change.from == standing_in(settings, change.feeder)
    and change.from != change.to
    and match change.to {
      :listed(place) => any row in revised { row.feeder == change.feeder and row.place == place }
      :absent => is_retired(change.feeder, revised)
    }
}

// If the row isn't as it is in service, its change is there.
spec fn covers_row(found: [Change], settings: Map<Text, Setting>, row: Row) -> Bool {
  from = standing_in(settings, row.feeder)
  from == :listed(row.place)
    or found.has(Change { feeder: row.feeder, from, to: :listed(row.place) })
}

// `revised` has the rows of a table that passes, so its feeders are just the known ones.
pub fn between(known: Grid, in_service: InService, revised: [Row]) -> List<Change> {
  spec settings = in_service.settings
  claim every change in result { is_real(change, settings, revised) }
  claim every row in revised { covers_row(result, settings, row) }
  claim every _, was in settings {
    if is_retired(was.feeder, revised) {
      result.has(Change { feeder: was.feeder, from: :listed(was.place), to: :absent })
    }
  }

  claim every at in 1..result.size { result[at - 1].feeder <= result[at].feeder }

  var found = List<Change>(), kept = Set<Text>()
  for done, row in revised {
    invariant every change in found { is_real(change, settings, revised) }
    invariant every seen in revised[..done] {
      kept.has(grid.resemblance_key(seen.feeder)) and covers_row(found, settings, seen)
    }

    invariant every key in kept {
      any seen in revised { grid.resemblance_key(seen.feeder) == key }
    }

    key = renames.row_key(known, in_service.settings, row.feeder)
    kept.add(key)
    was = in_service.settings.get(key) else {
      found.push(Change { feeder: row.feeder, from: :absent, to: :listed(row.place) })
      continue
    }

    if was.place != row.place {
      old_name: Text? = if key == grid.resemblance_key(row.feeder) { none } else { was.feeder }
      found.push(Change {
        feeder: row.feeder,
        old_name,
        from: :listed(was.place),
        to: :listed(row.place),
      })
    }
  }

  for key, was in in_service.settings {
    invariant every change in found { is_real(change, settings, revised) }
    invariant every row in revised { covers_row(found, settings, row) }
    invariant every seen_key, seen in settings {
      if not _rest.has(seen_key) and not kept.has(seen_key) {
        found.has(Change { feeder: seen.feeder, from: :listed(seen.place), to: :absent })
      }
    }

    if not kept.has(key) {
      found.push(Change { feeder: was.feeder, from: :listed(was.place), to: :absent })
    }
  }

  // The order of UTF-8's bytes is that of its code points.
  found.sort_by(change => change.feeder[..])
  found
}

// The harm that the list is there to prevent: crews who make just these changes leave a relay set
// otherwise than the revised table says. `reread` is the table in service as it stands by then.
pub proof fn changes_give_the_revised_table(
  known: Grid,
  in_service: InService,
  reread: InService,
  revised: [Row],
) {
  require reread.settings == in_service.settings
  require rules.is_acceptable(known, revised)

  spec found = between(known, in_service, revised)
  claim every row in revised {
    after_changes(reread.settings, found, row.feeder) == :listed(row.place)
  }

  claim every _, was in reread.settings {
    if is_retired(was.feeder, revised) {
      after_changes(reread.settings, found, was.feeder) == :absent
    }
  }

  rules.accepted_tables_do_no_harm(known, revised)
}

spec fn after_changes(settings: Map<Text, Setting>, found: [Change], feeder: Text) -> Standing {
  match found.first_where(change => change.feeder == feeder) {
    some(change) => change.to
    none => standing_in(settings, feeder)
  }
}

pub fn list(found: [Change]) -> Text {
  var text = "Changes from the table in service: {found.size}\n"
  for change in found { text.add("{change.line()}\n") }
  text
}

// Nothing has checked a name in the table in service, or a block's, for control characters. The
// written file would replace them, so the list that's confirmed has to as well.
fn Change.line(self) -> Text {
  names = if @old_name is some(was) { "{@feeder} (was {was})" } else { @feeder }
  printf.replace_control_chars("{names}: {describe(@from, "new")} -> {describe(@to, "retired")}")
}

fn describe(standing: Standing, if_absent: Str) -> Text {
  match standing {
    :absent => if_absent
    :listed(none) => "not dropped"
    :listed(some(place)) => "{place.block} stage {place.stage}"
  }
}
