// What the crews must change to get from the table in service to a revised one.
import printf
import ./grid { Feeder, Grid }
import ./naming { resemblance_key }
import ./renames
import ./rows { Place, Row }
import ./rules
import ./service { InService, Setting }

// A feeder that's absent is new if that's before the change, and retired if it's after.
pub type Standing = absent | listed(Place?)

// `old_name` is a renamed feeder's name in the table in service, which its relay may still bear.
pub data Change { feeder: Text, old_name: Text? = none, from: Standing, to: Standing }

// How the table in service has this feeder, under any spelling of its name or its former one.
spec fn standing_in(known: Grid, settings: Map<Text, Setting>, feeder: Text) -> Standing {
  was = settings.get(renames.row_key_spec(known, settings, feeder)) else return :absent
  :listed(was.place)
}

// The feeder's name in the table in service, if that's more than another spelling.
spec fn old_name_in(known: Grid, settings: Map<Text, Setting>, feeder: Text) -> Text? {
  was = settings.get(renames.row_key_spec(known, settings, feeder)) else return none
  if resemblance_key(was.feeder) == resemblance_key(feeder) { none } else { was.feeder }
}

spec fn is_retired(
  known: Grid,
  settings: Map<Text, Setting>,
  feeder: Text,
  revised: [Row],
) -> Bool {
  every row in revised {
    renames.row_key_spec(known, settings, row.feeder) != resemblance_key(feeder)
  }
}

// The change starts from what's in service, ends at what the revised table has, and isn't idle.
spec fn is_real(change: Change, known: Grid, settings: Map<Text, Setting>, revised: [Row]) -> Bool {
  change.from == standing_in(known, settings, change.feeder)
    and change.old_name == old_name_in(known, settings, change.feeder)
    and change.from != change.to
    and match change.to {
      :listed(place) => any row in revised { row.feeder == change.feeder and row.place == place }
      :absent => settings.get(resemblance_key(change.feeder))?.feeder == change.feeder
        and is_retired(known, settings, change.feeder, revised)
    }
}

// If the row isn't as it is in service, its change is there.
spec fn covers_row(found: [Change], known: Grid, settings: Map<Text, Setting>, row: Row) -> Bool {
  standing_in(known, settings, row.feeder) == :listed(row.place) or any change in found {
    change.feeder == row.feeder and change.to == :listed(row.place)
  }
}

// `revised` has the rows of a table that passes, so its feeders are just the known ones.
pub fn between(known: Grid, in_service: InService, revised: [Row]) -> List<Change> {
  spec settings = in_service.settings
  claim every change in result { is_real(change, known, settings, revised) }
  claim every row in revised { covers_row(result, known, settings, row) }
  claim every _, was in settings {
    if is_retired(known, settings, was.feeder, revised) {
      result.has(Change { feeder: was.feeder, from: :listed(was.place), to: :absent })
    }
  }

  claim every at in 1..result.size { result[at - 1].feeder <= result[at].feeder }

  var found = List<Change>(), kept = Set<Text>()
  for done, row in revised {
    invariant every change in found { is_real(change, known, settings, revised) }
    invariant every seen in revised[..done] {
      kept.has(renames.row_key_spec(known, settings, seen.feeder))
        and covers_row(found, known, settings, seen)
    }

    invariant every key in kept {
      any seen in revised { renames.row_key_spec(known, settings, seen.feeder) == key }
    }

    key = renames.row_key(known, in_service.settings, row.feeder)
    kept.add(key)
    was = in_service.settings.get(key) else {
      found.push(Change { feeder: row.feeder, from: :absent, to: :listed(row.place) })
      continue
    }

    if was.place != row.place {
      old_name: Text? = if key == resemblance_key(row.feeder) { none } else { was.feeder }
      found.push(Change {
        feeder: row.feeder,
        old_name,
        from: :listed(was.place),
        to: :listed(row.place),
      })
    }
  }

  for key, was in in_service.settings {
    invariant every change in found { is_real(change, known, settings, revised) }
    invariant every row in revised { covers_row(found, known, settings, row) }
    invariant every seen_key, seen in settings {
      if not _rest.has(seen_key) and not kept.has(seen_key) {
        found.has(Change { feeder: seen.feeder, from: :listed(seen.place), to: :absent })
      }
    }

    if not kept.has(key) {
      found.push(Change { feeder: was.feeder, from: :listed(was.place), to: :absent })
    }
  }

  // The order of UTF-8's bytes is that of its code points.
  found.sort_by(change => change.feeder[..])
  found
}

// The harm that the list is there to prevent: crews who make just these changes leave a relay set
// otherwise than the revised table says. `reread` is the table in service as it stands by then.
pub proof fn changes_give_the_revised_table(
  known: Grid,
  in_service: InService,
  reread: InService,
  revised: [Row],
) {
  require reread.settings == in_service.settings
  require rules.is_acceptable(known, revised)

  spec found = between(known, in_service, revised)
  claim every row in revised {
    after_changes(known, reread.settings, found, row.feeder) == :listed(row.place)
  }

  claim every _, was in reread.settings {
    if is_retired(known, in_service.settings, was.feeder, revised) {
      after_changes(known, reread.settings, found, was.feeder) == :absent
    }
  }

  rules.accepted_tables_do_no_harm(known, revised)
  prove every _, was in reread.settings {
    in_service.settings.get(resemblance_key(was.feeder)) == was
      and renames.row_key_spec(known, in_service.settings, was.feeder)
        == resemblance_key(was.feeder)
  }

  prove every row in revised {
    renames.row_key_spec(known, reread.settings, row.feeder)
      == renames.row_key_spec(known, in_service.settings, row.feeder)
  }

  prove every _, was in reread.settings {
    if is_retired(known, in_service.settings, was.feeder, revised) {
      found.has(Change { feeder: was.feeder, from: :listed(was.place), to: :absent })
    }
  }
}

// The harm that a former name is there to prevent: crews are sent to a relay that's already right,
// under either of its feeder's names.
pub proof fn a_rename_is_no_work(
  known: Grid,
  in_service: InService,
  revised: [Row],
  row: Row,
  feeder: Feeder,
  was: Setting,
) {
  require rules.is_acceptable(known, revised), renames.leaves_no_doubt(known, in_service.settings)
  require revised.has(row), known.feeders.get(row.feeder) == feeder
  require feeder.former_key() is some(key) and in_service.settings.get(key) == was
  require was.place == row.place

  claim every change in between(known, in_service, revised) {
    change.feeder != row.feeder and change.feeder != was.feeder
  }

  rules.accepted_tables_do_no_harm(known, revised)
}

spec fn after_changes(
  known: Grid,
  settings: Map<Text, Setting>,
  found: [Change],
  feeder: Text,
) -> Standing {
  match found.first_where(change => change.feeder == feeder) {
    some(change) => change.to
    none => standing_in(known, settings, feeder)
  }
}

pub fn list(found: [Change]) -> Text {
  var text = "Changes from the table in service: {found.size}\n"
  for change in found { text.add("{change.line()}\n") }
  text
}

// Nothing has checked a name in the table in service, or a block's, for control characters. The
// written file would replace them, so the list that's confirmed has to as well.
fn Change.line(self) -> Text {
  names = if @old_name is some(was) { "{@feeder} (was {was})" } else { @feeder }
  printf.replace_control_chars("{names}: {describe(@from, "new")} -> {describe(@to, "retired")}")
}

fn describe(standing: Standing, if_absent: Str) -> Text {
  match standing {
    :absent => if_absent
    :listed(none) => "not dropped"
    :listed(some(place)) => "{place.block} stage {place.stage}"
  }
}
