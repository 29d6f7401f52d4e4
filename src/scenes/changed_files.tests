// Files that change during the review.
import sim
import server/scenarios {
  CommandResult, becomes_true, read_file, run_command, start_command, write_file,
}
import ../main {
  Offer, Visit, accepted, expect_revision_written, inputs, offered_file, revise, saves_and_lingers,
  say_yes, shown, wait_for_lingering_editor, with_engineer, write_question,
}
import ../samples { good_table }
import ./setups {
  a_year_later, carried_table, drops_clinic, last_years_table, old_table, one_band, other_table,
  renamed, renamed_feeders, sample, table_with_new_names, town, two_changes,
}

type Pause = in_editor | at_question

// Runs a review that ends with a yes, and calls `meanwhile` at the pause.
fn say_yes_after(pause: Pause, arguments: Str, meanwhile: fn()) -> CommandResult {
  process = start_command(arguments)
  wait_for_lingering_editor()
  if pause is :in_editor { meanwhile() }
  expect becomes_true(5s, () => process.stderr().contains("for review?"))
  if pause is :at_question { meanwhile() }
  say_yes(process)
}

// The run says that just these files have changed, each once, and offers the table `kept`.
fn expect_stop_for(changed: [Str], run: CommandResult, kept: Str, offer: Offer = :run_again) {
  expect run.exit_code == 3
  expect run.stderr.lines().filter(line => line.contains("changed during the review")).join("\n")
    == changed.map(file => "block-review: {file} changed during the review").join("\n")
  expect read_file(offered_file(run.stderr, offer)) == kept
}

// The feeder and band files

const essential_clinic = town.feeders.replace("Clinic,10,no", "Clinic,10,yes")

test "a feeder that's marked essential during the review isn't written in a block" with scenarios {
  with_engineer(town, [saves_and_lingers, Visit {}], () => {
    run = say_yes_after(each(Pause.all), inputs, () => write_file("feeders.csv", essential_clinic))
    expect_stop_for(["feeders.csv"], run, drops_clinic)
    expect read_file("table.txt") is none

    expect run_command("{inputs} --from {offered_file(run.stderr)}").exit_code == 1
    expect shown(1).ends_with(
      drops_clinic.replace(
        "Town",
        "#> ^ Clinic is essential, so its block and stage must be -\nTown",
      )
    )
  })
}

test "a band that changes during the review stops it, even if the table meets it" with scenarios {
  with_engineer(town, [saves_and_lingers], () => {
    narrower = one_band.replace("1,8,12", "1,9,12")
    run = say_yes_after(each(Pause.all), inputs, () => write_file("bands.csv", narrower))
    expect_stop_for(["bands.csv"], run, drops_clinic)
    expect read_file("table.txt") is none
  })
}

test "the feeders' order and an ignored column can change during the review" with scenarios {
  with_engineer(town, [saves_and_lingers], () => {
    resaved = "feeder,load_mw,essential,notes\nTown,80,no,a\nClinic,10,no,b\nMill Road,10,no,c\n"
    run = say_yes_after(each(Pause.all), inputs, () => write_file("feeders.csv", resaved))
    expect run.exit_code == 0 and read_file("table.txt")?.ends_with("#>\n{drops_clinic}") == true
  })
}

// Ways to change an input, whether or not the table would still pass.
table InputChange | file: Str     | from: Str           | to: Str {
  new_feeder      | "feeders.csv" | "Town,"             | "Quay,0,no\nTown,"
  lost_feeder     | "feeders.csv" | "Mill Road,10,no\n" | ""
  new_name        | "feeders.csv" | "Town"              | "TOWN"
  new_load        | "feeders.csv" | "80"                | "80.001"
  new_mark        | "feeders.csv" | "80,no"             | "80,yes"
  bad_mark        | "feeders.csv" | "80,no"             | "80,"
  new_band        | "bands.csv"   | "12\n"              | "12\n2,0,5\n"
  new_top         | "bands.csv"   | "12"                | "12.01"
  bad_band        | "bands.csv"   | "1,8"               | "2,8"
}

test "any change to what an input gives stops the review" with scenarios {
  with_engineer(town, [saves_and_lingers], () => {
    change = each(InputChange.all)
    was = read_file(change.file) else panic("the town has both files")
    run = say_yes_after(each(Pause.all), inputs, () => {
      write_file(change.file, was.replace(change.from, change.to))
    })

    expect_stop_for([change.file], run, drops_clinic)
    expect read_file("table.txt") is none
  })
}

type Damage = removed | emptied | not_utf8 | now_a_folder

test "an input that can no longer be read stops the review" with scenarios {
  with_engineer(town, [saves_and_lingers], () => {
    (file, damage) = (each("feeders.csv", "bands.csv"), each(Damage.all))
    run = say_yes_after(:at_question, inputs, () => {
      scenarios.remove_file(file)
      match damage {
        :removed => {}
        :emptied => write_file(file, "")
        :not_utf8 => write_file(file, [u8(0xe9)])
        :now_a_folder => write_file("{file}/inside", "")
      }
    })

    expect_stop_for([file], run, drops_clinic)
    expect read_file("table.txt") is none
  })
}

test "a former name that's added during the review stops it, and an empty column doesn't"
    with scenarios {
  with_engineer(town, [saves_and_lingers], () => {
    cell = each("", "Surgery")
    resaved = town.feeders
      .replace("essential", "essential,former_name")
      .replace(",no", ",no,")
      .replace("Clinic,10,no,", "Clinic,10,no,{cell}")
    run = say_yes_after(each(Pause.all), inputs, () => write_file("feeders.csv", resaved))
    if cell == "" {
      expect run.exit_code == 0
    } else {
      expect_stop_for(["feeders.csv"], run, drops_clinic)
    }
  })
}

test "a former name that's emptied during the review stops it" with scenarios {
  with_engineer(renamed, [Visit { lingers: true }], () => {
    run = say_yes_after(each(Pause.all), revise, () => {
      write_file("feeders.csv", renamed_feeders.replace("Harbour", ""))
    })

    expect_stop_for(["feeders.csv"], run, table_with_new_names, :keep_revise)
    expect read_file("new.txt") is none
  })
}

test "a request to stop just after the yes isn't taken for a changed file" with scenarios {
  with_engineer(town, [Visit { saves: drops_clinic }], () => {
    process = start_command(inputs)
    expect becomes_true(5s, () => process.stderr().contains(write_question))
    _ = sim.pause_at_file_operation(
      each(1..=4),
      1s,
      () => {
        process.type_text("y\n")
        expect process.wait_for_exit(10s) == 143
      },
      _ => process.signal(:term),
    )

    expect process.stderr().contains("block-review: the run was interrupted\n")
    expect read_file(offered_file(process.stderr())) == drops_clinic
  })
}

// --out

const resume_in_place = "{inputs} --from table.txt"

test "a table that's put at --out during the review isn't replaced" with scenarios {
  with_engineer(town, [saves_and_lingers], () => {
    is_resumed = each(true, false)
    if is_resumed { write_file("table.txt", old_table) }
    run = say_yes_after(each(Pause.all), if is_resumed { resume_in_place } else { inputs }, () => {
      write_file("table.txt", other_table)
    })

    expect read_file("table.txt") == other_table
    expect_stop_for(["table.txt"], run, drops_clinic)
  })
}

test "if --out has only been removed, the table is written" with scenarios {
  with_engineer(town, [saves_and_lingers], () => {
    write_file("table.txt", old_table)
    run = say_yes_after(each(Pause.all), resume_in_place, () => scenarios.remove_file("table.txt"))
    expect run.exit_code == 0 and read_file("table.txt")?.ends_with("#>\n{drops_clinic}") == true
  })
}

fn set_out(contents: Text?) {
  match contents {
    some(text) => write_file("table.txt", text)
    none => if read_file("table.txt") is not none { scenarios.remove_file("table.txt") }
  }
}

test "whatever happens to --out, a yes only replaces what was there at the start" with scenarios {
  with_engineer(town, [saves_and_lingers], () => {
    states: List<Text?> = [none, "", old_table, other_table]
    (at_start, at_question, at_yes) = (states[each(0..4)], states[each(0..4)], states[each(0..4)])
    set_out(at_start)
    process = start_command(inputs)
    wait_for_lingering_editor()
    set_out(at_question)
    expect becomes_true(5s, () => process.stderr().contains("for review?"))
    set_out(at_yes)
    run = say_yes(process)

    // Nor does it replace a file that the question didn't mention.
    if at_yes is none or at_yes == at_start and at_question is not none {
      expect run.exit_code == 0 and read_file("table.txt")?.ends_with("#>\n{drops_clinic}") == true
    } else {
      expect read_file("table.txt") == at_yes
      expect_stop_for(["table.txt"], run, drops_clinic)
    }
  })
}

test "of two engineers who are asked at once, the second doesn't overwrite the first"
    with scenarios {
  with_engineer(sample, [Visit { saves: "# slow\n{good_table}" }, Visit {}], () => {
    slow = start_command(inputs)
    expect becomes_true(5s, () => slow.stderr().contains(write_question))
    expect run_command(inputs, input: "y\n") == accepted
    first = read_file("table.txt")
    slow.type_text("y\n")
    expect slow.wait_for_exit(5s) == 3
    expect read_file("table.txt") == first
  })
}

test "of two engineers who say yes at once, one writes, and the other keeps their edits"
    with scenarios {
  with_engineer(town, [Visit { saves: drops_clinic }, Visit { saves: other_table }], () => {
    if each(true, false) { write_file("table.txt", old_table) }
    first = start_command(inputs)
    expect becomes_true(5s, () => first.stderr().contains("for review?"))
    second = start_command(inputs)
    expect becomes_true(5s, () => second.stderr().contains("for review?"))

    // The first is held before each of its file operations in turn, while the second goes ahead.
    operation = each(1..=60)
    (mine, theirs) =
      sim.pause_at_file_operation(operation, 1s, () => say_yes(first), _ => say_yes(second))
    if operation == 60 { expect theirs is none }  // So no operation was left out.
    runs = [(mine, drops_clinic), (theirs else say_yes(second), other_table)]
    expect runs.map(((run, _)) => run.exit_code).sorted() == [0, 3]
    for (run, saved) in runs {
      if run.exit_code == 0 {
        expect read_file("table.txt")?.ends_with("#>\n{saved}") == true
      } else {
        expect_stop_for(["table.txt"], run, saved)
      }
    }
  })
}

test "a table that wasn't edited is offered too, once another has taken its place" with scenarios {
  with_engineer(town, [Visit { lingers: true }], () => {
    write_file("table.txt", drops_clinic)
    run = say_yes_after(:in_editor, resume_in_place, () => write_file("table.txt", other_table))
    expect_stop_for(["table.txt"], run, drops_clinic)
  })
}

test "every file that has changed is named" with scenarios {
  with_engineer(town, [saves_and_lingers], () => {
    files = ["feeders.csv", "bands.csv", "table.txt"]
    run = say_yes_after(:in_editor, inputs, () => {
      for file in files { write_file(file, "") }
    })

    expect_stop_for(files, run, drops_clinic)
  })
}

// The table in service

const revise_in_place = "feeders.csv bands.csv --revise old.txt --out old.txt"

// Ways to change what the table in service gives, or to have it refused.
table Resetting     | from: Str       | to: Str {
  new_block         | "B2"            | "B3"
  new_stage         | "B2  2"         | "B2  3"
  now_spared        | "B2  2"         | "-  -"
  retired_is_placed | "Quay    -   -" | "Quay B2 2"
  new_row           | "Town"          | "New Estate - - 9.5\nTown"
  lost_row          | "Old Quay"      | "# Old Quay"
  new_spelling      | "HARBOUR"       | "Harbour"
  repeated_row      | "Town"          | "Town - - 66\nTown"
  bad_load          | "66.000"        | "many"
}

test "any change to what the table in service gives stops the review" with scenarios {
  with_engineer(a_year_later, [Visit { lingers: true }], () => {
    resetting = each(Resetting.all)
    changed = last_years_table.replace(resetting.from, resetting.to)
    arguments = each(revise, revise_in_place)
    run = say_yes_after(each(Pause.all), arguments, () => write_file("old.txt", changed))
    expect_stop_for(["old.txt"], run, carried_table, :keep_revise)
    expect read_file("new.txt") is none
    expect read_file("old.txt") == changed
  })
}

test "a table in service that's removed stops the review, even if it's --out" with scenarios {
  with_engineer(a_year_later, [Visit { lingers: true }], () => {
    arguments = each(revise, revise_in_place)
    run = say_yes_after(each(Pause.all), arguments, () => scenarios.remove_file("old.txt"))
    expect_stop_for(["old.txt"], run, carried_table, :keep_revise)
    expect read_file("new.txt") is none
    expect read_file("old.txt") is none
  })
}

test "its comments, loads and order can change, unless it's also --out" with scenarios {
  with_engineer(a_year_later, [Visit { lingers: true }], () => {
    changed = each(
      "# checked\n{last_years_table.replace("66.000", "61")}",
      last_years_table.lines().reversed().join("\n"),
    )

    arguments = each(revise, revise_in_place)
    run = say_yes_after(each(Pause.all), arguments, () => write_file("old.txt", changed))
    expect read_file("old.txt") == changed
    if arguments == revise {
      expect_revision_written("new.txt", run, two_changes, carried_table)
    } else {
      expect_stop_for(["old.txt"], run, carried_table, :keep_revise)
      expect read_file("new.txt") is none
    }
  })
}

test "it's named once if it's --out under another name, and beside --out if it isn't"
    with scenarios {
  with_engineer(a_year_later, [Visit { lingers: true }], () => {
    (out, named) = each(("./old.txt", "./old.txt"), ("new.txt", "old.txt new.txt"))
    run = say_yes_after(:in_editor, revise.replace("new.txt", out), () => {
      for file in ["old.txt", "new.txt"] { write_file(file, other_table) }
    })

    expect_stop_for(named.words().list(), run, carried_table, :keep_revise)
  })
}

test "a revision stops if another has replaced the table in service first" with scenarios {
  with_engineer(a_year_later, [Visit {}, Visit {}], () => {
    slow = start_command(each(revise, revise_in_place))
    expect becomes_true(5s, () => slow.stderr().contains("for review?"))
    quick = run_command(revise_in_place, input: "y\n")
    expect_stop_for(["old.txt"], say_yes(slow), carried_table, :keep_revise)
    expect read_file("new.txt") is none
    expect_revision_written("old.txt", quick, two_changes, carried_table)
  })
}
