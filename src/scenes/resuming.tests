// Keeping the engineer's edits when a run stops, and starting from a table with --from.
import unix
import server/scenarios {
  HostProcess, becomes_true, main_host, read_file, run_command, start_command, write_file,
}
import ../draft
import ../main {
  Offer, Visit, accepted, after_summary, expect_revision_written, inputs, offered_file, revise,
  shown, wait_for_lingering_editor, with_engineer, write_question,
}
import ../samples { good_table }
import ./setups {
  Files, a_year_later, carried_table, docks, drops_hospital, last_years_table, mended_blocks,
  one_band, sample, this_years_feeders,
}

// Returns the files that README.md says to look for.
fn backups() -> List<Text> {
  var found = List<Text>()
  main_host().edit_disk(disk => {
    found =
      disk.files.keys().filter(path => path.contains("block-review") and path.ends_with(".txt"))
  })

  found
}

// Starting from a table

test "a table that was written can be edited again in place" with scenarios {
  with_engineer(sample, [Visit { saves: "# Agreed\n{good_table}" }, Visit {}], () => {
    expect run_command(inputs, input: "y\n") == accepted
    first = read_file("table.txt")
    expect run_command("{inputs} --from table.txt", input: "y\n").exit_code == 0
    expect read_file("table.txt") == first
  })
}

test "a table with CR line endings can be resumed" with scenarios {
  with_engineer(sample, [Visit {}], () => {
    write_file("start.txt", "#> Title\n{good_table}\n".replace("\n", "\r"))
    expect run_command("{inputs} --from start.txt", input: "y\n") == accepted
  })
}

test "edits can be resumed, however the editing ended" with scenarios {
  ending = each(Visit {}, Visit { saves: "" }, Visit { exit_code: 1 })
  with_engineer(
    sample,
    [Visit { saves: drops_hospital }, ending, Visit { saves: good_table }],
    () => {
      kept = offered_file(run_command(inputs).stderr)
      expect run_command("{inputs} --from {kept}", input: "y\n") == accepted
      expect shown(2) == shown(1)
    },
  )
}

test "resuming after a failed editor starts from what it saved, and not from the visit before"
    with scenarios {
  visits = [Visit { saves: drops_hospital }, Visit { saves: good_table, exit_code: 1 }, Visit {}]
  with_engineer(sample, visits, () => {
    kept = offered_file(run_command(inputs).stderr)
    expect run_command("{inputs} --from {kept}", input: "y\n") == accepted
  })
}

// What's kept, however a run ends

test "comments that are saved while giving up are kept, below the earlier table" with scenarios {
  (saved, comment) = each(("#> Title\n# mine\n\n", "# mine"), ("# Quay B1 1 10", "# Quay B1 1 10"))
  with_engineer(sample, [Visit { saves: drops_hospital }, Visit { saves: saved }], () => {
    run = run_command(inputs)
    expect run.exit_code == 1 and run.stderr.starts_with("block-review: nothing was written\n")
    expect read_file(offered_file(run.stderr)) == "{drops_hospital}\n{comment}\n"
  })
}

test "edits are kept if the engineer says no, or the table can't be written" with scenarios {
  with_engineer(sample, [Visit { saves: good_table }], () => {
    (answer, exit_code) = each(("n\n", 1), ("y\n", 3))
    process = start_command(inputs)
    expect becomes_true(5s, () => process.stderr().contains("for review?"))
    main_host().edit_disk(disk => { disk.free_bytes = 0 })
    process.type_text(answer)
    expect process.wait_for_exit(5s) == exit_code
    expect read_file(offered_file(process.stderr())) == "{good_table}\n"
  })
}

test "what a failing editor saved isn't accepted, or lost" with scenarios {
  with_engineer(sample, [Visit { saves: good_table, exit_code: 1 }], () => {
    run = run_command(inputs, input: "y\n")
    expect run.exit_code == 3 and read_file("table.txt") is none
    expect read_file(offered_file(run.stderr)) == good_table
  })
}

test "edits outlast a kill, and are tidied away once the table is written" with scenarios {
  with_engineer(sample, [Visit { saves: good_table }], () => {
    process = start_command(inputs)
    expect becomes_true(5s, () => process.stderr().contains(write_question))
    if each(true, false) {
      process.signal(:kill)
      expect backups().map(path => read_file(path)) == ["{good_table}\n"]
    } else {
      process.type_text("y\n")
      expect process.wait_for_exit(5s) == 0 and backups().is_empty()
    }
  })
}

test "what's saved in an open editor outlasts a lost terminal or a kill" with scenarios {
  visits = [Visit { saves: drops_hospital }, Visit { saves: good_table, lingers: true }]
  with_engineer(sample, visits, () => {
    process = start_command(inputs, has_terminal: true)
    wait_for_lingering_editor()
    signal: unix.SignalKind = each(:hup, :term, :kill)
    process.signal(signal)
    expect process.wait_for_exit(10s) is some(code) and code != 0
    expect read_file("table.txt") is none
    kept = backups().filter_map(path => read_file(path))
    expect kept.size == 2 and kept.has(good_table) and kept.has("{drops_hospital}\n")
    if signal != :kill {
      expect backups().all(path => path.contains("block-review-"))
      expect backups()
        .all(path => process.terminal_output().contains(path.cut_last('/').1 else path))
    }
  })
}

test "Ctrl-C at a plain question says where the edits are" with scenarios {
  with_engineer(sample, [Visit { saves: good_table }], () => {
    process = start_command(inputs)
    expect becomes_true(5s, () => process.stderr().contains(write_question))
    process.signal(:int)
    expect process.wait_for_exit(10s) == 130
    expect read_file(offered_file(process.stderr())) == "{good_table}\n"
  })
}

test "any request to stop, at any question, ends the run and names the edits" with scenarios {
  (saved, question) = each((Text(good_table), "for review?"), (drops_hospital, "Edit it again?"))
  var visits: List<Visit> = [Visit { saves: saved }]
  if saved == drops_hospital { visits.push(Visit {}) }
  with_engineer(sample, visits, () => {
    process = start_command("TERM={each("xterm", "dumb")} {inputs}", has_terminal: true)
    expect becomes_true(5s, () => process.terminal_output().contains(question))
    signal: unix.SignalKind = each(:hup, :int, :quit, :term)
    process.signal(signal)
    expect process.wait_for_exit(10s) == signal.exit_code()
    expect read_file(offered_file(process.terminal_output())) == "{saved}\n"
    expect read_file("table.txt") is none
  })
}

type Ending =
  | says_no
  | gives_up
  | editor_fails
  | terminal_is_lost
  | is_terminated
  | input_changes
  | disk_fills

fn last_visit(ending: Ending) -> Visit {
  Visit {
    saves: if ending is :gives_up { "" } else { good_table },
    lingers: true,
    exit_code: if ending is :editor_fails { 1 } else { 0 },
  }
}

// Does what's left to do once the editor of `last_visit` has saved.
fn bring_about(ending: Ending, process: HostProcess) {
  wait_for_lingering_editor()
  match ending {
    :says_no => process.type_text("n\n")
    :gives_up | :editor_fails => {}
    :terminal_is_lost => process.signal(:hup)
    :is_terminated => process.signal(:term)
    :input_changes => {
      write_file("bands.csv", one_band)
      process.type_text("y\n")
    }
    :disk_fills => {
      expect becomes_true(5s, () => process.stderr().contains(write_question))
      main_host().edit_disk(disk => { disk.free_bytes = 0 })
      process.type_text("y\n")
    }
  }
}

test "however a run ends, its one offer has the last save, and keeps any --revise" with scenarios {
  ending = each(Ending.all)
  (options, offer) = each(
    ("", Offer.run_again),
    (" --from old.txt", Offer.run_again),
    (" --revise old.txt", Offer.keep_revise),
    (" --revise old.txt --from old.txt", Offer.keep_revise),
  )

  // Giving up saves no rows, so there's only an offer if an earlier visit did.
  var visits = List<Visit>()
  if ending is :gives_up or each(false, true) { visits.push(Visit { saves: drops_hospital }) }
  visits.push(last_visit(ending))
  last_save = if ending is :gives_up { drops_hospital } else { Text(good_table) }

  with_engineer(Files { ..sample, in_service: good_table.replace("B2", "B9") }, visits, () => {
    process = start_command("{inputs}{options}")
    bring_about(ending, process)
    expect process.wait_for_exit(10s) is some(code) and code != 0
    stderr = process.stderr()
    expect stderr.count("--from") == 1
    expect read_file(offered_file(stderr, offer))?.trim_end() == last_save

    // Any earlier copy is named too.
    expect backups().all(path => stderr.contains(path.cut_last('/').1 else path))
  })
}

test "whatever fails after the yes, the file is whole and the edits are somewhere" with scenarios {
  with_engineer(sample, [Visit { saves: good_table }], () => {
    replaces = each(false, true)
    if replaces { write_file("table.txt", "old") }
    before = read_file("table.txt")
    process = start_command(inputs)
    expect becomes_true(5s, () => process.stderr().contains("for review?"))
    simulate(() => {
      process.type_text("y\n")
      _ = process.wait_for_exit(1m)
    })

    after = read_file("table.txt")
    is_written = after?.starts_with("#> Block table") == true
      and after?.ends_with("#>\n{good_table}\n") == true
    if not is_written {
      expect after == before and process.exit_code() != 0
      expect backups().map(path => read_file(path)) == ["{good_table}\n"]
    }
  })
}

// Resuming a revision

test "with --from too, nothing is carried forward" with scenarios {
  with_engineer(a_year_later, [Visit {}], () => {
    expect run_command("{revise} --from old.txt").exit_code == 1
    expect draft.read(shown(0)) == draft.read(last_years_table)
  })
}

test "a revision is resumed with its changes counted from the table in service" with scenarios {
  mended = carried_table
    .replace("Clinic      B2  2", "Clinic - -")
    .replace("New Estate  -   -", "New Estate B2 2")
    .replace("B1  1", "A 1")
  four_changes = """
    Changes from the table in service: 4
    Clinic: B2 stage 2 -> not dropped
    Mill Road: B1 stage 1 -> A stage 1
    New Estate: new -> B2 stage 2
    Old Quay: not dropped -> retired

    """

  feeders = this_years_feeders.replace("Clinic,9,no", "Clinic,9,yes")
  with_engineer(Files { ..a_year_later, feeders }, [Visit { saves: mended }, Visit {}], () => {
    first = run_command(revise, input: "n\n")
    expect shown(0).starts_with("#> This table has 1 problem.\n")
    expect shown(0).contains("\nClinic      B2  2       9\n#> ^ Clinic is essential")
    expect first.exit_code == 1 and after_summary(first.stdout) == four_changes
    expect read_file("new.txt") is none

    second = run_command("{revise} --from {offered_file(first.stderr, :keep_revise)}", input: "y\n")
    expect_revision_written("new.txt", second, four_changes, mended)
  })
}

test "a revision in place that's resumed as offered keeps its list of changes" with scenarios {
  spares_dock = mended_blocks.replace("Dock  B1  1", "Dock  -   -")
  with_engineer(docks, [Visit { saves: spares_dock }, Visit {}], () => {
    write_file("new.txt", mended_blocks)
    arguments = "feeders.csv bands.csv --revise new.txt --out new.txt"
    first = run_command(arguments, input: "n\n")
    expect first.exit_code == 1

    resumed =
      run_command("{arguments} --from {offered_file(first.stderr, :keep_revise)}", input: "y\n")
    list = "Changes from the table in service: 1\nDock: B1 stage 1 -> not dropped\n"
    expect_revision_written("new.txt", resumed, list, spares_dock)
  })
}
