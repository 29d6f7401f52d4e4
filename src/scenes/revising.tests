// Carrying the table in service forward with --revise, and listing the changes.
import server/scenarios { becomes_true, read_file, run_command, start_command }
import ../main {
  Visit, after_summary, expect_revision_written, inputs, offered_file, revise, shown, with_engineer,
}
import ./setups {
  Files, a_year_later, carried_table, docks, last_years_table, mended_blocks, renamed,
  renamed_feeders, table_with_new_names, two_changes,
}

const no_changes = "Changes from the table in service: 0\n"

test "the table in service is carried forward, and can be accepted as it is" with scenarios {
  with_engineer(a_year_later, [Visit {}], () => {
    expect_revision_written(
      "new.txt",
      run_command(revise, input: "y\n"),
      two_changes,
      carried_table,
    )
    expect shown(0).starts_with("#> This table passes every check.\n")
    expect read_file("old.txt") == last_years_table
  })
}

test "a revision that's revised again in place has no changes, and the same lines" with scenarios {
  with_engineer(a_year_later, [Visit {}, Visit {}], () => {
    expect run_command(revise, input: "y\n").exit_code == 0
    again = run_command("feeders.csv bands.csv --revise new.txt --out new.txt", input: "y\n")
    expect_revision_written("new.txt", again, no_changes, carried_table)
  })
}

test "a control character is replaced alike in the list that's shown and the one that's written"
    with scenarios {
  in_service = last_years_table.replace("Old Quay", "Old\u{1b}[2KQuay")
  with_engineer(Files { ..a_year_later, in_service }, [Visit {}], () => {
    expect_revision_written(
      "new.txt",
      run_command(revise, input: "y\n"),
      two_changes.replace("Old Quay", "Old\u{fffd}[2KQuay"),
      carried_table.replace("Old Quay", "Old\u{1b}[2KQuay"),
    )
  })
}

test "the list of changes is on the terminal that asks, wherever the output goes" with scenarios {
  with_engineer(a_year_later, [Visit {}], () => {
    is_piped = each(false, true)
    process = start_command(revise, has_piped_output: is_piped, has_terminal: true)
    expect becomes_true(5s, () => process.terminal_output().contains("for review?"))
    expect after_summary(process.terminal_output().replace("\r\n", "\n")).starts_with(two_changes)
    if is_piped { expect after_summary(process.stdout()) == two_changes }
  })
}

test "a block under a second spelling is carried forward, and is at fault" with scenarios {
  in_service = "Quay  B1  1  10\nMill  b1  2  10\nDock  b1  1   1\nTown  -   -  79\n"
  with_engineer(Files { ..docks, in_service }, [Visit { saves: mended_blocks }], () => {
    run = run_command(revise, input: "y\n")
    expect shown(0).ends_with("""
      #>
      Quay  B1  1  10
      Mill  b1  2  10
      #> ^ block b1 resembles B1 above; retype it as that, or give it another name
      Dock  b1  1   1
      #> ^ block b1 resembles B1 above; retype it as that, or give it another name
      #> ^ block b1 is in stage 2 above, and can't be in two
      Town  -   -  79

      """)

    list = """
      Changes from the table in service: 2
      Dock: b1 stage 1 -> B1 stage 1
      Mill: b1 stage 2 -> B2 stage 2

      """
    expect_revision_written("new.txt", run, list, mended_blocks)
  })
}

// Renamed feeders

test "renamed feeders keep their blocks, and give the crews no work" with scenarios {
  with_engineer(renamed, [Visit {}], () => {
    expect_revision_written(
      "new.txt",
      run_command(revise, input: "y\n"),
      no_changes,
      table_with_new_names,
    )
    expect shown(0).starts_with("#> This table passes every check.\n")
  })
}

test "a renamed feeder that's moved has both names, until that table is in service" with scenarios {
  moved = table_with_new_names
    .replace("Mill Lane   B1  1", "Mill Lane - -")
    .replace("Wharf       -   -", "Wharf B1 1")
  with_both_names = """
    Changes from the table in service: 2
    Mill Lane (was Mill Road): B1 stage 1 -> not dropped
    Wharf (was HARBOUR): not dropped -> B1 stage 1

    """
  moved_back = """
    Changes from the table in service: 2
    Mill Lane: not dropped -> B1 stage 1
    Wharf: B1 stage 1 -> not dropped

    """

  with_engineer(
    renamed,
    [Visit { saves: moved }, Visit {}, Visit { saves: table_with_new_names }],
    () => {
      first = run_command(revise, input: "n\n")
      expect first.exit_code == 1 and after_summary(first.stdout) == with_both_names

      resumed =
        run_command("{revise} --from {offered_file(first.stderr, :keep_revise)}", input: "y\n")
      expect_revision_written("new.txt", resumed, with_both_names, moved)

      next = run_command("feeders.csv bands.csv --revise new.txt --out new.txt", input: "y\n")
      expect_revision_written("new.txt", next, moved_back, table_with_new_names)
    },
  )
}

test "the table that's edited has to use today's names" with scenarios {
  with_engineer(renamed, [Visit {}], () => {
    expect run_command("{revise} --from old.txt").exit_code == 1
    expect shown(0).contains("\n#> ^ Mill Road isn't a known feeder\n")
  })
}

test "without --revise, a former name can be any feeder's" with scenarios {
  feeders = renamed_feeders.replace("Harbour", each("CLINIC", "Mill Road"))
  with_engineer(Files { ..renamed, feeders }, [Visit {}], () => {
    expect run_command(inputs, input: "y\n").exit_code == 0
  })
}
