// Opening the table in the editor until it passes.
import server/scenarios { CommandResult, read_file, run_command, write_file }
import ../draft
import ../main { Visit, accepted, inputs, shown, with_engineer, write_question, wrote }
import ../samples { good_table }
import ./setups { Files, docks, drops_hospital, good_summary, mended_blocks, sample, town }

test "the proposal is opened, and can be accepted as it is" with scenarios {
  with_engineer(sample, [Visit {}], () => {
    expect run_command(inputs, input: "y\n") == accepted
    expect draft.read(shown(0)).lines == [
      "# feeder   block  stage  load MW",
      "Mill Road  B1         1   20.000",
      "Quay       B2         2   10.000",
      "Hospital   -          -   60.000",
      "Farm       -          -    6.000",
      "Depot      -          -    4.000",
    ]
  })
}

test "a note can have a comma or a line break" with scenarios {
  with_engineer(docks, [Visit {}], () => {
    run = run_command("feeders.csv bands.csv --out new.txt", input: "y\n")
    expect run.exit_code == 0 and run.stdout.starts_with("System load is 100.000 MW.\n")
    written = samples.rows_of(read_file("new.txt") else panic("the run wrote its table"))
    expect written.map(row => row.feeder).sorted() == ["Dock", "Mill", "Quay", "Town"]
  })
}

test "a faulty table is reopened with comments until it passes" with scenarios {
  skips_a_stage = good_table.replace("B2 2", "B2 3")
  visits = [
    Visit { saves: drops_hospital },
    Visit { saves: skips_a_stage },
    Visit { saves: good_table },
  ]
  with_engineer(sample, visits, () => {
    expect run_command(inputs, input: "y\n") == accepted
    expect shown(1).contains("\nHospital B1 1 60\n#> ^ Hospital is essential")
    expect shown(2).contains("\nQuay B2 3 10\n#> ^ stage 2 is skipped")
  })
}

test "a slip of case or an invisible character doesn't put a block in two stages" with scenarios {
  slip = each("b1", "B1\u{200b}")
  visits = [Visit { saves: mended_blocks.replace("B2", slip) }, Visit { saves: mended_blocks }]
  with_engineer(docks, visits, () => {
    expect run_command(inputs, input: "y\n").exit_code == 0
    expect read_file("table.txt")?.ends_with("#>\n{mended_blocks}") == true
    expect shown(1).contains("\nMill  {slip}  2  10\n#> ^ block {slip} resembles B1 above")
  })
}

const again_question = "The table is unchanged, with 2 problems. Edit it again? [Y/n]\n"

test "a faulty table that's left unchanged is reopened if the engineer wants" with scenarios {
  with_engineer(
    sample,
    [Visit { saves: drops_hospital }, Visit {}, Visit { saves: good_table }],
    () => {
      expect run_command(inputs, input: each("\ny\n", "y\ny\n"))
        == CommandResult { stdout: good_summary, stderr: again_question + write_question + wrote }
      expect shown(2) == shown(1)
    },
  )
}

test "an editor that changes nothing isn't started forever" with scenarios {
  with_engineer(sample, [Visit {}], () => {
    write_file("start.txt", drops_hospital)
    expect run_command("{inputs} --from start.txt", input: each("", "n\n")) == CommandResult {
      exit_code: 1,
      stderr: "{again_question}block-review: nothing was written\n",
    }
  })
}

test "deleting every row gives up" with scenarios {
  with_engineer(
    sample,
    [Visit { saves: each("", "#> Title\n# feeder   block  stage  load MW\n\n") }],
    () => {
      expect run_command(inputs)
        == CommandResult { exit_code: 1, stderr: "block-review: nothing was written\n" }
    },
  )
}

test "an editor that fails stops the run" with scenarios {
  with_engineer(sample, [Visit { exit_code: 1 }], () => {
    expect run_command(inputs)
      == CommandResult { exit_code: 3, stderr: "block-review: the editor exited with code 1\n" }
  })
}

// Encodings and line endings

test "a line that's saved in Latin-1 is reported, and isn't written with a character lost"
    with scenarios {
  in_utf8 = "# checked with René\n{good_table}"
  with_engineer(sample, [Visit {}, Visit { saves: in_utf8 }], () => {
    in_latin1: List<u8> = concat(["# checked with Ren", [u8(0xe9)], "\n{good_table}"])
    write_file("visits/0.text", in_latin1)
    expect run_command(inputs, input: "y\n") == accepted
    expect shown(1)
      .contains("\n# checked with Ren\u{fffd}\n#> ^ a character here wasn't saved as UTF-8")
    expect read_file("table.txt")?.ends_with("#>\n{in_utf8}\n") == true
  })
}

test "a table that's saved with any kind of line ending is read" with scenarios {
  saved = "#> Title\n{good_table}\n".replace("\n", each("\n", "\r\n", "\r"))
  with_engineer(sample, [Visit { saves: saved }], () => {
    expect run_command(inputs, input: "y\n") == accepted
    expect read_file("table.txt")?.ends_with("#>\n{good_table}\n") == true
  })
}

test "a table with CR line endings and one last LF isn't taken for giving up" with scenarios {
  saved = "#> Title\n{good_table}".replace("\n", "\r") + "\n"
  with_engineer(sample, [Visit { saves: saved }], () => {
    expect run_command(inputs, input: "y\n") == accepted
  })
}

test "a row that follows a comment and a CR is checked" with scenarios {
  visits = [
    Visit { saves: "{good_table}\n# moved\rHospital B1 1 60\n" },
    Visit { saves: good_table },
  ]
  with_engineer(sample, visits, () => {
    expect run_command(inputs, input: "y\n") == accepted
    expect shown(1).contains("\nHospital B1 1 60\n#> ^ Hospital is listed 2 times")
  })
}

test "blank lines in a table with CR LF endings are written as they were saved" with scenarios {
  saved = "Bus 1 12 - - 10\n\nBus 11 2 B1 1 10\n\n\nTown - - 80\n"
  feeders = town.feeders.replace("Mill Road", "Bus 1 12").replace("Clinic", "Bus 11 2")
  with_engineer(Files { ..town, feeders }, [Visit { saves: saved.replace("\n", "\r\n") }], () => {
    expect run_command(inputs, input: "y\n").exit_code == 0
    expect read_file("table.txt")?.ends_with("10.00%\n#>\n{saved}") == true
  })
}
