// These tests run the real main on a simulated machine, with a scripted engineer at the editor.
import tasks
import server/scenarios {
  CommandResult, HostProcess, becomes_true, read_file, run_command, write_file,
}
import ./samples { good_table }
import ./scenes/setups {
  Files, docks, drops_clinic, drops_hospital, good_summary, mended_blocks, sample, town,
}

pub const inputs = "feeders.csv bands.csv --out table.txt"
pub const revise = "feeders.csv bands.csv --revise old.txt --out new.txt"
pub const write_question = "Write this table to table.txt for review? [y/N]\n"
const wrote = "block-review: wrote table.txt\n"
pub const accepted = CommandResult { stdout: good_summary, stderr: write_question + wrote }

// What the engineer does with the editor once. With no `saves`, the file is left as it is. An
// editor that `lingers` stays open for a second after that.
pub data Visit { saves: Text? = none, lingers: Bool = false, exit_code: u8 = 0 }

pub const saves_and_lingers = Visit { saves: drops_clinic, lingers: true }

// Stands in for the shell that runs the editor. On visit N, it copies what it's shown to shown/N,
// and does what visits/N says.
fn fake_editor() -> u8 {
  {
    file = system.any_path(Env.get("APP_FILE") else panic("`any_editor` names the file there"))
    io.make_folders("shown")
    number = io.list_names("shown").size
    io.save("shown/{number}", io.read(file))
    if io.exists("visits/{number}.text") { io.save(file, io.read("visits/{number}.text")) }
    if io.exists("visits/{number}.lingers") {
      io.save("lingering", "")
      _ = tasks.sleep(1s)
    }

    io.read("visits/{number}")[0]
  } catch e {
    panic("the editor was opened too often, or on a bad file: {e}")
  }
}

// Runs the scene on a machine with these files, and expects the editor to get just these visits.
pub fn with_engineer(files: Files, visits: [Visit], scene: fn()) {
  settings: [Str] = ["EDITOR=edit", "TMPDIR=temp"]
  scenarios.run(
    main,
    autostart: false,
    settings: settings,
    other_programs: _ => fake_editor(),
    () => {
      write_file("feeders.csv", files.feeders)
      write_file("bands.csv", files.bands)
      if files.in_service is some(table) { write_file("old.txt", table) }
      write_file("temp/.keep", "")
      for number, visit in visits {
        write_file("visits/{number}", [visit.exit_code])
        if visit.saves is some(text) { write_file("visits/{number}.text", text) }
        if visit.lingers { write_file("visits/{number}.lingers", "") }
      }

      scene()
      for number in 0..visits.size { expect read_file("shown/{number}") is not none }
    },
  )
}

pub fn shown(visit: Int) -> Text {
  read_file("shown/{visit}") else panic("there was no such visit")
}

pub fn wait_for_lingering_editor() {
  expect becomes_true(5s, () => read_file("lingering") is not none)
}

pub fn say_yes(process: HostProcess) -> CommandResult {
  process.type_text("y\n")
  exit_code = process.wait_for_exit(5s) else panic("the run didn't end")
  CommandResult { exit_code, stdout: process.stdout(), stderr: process.stderr() }
}

// How a run that stops says to resume it.
pub table Offer | words: Str {
  run_again     | "run again with"
  keep_revise   | "keep --revise and add"
}

// Returns the path that a run offered for --from, in those words.
pub fn offered_file(output: Str, offer: Offer = :run_again) -> Text {
  (_, some(rest)) = output.cut_text("block-review: to resume your edits, {offer.words} --from ")
    else panic("there was no such offer")
  rest.trim()
}

pub fn refusal(message: Str) -> CommandResult {
  CommandResult { exit_code: 2, stderr: "block-review: {message}\n" }
}

// Returns what follows the summary's last row.
pub fn after_summary(text: Str) -> Text {
  (_, some(rest)) = text.cut_text("\n  all ") else panic("there's no summary")
  rest.cut('\n').1 else ""
}

// The file has the run's whole summary, which ends with this list, and then this table.
pub fn expect_revision_written(file: Str, run: CommandResult, list: Str, table: Str) {
  expect run.exit_code == 0 and after_summary(run.stdout) == list
  summary = run.stdout.lines().map(line => "#> {line}\n").join("")
  expect read_file(file) == "#> Block table for review\n#>\n{summary}#>\n{table}"
}

test "the proposal is opened, and can be accepted as it is" with scenarios {
  with_engineer(sample, [Visit {}], () => {
    expect run_command(inputs, input: "y\n") == accepted
    expect draft.read(shown(0)).lines == [
      "# feeder   block  stage  load MW",
      "Mill Road  B1         1   20.000",
      "Quay       B2         2   10.000",
      "Hospital   -          -   60.000",
      "Farm       -          -    6.000",
      "Depot      -          -    4.000",
    ]
  })
}

test "a faulty table is reopened with comments until it passes" with scenarios {
  skips_a_stage = good_table.replace("B2 2", "B2 3")
  visits = [
    Visit { saves: drops_hospital },
    Visit { saves: skips_a_stage },
    Visit { saves: good_table },
  ]
  with_engineer(sample, visits, () => {
    expect run_command(inputs, input: "y\n") == accepted
    expect shown(1).contains("\nHospital B1 1 60\n#> ^ Hospital is essential")
    expect shown(2).contains("\nQuay B2 3 10\n#> ^ stage 2 is skipped")
  })
}

const again_question = "The table is unchanged, with 2 problems. Edit it again? [Y/n]\n"

test "a faulty table that's left unchanged is reopened if the engineer wants" with scenarios {
  with_engineer(
    sample,
    [Visit { saves: drops_hospital }, Visit {}, Visit { saves: good_table }],
    () => {
      expect run_command(inputs, input: each("\ny\n", "y\ny\n"))
        == CommandResult { stdout: good_summary, stderr: again_question + write_question + wrote }
      expect shown(2) == shown(1)
    },
  )
}

test "an editor that changes nothing isn't started forever" with scenarios {
  with_engineer(sample, [Visit {}], () => {
    write_file("start.txt", drops_hospital)
    expect run_command("{inputs} --from start.txt", input: each("", "n\n")) == CommandResult {
      exit_code: 1,
      stderr: "{again_question}block-review: nothing was written\n",
    }
  })
}

test "deleting every row gives up" with scenarios {
  with_engineer(
    sample,
    [Visit { saves: each("", "#> Title\n# feeder   block  stage  load MW\n\n") }],
    () => {
      expect run_command(inputs)
        == CommandResult { exit_code: 1, stderr: "block-review: nothing was written\n" }
    },
  )
}

test "an editor that fails stops the run" with scenarios {
  with_engineer(sample, [Visit { exit_code: 1 }], () => {
    expect run_command(inputs)
      == CommandResult { exit_code: 3, stderr: "block-review: the editor exited with code 1\n" }
  })
}

test "a line that's saved in Latin-1 is reported, and isn't written with a character lost"
    with scenarios {
  in_utf8 = "# checked with René\n{good_table}"
  with_engineer(sample, [Visit {}, Visit { saves: in_utf8 }], () => {
    in_latin1: List<u8> = concat(["# checked with Ren", [u8(0xe9)], "\n{good_table}"])
    write_file("visits/0.text", in_latin1)
    expect run_command(inputs, input: "y\n") == accepted
    expect shown(1)
      .contains("\n# checked with Ren\u{fffd}\n#> ^ a character here wasn't saved as UTF-8")
    expect read_file("table.txt")?.ends_with("#>\n{in_utf8}\n") == true
  })
}

test "a table that's saved with any kind of line ending is read" with scenarios {
  saved = "#> Title\n{good_table}\n".replace("\n", each("\n", "\r\n", "\r"))
  with_engineer(sample, [Visit { saves: saved }], () => {
    expect run_command(inputs, input: "y\n") == accepted
    expect read_file("table.txt")?.ends_with("#>\n{good_table}\n") == true
  })
}

test "a table with CR line endings and one last LF isn't taken for giving up" with scenarios {
  saved = "#> Title\n{good_table}".replace("\n", "\r") + "\n"
  with_engineer(sample, [Visit { saves: saved }], () => {
    expect run_command(inputs, input: "y\n") == accepted
  })
}

test "a row that follows a comment and a CR is checked" with scenarios {
  visits = [
    Visit { saves: "{good_table}\n# moved\rHospital B1 1 60\n" },
    Visit { saves: good_table },
  ]
  with_engineer(sample, visits, () => {
    expect run_command(inputs, input: "y\n") == accepted
    expect shown(1).contains("\nHospital B1 1 60\n#> ^ Hospital is listed 2 times")
  })
}

test "blank lines in a table with CR LF endings are written as they were saved" with scenarios {
  saved = "Bus 1 12 - - 10\n\nBus 11 2 B1 1 10\n\n\nTown - - 80\n"
  feeders = town.feeders.replace("Mill Road", "Bus 1 12").replace("Clinic", "Bus 11 2")
  with_engineer(Files { ..town, feeders }, [Visit { saves: saved.replace("\n", "\r\n") }], () => {
    expect run_command(inputs, input: "y\n").exit_code == 0
    expect read_file("table.txt")?.ends_with("10.00%\n#>\n{saved}") == true
  })
}

test "a note can have a comma or a line break" with scenarios {
  with_engineer(docks, [Visit {}], () => {
    run = run_command("feeders.csv bands.csv --out new.txt", input: "y\n")
    expect run.exit_code == 0 and run.stdout.starts_with("System load is 100.000 MW.\n")
    written = samples.rows_of(read_file("new.txt") else panic("the run wrote its table"))
    expect written.map(row => row.feeder).sorted() == ["Dock", "Mill", "Quay", "Town"]
  })
}

test "a slip of case or an invisible character doesn't put a block in two stages" with scenarios {
  slip = each("b1", "B1\u{200b}")
  visits = [Visit { saves: mended_blocks.replace("B2", slip) }, Visit { saves: mended_blocks }]
  with_engineer(docks, visits, () => {
    expect run_command(inputs, input: "y\n").exit_code == 0
    expect read_file("table.txt")?.ends_with("#>\n{mended_blocks}") == true
    expect shown(1).contains("\nMill  {slip}  2  10\n#> ^ block {slip} resembles B1 above")
  })
}
