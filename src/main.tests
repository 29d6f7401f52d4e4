// These tests run the real main on a simulated machine, with a scripted engineer at the editor.
import sim
import tasks
import server/scenarios {
  CommandResult, HostProcess, becomes_true, read_file, run_command, start_command, write_file,
}
import ./samples { good_table }
import ./scenes/setups {
  Files, a_year_later, carried_table, docks, drops_clinic, drops_hospital, good_summary,
  last_years_table, mended_blocks, old_table, one_band, other_table, renamed, renamed_feeders,
  sample, table_with_new_names, town, two_changes,
}

pub const inputs = "feeders.csv bands.csv --out table.txt"
pub const revise = "feeders.csv bands.csv --revise old.txt --out new.txt"
pub const write_question = "Write this table to table.txt for review? [y/N]\n"
const wrote = "block-review: wrote table.txt\n"
pub const accepted = CommandResult { stdout: good_summary, stderr: write_question + wrote }

// What the engineer does with the editor once. With no `saves`, the file is left as it is. An
// editor that `lingers` stays open for a second after that.
pub data Visit { saves: Text? = none, lingers: Bool = false, exit_code: u8 = 0 }

const saves_and_lingers = Visit { saves: drops_clinic, lingers: true }

// Stands in for the shell that runs the editor. On visit N, it copies what it's shown to shown/N,
// and does what visits/N says.
fn fake_editor() -> u8 {
  {
    file = system.any_path(Env.get("APP_FILE") else panic("`any_editor` names the file there"))
    io.make_folders("shown")
    number = io.list_names("shown").size
    io.save("shown/{number}", io.read(file))
    if io.exists("visits/{number}.text") { io.save(file, io.read("visits/{number}.text")) }
    if io.exists("visits/{number}.lingers") {
      io.save("lingering", "")
      _ = tasks.sleep(1s)
    }

    io.read("visits/{number}")[0]
  } catch e {
    panic("the editor was opened too often, or on a bad file: {e}")
  }
}

// Runs the scene on a machine with these files, and expects the editor to get just these visits.
pub fn with_engineer(files: Files, visits: [Visit], scene: fn()) {
  settings: [Str] = ["EDITOR=edit", "TMPDIR=temp"]
  scenarios.run(
    main,
    autostart: false,
    settings: settings,
    other_programs: _ => fake_editor(),
    () => {
      write_file("feeders.csv", files.feeders)
      write_file("bands.csv", files.bands)
      if files.in_service is some(table) { write_file("old.txt", table) }
      write_file("temp/.keep", "")
      for number, visit in visits {
        write_file("visits/{number}", [visit.exit_code])
        if visit.saves is some(text) { write_file("visits/{number}.text", text) }
        if visit.lingers { write_file("visits/{number}.lingers", "") }
      }

      scene()
      for number in 0..visits.size { expect read_file("shown/{number}") is not none }
    },
  )
}

pub fn shown(visit: Int) -> Text {
  read_file("shown/{visit}") else panic("there was no such visit")
}

pub fn wait_for_lingering_editor() {
  expect becomes_true(5s, () => read_file("lingering") is not none)
}

fn say_yes(process: HostProcess) -> CommandResult {
  process.type_text("y\n")
  exit_code = process.wait_for_exit(5s) else panic("the run didn't end")
  CommandResult { exit_code, stdout: process.stdout(), stderr: process.stderr() }
}

// How a run that stops says to resume it.
pub table Offer | words: Str {
  run_again     | "run again with"
  keep_revise   | "keep --revise and add"
}

// Returns the path that a run offered for --from, in those words.
pub fn offered_file(output: Str, offer: Offer = :run_again) -> Text {
  (_, some(rest)) = output.cut_text("block-review: to resume your edits, {offer.words} --from ")
    else panic("there was no such offer")
  rest.trim()
}

pub fn refusal(message: Str) -> CommandResult {
  CommandResult { exit_code: 2, stderr: "block-review: {message}\n" }
}

// Returns what follows the summary's last row.
pub fn after_summary(text: Str) -> Text {
  (_, some(rest)) = text.cut_text("\n  all ") else panic("there's no summary")
  rest.cut('\n').1 else ""
}

// The file has the run's whole summary, which ends with this list, and then this table.
pub fn expect_revision_written(file: Str, run: CommandResult, list: Str, table: Str) {
  expect run.exit_code == 0 and after_summary(run.stdout) == list
  summary = run.stdout.lines().map(line => "#> {line}\n").join("")
  expect read_file(file) == "#> Block table for review\n#>\n{summary}#>\n{table}"
}

test "the proposal is opened, and can be accepted as it is" with scenarios {
  with_engineer(sample, [Visit {}], () => {
    expect run_command(inputs, input: "y\n") == accepted
    expect draft.read(shown(0)).lines == [
      "# feeder   block  stage  load MW",
      "Mill Road  B1         1   20.000",
      "Quay       B2         2   10.000",
      "Hospital   -          -   60.000",
      "Farm       -          -    6.000",
      "Depot      -          -    4.000",
    ]
  })
}

test "a faulty table is reopened with comments until it passes" with scenarios {
  skips_a_stage = good_table.replace("B2 2", "B2 3")
  visits = [
    Visit { saves: drops_hospital },
    Visit { saves: skips_a_stage },
    Visit { saves: good_table },
  ]
  with_engineer(sample, visits, () => {
    expect run_command(inputs, input: "y\n") == accepted
    expect shown(1).contains("\nHospital B1 1 60\n#> ^ Hospital is essential")
    expect shown(2).contains("\nQuay B2 3 10\n#> ^ stage 2 is skipped")
  })
}

const again_question = "The table is unchanged, with 2 problems. Edit it again? [Y/n]\n"

test "a faulty table that's left unchanged is reopened if the engineer wants" with scenarios {
  with_engineer(
    sample,
    [Visit { saves: drops_hospital }, Visit {}, Visit { saves: good_table }],
    () => {
      expect run_command(inputs, input: each("\ny\n", "y\ny\n"))
        == CommandResult { stdout: good_summary, stderr: again_question + write_question + wrote }
      expect shown(2) == shown(1)
    },
  )
}

test "an editor that changes nothing isn't started forever" with scenarios {
  with_engineer(sample, [Visit {}], () => {
    write_file("start.txt", drops_hospital)
    expect run_command("{inputs} --from start.txt", input: each("", "n\n")) == CommandResult {
      exit_code: 1,
      stderr: "{again_question}block-review: nothing was written\n",
    }
  })
}

test "deleting every row gives up" with scenarios {
  with_engineer(
    sample,
    [Visit { saves: each("", "#> Title\n# feeder   block  stage  load MW\n\n") }],
    () => {
      expect run_command(inputs)
        == CommandResult { exit_code: 1, stderr: "block-review: nothing was written\n" }
    },
  )
}

test "an editor that fails stops the run" with scenarios {
  with_engineer(sample, [Visit { exit_code: 1 }], () => {
    expect run_command(inputs)
      == CommandResult { exit_code: 3, stderr: "block-review: the editor exited with code 1\n" }
  })
}

test "the file has the summary and the engineer's lines, and none of the old comments"
    with scenarios {
  with_engineer(sample, [Visit { saves: "# Agreed\n#> ^ an old fault\n{good_table}" }], () => {
    expect run_command(inputs, input: "YES\n") == accepted
    expect read_file("table.txt") == """
      #> Block table for review
      #>
      #> System load is 100.000 MW.
      #> stage  feeders  shed MW   share        target      target MW
      #>     1        1   20.000  20.00%  20.00-24.00%  20.000-24.000
      #>     2        1   10.000  10.00%   6.00-14.00%   6.000-14.000
      #>   all        2   30.000  30.00%
      #>
      # Agreed
      {good_table}

      """
  })
}

test "a line that's saved in Latin-1 is reported, and isn't written with a character lost"
    with scenarios {
  in_utf8 = "# checked with René\n{good_table}"
  with_engineer(sample, [Visit {}, Visit { saves: in_utf8 }], () => {
    in_latin1: List<u8> = concat(["# checked with Ren", [u8(0xe9)], "\n{good_table}"])
    write_file("visits/0.text", in_latin1)
    expect run_command(inputs, input: "y\n") == accepted
    expect shown(1)
      .contains("\n# checked with Ren\u{fffd}\n#> ^ a character here wasn't saved as UTF-8")
    expect read_file("table.txt")?.ends_with("#>\n{in_utf8}\n") == true
  })
}

test "nothing is written without a yes" with scenarios {
  with_engineer(sample, [Visit {}], () => {
    expect run_command(inputs, input: each("", "\n", "no\n", "yep\n")).exit_code == 1
    expect read_file("table.txt") is none
  })
}

test "on a terminal, only a yes writes the table" with scenarios {
  with_engineer(sample, [Visit {}], () => {
    keys = each("y\r", "n\r", "\r", "\u{3}", "\u{4}")
    process = start_command(inputs, has_terminal: true)
    expect becomes_true(5s, () => process.terminal_output().contains("for review?"))
    expect process.terminal_output().contains("20.00%")
    process.type_text(keys)
    expect process.wait_for_exit(5s) == if keys == "y\r" { 0 } else { 1 }
    expect (read_file("table.txt") is not none) == (keys == "y\r")
  })
}

test "the summary is on the terminal that asks, once, wherever the output goes" with scenarios {
  with_engineer(sample, [Visit {}], () => {
    is_piped = each(false, true)
    process = start_command(
      "TERM={each("xterm", "dumb")} {inputs}",
      has_piped_output: is_piped,
      has_terminal: true,
    )
    expect becomes_true(5s, () => process.terminal_output().contains("for review?"))
    expect process.terminal_output().replace("\r\n", "\n").count(good_summary) == 1
    if is_piped { expect process.stdout() == good_summary }
  })
}

test "what's typed while the editor is open doesn't answer the last question" with scenarios {
  with_engineer(sample, [Visit { lingers: true }], () => {
    process = start_command("TERM={each("xterm", "dumb")} {inputs}", has_terminal: true)
    wait_for_lingering_editor()
    process.type_text(each("y\r", "y", "y\ry\ryes\r", "n\r"))
    expect becomes_true(5s, () => process.terminal_output().contains("for review?"))
    expect process.wait_for_exit(5s) is none and read_file("table.txt") is none

    // Enter by itself is still a no, even if a y was left waiting for it.
    (keys, exit_code) = each(("y\r", 0), ("\r", 1))
    process.type_text(keys)
    expect process.wait_for_exit(5s) == exit_code
    expect (read_file("table.txt") is not none) == (exit_code == 0)
  })
}

test "the question says when a file would be replaced" with scenarios {
  with_engineer(sample, [Visit {}, Visit {}], () => {
    write_file("table.txt", "old")
    expect run_command(inputs, input: "n\n").stderr.starts_with("Replace table.txt with this table")
    expect read_file("table.txt") == "old"
    expect run_command(inputs, input: "y\n").exit_code == 0
    expect read_file("table.txt")?.starts_with("#> Block table for review") == true
  })
}

test "of two engineers who are asked at once, the second doesn't overwrite the first"
    with scenarios {
  with_engineer(sample, [Visit { saves: "# slow\n{good_table}" }, Visit {}], () => {
    slow = start_command(inputs)
    expect becomes_true(5s, () => slow.stderr().contains(write_question))
    expect run_command(inputs, input: "y\n") == accepted
    first = read_file("table.txt")
    slow.type_text("y\n")
    expect slow.wait_for_exit(5s) == 3
    expect read_file("table.txt") == first
  })
}

test "a table that's saved with any kind of line ending is read" with scenarios {
  saved = "#> Title\n{good_table}\n".replace("\n", each("\n", "\r\n", "\r"))
  with_engineer(sample, [Visit { saves: saved }], () => {
    expect run_command(inputs, input: "y\n") == accepted
    expect read_file("table.txt")?.ends_with("#>\n{good_table}\n") == true
  })
}

test "a table with CR line endings and one last LF isn't taken for giving up" with scenarios {
  saved = "#> Title\n{good_table}".replace("\n", "\r") + "\n"
  with_engineer(sample, [Visit { saves: saved }], () => {
    expect run_command(inputs, input: "y\n") == accepted
  })
}

test "a row that follows a comment and a CR is checked" with scenarios {
  visits = [
    Visit { saves: "{good_table}\n# moved\rHospital B1 1 60\n" },
    Visit { saves: good_table },
  ]
  with_engineer(sample, visits, () => {
    expect run_command(inputs, input: "y\n") == accepted
    expect shown(1).contains("\nHospital B1 1 60\n#> ^ Hospital is listed 2 times")
  })
}

const essential_clinic = town.feeders.replace("Clinic,10,no", "Clinic,10,yes")

type Pause = in_editor | at_question

// Runs a review that ends with a yes, and calls `meanwhile` at the pause.
fn say_yes_after(pause: Pause, arguments: Str, meanwhile: fn()) -> CommandResult {
  process = start_command(arguments)
  wait_for_lingering_editor()
  if pause is :in_editor { meanwhile() }
  expect becomes_true(5s, () => process.stderr().contains("for review?"))
  if pause is :at_question { meanwhile() }
  say_yes(process)
}

// The run says that just these files have changed, each once, and offers the table `kept`.
fn expect_stop_for(changed: [Str], run: CommandResult, kept: Str, offer: Offer = :run_again) {
  expect run.exit_code == 3
  expect run.stderr.lines().filter(line => line.contains("changed during the review")).join("\n")
    == changed.map(file => "block-review: {file} changed during the review").join("\n")
  expect read_file(offered_file(run.stderr, offer)) == kept
}

test "a feeder that's marked essential during the review isn't written in a block" with scenarios {
  with_engineer(town, [saves_and_lingers, Visit {}], () => {
    run = say_yes_after(each(Pause.all), inputs, () => write_file("feeders.csv", essential_clinic))
    expect_stop_for(["feeders.csv"], run, drops_clinic)
    expect read_file("table.txt") is none

    expect run_command("{inputs} --from {offered_file(run.stderr)}").exit_code == 1
    expect shown(1).ends_with(
      drops_clinic.replace(
        "Town",
        "#> ^ Clinic is essential, so its block and stage must be -\nTown",
      )
    )
  })
}

test "a band that changes during the review stops it, even if the table meets it" with scenarios {
  with_engineer(town, [saves_and_lingers], () => {
    narrower = one_band.replace("1,8,12", "1,9,12")
    run = say_yes_after(each(Pause.all), inputs, () => write_file("bands.csv", narrower))
    expect_stop_for(["bands.csv"], run, drops_clinic)
    expect read_file("table.txt") is none
  })
}

test "the feeders' order and an ignored column can change during the review" with scenarios {
  with_engineer(town, [saves_and_lingers], () => {
    resaved = "feeder,load_mw,essential,notes\nTown,80,no,a\nClinic,10,no,b\nMill Road,10,no,c\n"
    run = say_yes_after(each(Pause.all), inputs, () => write_file("feeders.csv", resaved))
    expect run.exit_code == 0 and read_file("table.txt")?.ends_with("#>\n{drops_clinic}") == true
  })
}

// Ways to change an input, whether or not the table would still pass.
table InputChange | file: Str     | from: Str           | to: Str {
  new_feeder      | "feeders.csv" | "Town,"             | "Quay,0,no\nTown,"
  lost_feeder     | "feeders.csv" | "Mill Road,10,no\n" | ""
  new_name        | "feeders.csv" | "Town"              | "TOWN"
  new_load        | "feeders.csv" | "80"                | "80.001"
  new_mark        | "feeders.csv" | "80,no"             | "80,yes"
  bad_mark        | "feeders.csv" | "80,no"             | "80,"
  new_band        | "bands.csv"   | "12\n"              | "12\n2,0,5\n"
  new_top         | "bands.csv"   | "12"                | "12.01"
  bad_band        | "bands.csv"   | "1,8"               | "2,8"
}

test "any change to what an input gives stops the review" with scenarios {
  with_engineer(town, [saves_and_lingers], () => {
    change = each(InputChange.all)
    was = read_file(change.file) else panic("the town has both files")
    run = say_yes_after(each(Pause.all), inputs, () => {
      write_file(change.file, was.replace(change.from, change.to))
    })

    expect_stop_for([change.file], run, drops_clinic)
    expect read_file("table.txt") is none
  })
}

type Damage = removed | emptied | not_utf8 | now_a_folder

test "an input that can no longer be read stops the review" with scenarios {
  with_engineer(town, [saves_and_lingers], () => {
    (file, damage) = (each("feeders.csv", "bands.csv"), each(Damage.all))
    run = say_yes_after(:at_question, inputs, () => {
      scenarios.remove_file(file)
      match damage {
        :removed => {}
        :emptied => write_file(file, "")
        :not_utf8 => write_file(file, [u8(0xe9)])
        :now_a_folder => write_file("{file}/inside", "")
      }
    })

    expect_stop_for([file], run, drops_clinic)
    expect read_file("table.txt") is none
  })
}

test "a request to stop just after the yes isn't taken for a changed file" with scenarios {
  with_engineer(town, [Visit { saves: drops_clinic }], () => {
    process = start_command(inputs)
    expect becomes_true(5s, () => process.stderr().contains(write_question))
    _ = sim.pause_at_file_operation(
      each(1..=4),
      1s,
      () => {
        process.type_text("y\n")
        expect process.wait_for_exit(10s) == 143
      },
      _ => process.signal(:term),
    )

    expect process.stderr().contains("block-review: the run was interrupted\n")
    expect read_file(offered_file(process.stderr())) == drops_clinic
  })
}

const resume_in_place = "{inputs} --from table.txt"

test "a table that's put at --out during the review isn't replaced" with scenarios {
  with_engineer(town, [saves_and_lingers], () => {
    is_resumed = each(true, false)
    if is_resumed { write_file("table.txt", old_table) }
    run = say_yes_after(each(Pause.all), if is_resumed { resume_in_place } else { inputs }, () => {
      write_file("table.txt", other_table)
    })

    expect read_file("table.txt") == other_table
    expect_stop_for(["table.txt"], run, drops_clinic)
  })
}

test "if --out has only been removed, the table is written" with scenarios {
  with_engineer(town, [saves_and_lingers], () => {
    write_file("table.txt", old_table)
    run = say_yes_after(each(Pause.all), resume_in_place, () => scenarios.remove_file("table.txt"))
    expect run.exit_code == 0 and read_file("table.txt")?.ends_with("#>\n{drops_clinic}") == true
  })
}

fn set_out(contents: Text?) {
  match contents {
    some(text) => write_file("table.txt", text)
    none => if read_file("table.txt") is not none { scenarios.remove_file("table.txt") }
  }
}

test "whatever happens to --out, a yes only replaces what was there at the start" with scenarios {
  with_engineer(town, [saves_and_lingers], () => {
    states: List<Text?> = [none, "", old_table, other_table]
    (at_start, at_question, at_yes) = (states[each(0..4)], states[each(0..4)], states[each(0..4)])
    set_out(at_start)
    process = start_command(inputs)
    wait_for_lingering_editor()
    set_out(at_question)
    expect becomes_true(5s, () => process.stderr().contains("for review?"))
    set_out(at_yes)
    run = say_yes(process)

    // Nor does it replace a file that the question didn't mention.
    if at_yes is none or at_yes == at_start and at_question is not none {
      expect run.exit_code == 0 and read_file("table.txt")?.ends_with("#>\n{drops_clinic}") == true
    } else {
      expect read_file("table.txt") == at_yes
      expect_stop_for(["table.txt"], run, drops_clinic)
    }
  })
}

test "of two engineers who say yes at once, one writes, and the other keeps their edits"
    with scenarios {
  with_engineer(town, [Visit { saves: drops_clinic }, Visit { saves: other_table }], () => {
    if each(true, false) { write_file("table.txt", old_table) }
    first = start_command(inputs)
    expect becomes_true(5s, () => first.stderr().contains("for review?"))
    second = start_command(inputs)
    expect becomes_true(5s, () => second.stderr().contains("for review?"))

    // The first is held before each of its file operations in turn, while the second goes ahead.
    operation = each(1..=60)
    (mine, theirs) =
      sim.pause_at_file_operation(operation, 1s, () => say_yes(first), _ => say_yes(second))
    if operation == 60 { expect theirs is none }  // So no operation was left out.
    runs = [(mine, drops_clinic), (theirs else say_yes(second), other_table)]
    expect runs.map(((run, _)) => run.exit_code).sorted() == [0, 3]
    for (run, saved) in runs {
      if run.exit_code == 0 {
        expect read_file("table.txt")?.ends_with("#>\n{saved}") == true
      } else {
        expect_stop_for(["table.txt"], run, saved)
      }
    }
  })
}

test "a table that wasn't edited is offered too, once another has taken its place" with scenarios {
  with_engineer(town, [Visit { lingers: true }], () => {
    write_file("table.txt", drops_clinic)
    run = say_yes_after(:in_editor, resume_in_place, () => write_file("table.txt", other_table))
    expect_stop_for(["table.txt"], run, drops_clinic)
  })
}

test "every file that has changed is named" with scenarios {
  with_engineer(town, [saves_and_lingers], () => {
    files = ["feeders.csv", "bands.csv", "table.txt"]
    run = say_yes_after(:in_editor, inputs, () => {
      for file in files { write_file(file, "") }
    })

    expect_stop_for(files, run, drops_clinic)
  })
}

test "if keys that were typed early can't be thrown away, the answer is no" with scenarios {
  with_engineer(town, [saves_and_lingers], () => {
    process = start_command("TERM={each("xterm", "dumb")} {inputs}", has_terminal: true)
    wait_for_lingering_editor()
    Terminal.set_input_mode.answer_next(:failed(:denied))
    process.type_text("y\r")
    expect process.wait_for_exit(10s) == 1 and read_file("table.txt") is none
    expect read_file(offered_file(process.terminal_output())) == drops_clinic
  })
}

test "blank lines in a table with CR LF endings are written as they were saved" with scenarios {
  saved = "Bus 1 12 - - 10\n\nBus 11 2 B1 1 10\n\n\nTown - - 80\n"
  feeders = town.feeders.replace("Mill Road", "Bus 1 12").replace("Clinic", "Bus 11 2")
  with_engineer(Files { ..town, feeders }, [Visit { saves: saved.replace("\n", "\r\n") }], () => {
    expect run_command(inputs, input: "y\n").exit_code == 0
    expect read_file("table.txt")?.ends_with("10.00%\n#>\n{saved}") == true
  })
}

const no_changes = "Changes from the table in service: 0\n"

test "the table in service is carried forward, and can be accepted as it is" with scenarios {
  with_engineer(a_year_later, [Visit {}], () => {
    expect_revision_written(
      "new.txt",
      run_command(revise, input: "y\n"),
      two_changes,
      carried_table,
    )
    expect shown(0).starts_with("#> This table passes every check.\n")
    expect read_file("old.txt") == last_years_table
  })
}

test "a revision that's revised again in place has no changes, and the same lines" with scenarios {
  with_engineer(a_year_later, [Visit {}, Visit {}], () => {
    expect run_command(revise, input: "y\n").exit_code == 0
    again = run_command("feeders.csv bands.csv --revise new.txt --out new.txt", input: "y\n")
    expect_revision_written("new.txt", again, no_changes, carried_table)
  })
}

test "a control character is replaced alike in the list that's shown and the one that's written"
    with scenarios {
  in_service = last_years_table.replace("Old Quay", "Old\u{1b}[2KQuay")
  with_engineer(Files { ..a_year_later, in_service }, [Visit {}], () => {
    expect_revision_written(
      "new.txt",
      run_command(revise, input: "y\n"),
      two_changes.replace("Old Quay", "Old\u{fffd}[2KQuay"),
      carried_table.replace("Old Quay", "Old\u{1b}[2KQuay"),
    )
  })
}

test "the list of changes is on the terminal that asks, wherever the output goes" with scenarios {
  with_engineer(a_year_later, [Visit {}], () => {
    is_piped = each(false, true)
    process = start_command(revise, has_piped_output: is_piped, has_terminal: true)
    expect becomes_true(5s, () => process.terminal_output().contains("for review?"))
    expect after_summary(process.terminal_output().replace("\r\n", "\n")).starts_with(two_changes)
    if is_piped { expect after_summary(process.stdout()) == two_changes }
  })
}

const revise_in_place = "feeders.csv bands.csv --revise old.txt --out old.txt"

// Ways to change what the table in service gives, or to have it refused.
table Resetting     | from: Str       | to: Str {
  new_block         | "B2"            | "B3"
  new_stage         | "B2  2"         | "B2  3"
  now_spared        | "B2  2"         | "-  -"
  retired_is_placed | "Quay    -   -" | "Quay B2 2"
  new_row           | "Town"          | "New Estate - - 9.5\nTown"
  lost_row          | "Old Quay"      | "# Old Quay"
  new_spelling      | "HARBOUR"       | "Harbour"
  repeated_row      | "Town"          | "Town - - 66\nTown"
  bad_load          | "66.000"        | "many"
}

test "any change to what the table in service gives stops the review" with scenarios {
  with_engineer(a_year_later, [Visit { lingers: true }], () => {
    resetting = each(Resetting.all)
    changed = last_years_table.replace(resetting.from, resetting.to)
    arguments = each(revise, revise_in_place)
    run = say_yes_after(each(Pause.all), arguments, () => write_file("old.txt", changed))
    expect_stop_for(["old.txt"], run, carried_table, :keep_revise)
    expect read_file("new.txt") is none
    expect read_file("old.txt") == changed
  })
}

test "a table in service that's removed stops the review, even if it's --out" with scenarios {
  with_engineer(a_year_later, [Visit { lingers: true }], () => {
    arguments = each(revise, revise_in_place)
    run = say_yes_after(each(Pause.all), arguments, () => scenarios.remove_file("old.txt"))
    expect_stop_for(["old.txt"], run, carried_table, :keep_revise)
    expect read_file("new.txt") is none
    expect read_file("old.txt") is none
  })
}

test "its comments, loads and order can change, unless it's also --out" with scenarios {
  with_engineer(a_year_later, [Visit { lingers: true }], () => {
    changed = each(
      "# checked\n{last_years_table.replace("66.000", "61")}",
      last_years_table.lines().reversed().join("\n"),
    )

    arguments = each(revise, revise_in_place)
    run = say_yes_after(each(Pause.all), arguments, () => write_file("old.txt", changed))
    expect read_file("old.txt") == changed
    if arguments == revise {
      expect_revision_written("new.txt", run, two_changes, carried_table)
    } else {
      expect_stop_for(["old.txt"], run, carried_table, :keep_revise)
      expect read_file("new.txt") is none
    }
  })
}

test "it's named once if it's --out under another name, and beside --out if it isn't"
    with scenarios {
  with_engineer(a_year_later, [Visit { lingers: true }], () => {
    (out, named) = each(("./old.txt", "./old.txt"), ("new.txt", "old.txt new.txt"))
    run = say_yes_after(:in_editor, revise.replace("new.txt", out), () => {
      for file in ["old.txt", "new.txt"] { write_file(file, other_table) }
    })

    expect_stop_for(named.words().list(), run, carried_table, :keep_revise)
  })
}

test "a revision stops if another has replaced the table in service first" with scenarios {
  with_engineer(a_year_later, [Visit {}, Visit {}], () => {
    slow = start_command(each(revise, revise_in_place))
    expect becomes_true(5s, () => slow.stderr().contains("for review?"))
    quick = run_command(revise_in_place, input: "y\n")
    expect_stop_for(["old.txt"], say_yes(slow), carried_table, :keep_revise)
    expect read_file("new.txt") is none
    expect_revision_written("old.txt", quick, two_changes, carried_table)
  })
}

test "a former name that's added during the review stops it, and an empty column doesn't"
    with scenarios {
  with_engineer(town, [saves_and_lingers], () => {
    cell = each("", "Surgery")
    resaved = town.feeders
      .replace("essential", "essential,former_name")
      .replace(",no", ",no,")
      .replace("Clinic,10,no,", "Clinic,10,no,{cell}")
    run = say_yes_after(each(Pause.all), inputs, () => write_file("feeders.csv", resaved))
    if cell == "" {
      expect run.exit_code == 0
    } else {
      expect_stop_for(["feeders.csv"], run, drops_clinic)
    }
  })
}

test "without --revise, a former name can be any feeder's" with scenarios {
  feeders = renamed_feeders.replace("Harbour", each("CLINIC", "Mill Road"))
  with_engineer(Files { ..renamed, feeders }, [Visit {}], () => {
    expect run_command(inputs, input: "y\n").exit_code == 0
  })
}

test "a former name that's emptied during the review stops it" with scenarios {
  with_engineer(renamed, [Visit { lingers: true }], () => {
    run = say_yes_after(each(Pause.all), revise, () => {
      write_file("feeders.csv", renamed_feeders.replace("Harbour", ""))
    })

    expect_stop_for(["feeders.csv"], run, table_with_new_names, :keep_revise)
    expect read_file("new.txt") is none
  })
}

test "the table that's edited has to use today's names" with scenarios {
  with_engineer(renamed, [Visit {}], () => {
    expect run_command("{revise} --from old.txt").exit_code == 1
    expect shown(0).contains("\n#> ^ Mill Road isn't a known feeder\n")
  })
}

test "renamed feeders keep their blocks, and give the crews no work" with scenarios {
  with_engineer(renamed, [Visit {}], () => {
    expect_revision_written(
      "new.txt",
      run_command(revise, input: "y\n"),
      no_changes,
      table_with_new_names,
    )
    expect shown(0).starts_with("#> This table passes every check.\n")
  })
}

test "a renamed feeder that's moved has both names, until that table is in service" with scenarios {
  moved = table_with_new_names
    .replace("Mill Lane   B1  1", "Mill Lane - -")
    .replace("Wharf       -   -", "Wharf B1 1")
  with_both_names = """
    Changes from the table in service: 2
    Mill Lane (was Mill Road): B1 stage 1 -> not dropped
    Wharf (was HARBOUR): not dropped -> B1 stage 1

    """
  moved_back = """
    Changes from the table in service: 2
    Mill Lane: not dropped -> B1 stage 1
    Wharf: B1 stage 1 -> not dropped

    """

  with_engineer(
    renamed,
    [Visit { saves: moved }, Visit {}, Visit { saves: table_with_new_names }],
    () => {
      first = run_command(revise, input: "n\n")
      expect first.exit_code == 1 and after_summary(first.stdout) == with_both_names

      resumed =
        run_command("{revise} --from {offered_file(first.stderr, :keep_revise)}", input: "y\n")
      expect_revision_written("new.txt", resumed, with_both_names, moved)

      next = run_command("feeders.csv bands.csv --revise new.txt --out new.txt", input: "y\n")
      expect_revision_written("new.txt", next, moved_back, table_with_new_names)
    },
  )
}

test "a note can have a comma or a line break" with scenarios {
  with_engineer(docks, [Visit {}], () => {
    run = run_command("feeders.csv bands.csv --out new.txt", input: "y\n")
    expect run.exit_code == 0 and run.stdout.starts_with("System load is 100.000 MW.\n")
    written = samples.rows_of(read_file("new.txt") else panic("the run wrote its table"))
    expect written.map(row => row.feeder).sorted() == ["Dock", "Mill", "Quay", "Town"]
  })
}

test "a block under a second spelling is carried forward, and is at fault" with scenarios {
  in_service = "Quay  B1  1  10\nMill  b1  2  10\nDock  b1  1   1\nTown  -   -  79\n"
  with_engineer(Files { ..docks, in_service }, [Visit { saves: mended_blocks }], () => {
    run = run_command(revise, input: "y\n")
    expect shown(0).ends_with("""
      #>
      Quay  B1  1  10
      Mill  b1  2  10
      #> ^ block b1 resembles B1 above; retype it as that, or give it another name
      Dock  b1  1   1
      #> ^ block b1 resembles B1 above; retype it as that, or give it another name
      #> ^ block b1 is in stage 2 above, and can't be in two
      Town  -   -  79

      """)

    list = """
      Changes from the table in service: 2
      Dock: b1 stage 1 -> B1 stage 1
      Mill: b1 stage 2 -> B2 stage 2

      """
    expect_revision_written("new.txt", run, list, mended_blocks)
  })
}

test "a slip of case or an invisible character doesn't put a block in two stages" with scenarios {
  slip = each("b1", "B1\u{200b}")
  visits = [Visit { saves: mended_blocks.replace("B2", slip) }, Visit { saves: mended_blocks }]
  with_engineer(docks, visits, () => {
    expect run_command(inputs, input: "y\n").exit_code == 0
    expect read_file("table.txt")?.ends_with("#>\n{mended_blocks}") == true
    expect shown(1).contains("\nMill  {slip}  2  10\n#> ^ block {slip} resembles B1 above")
  })
}
