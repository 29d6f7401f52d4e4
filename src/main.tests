// Runs the real main on a simulated machine, with a scripted engineer at the editor. The tests that
// use this are in scenes/, with a file for each subject.
import tasks
import server/scenarios { CommandResult, HostProcess, becomes_true, read_file, write_file }
import ./scenes/setups { Files, drops_clinic, good_summary }

pub const inputs = "feeders.csv bands.csv --out table.txt"
pub const revise = "feeders.csv bands.csv --revise old.txt --out new.txt"
pub const write_question = "Write this table to table.txt for review? [y/N]\n"
pub const wrote = "block-review: wrote table.txt\n"
pub const accepted = CommandResult { stdout: good_summary, stderr: write_question + wrote }

// What the engineer does with the editor once. With no `saves`, the file is left as it is. An
// editor that `lingers` stays open for a second after that.
pub data Visit { saves: Text? = none, lingers: Bool = false, exit_code: u8 = 0 }

pub const saves_and_lingers = Visit { saves: drops_clinic, lingers: true }

// Stands in for the shell that runs the editor. On visit N, it copies what it's shown to shown/N,
// and does what visits/N says.
fn fake_editor() -> u8 {
  {
    file = system.any_path(Env.get("APP_FILE") else panic("`any_editor` names the file there"))
    io.make_folders("shown")
    number = io.list_names("shown").size
    io.save("shown/{number}", io.read(file))
    if io.exists("visits/{number}.text") { io.save(file, io.read("visits/{number}.text")) }
    if io.exists("visits/{number}.lingers") {
      io.save("lingering", "")
      _ = tasks.sleep(1s)
    }

    io.read("visits/{number}")[0]
  } catch e {
    panic("the editor was opened too often, or on a bad file: {e}")
  }
}

// Runs the scene on a machine with these files, and expects the editor to get just these visits.
pub fn with_engineer(files: Files, visits: [Visit], scene: fn()) {
  settings: [Str] = ["EDITOR=edit", "TMPDIR=temp"]
  scenarios.run(
    main,
    autostart: false,
    settings: settings,
    other_programs: _ => fake_editor(),
    () => {
      write_file("feeders.csv", files.feeders)
      write_file("bands.csv", files.bands)
      if files.in_service is some(table) { write_file("old.txt", table) }
      write_file("temp/.keep", "")
      for number, visit in visits {
        write_file("visits/{number}", [visit.exit_code])
        if visit.saves is some(text) { write_file("visits/{number}.text", text) }
        if visit.lingers { write_file("visits/{number}.lingers", "") }
      }

      scene()
      for number in 0..visits.size { expect read_file("shown/{number}") is not none }
    },
  )
}

pub fn shown(visit: Int) -> Text {
  read_file("shown/{visit}") else panic("there was no such visit")
}

pub fn wait_for_lingering_editor() {
  expect becomes_true(5s, () => read_file("lingering") is not none)
}

pub fn say_yes(process: HostProcess) -> CommandResult {
  process.type_text("y\n")
  exit_code = process.wait_for_exit(5s) else panic("the run didn't end")
  CommandResult { exit_code, stdout: process.stdout(), stderr: process.stderr() }
}

// How a run that stops says to resume it.
pub table Offer | words: Str {
  run_again     | "run again with"
  keep_revise   | "keep --revise and add"
}

// Returns the path that a run offered for --from, in those words.
pub fn offered_file(output: Str, offer: Offer = :run_again) -> Text {
  (_, some(rest)) = output.cut_text("block-review: to resume your edits, {offer.words} --from ")
    else panic("there was no such offer")
  rest.trim()
}

pub fn refusal(message: Str) -> CommandResult {
  CommandResult { exit_code: 2, stderr: "block-review: {message}\n" }
}

// Returns what follows the summary's last row.
pub fn after_summary(text: Str) -> Text {
  (_, some(rest)) = text.cut_text("\n  all ") else panic("there's no summary")
  rest.cut('\n').1 else ""
}

// The file has the run's whole summary, which ends with this list, and then this table.
pub fn expect_revision_written(file: Str, run: CommandResult, list: Str, table: Str) {
  expect run.exit_code == 0 and after_summary(run.stdout) == list
  summary = run.stdout.lines().map(line => "#> {line}\n").join("")
  expect read_file(file) == "#> Block table for review\n#>\n{summary}#>\n{table}"
}
