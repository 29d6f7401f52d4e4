// These tests run the real main on a simulated machine.
import server/scenarios { CommandResult, run_command, write_file }

const feeders_file = "feeder,load_mw,essential\nHospital,70,yes\nMill Road,20,no\nQuay,10,no\n"
const bands_file = "stage,min_percent,max_percent\n1,15,25\n2,5,15\n"

fn with_tool(scene: fn()) {
  files: List<(Str, [u8])> = [("feeders.csv", feeders_file.bytes), ("bands.csv", bands_file.bytes)]
  scenarios.run(main, autostart: false, files: files, scene)
}

fn refusal(message: Str) -> CommandResult {
  CommandResult { exit_code: 2, stderr: "block-review: {message}\n" }
}

test "reads the feeders and the bands" with scenarios {
  with_tool(() => {
    expect run_command("feeders.csv bands.csv").stdout == "System load is 100.000 MW.\n"
  })
}

test "names the input that can't be used" with scenarios {
  with_tool(() => {
    write_file("bad.csv", "feeder,load_mw,essential\nA,1,maybe\n")
    expect run_command("feeders.csv gone.csv") == refusal("gone.csv: no such file or folder")
    expect run_command("bad.csv bands.csv")
      == refusal("bad.csv: line 2: essential must be yes or no")
  })
}
