import system { FakeDisk }
import unix { FakeStderr }

test "edits that can't be saved are printed"
    with Fs, Disk, FileInfo, FileControl = FakeDisk.new(), Stderr = FakeStderr.new() {
  var edits = Backup { path: "missing/copy.txt", state: :no_edits }
  edits.keep(["Quay B1 1 10"])
  edits.hand_over()
  expect Stderr.bytes.ends_with("block-review: your edits are only here:\nQuay B1 1 10\n")
}
