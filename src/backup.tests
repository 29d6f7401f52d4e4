import system { FakeDisk }
import unix { FakeStderr }

test "edits that can't be saved are printed"
    with Fs, Disk, FileInfo, FileControl = FakeDisk.new(), Stderr = FakeStderr.new() {
  var edits = Backup { path: "missing/copy.txt", state: :no_edits }
  edits.keep(["Quay B1 1 10"])
  edits.hand_over(is_revision: false)
  expect Stderr.bytes.ends_with("block-review: your edits are only here:\nQuay B1 1 10\n")
}

test "edits that can't be saved are still printed if a later editor fails"
    with Fs, Disk, FileInfo, FileControl = FakeDisk.new(), Stderr = FakeStderr.new() {
  edits = Backup { path: "copy.txt", state: :unsaved("Quay B1 1 10\n"), rescued: "newer.txt" }
  edits.hand_over(is_revision: false)
  expect Stderr.bytes == """
    block-review: your earlier edits are only here:
    Quay B1 1 10
    block-review: to resume your edits, run again with --from newer.txt

    """
}
