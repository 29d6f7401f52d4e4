#!/usr/bin/env python3
# Tries the built program, $PROGRAM, on a real terminal, with an editor that has its own window.
import os
import pathlib
import pty
import resource
import select
import signal
import time

PROGRAM = os.environ["PROGRAM"]
TOP = pathlib.Path.cwd()
STOPS = [signal.SIGINT, signal.SIGQUIT, signal.SIGTERM, signal.SIGHUP]
resource.setrlimit(resource.RLIMIT_CORE, (0, 0))  # SIGQUIT would leave a core file.

# It saves an edit, and stays open until the test closes it, or for a minute at most.
EDITOR = """
echo '# my edit' >> "$1"
touch saved
for _ in $(seq 600); do test -e closed && exit; sleep 0.1; done
"""


def wait_until(condition, pause=0.01):
    deadline = time.monotonic() + 30
    while not condition():
        assert time.monotonic() < deadline, "timed out"
        time.sleep(pause)


class Run:
    """Starts the program in a new folder, and waits until its editor has saved."""

    def __init__(self, name, term="xterm", editor=EDITOR):
        self.folder = TOP / name
        self.temp = self.folder / "temp"
        self.temp.mkdir(parents=True)
        os.chdir(self.folder)
        pathlib.Path("feeders.csv").write_text("feeder,load_mw,essential\nA,8,yes\nB,2,no\n")
        pathlib.Path("bands.csv").write_text("stage,min_percent,max_percent\n1,15,25\n")
        pathlib.Path("editor").write_text(editor)
        self.screen = b""
        self.pid, self.terminal = pty.fork()
        if self.pid == 0:
            for number in STOPS:  # They may be ignored here, as in a background job.
                signal.signal(number, signal.SIG_DFL)
            settings = dict(os.environ, TERM=term, VISUAL="sh ./editor", TMPDIR=str(self.temp))
            os.execve(PROGRAM, [PROGRAM, "feeders.csv", "bands.csv", "-o", "table.txt"], settings)
        wait_until(lambda: os.path.exists("saved"))

    def shows(self, text):
        while text not in self.screen and select.select([self.terminal], [], [], 0)[0]:
            self.screen += os.read(self.terminal, 4096)
        return text in self.screen

    def type(self, keys):
        os.write(self.terminal, keys)

    def wait_for_exit(self):
        return os.waitstatus_to_exitcode(os.waitpid(self.pid, 0)[1])


def early_keys_do_not_answer(name, early, answer, exit_code, term):
    run = Run(name, term)
    run.type(early)
    wait_until(lambda: run.shows(b"y"))  # The terminal has echoed it.
    pathlib.Path("closed").touch()
    wait_until(lambda: run.shows(b"for review?"))
    run.type(answer)
    assert run.wait_for_exit() == exit_code, name
    assert os.path.exists("table.txt") == (exit_code == 0), name


def saved_edits_outlast(name, end, pattern):
    run = Run(name)
    end(run)
    run.wait_for_exit()
    pathlib.Path("closed").touch()
    [kept] = run.temp.glob(pattern)
    assert kept.read_text().endswith("# my edit\n"), name
    assert not os.path.exists("table.txt"), name


def signal_as_editor_closes(number):
    run = Run(f"closing-{number.name}")
    [open_file] = run.temp.glob("*.block-review.txt")

    # The longer the table, the longer it takes to get from the editor's file to the copy.
    with open_file.open("a") as table:
        table.write("# more\n" * 100_000 + "# my last edit\n")
    pathlib.Path("closed").touch()
    wait_until(lambda: not open_file.exists(), pause=0)
    os.kill(run.pid, number)
    assert run.wait_for_exit() == -number, number.name
    kept = [path.read_text() for path in run.temp.glob("block-review-*.txt")]
    assert len(kept) == 1 and kept[0].endswith("# my last edit\n"), number.name


def editor_has_ctrl_c_to_itself():
    run = Run("ctrl-c", editor="trap '' INT QUIT" + EDITOR)
    run.type(b"\x03\x1c")
    wait_until(lambda: run.shows(b"^\\"))
    pathlib.Path("closed").touch()
    wait_until(lambda: run.shows(b"for review?"))
    run.type(b"y\r")
    assert run.wait_for_exit() == 0


editor_has_ctrl_c_to_itself()
saved_edits_outlast("hang-up", lambda run: os.close(run.terminal), "block-review-*.txt")
saved_edits_outlast("kill", lambda run: os.kill(run.pid, signal.SIGKILL), "*block-review*.txt")

for number in STOPS:
    signal_as_editor_closes(number)

for term in ["xterm", "dumb"]:
    early_keys_do_not_answer(f"{term}-no", b"y\r", b"n\r", 1, term)
    early_keys_do_not_answer(f"{term}-enter", b"y", b"\r", 1, term)
    early_keys_do_not_answer(f"{term}-yes", b"n\ry\r", b"y\r", 0, term)
