#!/usr/bin/env python3
# Tries the built program, $PROGRAM, with each kind of --out. Either the table gets there, or the
# run is refused before the engineer has spent any time on it.
import contextlib
import os
import pathlib
import select
import signal
import socket
import subprocess
import textwrap
import time

PROGRAM = os.environ["PROGRAM"]
TOP = pathlib.Path.cwd()
OPENED = TOP / "opened"
EDIT = "echo '# my edit' >> \"$1\""
(TOP / "temp").mkdir()
(TOP / "folder").mkdir()

# The table is several times what a pipe holds.
feeders = "".join(f"Feeder {number},1,no\n" for number in range(10_000))
(TOP / "feeders.csv").write_text("feeder,load_mw,essential\n" + feeders)
(TOP / "quay.csv").write_text("feeder,load_mw,essential\nQuay,10,no\nTown,90,yes\n")
(TOP / "bands.csv").write_text("stage,min_percent,max_percent\n1,8,12\n")


@contextlib.contextmanager
def started(
    out, editor=EDIT, feeders="feeders.csv", more=(), stdout=subprocess.DEVNULL, pass_fds=()
):
    """Starts a run that says yes. Its editor is a shell script."""
    OPENED.unlink(missing_ok=True)
    (TOP / "editor").write_text(f"touch opened; {editor}")
    (TOP / "answer").write_text("y\n")
    with open("answer") as answer, open("messages", "w") as messages:
        run = subprocess.Popen(
            [PROGRAM, feeders, "bands.csv", "--out", out, *more],
            env=dict(os.environ, VISUAL="sh ./editor", TMPDIR=str(TOP / "temp")),
            stdin=answer, stdout=stdout, stderr=messages, pass_fds=pass_fds,
        )
    try:
        yield run
    finally:
        run.kill()


def messages():
    return (TOP / "messages").read_text()


def exit_code(out, **options):
    with started(out, **options) as run:
        return run.wait(60)


def link(name, target):
    os.symlink(target, name)
    return name


def named_pipe(name):
    os.mkfifo(name)
    return name


def wait_for_question():
    deadline = time.monotonic() + 60
    while "for review?" not in messages():
        assert time.monotonic() < deadline, messages()
        time.sleep(0.01)


def assert_edits_are_offered():
    kept = messages().split("run again with --from ")[1].strip()
    assert pathlib.Path(kept).read_text().endswith("# my edit\n"), messages()


assert exit_code("table.txt") == 0
TABLE = (TOP / "table.txt").read_bytes()


def file_gets_table(out, file):
    assert exit_code(out) == 0, messages()
    assert (TOP / file).read_bytes() == TABLE, out


def named_pipe_gets_table(out, pipe, is_reader_late):
    with started(out) as run:
        if is_reader_late:
            wait_for_question()
            time.sleep(0.3)
        received = subprocess.run(["cat", pipe], stdout=subprocess.PIPE, timeout=60).stdout
        assert run.wait(60) == 0 and received == TABLE, messages()


def open_pipe_gets_table(name, is_stdout=False):
    reading, writing = os.pipe()
    stdout = writing if is_stdout else subprocess.DEVNULL
    with started(name.format(writing), stdout=stdout, pass_fds=[writing]) as run:
        os.close(writing)
        with open(reading, "rb") as pipe:
            received = pipe.read()
        assert run.wait(60) == 0, messages()
    summary = received[: received.index(b"#>")] if is_stdout else b""
    assert received == summary + TABLE, name


def is_refused(out, word):
    assert exit_code(out) == 2 and not OPENED.exists(), (out, messages())
    assert messages().count("\n") == 1 and word in messages(), (out, messages())


def wait_for_reader_can_be_stopped(has_stalled_reader):
    reading = os.open("pipe", os.O_RDONLY | os.O_NONBLOCK) if has_stalled_reader else None
    with started("pipe") as run:
        wait_for_question()
        time.sleep(0.3)
        run.terminate()
        assert run.wait(60) == -signal.SIGTERM, messages()
    assert_edits_are_offered()
    if has_stalled_reader:
        os.close(reading)


def reader_that_leaves_fails_the_write():
    reading, writing = os.pipe()
    with started(f"/dev/fd/{writing}", pass_fds=[writing]) as run:
        assert select.select([reading], [], [], 60)[0], messages()
        os.close(reading)
        assert run.wait(60) == 3, messages()
    os.close(writing)
    assert_edits_are_offered()


def table_that_replaces_the_pipe_is_kept():
    with started(named_pipe("replaced")) as run:
        wait_for_question()
        time.sleep(0.3)
        (TOP / "theirs").write_text("their table")
        os.replace("theirs", "replaced")
        assert run.wait(60) == 3, messages()
    assert (TOP / "replaced").read_text() == "their table"
    assert_edits_are_offered()


QUAY_SUMMARY = """\
System load is 100.000 MW.
stage  feeders  shed MW   share       target     target MW
    1        1   10.000  10.00%  8.00-12.00%  8.000-12.000
  all        1   10.000  10.00%
"""

QUAY_TABLE = f"""\
#> Block table for review
#>
{textwrap.indent(QUAY_SUMMARY, "#> ")}#>
# feeder  block  stage  load MW
Quay      B1         1   10.000
Town      -          -   90.000
"""


def link_stays_and_its_file_is_replaced():
    file = TOP / "tables" / "2027.txt"
    file.parent.mkdir()
    file.write_text("old")
    assert exit_code(link("current.txt", "tables/2027.txt"), editor=":", feeders="quay.csv") == 0
    assert messages().startswith("Replace current.txt with this table for review?")
    assert os.path.islink("current.txt") and file.read_text() == QUAY_TABLE


def table_in_service_is_named_once_though_out_links_to_it():
    (TOP / "in_service.txt").write_text(QUAY_TABLE)
    assert exit_code(
        link("to_in_service", "in_service.txt"),
        editor="echo Farm - - 0 >> in_service.txt",
        feeders="quay.csv",
        more=["--revise", "in_service.txt"],
    ) == 3
    assert messages().count("changed during the review") == 1, messages()


def standard_output_is_added_to_and_not_compared(mode, kept):
    log = TOP / "log"
    log.write_text("earlier\n")
    with log.open(mode) as stdout:
        assert exit_code("/dev/stdout", editor=":", feeders="quay.csv", stdout=stdout) == 0
    assert log.read_text() == kept + QUAY_SUMMARY + QUAY_TABLE


file_gets_table("folder/new.txt", "folder/new.txt")
file_gets_table(link("to_folder", "folder") + "/../beside.txt", "beside.txt")
file_gets_table(link("to_new_file", "folder/linked.txt"), "folder/linked.txt")
link_stays_and_its_file_is_replaced()
table_in_service_is_named_once_though_out_links_to_it()
standard_output_is_added_to_and_not_compared("a", kept="earlier\n")
standard_output_is_added_to_and_not_compared("w", kept="")
assert exit_code("/dev/null") == 0

for out in ["gone/new.txt", "folder/gone/new.txt", "gone/../new.txt", "table.txt/new.txt"]:
    is_refused(out, "folder")
for out in ["folder", "gone/", "gone/.", "table.txt/"]:
    is_refused(out, "folder")
is_refused(link("to_gone", "gone") + "/new.txt", "folder")
is_refused(link("into_gone", "gone/new.txt"), "folder")
for number in [3, 4, 5, 99]:
    is_refused(f"/dev/fd/{number}", "isn't open")
socket.socket(socket.AF_UNIX).bind("socket")
is_refused("socket", "socket")

for name in ["/dev/stdout", "/dev/fd/1", "/dev/fd/{}"]:
    open_pipe_gets_table(name, is_stdout=True)
open_pipe_gets_table("/dev/fd/{}")
if os.path.exists("/proc/self/fd"):
    open_pipe_gets_table("/proc/self/fd/{}")
named_pipe_gets_table(named_pipe("pipe"), "pipe", is_reader_late=False)
named_pipe_gets_table(link("to_pipe", "pipe"), "pipe", is_reader_late=True)
wait_for_reader_can_be_stopped(has_stalled_reader=False)
wait_for_reader_can_be_stopped(has_stalled_reader=True)
reader_that_leaves_fails_the_write()
table_that_replaces_the_pipe_is_kept()

# A pipe that appears during the review isn't waited for.
assert exit_code("late", editor=f"{EDIT}; mkfifo late") == 3
assert_edits_are_offered()
