#!/usr/bin/env python3
# Runs the built program with each kind of standard error beside a piped standard output.
import os
import pty
import socket
import subprocess
from pathlib import Path

from helpers import SECRET, release, write_sample

SAME_PIPE = (
    b"bootgate: standard output and standard error are the same pipe, "
    b"so the secret wasn't released\n"
)


# Returns a new named pipe's reading end, which doesn't wait for a writer.
def make_pipe(name):
    os.mkfifo(name)
    return open(os.open(name, os.O_RDONLY | os.O_NONBLOCK), "rb")


write_sample()
report = release("bad.log").stderr
assert b"register 0 differs" in report, report

for log, expected in [("good.log", (3, SAME_PIPE)), ("bad.log", (1, report))]:
    run = release(log, stderr=subprocess.STDOUT)
    assert (run.returncode, run.stdout) == expected, run

    # A named pipe is the same one under another name, or once it has none.
    for is_removed in [False, True]:
        name = f"{log}.{is_removed}"
        reader = make_pipe(name)
        os.link(name, f"{name}.link")
        with open(name, "wb") as output, open(f"{name}.link", "wb") as errors:
            if is_removed:
                os.remove(name)
                os.remove(f"{name}.link")
            run = release(log, stdout=output, stderr=errors)
        outcome = (run.returncode, reader.read())
        assert outcome == expected, (is_removed, outcome)

# No other standard error stops a release.
_, terminal = pty.openpty()
journal, _journal_reader = socket.socketpair()
_reports_reader = make_pipe("reports")
for errors in [
    {"stderr": subprocess.PIPE},
    {"stderr": open("reports", "wb")},
    {"stderr": terminal},
    {"stderr": journal},
    {"stderr": open("boot.txt", "wb")},
    {"stderr": subprocess.DEVNULL},
    {"preexec_fn": lambda: os.close(2)},
]:
    run = release("good.log", **errors)
    assert (run.returncode, run.stdout) == (0, SECRET), (errors, run)

# One file for both streams isn't a pipe at all.
with open("boot.txt", "wb") as both:
    run = release("good.log", stdout=both, stderr=both)
outcome = (run.returncode, Path("boot.txt").read_text())
assert outcome == (3, "bootgate: standard output has to be a pipe to the unlocker\n"), outcome
