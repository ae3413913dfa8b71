#!/usr/bin/env python3
# Checks the built program against hashlib on a log of a million events, and tries a long policy and
# the outputs that a shell script can't make.
import pty
import socket
from pathlib import Path

from helpers import SECRET, digest, release, set_lines, trust, write_log

EVENT_COUNT = 1_000_000
SET_COUNT = 10_000

words = [f"stage{number}" for number in range(EVENT_COUNT)]
events = [(int(digest(word)[0], 16), word) for word in words]
write_log("short.log", events[:-1])
policy = trust(events)
assert policy.splitlines() == set_lines("trusted", events), policy

run = release("good.log")
assert (run.returncode, run.stdout, run.stderr) == (0, SECRET, b""), run

run = release("short.log")
assert (run.returncode, run.stdout) == (1, b""), run
assert run.stderr.count(b" differs\n") == 1, run
assert f"at event {EVENT_COUNT}:".encode() in run.stderr, run

# Only the last of many sets matches, and a bad line after it still stops the release.
other_set = policy.replace(policy.splitlines()[2], f"0 {'0' * 64}")
Path("policy").write_text(other_set * (SET_COUNT - 1) + policy)
run = release("good.log")
assert (run.returncode, run.stdout, run.stderr) == (0, SECRET, b""), run

with open("policy", "a") as file:
    file.write("oops\n")
run = release("good.log")
assert (run.returncode, run.stdout) == (2, b""), run
assert f"policy: line {18 * SET_COUNT + 1}:".encode() in run.stderr, run
Path("policy").write_text(policy)

# A service's output is often a socket that leads to the system's log.
_, terminal = pty.openpty()
journal, _reader = socket.socketpair()
for output in [terminal, journal]:
    run = release("good.log", stdout=output)
    assert run.returncode == 3 and b"has to be a pipe" in run.stderr, run
