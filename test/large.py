#!/usr/bin/env python3
# Checks the built program against hashlib on a log of a million events, and tries a long policy and
# the outputs that a shell script can't make.
import hashlib
import os
import pty
import socket
import subprocess
from pathlib import Path

PROGRAM = os.environ["PROGRAM"]
EVENT_COUNT = 1_000_000
SET_COUNT = 10_000
SECRET = b"disk secret"


def release(log, stdout=subprocess.PIPE):
    options = ["--log", log, "--policy", "policy", "--reference", "good.log", "--secret", "key"]
    return subprocess.run([PROGRAM, "release", *options], stdout=stdout, stderr=subprocess.PIPE)


registers = [bytes(32)] * 16
lines = []
for number in range(EVENT_COUNT):
    digest = hashlib.sha256(str(number).encode()).digest()
    register = digest[0] % 16
    registers[register] = hashlib.sha256(registers[register] + digest).digest()
    lines.append(f"stage{number} {register} {digest.hex()}\n")

Path("good.log").write_text("".join(lines))
Path("short.log").write_text("".join(lines[:-1]))
Path("key").write_bytes(SECRET)

policy = subprocess.check_output([PROGRAM, "policy", "good.log"], text=True)
entries = [f"{register} {value.hex()}" for register, value in enumerate(registers)]
assert policy.splitlines() == ["", "set trusted", *entries], policy
Path("policy").write_text(policy)

run = release("good.log")
assert (run.returncode, run.stdout, run.stderr) == (0, SECRET, b""), run

run = release("short.log")
assert (run.returncode, run.stdout) == (1, b""), run
assert run.stderr.count(b" differs\n") == 1, run
assert f"at event {EVENT_COUNT}:".encode() in run.stderr, run

# Only the last of many sets matches, and a bad line after it still stops the release.
Path("policy").write_text(policy.replace(registers[0].hex(), "0" * 64) * (SET_COUNT - 1) + policy)
run = release("good.log")
assert (run.returncode, run.stdout, run.stderr) == (0, SECRET, b""), run

with open("policy", "a") as file:
    file.write("oops\n")
run = release("good.log")
assert (run.returncode, run.stdout) == (2, b""), run
assert f"policy: line {18 * SET_COUNT + 1}:".encode() in run.stderr, run
Path("policy").write_text(policy)

# A service's output is often a socket that leads to the system's log.
_, terminal = pty.openpty()
journal, _reader = socket.socketpair()
for output in [terminal, journal]:
    run = release("good.log", stdout=output)
    assert run.returncode == 3 and b"has to be a pipe" in run.stderr, run
