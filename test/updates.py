#!/usr/bin/env python3
# Runs the built program on the most updates that it takes, and on updates files that a fake can't
# show.
import hashlib
import os
import subprocess
from pathlib import Path

PROGRAM = os.environ["PROGRAM"]
SECRET = b"disk secret"
NAMES = [f"u{at}" for at in range(12)]


def digest(text):
    return hashlib.sha256(text.encode()).digest()


# The last twelve events each have an update, so no combination departs early.
def events(count, choice):
    unchanged = [digest(f"stage {number}") for number in range(count - 12)]
    return unchanged + [digest(f"{name} {choice >> at & 1}") for at, name in enumerate(NAMES)]


def write_log(name, digests):
    Path(name).write_text("".join(f"s {at % 16} {each.hex()}\n" for at, each in enumerate(digests)))


def chosen(choice):
    return [name for at, name in enumerate(NAMES) if choice >> at & 1]


def set_lines(choice, unchecked=()):
    registers = [bytes(32)] * 16
    for at, each in enumerate(events(100, choice)):
        registers[at % 16] = hashlib.sha256(registers[at % 16] + each).digest()
    entries = [f"{register} {value.hex()}" for register, value in enumerate(registers)]
    for register in unchecked:
        entries[register] = f"{register} any"
    return ["", "set " + "+".join(["trusted", *chosen(choice)]), *entries]


def release(updates, **streams):
    options = ["--log", "boot.log", "--policy", "policy", "--reference", "good.log"]
    command = [PROGRAM, "release", *options, "--secret", "key", "--updates", updates]
    return subprocess.run(command, capture_output=True, timeout=60, **streams)


updates = "".join(f"{n} {digest(f'{n} 0').hex()} {digest(f'{n} 1').hex()}\n" for n in NAMES)
Path("updates").write_text(updates)
Path("key").write_bytes(SECRET)
write_log("good.log", events(100, 0))

policy = subprocess.check_output([PROGRAM, "policy", "good.log", "--updates", "updates"], text=True)
assert policy.splitlines() == [line for choice in range(4096) for line in set_lines(choice)]
Path("policy").write_text(policy)

# The list is nearly as long as Linux lets an argument be.
options = ["--updates", "updates", "--any", ",".join(["15", "0", "07"] * 16_000)]
loose = subprocess.check_output([PROGRAM, "policy", "good.log", *options], text=True)
expected = [line for choice in range(4096) for line in set_lines(choice, unchecked=[0, 7, 15])]
assert loose.splitlines() == expected

# A good boot doesn't open the updates, so even a pipe that nobody writes to can't hold it up.
os.mkfifo("stuck")
os.symlink("loop", "loop")
os.link("key", "linked")
os.mkdir("folder")
unusable = ["loop", "linked", "folder", "missing/updates", "key/updates", "x" * 5000]
write_log("boot.log", events(100, 4095))
for name in ["updates", "stuck", "/dev/zero", *unusable]:
    run = release(name)
    assert (run.returncode, run.stdout, run.stderr) == (0, SECRET, b""), (name, run)

Path("policy").write_text("\n".join(set_lines(0)))
for name in unusable:
    run = release(name)
    *_, reference, added = run.stderr.decode().splitlines()
    assert (run.returncode, run.stdout) == (1, b"") and SECRET not in run.stderr, (name, run)
    assert reference.startswith("  reference  "), (name, run)
    assert added.startswith("the updates can't be used: "), (name, run)

# A pipe can only be read once.
run = release("/dev/stdin", input=updates.encode())
assert (run.returncode, run.stderr) == (1, release("updates").stderr), run

# A million events are compared under all 4,096 combinations.
write_log("good.log", events(1_000_000, 0))
write_log("boot.log", events(1_000_000, 0b1010_1010_1011)[:-1] + [digest("tampered")])
run = release("updates")
blame = "with u0+u1+u3+u5+u7+u9, the log first departs from the reference at event 1000000:"
assert (run.returncode, run.stderr.decode().splitlines()[-3]) == (1, blame), run
