#!/usr/bin/env python3
# Runs the built program on the most updates that it takes, and on updates files that a fake can't
# show.
import os
from pathlib import Path

from helpers import (
    SECRET, compute_policy, digest, release_command, run_piped, set_lines, trust, write_log,
)

NAMES = [f"u{at}" for at in range(12)]


# The last twelve events each have an update, so no combination departs early.
def events(count, choice):
    unchanged = [f"stage{number}" for number in range(count - 12)]
    updated = [f"{name}.{choice >> at & 1}" for at, name in enumerate(NAMES)]
    return [(at % 16, word) for at, word in enumerate(unchanged + updated)]


def set_for(choice, unchecked=()):
    chosen = [name for at, name in enumerate(NAMES) if choice >> at & 1]
    return set_lines("+".join(["trusted", *chosen]), events(100, choice), unchecked)


def release_with(updates, **streams):
    return run_piped(release_command(updates=updates), timeout=60, **streams)


updates = "".join(f"{name} {digest(f'{name}.0')} {digest(f'{name}.1')}\n" for name in NAMES)
Path("updates").write_text(updates)
trust(events(100, 0))

policy = compute_policy("--updates", "updates")
assert policy.splitlines() == [line for choice in range(4096) for line in set_for(choice)]
Path("policy").write_text(policy)

# The list is nearly as long as Linux lets an argument be.
loose = compute_policy("--updates", "updates", "--any", ",".join(["15", "0", "07"] * 16_000))
expected = [line for choice in range(4096) for line in set_for(choice, unchecked=[0, 7, 15])]
assert loose.splitlines() == expected

# A good boot doesn't open the updates, so even a pipe that nobody writes to can't hold it up.
os.mkfifo("stuck")
os.symlink("loop", "loop")
os.link("key", "linked")
os.mkdir("folder")
unusable = ["loop", "linked", "folder", "missing/updates", "key/updates", "x" * 5000]
write_log("boot.log", events(100, 4095))
for name in ["updates", "stuck", "/dev/zero", *unusable]:
    run = release_with(name)
    assert (run.returncode, run.stdout, run.stderr) == (0, SECRET, b""), (name, run)

Path("policy").write_text("\n".join(set_for(0)))
for name in unusable:
    run = release_with(name)
    *_, reference, added = run.stderr.decode().splitlines()
    assert (run.returncode, run.stdout) == (1, b"") and SECRET not in run.stderr, (name, run)
    assert reference.startswith("  reference  "), (name, run)
    assert added.startswith("the updates can't be used: "), (name, run)

# A pipe can only be read once.
run = release_with("/dev/stdin", input=updates.encode())
assert (run.returncode, run.stderr) == (1, release_with("updates").stderr), run

# A million events are compared under all 4,096 combinations.
write_log("good.log", events(1_000_000, 0))
write_log("boot.log", events(1_000_000, 0b1010_1010_1011)[:-1] + [(15, "tampered")])
run = release_with("updates")
blame = "with u0+u1+u3+u5+u7+u9, the log first departs from the reference at event 1000000:"
assert (run.returncode, run.stderr.decode().splitlines()[-3]) == (1, blame), run
