#!/usr/bin/env python3
# Runs the built program in a bare root folder, like an early boot image.
import os
import shutil
import subprocess
import sys
from pathlib import Path

PROGRAM = os.environ["PROGRAM"]
MISSING = b"bootgate: /dev/stdout is missing, so standard output can't be checked\n"


def release(log):
    options = ["--log", log, "--policy", "policy", "--reference", "good.log", "--secret", "key"]
    run = subprocess.run(
        ["/bootgate", "release", *options], capture_output=True, preexec_fn=lambda: os.chroot(".")
    )
    return (run.returncode, run.stdout, run.stderr)


def expect_unchecked():
    outcome = release("good.log")
    assert outcome == (3, b"", MISSING), outcome
    code, output, report = release("bad.log")
    assert (code, output) == (1, b"") and b"register 0 differs" in report, (code, output, report)


try:
    os.chroot("/")
except PermissionError:
    Path(os.environ["SKIP_FILE"]).write_text("this user may not change the root folder")
    sys.exit()

shutil.copy(PROGRAM, "bootgate")
Path("good.log").write_text(f"rom 0 {'11' * 32}\n")
Path("bad.log").write_text(f"rom 0 {'22' * 32}\n")
Path("policy").write_bytes(subprocess.check_output([PROGRAM, "policy", "good.log"]))
Path("key").write_text("disk secret")

expect_unchecked()
os.mkdir("dev")
expect_unchecked()

# These lead to a /proc that isn't there, below a file, and round in a loop.
for target in ["/proc/self/fd/1", "/key/1", "stdout"]:
    os.symlink(target, "dev/stdout")
    expect_unchecked()
    os.remove("dev/stdout")
