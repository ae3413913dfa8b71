#!/usr/bin/env python3
# Runs the built program in a bare root folder, like an early boot image.
import os
import shutil
import sys
from pathlib import Path

from helpers import PROGRAM, release_command, run_piped, write_sample

MISSING = b"bootgate: /dev/stdout is missing, so standard output can't be checked\n"


def release_in_root(log):
    run = run_piped(release_command("/bootgate", log=log), preexec_fn=lambda: os.chroot("."))
    return (run.returncode, run.stdout, run.stderr)


def expect_unchecked():
    outcome = release_in_root("good.log")
    assert outcome == (3, b"", MISSING), outcome
    code, output, report = release_in_root("bad.log")
    assert (code, output) == (1, b"") and b"register 0 differs" in report, (code, output, report)


try:
    os.chroot("/")
except PermissionError:
    Path(os.environ["SKIP_FILE"]).write_text("this user may not change the root folder")
    sys.exit()

shutil.copy(PROGRAM, "bootgate")
write_sample()

expect_unchecked()
os.mkdir("dev")
expect_unchecked()

# These lead to a /proc that isn't there, below a file, and round in a loop.
for target in ["/proc/self/fd/1", "/key/1", "stdout"]:
    os.symlink(target, "dev/stdout")
    expect_unchecked()
    os.remove("dev/stdout")
