#!/usr/bin/env python3
# Swaps an input for a link to the secret while the built program runs. The secret mustn't show.
import os
import subprocess
import threading
from pathlib import Path

from helpers import digest, release_command, write_sample

RACE_COUNT = 200
WORD = "hunter2"


def start_release(log="bad.log", **swapped):
    command = release_command(log=log, **swapped)
    return subprocess.Popen(command, stdout=subprocess.PIPE, stderr=subprocess.PIPE, text=True)


def link_input_to(name):
    os.link(name, "input.new")
    os.rename("input.new", "input")


policy = write_sample()

# A report could only quote a secret that reads as a valid input.
secret_policy = policy.replace("trusted", WORD)
secret_log = f"{WORD} 0 {digest('other')}\n"
secret_updates = f"{WORD} {digest('rom')} {digest('rootkit')}\n"
Path("updates").write_text(secret_updates.replace(WORD, "rom2"))

# The policy is swapped while the program waits for its log.
Path("key").write_text(secret_policy)
link_input_to("policy")
os.mkfifo("slow.log")
run = start_release(log="slow.log", policy="input")
with open("slow.log", "w") as log:
    link_input_to("key")
    log.write(Path("bad.log").read_text())
outcome = (run.communicate(), run.returncode)
assert outcome == (("", "bootgate: input: this is the secret's file\n"), 2), outcome


def keep_swapping(name, is_done):
    while not is_done.is_set():
        link_input_to(name)
        link_input_to("key")


# Each input is swapped back and forth, and every run has to end as it would for one of the two.
for option, name, secret in [
    ("log", "bad.log", secret_log),
    ("policy", "policy", secret_policy),
    ("reference", "good.log", secret_log),
    ("updates", "updates", secret_updates),
]:
    Path("key").write_text(secret)
    usual = []
    for steady in [name, "key"]:
        link_input_to(steady)
        run = start_release(**{option: "input"})
        usual.append((run.communicate(), run.returncode))
    assert WORD not in str(usual), usual

    is_done = threading.Event()
    swapper = threading.Thread(target=keep_swapping, args=(name, is_done), daemon=True)
    swapper.start()
    for _ in range(RACE_COUNT):
        run = start_release(**{option: "input"})
        outcome = (run.communicate(), run.returncode)
        assert outcome in usual, outcome
    is_done.set()
    swapper.join()
