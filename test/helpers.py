# What the Python scripts share. An event is a register and a word, whose hash is its digest.
import hashlib
import os
import subprocess
from functools import cache
from pathlib import Path

PROGRAM = os.environ["PROGRAM"]
SECRET = b"disk secret"
FILES = {"log": "boot.log", "policy": "policy", "reference": "good.log", "secret": "key"}


@cache
def digest(word):
    return hashlib.sha256(word.encode()).hexdigest()


def write_log(name, events):
    lines = (f"{word} {register} {digest(word)}\n" for register, word in events)
    Path(name).write_text("".join(lines))


# The lines that `policy` should print for these events, according to hashlib.
def set_lines(name, events, unchecked=()):
    values = [bytes(32)] * 16
    for register, word in events:
        values[register] = hashlib.sha256(values[register] + bytes.fromhex(digest(word))).digest()
    entries = [f"{at} {'any' if at in unchecked else values[at].hex()}" for at in range(16)]
    return ["", f"set {name}", *entries]


def compute_policy(*options):
    return subprocess.check_output([PROGRAM, "policy", "good.log", *options], text=True)


# Writes the reference, a policy that accepts just that boot, and the secret. Returns the policy.
def trust(events):
    write_log("good.log", events)
    Path("key").write_bytes(SECRET)
    policy = compute_policy()
    Path("policy").write_text(policy)
    return policy


# A machine with one stage, whose boot in bad.log differs in register 0.
def write_sample():
    write_log("bad.log", [(0, "rootkit")])
    return trust([(0, "rom")])


# Each keyword is an option, which replaces the usual file or adds one.
def release_command(program=PROGRAM, **files):
    command = [program, "release"]
    for option, name in {**FILES, **files}.items():
        command += [f"--{option}", name]
    return command


# Each stream is a pipe of its own unless it's given.
def run_piped(command, stdout=subprocess.PIPE, stderr=subprocess.PIPE, **settings):
    return subprocess.run(command, stdout=stdout, stderr=stderr, **settings)


def release(log, **streams):
    return run_piped(release_command(log=log), **streams)
