#!/usr/bin/env python3
# Checks that updates add little to the built program's time on a long log.
import math
import random
import resource
from pathlib import Path

from helpers import PROGRAM, digest, release_command, run_piped, set_lines, trust, write_log

STAGES = [f"stage{at}" for at in range(12)]


# An update is a list of the words that it replaces.
def write_updates(updates):
    Path("updates").write_text("".join(
        f"u{at} {digest(word)} {digest('new-' + word)}\n"
        for at, words in enumerate(updates)
        for word in words
    ))


def updated(events, updates, chosen):
    replaced = {word for at in chosen for word in updates[at]}
    return [(register, "new-" + word if word in replaced else word) for register, word in events]


def seconds_used():
    usage = resource.getrusage(resource.RUSAGE_CHILDREN)
    return usage.ru_utime + usage.ru_stime


# The run is killed if it takes much more processor time than it does without the updates, which
# allows for a machine that's slow or busy.
def run_with_updates(command):
    start = seconds_used()
    run_piped(command)
    limit = math.ceil(5 * (seconds_used() - start)) + 2
    run = run_piped(
        [*command, "--updates", "updates"],
        text=True,
        preexec_fn=lambda: resource.setrlimit(resource.RLIMIT_CPU, (limit, limit)),
    )
    assert run.returncode >= 0, f"{command} was killed, with a limit of {limit} s"
    return run


# The boot has the chosen updates, and its last event has been tampered with.
def check_refusal(events, updates, chosen):
    trust(events + [(9, "init")])
    write_log("boot.log", updated(events, updates, chosen) + [(9, "rootkit")])
    write_updates(updates)
    run = run_with_updates(release_command())
    lines = run.stderr.splitlines()
    assert (run.returncode, run.stdout) == (1, ""), run
    if chosen:
        names = "+".join(f"u{at}" for at in chosen)
        last = len(events) + 1
        blame = f"with {names}, the log first departs from the reference at event {last}:"
        assert lines[-3] == blame, run
    else:
        assert lines[-1] == "no update explains more of the log", run


# No two of the updates are rivals, so there's a set for each choice. Two of them are checked.
def check_policy(events, updates, unchecked):
    write_log("good.log", events)
    write_updates(updates)
    option = ["--any", ",".join(map(str, unchecked))] if unchecked else []
    run = run_with_updates([PROGRAM, "policy", "good.log", *option])
    sets = run.stdout.split("\nset ")[1:]
    assert (run.returncode, run.stderr, len(sets)) == (0, "", 4096), run.stderr
    for choice in [0b0101_1010_0110, 0b1010_0101_1001]:
        chosen = [at for at in range(12) if choice >> at & 1]
        name = "+".join(["trusted", *(f"u{at}" for at in chosen)])
        expected = set_lines(name, updated(events, updates, chosen), unchecked)
        assert f"\nset {sets[choice]}".splitlines() == expected, sets[choice]


# Returns 200,000 events that repeat some modules, and twelve updates that each replace one stage.
# Most of the modules are in one or two of those updates too.
def draw_modules(rng, count, registers):
    modules = [f"module{at}" for at in range(count)]
    words = modules * (200_000 // count)
    rng.choice([rng.shuffle, list.sort, lambda in_turn: None])(words)
    updates = [[stage] for stage in STAGES]
    owners = rng.sample(updates, rng.randint(1, 2))
    for module in rng.sample(modules, rng.randint(count // 2 + 1, count)):
        rng.choice(owners).append(module)
    return [(rng.choice(registers), word) for word in words], updates


# One module is measured a million times, and has an update.
check_refusal(
    [(10, "module")] * 1_000_000 + [(4, stage) for stage in STAGES[:11]],
    [[word] for word in ["module", *STAGES[:11]]],
    chosen=[],
)

# A refusal is quick whichever digests repeat, in whatever order, and whichever updates are there.
rng = random.Random(1)
for count in [1, 2, 3, 12, 100, 1000]:
    modules, updates = draw_modules(rng, count, registers=rng.sample(range(16), 2))
    stages = [(rng.randrange(16), stage) for stage in STAGES]
    early = rng.randrange(2)
    chosen = [at for at in range(12) if rng.random() < 0.5]
    check_refusal(stages[:early] + modules + stages[early:], updates, chosen)

# Twelve stages are followed by a long register, which no update touches or no set checks.
boot = [(at % 8, stage) for at, stage in enumerate(STAGES)]
files = [(10, f"file{at}") for at in range(200_000)]
updates = [[stage] for stage in STAGES]
check_policy(boot + files, updates, unchecked=[10])
check_policy(boot + files, updates, unchecked=[])
check_policy(boot + files, [[STAGES[0], "file0"], *updates[1:]], unchecked=[10])

# A policy is quick if no long register is both checked and updated, wherever their events are.
for count in [1, 12, 1000, 50_000]:
    registers = rng.sample(range(16), 16)
    short, unchecked, untouched = registers[:4], registers[4 : rng.randint(5, 12)], registers[12:]
    modules, updates = draw_modules(rng, count, registers=unchecked)
    events = modules + [(rng.choice(untouched), word) for _, word in files]
    rng.shuffle(events)
    for stage in STAGES:
        events.insert(rng.randrange(len(events)), (rng.choice(short), stage))
    check_policy(events, updates, unchecked)
