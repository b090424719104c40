#!/usr/bin/env python3
"""Checks that $PROGRAM is still fast on 50,000 words, 20,000 sentences and 100 drafts.

Machines differ, so each command's processor time is compared with a yardstick: the time that zlib
takes to compress the same files. A busy machine only ever adds time, so the best of many runs counts.
"""
import os
import subprocess
import sys
import time
import zlib

sys.dont_write_bytecode = True
sys.path.insert(0, os.path.join(os.path.dirname(os.path.abspath(__file__)), "..", "bench"))
import load

# People take an answer within a tenth of a second as instant.
INSTANT_SECONDS = 0.1
MAX_RUNS = 40

STORY_COUNT = 200
FILES = ["words"] + [f"story{story}" for story in range(STORY_COUNT)]

CHECK = "check --drafts drafts"
KEYWORDS = "lessons --keywords"

# How many yardsticks each command may take. That's about four times what it does take.
LOADS = [
    ("usual", load.SMALL, False, {"order --fixed order": 1.2, "order": 2, "lessons": 4.5, KEYWORDS: 5, CHECK: 3.5}),
    ("joined", load.SMALL, True, {"order --fixed order": 1.2, "order": 2, "lessons": 4.5, KEYWORDS: 5, CHECK: 4.5}),
    ("wide", load.WIDE, False, {"order --fixed order": 1.7, "order": 4, "lessons": 8, KEYWORDS: 9, CHECK: 6}),
]


def yardstick(folder):
    start = time.process_time()
    for name in FILES:
        with open(f"{folder}/{name}", "rb") as file:
            zlib.compress(file.read(), 1)
    return time.process_time() - start


def run(folder, command, env=None):
    """Returns the output, the seconds taken, and the seconds of processor time."""
    start = time.perf_counter()
    args = [os.environ["PROGRAM"], *command.split(), "letters", *FILES]
    child = subprocess.Popen(args, cwd=folder, stdout=subprocess.PIPE, stderr=subprocess.DEVNULL, env=env)
    output = child.stdout.read()
    _, status, usage = os.wait4(child.pid, 0)
    # Some of the drafts aren't ready.
    assert os.waitstatus_to_exitcode(status) == (4 if command == CHECK else 0), f"{command} failed"
    return output, time.perf_counter() - start, usage.ru_utime + usage.ru_stime


def check(what, limit, measure):
    best = min(measure() for _ in range(3))
    for _ in range(MAX_RUNS):
        if best > limit:
            best = min(best, measure())
    print(f"{what}: {1000 * best:.1f} ms, with a limit of {1000 * limit:.1f} ms")
    if best > limit:
        sys.exit(f"{what} has become too slow")


# Idle cores spin for a while, which would count as processor time.
one_core = {**os.environ, "STET_CORES": "1"}

for name, alphabet, has_joined, limits in LOADS:
    load.invent(name, alphabet, 50_000, STORY_COUNT, has_joined)
    with open(f"{name}/order", "wb") as file:
        file.write(run(name, "order")[0])

    check(f"{name}, waiting for a rescore", INSTANT_SECONDS, lambda: run(name, "order --fixed order")[1])
    if name == "usual":
        check(f"{name}, waiting for a check", INSTANT_SECONDS, lambda: run(name, CHECK)[1])
        check(f"{name}, waiting for keywords", INSTANT_SECONDS, lambda: run(name, KEYWORDS)[1])
    for command, yardsticks in limits.items():
        unit = min(yardstick(name) for _ in range(3))
        check(f"{name}, {command}", yardsticks * unit, lambda: run(name, command, one_core)[2])
