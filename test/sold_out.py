#!/usr/bin/env python3
"""Checks that the built program recounts a sold-out log in seconds, since the desk is waiting.

Three regular logs come first. Drawn days follow, for each thing that a station can run out of, with
lengths and windows that are all alike or that all differ.
"""
import itertools
import random

from logs import log_of, make_one_program, recount

CPU_SECONDS = 5  # For each run. Unlike the clock, it leaves out time that other tests take.


def moved_and_owed(name, log, overruns):
    """Returns how many rows those two sections have."""
    print(name, end=": ", flush=True)
    report = recount(log, overruns, CPU_SECONDS)
    moved, owed = len(report.moved), len(report.owed)
    print(f"{moved} of {len(log['commercials'])} moved and {owed} owed, in {report.took:.1f} s")
    return moved, owed


def drawn_day(rng, short_of, lengths, windows):
    """Each of its 96 breaks has 4:00 of commercials."""
    breaks = [[] for _ in range(96)]
    for spots in breaks:
        while sum(spots) < 240:
            spots.append(min(rng.choice(lengths), 240 - sum(spots)))

    break_seconds = {"breaks": 240, "long gaps": 255}.get(short_of, 300)
    log = log_of(24, break_seconds, breaks, per_hour="12:00" if short_of == "hours" else "20:00")
    if short_of == "programs":
        log["limits"]["programs"] = dict.fromkeys(log["limits"]["programs"], "12:00")
    if short_of == "one program":
        make_one_program(log, "288:00")

    if windows == "own":
        for commercial in log["commercials"]:
            start, end = rng.randrange(6 * 60), 24 * 60 - rng.randrange(6 * 60)
            commercial["window"] = {"from": f"{start // 60}:{start % 60:02}", "to": f"{end // 60}:{end % 60:02}"}
    return log


seven_more = " ".join(f"s{at} 1:00" for at in range(4, 29, 4))
full_day = log_of(24, 240, [[15] * 16] * 96)
assert moved_and_owed("full day", full_day, f"s0 4:00:00 {seven_more}") == (0, 272)
assert moved_and_owed("full day, one overrun", full_day, "s0 4:00:00") == (0, 256)

oversold_day = log_of(24, 300, [[30] * 8] * 96, per_hour="12:00")
every_segment = " ".join(f"s{at} 0:00" for at in range(96))
assert moved_and_owed("oversold hours", oversold_day, every_segment) == (0, 192)

longest = log_of(99, 120, [[15, 30, 15, 60]] * 594)
assert moved_and_owed("99 full hours", longest, "s0 24:45:00") == (0, 596)

for seed, (short_of, lengths, windows) in enumerate(itertools.product(
    ["breaks", "long gaps", "hours", "programs", "one program"],
    [[15], [15, 30, 60], range(5, 41)],
    ["all-day", "own"],
)):
    day = drawn_day(random.Random(seed), short_of, lengths, windows)
    name = f"short of {short_of}, {len(lengths)} lengths, {windows} windows"
    _, owed = moved_and_owed(name, day, f"s0 4:01:40 {seven_more}")
    assert owed > len(day["commercials"]) // 20, f"{name}: it isn't sold out"
