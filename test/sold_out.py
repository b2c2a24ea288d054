#!/usr/bin/env python3
"""Checks that the built program recounts a sold-out log in seconds, since the desk is waiting.

Three regular logs come first. Drawn days follow, for each thing that a station can run out of, with
lengths and windows that are all alike or that all differ.
"""
import itertools
import json
import os
import random
import resource
import subprocess
import time

CPU_SECONDS = 5  # For each run. Unlike the clock, it leaves out time that other tests take.


def length(seconds):
    return f"{seconds // 60}:{seconds % 60:02}"


def log_of(hours, break_seconds, breaks, per_hour="20:00"):
    """`breaks` has the lengths of each break's commercials. Each hour is a program of its own."""
    in_hour = len(breaks) // hours
    items, commercials = [], []
    for at, spots in enumerate(breaks):
        items.append({"type": "segment", "id": f"s{at}", "length": length(3600 // in_hour - break_seconds)})
        items.append({"type": "break", "id": f"b{at}", "length": length(break_seconds), "program": f"P{at // in_hour}"})
        for nth, seconds in enumerate(spots):
            commercials.append({
                "id": f"C{at}-{nth}",
                "advertiser": f"A{nth}",
                "length": length(seconds),
                "booked_in": f"b{at}",
                "window": {"from": "00:00", "to": f"{hours}:00"},
            })

    items.append({"type": "join", "id": "network", "at": f"{hours}:00"})
    limits = {"per_hour": per_hour, "programs": {f"P{hour}": "20:00" for hour in range(hours)}}
    return {"start": "00:00", "running_order": items, "commercials": commercials, "limits": limits}


def moved_and_owed(name, log, overruns):
    """Returns how many rows those two sections have."""
    began = time.monotonic()
    run = subprocess.run(
        [os.environ["PROGRAM"], "-", *overruns.split()],
        input=json.dumps(log), stdout=subprocess.PIPE, text=True,
        preexec_fn=lambda: resource.setrlimit(resource.RLIMIT_CPU, (CPU_SECONDS, CPU_SECONDS)),
    )
    took = time.monotonic() - began
    assert run.returncode == 0, f"{name}: stopped with {run.returncode} after {took:.1f} s"
    moved, owed = [len(section.splitlines()[2:]) for section in run.stdout.split("\n\n")[3:5]]
    print(f"{name}: {moved} of {len(log['commercials'])} moved and {owed} owed, in {took:.1f} s")
    return moved, owed


def drawn_day(rng, short_of, lengths, windows):
    """Each of its 96 breaks has 4:00 of commercials."""
    breaks = [[] for _ in range(96)]
    for spots in breaks:
        while sum(spots) < 240:
            spots.append(min(rng.choice(lengths), 240 - sum(spots)))

    break_seconds = {"breaks": 240, "long gaps": 255}.get(short_of, 300)
    log = log_of(24, break_seconds, breaks, per_hour="12:00" if short_of == "hours" else "20:00")
    if short_of == "programs":
        log["limits"]["programs"] = dict.fromkeys(log["limits"]["programs"], "12:00")
    if short_of == "one program":
        log["limits"]["programs"] = {"Telethon": "288:00"}
        for ad_break in log["running_order"][1::2]:
            ad_break["program"] = "Telethon"

    if windows == "own":
        for commercial in log["commercials"]:
            start, end = rng.randrange(6 * 60), 24 * 60 - rng.randrange(6 * 60)
            commercial["window"] = {"from": f"{start // 60}:{start % 60:02}", "to": f"{end // 60}:{end % 60:02}"}
    return log


seven_more = " ".join(f"s{at} 1:00" for at in range(4, 29, 4))
full_day = log_of(24, 240, [[15] * 16] * 96)
assert moved_and_owed("full day", full_day, f"s0 4:00:00 {seven_more}") == (0, 272)
assert moved_and_owed("full day, one overrun", full_day, "s0 4:00:00") == (0, 256)

oversold_day = log_of(24, 300, [[30] * 8] * 96, per_hour="12:00")
every_segment = " ".join(f"s{at} 0:00" for at in range(96))
assert moved_and_owed("oversold hours", oversold_day, every_segment) == (0, 192)

longest = log_of(99, 120, [[15, 30, 15, 60]] * 594)
assert moved_and_owed("99 full hours", longest, "s0 24:45:00") == (0, 596)

for seed, (short_of, lengths, windows) in enumerate(itertools.product(
    ["breaks", "long gaps", "hours", "programs", "one program"],
    [[15], [15, 30, 60], range(5, 41)],
    ["all-day", "own"],
)):
    day = drawn_day(random.Random(seed), short_of, lengths, windows)
    name = f"short of {short_of}, {len(lengths)} lengths, {windows} windows"
    _, owed = moved_and_owed(name, day, f"s0 4:01:40 {seven_more}")
    assert owed > len(day["commercials"]) // 20, f"{name}: it isn't sold out"
