#!/usr/bin/env python3
"""Checks that the built program recounts a sold-out log in seconds, since the desk is waiting."""
import json
import os
import resource
import subprocess
import time

CPU_SECONDS = 5  # For each run. Unlike the clock, it leaves out time that other tests take.


def length(seconds):
    return f"{seconds // 60}:{seconds % 60:02}"


def log_of(hours, break_seconds, breaks, per_hour="20:00"):
    """`breaks` has the lengths of each break's commercials. Each hour is a program of its own."""
    in_hour = len(breaks) // hours
    items, commercials = [], []
    for at, spots in enumerate(breaks):
        items.append({"type": "segment", "id": f"s{at}", "length": length(3600 // in_hour - break_seconds)})
        items.append({"type": "break", "id": f"b{at}", "length": length(break_seconds), "program": f"P{at // in_hour}"})
        for nth, seconds in enumerate(spots):
            commercials.append({
                "id": f"C{at}-{nth}",
                "advertiser": f"A{nth}",
                "length": length(seconds),
                "booked_in": f"b{at}",
                "window": {"from": "00:00", "to": f"{hours}:00"},
            })

    items.append({"type": "join", "id": "network", "at": f"{hours}:00"})
    limits = {"per_hour": per_hour, "programs": {f"P{hour}": "20:00" for hour in range(hours)}}
    return {"start": "00:00", "running_order": items, "commercials": commercials, "limits": limits}


def moved_and_owed(name, log, overruns):
    """Returns how many rows those two sections have."""
    began = time.monotonic()
    run = subprocess.run(
        [os.environ["PROGRAM"], "-", *overruns.split()],
        input=json.dumps(log), stdout=subprocess.PIPE, text=True,
        preexec_fn=lambda: resource.setrlimit(resource.RLIMIT_CPU, (CPU_SECONDS, CPU_SECONDS)),
    )
    took = time.monotonic() - began
    assert run.returncode == 0, f"{name}: stopped with {run.returncode} after {took:.1f} s"
    moved, owed = [len(section.splitlines()[2:]) for section in run.stdout.split("\n\n")[3:5]]
    print(f"{name}: {moved} of {len(log['commercials'])} moved and {owed} owed, in {took:.1f} s")
    return moved, owed


seven_more = " ".join(f"s{at} 1:00" for at in range(4, 29, 4))
full_day = log_of(24, 240, [[15] * 16] * 96)
assert moved_and_owed("full day", full_day, f"s0 4:00:00 {seven_more}") == (0, 272)
assert moved_and_owed("full day, one overrun", full_day, "s0 4:00:00") == (0, 256)

oversold_day = log_of(24, 300, [[30] * 8] * 96, per_hour="12:00")
every_segment = " ".join(f"s{at} 0:00" for at in range(96))
assert moved_and_owed("oversold hours", oversold_day, every_segment) == (0, 192)

longest = log_of(99, 120, [[15, 30, 15, 60]] * 594)
assert moved_and_owed("99 full hours", longest, "s0 24:45:00") == (0, 596)
