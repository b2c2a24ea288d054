"""What large.py and sold_out.py share: building a long log, and running the built program on it."""
import collections
import json
import os
import resource
import subprocess
import time

# The rows of three sections, without their headings, and the seconds that the run took.
Report = collections.namedtuple("Report", "running_order moved owed took")


def length(seconds):
    return f"{seconds // 60}:{seconds % 60:02}"


def log_of(hours, break_seconds, breaks, per_hour="20:00", per_program="20:00", join_hour=None):
    """A log from 00:00, in which the segments s0, s1 and so on are each followed by a break.

    `breaks` has the lengths of each break's commercials, whose windows are the whole log. Each hour
    is a program of its own. The one join is at `join_hour`, or else at the end.
    """
    in_hour = len(breaks) // hours
    items, commercials = [], []
    for at, spots in enumerate(breaks):
        items.append({"type": "segment", "id": f"s{at}", "length": length(3600 // in_hour - break_seconds)})
        items.append({"type": "break", "id": f"b{at}", "length": length(break_seconds), "program": f"P{at // in_hour}"})
        for nth, seconds in enumerate(spots):
            commercials.append({
                "id": f"C{at}-{nth}",
                "advertiser": f"A{nth}",
                "length": length(seconds),
                "booked_in": f"b{at}",
                "window": {"from": "00:00", "to": f"{hours}:00"},
            })

    if join_hour is None:
        join_hour = hours
    items.insert(2 * in_hour * join_hour, {"type": "join", "id": "network", "at": f"{join_hour}:00"})
    limits = {"per_hour": per_hour, "programs": {f"P{hour}": per_program for hour in range(hours)}}
    return {"start": "00:00", "running_order": items, "commercials": commercials, "limits": limits}


def make_one_program(log, limit):
    log["limits"]["programs"] = {"Telethon": limit}
    for item in log["running_order"]:
        if item["type"] == "break":
            item["program"] = "Telethon"


def recount(log, overruns, cpu_seconds=None):
    """Runs the program on the log. `overruns` is the rest of its command line."""
    def limit_cpu():
        resource.setrlimit(resource.RLIMIT_CPU, (cpu_seconds, cpu_seconds))

    words = overruns.split()
    began = time.monotonic()
    run = subprocess.run(
        [os.environ["PROGRAM"], "-", *words],
        input=json.dumps(log), stdout=subprocess.PIPE, text=True,
        preexec_fn=limit_cpu if cpu_seconds else None,
    )
    took = time.monotonic() - began
    assert run.returncode == 0, f"stopped with {run.returncode} after {took:.1f} s"

    running_order, _, _, moved, owed, *since = [part.splitlines()[2:] for part in run.stdout.split("\n\n")]
    assert len(since) == (0 if len(words) == 2 else 1)
    return Report(running_order, moved, owed, took)
