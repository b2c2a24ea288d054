#!/usr/bin/env python3
"""Recounts a long, sold-out log with the built program, and audits the report that it prints.

Every hour is at its limit and most windows are wide, which gives the search for swaps the most to try.
A day that's one oversold program follows, in which a swap has every break to choose from. Next is
the long log with a late overrun, before which many commercials aired outside their windows. Last are
that log with a second overrun, and a day in which every hour runs long.
"""
import collections
import json
import os
import subprocess
import sys
import time

HOURS = int(sys.argv[1]) if len(sys.argv) > 1 else 99  # The clock stops at 99:59:59.
LIMIT = 12 * 60


def seconds(text):
    total = 0
    for part in text.split(":"):
        total = total * 60 + int(part)
    return total


def sold_out_log(hours):
    items, commercials = [], []
    for hour in range(hours):
        for part in range(6):
            name = f"{hour}-{part}"
            items.append({"type": "segment", "id": f"segment-{name}", "length": "7:30"})
            items.append({"type": "break", "id": f"break-{name}", "length": "2:30", "program": f"P{hour}"})
            for length in ["0:15", "0:30", "0:15", "1:00"]:
                is_narrow = len(commercials) % 5 == 0
                start, end = (hour, hour + 1) if is_narrow else (0, hours)
                commercials.append({
                    "id": f"C{len(commercials)}",
                    "advertiser": "Anyone",
                    "length": length,
                    "booked_in": f"break-{name}",
                    "window": {"from": f"{start}:00", "to": f"{end}:00"},
                })
        if hour == hours // 2:
            items.append({"type": "join", "id": "network", "at": f"{hour + 1}:00"})

    programs = {f"P{hour}": "13:00" for hour in range(hours)}
    limits = {"per_hour": f"{LIMIT // 60}:00", "programs": programs}
    return {"start": "00:00", "running_order": items, "commercials": commercials, "limits": limits}


def telethon_log():
    log = sold_out_log(min(HOURS, 24))
    for item in log["running_order"]:
        if item["type"] == "break":
            item["program"] = "Telethon"
    log["limits"]["programs"] = {"Telethon": f"{min(HOURS, 24) * 9}:00"}
    return log


def misaired_log():
    log = sold_out_log(HOURS)
    for commercial in log["commercials"][::3]:
        commercial["window"] = {"from": f"{HOURS - 1}:00", "to": f"{HOURS}:00"}
    return log


def audit(log, segments, report):
    running_order, _, _, _, owed, *since = [section.splitlines()[2:] for section in report.split("\n\n")]
    assert len(since) == (0 if len(segments) == 1 else 1)
    windows = {commercial["id"]: commercial["window"] for commercial in log["commercials"]}
    [join] = [item for item in log["running_order"] if item["type"] == "join"]
    listed = [row.split()[0] for row in owed]
    misaired = {row.split()[0] for row in owed if row.endswith("aired outside its window")}
    by_hour = collections.Counter()
    is_past = True
    for row in running_order:
        start, length, name = row.split()[:3]
        if name == segments[0]:
            is_past = False
        if name == "network":
            assert seconds(start) == 60 * seconds(join["at"]), row
        if name in windows:
            start, end = seconds(start), seconds(start) + seconds(length)
            if 60 * seconds(windows[name]["from"]) <= start and end <= 60 * seconds(windows[name]["to"]):
                listed.append(name)
            else:
                assert is_past and row.endswith("aired outside its window"), row
                misaired.remove(name)
            by_hour.update(second // 3600 for second in range(start, end))

    assert not misaired, "each that's owed for how it aired is in the running order"
    assert sorted(listed) == sorted(windows), "each commercial is placed once or owed"
    assert max(by_hour.values()) <= LIMIT, by_hour
    return len(owed)


longest = sold_out_log(HOURS)
day = min(HOURS, 24)
every_hour = [word for hour in range(day) for word in (f"segment-{hour}-0", "1:45")]
for log, *overruns in [
    (longest, "segment-0-0", "7:45"),
    (longest, "segment-0-0", f"{HOURS * 15}:20"),
    (telethon_log(), "segment-0-0", "7:45"),
    (misaired_log(), f"segment-{HOURS // 2 - 1}-0", "7:45"),
    (misaired_log(), f"segment-{HOURS // 2 - 1}-0", "7:45", f"segment-{HOURS - 2}-0", "7:45"),
    (sold_out_log(day), *every_hour),
]:
    began = time.monotonic()
    report = subprocess.run(
        [os.environ["PROGRAM"], "-", *overruns],
        input=json.dumps(log), stdout=subprocess.PIPE, text=True, check=True,
    ).stdout
    took = time.monotonic() - began
    owed = audit(log, overruns[::2], report)
    print(f"{len(overruns) // 2} x {overruns[1]} long: {owed} of {len(log['commercials'])} owed, in {took:.1f} s")
