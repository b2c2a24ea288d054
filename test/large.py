#!/usr/bin/env python3
"""Recounts a long, sold-out log with the built program, and audits the report that it prints.

Every hour is at its limit, and most windows are wide. A day that's one oversold program follows.
Next is the long log with a late overrun, before which many commercials aired outside their windows.
Last are that log with a second overrun, and a day in which every hour runs long.

This checks the answers. sold_out.py has logs that take longer, and limits their time.
"""
import collections
import sys

from logs import length, log_of, make_one_program, recount

HOURS = int(sys.argv[1]) if len(sys.argv) > 1 else 99  # The clock stops at 99:59:59.
DAY = min(HOURS, 24)
LIMIT = 12 * 60
BREAKS_IN_HOUR = 6
SPOTS = [15, 30, 15, 60]  # In each break.


def seconds(text):
    total = 0
    for part in text.split(":"):
        total = total * 60 + int(part)
    return total


def first_segment(hour):
    return f"s{hour * BREAKS_IN_HOUR}"


def sold_out_log(hours):
    """It's all one advertiser's, and every fifth commercial has to air in the hour that it's booked in."""
    breaks = [SPOTS] * (hours * BREAKS_IN_HOUR)
    log = log_of(hours, 150, breaks, per_hour=length(LIMIT), per_program="13:00", join_hour=hours // 2 + 1)
    for at, commercial in enumerate(log["commercials"]):
        commercial["advertiser"] = "Anyone"
        if at % 5 == 0:
            hour = at // (BREAKS_IN_HOUR * len(SPOTS))
            commercial["window"] = {"from": f"{hour}:00", "to": f"{hour + 1}:00"}
    return log


def telethon_log():
    log = sold_out_log(DAY)
    make_one_program(log, f"{DAY * 9}:00")
    return log


def misaired_log():
    log = sold_out_log(HOURS)
    for commercial in log["commercials"][::3]:
        commercial["window"] = {"from": f"{HOURS - 1}:00", "to": f"{HOURS}:00"}
    return log


def audit(log, late_segment, report):
    windows = {commercial["id"]: commercial["window"] for commercial in log["commercials"]}
    [join] = [item for item in log["running_order"] if item["type"] == "join"]
    listed = [row.split()[0] for row in report.owed]
    misaired = {row.split()[0] for row in report.owed if row.endswith("aired outside its window")}
    by_hour = collections.Counter()
    is_past = True
    for row in report.running_order:
        start, runs, name = row.split()[:3]
        if name == late_segment:
            is_past = False
        if name == "network":
            assert seconds(start) == 60 * seconds(join["at"]), row
        if name in windows:
            start, end = seconds(start), seconds(start) + seconds(runs)
            if 60 * seconds(windows[name]["from"]) <= start and end <= 60 * seconds(windows[name]["to"]):
                listed.append(name)
            else:
                assert is_past and row.endswith("aired outside its window"), row
                misaired.remove(name)
            by_hour.update(second // 3600 for second in range(start, end))

    assert not misaired, "each that's owed for how it aired is in the running order"
    assert sorted(listed) == sorted(windows), "each commercial is placed once or owed"
    assert max(by_hour.values()) <= LIMIT, by_hour


longest = sold_out_log(HOURS)
halfway = f"{first_segment(HOURS // 2 - 1)} 7:45"
for log, overruns in [
    (longest, "s0 7:45"),
    (longest, f"s0 {HOURS * 15}:20"),
    (telethon_log(), "s0 7:45"),
    (misaired_log(), halfway),
    (misaired_log(), f"{halfway} {first_segment(HOURS - 2)} 7:45"),
    (sold_out_log(DAY), " ".join(f"{first_segment(hour)} 1:45" for hour in range(DAY))),
]:
    report = recount(log, overruns)
    words = overruns.split()
    audit(log, words[0], report)
    owed = f"{len(report.owed)} of {len(log['commercials'])} owed"
    print(f"{len(words) // 2} x {words[1]} long: {owed}, in {report.took:.1f} s")
