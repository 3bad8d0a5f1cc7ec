#!/usr/bin/env python3
"""Runs the built program, $PROGRAM, on a year in port with far more events than any real call has."""
import json
import os
import subprocess
from datetime import datetime, timedelta

STOPPAGES, HATCHES = 20_000, 100
START = datetime(2026, 1, 1)

# A hatch-minute costs a dollar, and no time is allowed.
terms = {
    "vessel": "MV Large",
    "hatches": HATCHES,
    "currency": "USD",
    "demurrage_per_day": 1440 * HATCHES,
    "work_ends_notice": False,
    "exceptions": ["breakdown"],
    "exceptions_on_demurrage": ["breakdown"],
    "sharing": "separate",
    "ports": [{"name": "Volos", "country": "GR", "time_zone": "UTC", "allowance": "0:00", "notice_period": "0:00"}],
}

events, idle = [], set()
for number in range(STOPPAGES):
    began, hatch = number * 26, number % 7 + 1
    ended = began + number * 37 % 400
    events += [(began, f"breakdown began,{hatch}"), (ended, f"breakdown ended,{hatch}")]
    idle.update((minute, hatch) for minute in range(began, ended))

events.sort(key=lambda event: event[0])
last = events[-1][0]
opening = [(0, "arrived,"), (0, "notice tendered,"), (0, "work started,")]
closing = [(last, "cargo completed,"), (last, "sailed,")]

with open("terms.json", "w") as file:
    json.dump(terms, file)
with open("events.csv", "w") as file:
    print("port,time,event,hatches", file=file)
    for minute, words in opening + events + closing:
        print(f"Volos,{START + timedelta(minutes=minute):%Y-%m-%d %H:%M},{words}", file=file)

report = subprocess.check_output([os.environ["PROGRAM"], "terms.json", "events.csv"], text=True)
assert report.endswith(f"USD {last * HATCHES - len(idle):,}.00\n"), report[-300:]
assert "Rounding" not in report, report[-300:]
