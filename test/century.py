#!/usr/bin/env python3
"""Runs the built program, $PROGRAM, on a call with a working week that fills the calendar's century."""
import json
import os
import subprocess

# A logged holiday keeps the office shut throughout, so notice never takes effect.
port = {
    "name": "Volos",
    "country": "GR",
    "time_zone": "Europe/Athens",
    "allowance": "0:00",
    "notice_period": "6:00",
    "weekend": "Thu 08:01 to Mon 08:00",
    "holiday_hours": "00:00 to 24:00",
    "office_hours": "08:00 to 17:00",
    "unless_used": True,
}
terms = {
    "vessel": "MV Century",
    "hatches": 100,
    "currency": "USD",
    "demurrage_per_day": 18000,
    "work_ends_notice": False,
    "exceptions": ["holiday", "sunday"],
    "exceptions_on_demurrage": ["holiday", "sunday", "notice"],
    "sharing": "separate",
    "ports": [port],
}

with open("terms.json", "w") as file:
    json.dump(terms, file)
with open("events.csv", "w") as file:
    print("port,time,event,hatches", file=file)
    for event in "arrived", "notice tendered", "work started", "overtime began", "holiday began":
        print(f"Volos,2000-01-02 00:00,{event},", file=file)
    for event in "holiday ended", "overtime ended", "cargo completed", "sailed":
        print(f"Volos,2099-12-31 00:00,{event},", file=file)

report = subprocess.check_output([os.environ["PROGRAM"], "terms.json", "events.csv"], text=True)
assert report.endswith(" USD 0.00\n"), report[-300:]
assert "awaiting office hours" in report and "notice period" not in report
