#!/usr/bin/env python3
"""Previews the largest file, with stray quotes and the year last in every line, in the built page."""
import sys

sys.dont_write_bytecode = True
from driving.chromium import drive

NOTES = ['"', '"', '"Pro model', 'Monitor 27"', '"To the airport,\nand back"']
LINES = 17_000

rows = ["date,claimant,category,merchant,amount,guests,nights,note"] + [
    f"{at % 28 + 1:02}.12.2026,Person {at % 400},Taxi,Café {at % 50},{at + 1},,,{NOTES[at % 5]}"
    for at in range(LINES)
]
file = "\n".join(rows)
assert 900_000 < len(file.encode()) <= 1_000_000, len(file.encode())
report = drive("file.html", {"/file.csv": file})

print(report["milliseconds"])
assert report["found"] == f"{LINES:,} lines for ${LINES * (LINES + 1) // 2:,}.00", report
assert report["problems"] == 0, report
