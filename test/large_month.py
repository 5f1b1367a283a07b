#!/usr/bin/env python3
"""Takes a large month through the built page in Chromium, and prints how long each step took."""
import random, sys

sys.dont_write_bytecode = True
from driving.chromium import drive

LINES = 2000

# A third of the guests aren't claimants.
pick = random.Random(1).randrange
amounts = [pick(300, 9000) for _ in range(LINES)]
rows = ["date,claimant,category,merchant,amount,guests"] + [
    f"2026-12-{pick(1, 32):02},Person {pick(40)},{['meal', 'meal', 'hotel', 'taxi'][pick(4)]},"
    f"Place {pick(50)},{cents // 100}.{cents % 100:02},Person {pick(60)}"
    for cents in amounts
]
report = drive("month.html", {"/month.csv": "\n".join(rows)})

print(report["milliseconds"])
claimed, approved, refused, pending = report["totals"]
assert claimed == sum(amounts) == approved + refused + pending, report
assert report["takenOff"] == 125, report
assert min(approved, refused, pending) > 0 and sum(report["repaid"]) == approved, report
