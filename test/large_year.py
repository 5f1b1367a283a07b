#!/usr/bin/env python3
"""Closes twelve months of 500 claims in the built page, and times decisions among 500 more."""
import random, sys

sys.dont_write_bytecode = True
from driving.chromium import drive

pick = random.Random(1).randrange
amounts = [[pick(300, 12000) for _ in range(500)] for _ in range(13)]


def row(month, cents):
    guests = ";".join(f"Colleague Number {pick(60)}" for _ in range(pick(4)))
    return (
        f"{2026 + month // 12}-{month % 12 + 1:02}-{pick(1, 29):02},Colleague Number {pick(40)},"
        f"{['meal', 'meal', 'hotel', 'taxi'][pick(4)]},Place {pick(50)},{cents // 100}.{cents % 100:02},"
        f"{guests},{pick(1, 4)},A visit to client number {pick(1000)}"
    )


heading = "date,claimant,category,merchant,amount,guests,nights,note"
files = {
    f"/{month}.csv": "\n".join([heading] + [row(month, cents) for cents in amounts[month]])
    for month in range(13)
}
report = drive("year.html", files)

print({name: report[name] for name in ("milliseconds", "decisions", "cuts", "characters")})
claimed, approved, refused, pending = report["totals"]
assert claimed == sum(amounts[12]) == approved + refused and refused > 0 and pending == 0, report
assert report["claimed"] == [sum(month) for month in reversed(amounts[:12])], report
assert sum(report["repaid"]) == sum(amounts[0]), report

# The quickest is the one that a busy machine has slowed least.
assert min(report["decisions"]) < 500, report
