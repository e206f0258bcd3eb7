#!/usr/bin/env python3
"""Runs a changeover and records a run on a line of 10,000 slots, with 100,000 reels in stock."""
import time

from terminal import RECORD, STANDBY, Terminal

BANKS, SLOTS, REELS, CHANGED = 100, 100, 100_000, 5
SPARE = 54_000  # This reel has the part of the first shared one, which is short.

with open("reels.csv", "w") as reels, open("job.csv", "w") as job:
    print("reel,part,quantity,bank,slot", file=reels)
    print("bank,slot,part,per_board", file=job)
    for n in range(REELS):
        place = f"T{n // SLOTS},{n % SLOTS}" if n < BANKS * SLOTS else ","
        part = CHANGED if n == SPARE else n
        print(f"R{n},RC0603FR-{part:06}KL,{n % 5000},{place}", file=reels)
        if n < BANKS * SLOTS:
            print(f"{place},RC0603FR-{REELS - 1 - n if n < CHANGED else n:06}KL,2", file=job)

started = time.monotonic()


def report(what):
    global started
    print(f"{what}: {time.monotonic() - started:.2f} s")
    started = time.monotonic()


terminal = Terminal("reels.csv", "job.csv", "--boards", "100")
report("starting")
for n in range(CHANGED):
    terminal.type(f"-{REELS - 1 - n:06}\r", until=f"Picked R{REELS - 1 - n} for T0-{n}")
report(f"{CHANGED} searches")
terminal.type(f"R{REELS - 1}\r", until=f"R{REELS - 1} is already picked for T0-0.")
report("a scan on the pick screen")
terminal.type("\t\r", until=f"0 of {2 * CHANGED} done")
report("the order")
for n in range(CHANGED):
    terminal.type(f"R{n}\r", until=f"{2 * n + 1} of {2 * CHANGED} done")
    terminal.type(f"R{REELS - 1 - n}\r", until=f"{2 * n + 2} of {2 * CHANGED} done")
terminal.type("", until="Every slot has the right part.")
report(f"{2 * CHANGED} scans")
terminal.type("\x1b[27u", until="Find reels")
terminal.type(f"-{CHANGED:06}\x1b[B{STANDBY}", until=f"R{SPARE} is a standby for T0-{CHANGED}.")
terminal.type("\t\r", until="0 of 0 done")
terminal.type("", until="after 2 boards")
report("going back for a standby")
terminal.type(RECORD + "\r", until="Press Ctrl-R to record 100 boards")
report("the preview")
assert "Recorded 100 boards." in terminal.quit(RECORD)
report("recording")

with open("reels.csv") as reels:
    rows = reels.read().splitlines()
assert len(rows) == REELS + 1 and rows[1].endswith(",,") and rows[-1].endswith(",T0,0")
counts = [int(row.split(",")[2]) for row in rows[1:]]
expected = [n % 5000 for n in range(REELS)]
for n in [*range(CHANGED, BANKS * SLOTS), *range(REELS - CHANGED, REELS)]:
    expected[n] = max(expected[n] - 200, 0)
expected[SPARE] -= 200 - CHANGED
assert counts == expected and rows[SPARE + 1].endswith(f",T0,{CHANGED}")
