#!/usr/bin/env python3
"""Picks 10,000 slots with one key, from 100,000 reels that all have the same part."""
import pathlib
import time

from terminal import PICK_THE_REST, Terminal

BANKS, SLOTS, REELS = 100, 100, 100_000
OPEN = BANKS * SLOTS

# Reel n holds n parts. The fullest are on the line, in banks that the job doesn't use, and only
# the shelf's last 4,000 hold enough.
BOARDS = REELS - OPEN - 4_000
with open("reels.csv", "w") as reels, open("job.csv", "w") as job:
    print("reel,part,quantity,bank,slot", file=reels)
    print("bank,slot,part,per_board", file=job)
    for n in range(REELS):
        place = f"S{n // SLOTS},{n % SLOTS}" if n >= REELS - OPEN else ","
        print(f"R{n},RC0603FR-0710KL,{n},{place}", file=reels)
    for n in range(OPEN):
        print(f"T{n // SLOTS},{n % SLOTS},RC0603FR-0710KL,1", file=job)
before = pathlib.Path("reels.csv").read_bytes()

terminal = Terminal("reels.csv", "job.csv", "--boards", str(BOARDS))
started = time.monotonic()
terminal.type(PICK_THE_REST, until="Picked 10,000 reels. 0 slots are still to pick.")
print(f"picking: {time.monotonic() - started:.2f} s")

# Each of the 6,000 reels from the line has to be taken off as well as loaded.
started = time.monotonic()
terminal.type("\t\r", until="0 of 16000 done")
print(f"the order: {time.monotonic() - started:.2f} s")
terminal.quit()
assert pathlib.Path("reels.csv").read_bytes() == before
