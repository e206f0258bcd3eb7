#!/usr/bin/env python3
"""Follows README.md's example in the built program."""
import csv
import pathlib
import shutil
import time

from terminal import RECORD, STANDBY, Terminal

sample = pathlib.Path(__file__).resolve().parent.parent / "sample"
for name in ["reels.csv", "job.csv"]:
    shutil.copy(sample / name, name)

terminal = Terminal("reels.csv", "job.csv", "--boards", "250")
terminal.type("071k\r", until="Picked R2001 for A-3.")
terminal.type("106k\r", until="Picked R2004 for A-4.")
terminal.type("bss\r", until="Picked R1005 for A-6.")
terminal.type("tlv\r", until="Every slot has a reel.")
terminal.type("104k\x1b[B" + STANDBY, until="R2006 is a standby for A-2.")
terminal.type("\t", until="Ready.")
terminal.type("\r", until="0 of 7 done")
terminal.type("R1005\rR1005\r", until="Ignored R1005 as a repeat.")
time.sleep(3)  # The last step is R1005's too.
for done, label in enumerate(["R1007", "R2007", "R1003", "R2001", "R2004", "R1005"], 2):
    terminal.type(label + "\r", until=f"{done} of 7 done")

# This is read before quitting, since each scan is saved at once.
with open("reels.csv") as file:
    mounted = {row["bank"] + row["slot"]: row["reel"] for row in csv.DictReader(file) if row["bank"]}
assert mounted == {
    "A1": "R1001", "A2": "R1002", "A3": "R2001", "A4": "R2004", "A5": "R1004", "A6": "R1005",
    "B2": "R1006", "B4": "R2007",
}, mounted

terminal.type("", until="after 200 boards")
terminal.type(RECORD + "240\r", until="Press Ctrl-R to record 240 boards")
assert "R2006: 4,000 on the shelf → 3,640 in A-2" in terminal.quit(RECORD)
with open("reels.csv") as file:
    rows = file.read().splitlines()
assert "R1002,GRM188R71H104KA93D,0,," in rows and "R2006,GRM188R71H104KA93D,3640,A,2" in rows, rows
