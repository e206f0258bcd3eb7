#!/usr/bin/env python3
"""One terminal swaps a feeder that another one's job shares, while that one's order is open."""
import pathlib

from terminal import Terminal

reels = pathlib.Path("reels.csv")
reels.write_text("reel,part,quantity,bank,slot\nR1,P,500,A,1\nR2,Q,500,,\nR3,S,500,,\n")
pathlib.Path("mine.csv").write_text("bank,slot,part,per_board\nA,1,P,1\nA,2,Q,1\n")
pathlib.Path("theirs.csv").write_text("bank,slot,part,per_board\nA,1,S,1\n")

mine = Terminal("reels.csv", "mine.csv", "--boards", "100")
theirs = Terminal("reels.csv", "theirs.csv", "--boards", "100")
mine.type("R2\r\t\r", until="0 of 1 done")
theirs.type("R3\r\t\rR1\rR3\r", until="Every slot has the right part.")
mine.type("R2\r", until="the reels file now differs for A-1. Quit and start again.")
mine.quit()
theirs.quit()
assert reels.read_text().endswith("\nR1,P,500,,\nR2,Q,500,A,2\nR3,S,500,A,1\n")
