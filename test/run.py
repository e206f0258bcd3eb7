#!/usr/bin/env python3
"""Follows README.md's example in the built program."""
import pathlib
import shutil

from terminal import Terminal

sample = pathlib.Path(__file__).resolve().parent.parent / "sample"
for name in ["reels.csv", "job.csv"]:
    shutil.copy(sample / name, name)

terminal = Terminal("reels.csv", "job.csv", "--boards", "250")
terminal.type("071k\r", until="Picked R2001 for A-3.")
terminal.type("106k\r", until="Picked R2004 for A-4.")
terminal.type("bss\r", until="Picked R1005 for A-6.")
terminal.type("tlv\r", until="Every slot has a reel.")
terminal.quit()
