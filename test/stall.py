#!/usr/bin/env python3
"""Holds the built program up between two reads of a label, which must tick off one step."""
import os
import pathlib
import signal
import termios
import time

from terminal import PICK_THE_REST, Terminal

reels = pathlib.Path("reels.csv")
pathlib.Path("job.csv").write_text("bank,slot,part,per_board\nA,2,P,1\n")


def open_the_order():
    reels.write_text("reel,part,quantity,bank,slot\nR1,P,500,A,1\n")
    terminal = Terminal("reels.csv", "job.csv", "--boards", "100")
    terminal.type(PICK_THE_REST + "\t\r", until="0 of 2 done")
    return terminal


def expect_a_repeat(terminal):
    terminal.type("", until="Ignored R1 as a repeat.")
    assert reels.read_text().endswith("R1,P,500,,\n")
    terminal.idle(3)
    terminal.type("R1\r", until="2 of 2 done")
    terminal.quit()


# The terminal takes no output.
terminal = open_the_order()
screen = os.open(terminal.device, os.O_RDWR | os.O_NOCTTY)
termios.tcflow(screen, termios.TCOOFF)
for pause in [0.1, 3]:
    os.write(terminal.keyboard, b"R1\r")
    time.sleep(pause)
termios.tcflow(screen, termios.TCOON)
os.close(screen)
expect_a_repeat(terminal)

# The program is stopped while it waits for a key.
terminal = open_the_order()
terminal.type("R1\r", until="1 of 2 done")
terminal.idle(0.1)
terminal.program.send_signal(signal.SIGSTOP)
os.waitpid(terminal.program.pid, os.WUNTRACED)
os.write(terminal.keyboard, b"R1\r")
time.sleep(3)
terminal.program.send_signal(signal.SIGCONT)
expect_a_repeat(terminal)
