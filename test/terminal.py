"""Runs the built program, $PROGRAM, on a pseudo-terminal."""
import fcntl
import os
import pty
import re
import select
import struct
import subprocess
import termios
import time

ESCAPE_SEQUENCE = re.compile(rb"\x1b\[[0-9;?]*[A-Za-z]")
REDRAW = "\x0c"
PICK_THE_REST, QUIT, RECORD, STANDBY = "\x10", "\x11", "\x12", "\x13"


class Terminal:
    def __init__(self, *arguments):
        self.keyboard, terminal = pty.openpty()
        self.device = os.ttyname(terminal)
        fcntl.ioctl(terminal, termios.TIOCSWINSZ, struct.pack("4H", 24, 80, 0, 0))
        command = [os.environ["PROGRAM"], *arguments]
        self.program = subprocess.Popen(command, stdin=terminal, stdout=terminal)
        os.close(terminal)
        self.wait_for("Find reels")

    def wait_for(self, text):
        output = b""
        while text.encode() not in ESCAPE_SEQUENCE.sub(b"", output):
            assert select.select([self.keyboard], [], [], 30)[0], f"no {text!r} in {output!r}"
            output += os.read(self.keyboard, 65536)

    def type(self, keys, until):
        """Only changes are drawn, so this asks for the whole screen after the keys."""
        os.write(self.keyboard, (keys + REDRAW).encode())
        self.wait_for(until)

    def idle(self, seconds):
        """Takes the program's output for this long, so that the terminal doesn't stall."""
        end = time.monotonic() + seconds
        while (left := end - time.monotonic()) > 0:
            if select.select([self.keyboard], [], [], left)[0]:
                os.read(self.keyboard, 65536)

    def quit(self, key=QUIT):
        """Presses a key that ends the program, and returns what it prints."""
        os.write(self.keyboard, key.encode())
        output = b""
        try:
            while chunk := os.read(self.keyboard, 65536):
                output += chunk
        except OSError:
            pass  # On Linux, this is how a read says that the program has closed the terminal.
        assert self.program.wait(30) == 0
        return output.decode()
