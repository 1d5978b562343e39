#!/usr/bin/env python3
"""Checks that with no options the outline fills a real terminal, less a row for the prompt."""
import fcntl
import os
import pty
import struct
import subprocess
import termios

ROWS, COLUMNS = 12, 40

os.mkdir("top")
for length in range(30, 80):
    open("top/" + "x" * length, "w").close()

reader, writer = pty.openpty()
fcntl.ioctl(writer, termios.TIOCSWINSZ, struct.pack("4H", ROWS, COLUMNS, 0, 0))
subprocess.run([os.environ["PROGRAM"], "top"], stdout=writer, check=True)
os.write(writer, b"\0")
output = b""
while not output.endswith(b"\0"):
    output += os.read(reader, 4096)

lines = output[:-1].decode().splitlines()
assert len(lines) == ROWS - 1, lines
assert max(len(line) for line in lines) == COLUMNS, lines
