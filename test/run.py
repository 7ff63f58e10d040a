#!/usr/bin/env python3
"""Types into the built program, and checks what it draws and saves."""
from pathlib import Path

from pty_driver import DOWN, Program

log = Path("log.txt")
log.write_text("23:57:00 | 3:00 | Can | Vitamin C\n00:00:00 | 2:00 | Wire | Mannequin\n")
Path("library.txt").write_text("4:12 | Nick Drake | Pink Moon\n3:30 | Can | Moonshake\n")

with Program("log.txt", "library.txt", "--gap", "10m") as program:
    program.wait_for("ends at 00:00:00")
    program.press(DOWN, "ends at 00:02:00")
    program.press("moon", "Moonshake: Can also plays at 23:57:00")
    program.press("\ry", "ends at 00:04:12, drift +2:12")
    program.quit()

assert log.read_text().splitlines() == [
    "23:57:00 | 3:00 | Can | Vitamin C",
    "00:00:00 | 4:12 | Nick Drake | Pink Moon",
]
