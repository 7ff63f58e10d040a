#!/usr/bin/env python3
"""Types into the built program, and checks what it draws."""
from pathlib import Path

from pty_driver import DOWN, Program

log = Path("log.txt")
log.write_text("23:57:00 | 3:00 | Can | Vitamin C\n00:00:00 | 2:00 | Wire | Mannequin\n")

with Program("log.txt", "--gap", "10m") as program:
    program.wait_for("ends at 00:00:00")
    program.press(DOWN, "ends at 00:02:00")
    program.quit()
