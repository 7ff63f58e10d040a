#!/usr/bin/env python3
"""Swaps two songs, and takes one back, in a month-long log with hourly fills and news."""
from pathlib import Path

from large_station import library_text, log_lines, song_slots, time_steps
from pty_driver import CLEAR, DOWN, TAKE_BACK, Program

HOURS = 720

bed = "[Bed] fill 0:30 to 5:00"
slots = []
for hour in range(HOURS):
    slots += song_slots(range(15 * hour, 15 * hour + 15))
    slots += [(150, bed), (300, "[News] fixed")]

library = library_text("5:31 | Muse | Bliss", "3:42 | Nick Drake | Pink Moon")

log = Path("log.txt")
log.write_text("\n".join(log_lines(slots)))
Path("library.txt").write_text(library)

with Program("log.txt", "library.txt", "--gap", "2h") as program:
    time_steps(program, [
        ("", "no drift"),
        (DOWN, "Replace Song 1 at"),
        ("song 99998", "Artist 4998"),
        (CLEAR + "bliss", "Bliss: News at 00:55:00 would be 0:01 late"),
        (CLEAR + "pink\r", "Fills shrink by 0:12"),
        ("y", "Saved: Pink Moon"),
        (DOWN * 14, "A break can't be swapped"),
        (DOWN * 2 + "song 99998\ry", "Saved: Song 99998"),
        (TAKE_BACK, "Taken back: Song 15 replaces Song 99998"),
    ])
    program.quit()

slots[1] = (222, "Nick Drake | Pink Moon")
slots[15] = (138, bed)
assert log.read_text().splitlines() == log_lines(slots)
