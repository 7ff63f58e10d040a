#!/usr/bin/env python3
"""Swaps two songs, and takes one back, in a month-long log with hourly fills and news."""
import time
from pathlib import Path

from pty_driver import DOWN, TAKE_BACK, Program

HOURS = 720
SONGS = 100_000


def log_lines(slots):
    start = 0
    for length, rest in slots:
        clock = f"{start // 3600 % 24:02}:{start // 60 % 60:02}:{start % 60:02}"
        yield f"{clock} | {length // 60}:{length % 60:02} | {rest}"
        start += length


bed = "[Bed] fill 0:30 to 5:00"
slots = []
for hour in range(HOURS):
    slots += [(210, f"Artist {n % 50} | Song {n}") for n in range(15 * hour, 15 * hour + 15)]
    slots += [(150, bed), (300, "[News] fixed")]

library = [f"{2 + n % 4}:{n % 60:02} | Artist {n % 5000} | Song {n}" for n in range(SONGS)]
library += ["5:31 | Muse | Bliss", "3:42 | Nick Drake | Pink Moon"]

log = Path("log.txt")
log.write_text("\n".join(log_lines(slots)))
Path("library.txt").write_text("\n".join(library))

with Program("log.txt", "library.txt", "--gap", "2h") as program:
    for keys, expected in [
        ("", "no drift"),
        (DOWN, "Replace Song 1 at"),
        ("song 99998", "Artist 4998"),
        ("\x15bliss", "Bliss: News at 00:55:00 would be 0:01 late"),  # Ctrl-U clears the search.
        ("\x15pink\r", "Fills shrink by 0:12"),
        ("y", "Saved: Pink Moon"),
        (DOWN * 14, "A break can't be swapped"),
        (DOWN * 2 + "song 99998\ry", "Saved: Song 99998"),
        (TAKE_BACK, "Taken back: Song 15 replaces Song 99998"),
    ]:
        began = time.monotonic()
        program.press(keys, expected) if keys else program.wait_for(expected)
        print(f"{keys!r}: {time.monotonic() - began:.3f} s")
    program.quit()

slots[1] = (222, "Nick Drake | Pink Moon")
slots[15] = (138, bed)
assert log.read_text().splitlines() == list(log_lines(slots))
