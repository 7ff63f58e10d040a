#!/usr/bin/env python3
"""Swaps a song in a month-long log, from a library of 100,000 songs."""
from pathlib import Path

from large_station import library_text, log_lines, song_slots, time_steps
from pty_driver import CLEAR, LEFT, RELOAD, TAKE_BACK, Program

slots = song_slots(range(12_000))
library = library_text(
    "4:10 | Journey | Don’t Stop Believin’",
    "3:00 | Artist1 | Encore",
    "3:42 | Nick Drake | Pink Moon",
)

log = Path("log.txt")
log.write_text("\n".join(log_lines(slots)))
Path("library.txt").write_text(library)

with Program("log.txt", "library.txt", "--gap", "2h") as program:
    time_steps(program, [
        ("", "no drift"),
        # Artists 1 to 35 play within the gap. Each has 20 songs, and Artist 1 has Encore too.
        ("\t", "701 held back"),
        ("song", "700 held back"),
        (" 99999", "Song 99999"),
        (CLEAR + "don't stop", "Don’t Stop Believin’"),
        (CLEAR + "encore", "Encore: Artist1 also plays at 00:03:30"),
        # Left and Tab come before a new search.
        (CLEAR + "p" + LEFT + "\tpink\r", "In 3:42 Pink Moon"),
        ("lady", "No other song matches"),  # The l cancels the dialog.
        (CLEAR + "pink\r", "Swap the song"),
        ("y", "drift +0:12"),
        (RELOAD, "100,003 songs"),
        ("song", "100,003 songs"),
        (TAKE_BACK, "Taken back: Song 0 replaces Pink Moon"),
        ("pink\ry", "Saved: Pink Moon replaces Song 0"),
    ])
    program.quit()

slots[0] = (222, "Nick Drake | Pink Moon")
assert log.read_text().splitlines() == log_lines(slots)
