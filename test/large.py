#!/usr/bin/env python3
"""Swaps a song in a month-long log, from a library of 100,000 songs."""
import time
from pathlib import Path

from pty_driver import TAKE_BACK, Program

SLOTS = 12_000
SONGS = 100_000


def slot_line(start, song):
    return f"{start // 3600 % 24:02}:{start // 60 % 60:02}:{start % 60:02} | {song}"


plays = [f"3:30 | Artist {n % 50} | Song {n}" for n in range(SLOTS)]
library = [f"{2 + n % 4}:{n % 60:02} | Artist {n % 5000} | Song {n}" for n in range(SONGS)]
library += ["4:10 | Journey | Don’t Stop Believin’", "3:00 | Artist1 | Encore"]
replacement = "3:42 | Nick Drake | Pink Moon"

log = Path("log.txt")
log.write_text("\n".join(slot_line(210 * n, song) for n, song in enumerate(plays)))
Path("library.txt").write_text("\n".join(library + [replacement]))

with Program("log.txt", "library.txt", "--gap", "2h") as program:
    for keys, expected in [
        ("", "no drift"),
        # Artists 1 to 35 play within the gap. Each has 20 songs, and Artist 1 has Encore too.
        ("\t", "701 held back"),
        ("song", "700 held back"),
        (" 99999", "Song 99999"),
        ("\x15don't stop", "Don’t Stop Believin’"),  # Ctrl-U clears the search.
        ("\x15encore", "Encore: Artist1 also plays at 00:03:30"),
        ("\x15p\x1b[D\tpink\r", "In 3:42 Pink Moon"),  # Left and Tab come before a new search.
        ("lady", "No other song matches"),  # The l cancels the dialog.
        ("\x15pink\r", "Swap the song"),
        ("y", "drift +0:12"),
        ("\x12", "100,003 songs"),
        ("song", "100,003 songs"),
        (TAKE_BACK, "Taken back: Song 0 replaces Pink Moon"),
        ("pink\ry", "Saved: Pink Moon replaces Song 0"),
    ]:
        began = time.monotonic()
        program.press(keys, expected) if keys else program.wait_for(expected)
        print(f"{keys!r}: {time.monotonic() - began:.3f} s")
    program.quit()

later = [slot_line(210 * n + 12, plays[n]) for n in range(1, SLOTS)]
assert log.read_text().splitlines() == [slot_line(0, replacement)] + later
