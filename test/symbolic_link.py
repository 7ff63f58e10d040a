#!/usr/bin/env python3
"""Swaps a song and takes it back through a symbolic link, which stays, as does the log's mode."""
import stat
from pathlib import Path

from pty_driver import DOWN, TAKE_BACK, Program

AT_FIRST = """\
00:40:00 | 3:00 | Wire | Mannequin
00:43:00 | 4:00 | Can | Spoon
00:47:00 | 0:10 | [Ident]
00:47:10 | 3:00 | Low | Words
00:50:10 | 0:40 | [Link] fill 0:20 to 1:00
00:50:50 | 4:00 | Sade | Cherish
00:54:50 | 0:10 | [Ident]
00:55:00 | 3:30 | Toto | Africa
00:58:30 | 1:30 | [Bed] fill 0:30 to 2:30
01:00:00 | 3:00 | [News] fixed
01:03:00 | 3:00 | Low | Sunflower
01:06:00 | 4:00 | Moby | Porcelain
"""

log = Path("log.txt")
log.write_text(AT_FIRST)
log.chmod(0o640)
link = Path("tonight.txt")
link.symlink_to(log)
Path("library.txt").write_text("4:15 | Yes | Roundabout\n4:50 | Blur | Tender\n")

with Program("tonight.txt", "library.txt", "--gap", "5m") as program:
    program.wait_for("no drift")
    program.press(DOWN + "tender\ry", "Saved: Tender replaces Spoon")
    assert link.is_symlink() and stat.S_IMODE(log.stat().st_mode) == 0o640
    assert "00:43:00 | 4:50 | Blur | Tender\n" in log.read_text()

    program.press(TAKE_BACK, "Taken back: Spoon replaces Tender")
    assert link.is_symlink() and stat.S_IMODE(log.stat().st_mode) == 0o640
    assert log.read_text() == AT_FIRST
    program.quit()
