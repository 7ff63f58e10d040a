# Notes

## Open questions
None.

## Rules that must always hold
1. Each slot, whether it's a song or a break, starts exactly when the one before it ends.
2. A swap changes the song in one slot only, and the slots before it keep their times and lengths.
3. Swapping a song for one of equal length changes no airtime.
4. No song is offered, or swapped in, that would leave two plays by one artist less than the minimum gap apart anywhere in the log, however the spaces and marks in the artist's name are written. That's judged on the times that would result, fills included.
5. No library song is held back that would keep the gap and move no fixed break.
6. The drift that's shown is how far the end of the slot's hour has really moved.
7. A swap that the screen calls saved is in the log file, and one that it calls not saved isn't. Saving loses nothing else that's in the file.
8. A song that can go in the slot is found by typing its title or its artist with the keyboard's own marks.
9. No swap moves a fixed break, or takes a fill outside its limits.
10. When the screen says "Taken back", the file is byte for byte what it was before that swap.
11. Taking back a swap never writes over someone else's change.
12. A log that the program has saved always opens again.
13. A message stays on the screen until a newer one replaces it, or Esc is pressed outside the dialog.
14. When typing in the log begins a search, the search is just those letters, in the order that they were typed, whatever keys came before.

## Other rules
**Reading the files**
- Lines end in LF or CR LF. A bare CR in the middle of a line is refused, even in a comment.
- A length is from one second to under a day, written M:SS or H:MM:SS. A title may contain `|`, and an artist may not, so a log's line of three fields is a break, and a longer one is a song. The library has no breaks.
- A break's `fill`, `to` and `fixed` are in lower case. Any spaces may come between those words and the limits, and none is needed after the `]`. Spaces around its name don't count.
- A log with a hole or an overlap between slots is refused, with the line and the expected time. A log with no slots is refused too.
- A slot's song needn't be in the library, and keeps the log's length even if the library gives another.
- A library that can't be read at Ctrl-R is reported, and the one before it stays in use.

**Names and the search**
- Ignoring case and accents also makes "æ" equal "ae", "ß" equal "ss" and a full-width character equal the plain one, and takes ʻ ʼ ′ as `'`, „ ″ as `"` and − as `-`. Any Unicode white space counts as a space. That goes for comparing names and for the search.
- Spaces separate the search's words, which may come in any order. A mark that matches is lit like any letter. With nothing typed, the list is in the library's order.

**The list**
- A library song is the slot's own only if it has the same length too. A song that's elsewhere in the log is offered like any other.
- A pair that was too close when the log was opened holds songs back in every slot, even a later one, unless the swap would mend it. It's called "too close already" if no song in the slot could mend it without moving a fixed break. If no single swap can mend the log, nothing is offered until the file is mended by hand.
- The reason that songs are held back takes up to four rows. It names the next fixed break, and gives another play's time as it is now.
- A fill takes up a swap's change whichever hour it's in, and the next swap starts from its new length.

**Saving a swap, and taking it back**
- A swap leaves comments, line endings and untouched lines as they were. In a break's line, only the start and a fill's length are rewritten. The library file is never written.
- A save puts a new file in the old one's place, with the same mode. A symbolic link follows that, but another hard link keeps the old log.
- If the log file has changed since this program last read or saved it, swaps and Ctrl-T are refused until it's opened again. But a file that already has just what would be saved counts as saved, or as taken back. Such a swap is someone else's, unless an earlier try of this program's may have written it.
- A swap or a Ctrl-T whose save fails can be tried again. If the file has the change all the same, or can't be read to tell, the screen says that the file may have it. While the file does have it, any other save is refused as if the file had changed.
- Ctrl-T does nothing while the dialog is open. When it takes a swap back, the keys go to the log. When it doesn't, only the message changes. If that's because two plays would be too close again, the message names the artist, and the two slots by their times as they are now.

**Exiting**
- The exit code is 0 after Ctrl-Q, 130 after Ctrl-C, 1 for a bad file or no terminal, and 2 for a bad command line.
