# Notes

## Open questions
None.

## Rules that must always hold
1. Each slot, whether it's a song or a break, starts exactly when the one before it ends.
2. A swap changes the song in one slot only, and the slots before it keep their times and lengths.
3. Swapping a song for one of equal length changes no airtime.
4. No song is offered, or swapped in, that would leave two plays by one artist less than the minimum gap apart anywhere in the log, however the spaces and marks in the artist's name are written. That's judged on the times that would result, fills included.
5. No library song is held back that would keep the gap and move no fixed break.
6. The drift that's shown is how far the end of the slot's hour has really moved.
7. A swap that the screen calls saved is in the log file, and one that it calls not saved isn't. Saving loses nothing else that's in the file.
8. A song that can go in the slot is found by typing its title or its artist with the keyboard's own marks.
9. No swap moves a fixed break, or takes a fill outside its limits.
10. When the screen says "Taken back", the file is byte for byte what it was before that swap.
11. Taking back a swap never writes over someone else's change.
12. A log that the program has saved always opens again.
13. A message stays on the screen until a newer one replaces it, or Esc is pressed outside the dialog.
14. When typing in the log begins a search, the search is just those letters, in the order that they were typed, whatever keys came before.

## Other rules
- The gap runs from the end of one play to the start of the next. A fraction of a second in `--gap` counts as a whole one.
- "Every pair" means the whole log, including a pair that was too close when it was opened, even one that comes before the slot. The screen names the pair. If no single swap can mend the log, nothing is offered until the file is mended by hand.
- A slot belongs to the clock hour that it started in when the log was opened, and the hour ends when its last slot does. Drift is measured from where that end was when the log was opened.
- A log with a hole or an overlap between slots is refused, with the line and the expected time. A swap couldn't both close it and leave the earlier times alone. A log with no slots is refused too.
- Lines end in LF or CR LF. A bare CR in the middle of a line is refused, even in a comment.
- A length is from one second to under a day, written M:SS or H:MM:SS. A title may contain `|`, and an artist may not.
- A log's line of three fields is a break, and one of four or more is a song, even if its artist is in brackets, unless it's refused for a `|` too many (see README.md). The library has no breaks.
- A break's `fill`, `to` and `fixed` are in lower case. Any spaces may come between those words and the limits, and none is needed after the `]`. Spaces around its name don't count.
- A break belongs to an hour, and its time counts toward the gap, but it never clashes. It can't be swapped, so on it nothing is offered or held back.
- A swap's change in length is taken up by the later fills, nearest first and in any hour, as far as their limits allow. What's left moves the slots that follow. The next swap starts from the fills' new lengths.
- The dialog gives the hour's line as it would read after the swap, and the fills' total change if there is one.
- A log's line in the library isn't refused. `00:03:43 | 4:50 | Can | Spoon` is a song of 3:43 by "4:50", called "Can | Spoon".
- Ignoring case and accents also makes "æ" equal "ae", "ß" equal "ss" and a full-width character equal the plain one, and takes ʻ ʼ ′ as `'`, „ ″ as `"` and − as `-`. That goes for comparing names and for the search.
- … doesn't count as `...`, and ´ and a backtick don't count as `'`. So "Guns N´ Roses" and "Guns N' Roses" are two artists.
- In comparing names and in the search, a space is any Unicode white space, such as a tab or a no-break space.
- The search ignores case and accents. Spaces separate its words, which may come in any order. A mark that matches is lit like any letter. With nothing typed, the list is in the library's order.
- A slot's own song isn't offered for it, unless the length differs. A song that's elsewhere in the log is offered like any other.
- Below the list is a count of the matches that were held back, and the reason for the best of them, on up to four rows. In the log, a red `!` marks plays that are already too close.
- A reason names the next fixed break, and gives another play's time as it is now. A pair is called "too close already" if no song in the slot could mend it without moving a fixed break.
- A slot's song needn't be in the library, and keeps the log's length even if the library gives another. The library file is never written.
- Each swap is saved at once. Comments, line endings and untouched lines stay as they were. In a break's line, only the start and a fill's length are rewritten.
- A save puts a new file in the old one's place. A symbolic link follows that, but another hard link keeps the old log. The station uses no hard links.
- If the save fails, the swap isn't made on the screen. If the log file has changed since it was opened, swaps are refused until it's opened again.
- If a save fails with the swap already in the file, or the file can't be read to tell, the screen says that the file may have the swap. The same swap can be tried again. If the file has it, any other is refused as if the file had changed.
- Ctrl-T takes back the last swap that the screen called saved, once, and does nothing while the dialog is open. The old song and the fills' old lengths come back, and the log is saved at once. That slot is chosen, the search is cleared, and the keys go to the log.
- If Ctrl-T has no swap to take back, or is refused, or its save fails, only the message changes. It can be tried again.
- Ctrl-T is refused for a swap that mended a pair of plays that were too close, by rule 4. The screen names the artist, and the two slots by their times as they are now.
- Ctrl-T is refused if the log file has changed, even by a later swap whose save didn't finish. A file that's already just as it was before the swap counts as taken back.
- If Ctrl-T's save fails with the old song already in the file, or the file can't be read to tell, the screen says that the file may have the old song. If the file has it, swaps are refused as if the file had changed, until Ctrl-T has been tried again.
- A swap that someone else had already made in the file is called saved. It's their change, so Ctrl-T won't take it back. If an earlier try at that swap may have written it, it counts as this program's own.
- A library that can't be read at Ctrl-R is reported, and the one before it stays in use.
- The exit code is 0 after Ctrl-Q, 130 after Ctrl-C, 1 for a bad file or no terminal, and 2 for a bad command line.
