# Notes

## Open questions
- **Where is the gap measured from?** The spec says that plays are "at least the minimum gap apart". Here it runs from the end of one play to the start of the next. That's the stricter reading, so whatever is offered also passes from start to start.
- **What if the log already has two plays too close together?** The spec says "every pair", so a song is offered only if the whole log is clean after the swap, even where the pair comes before the slot. The screen names the pair. If no single swap can mend the log, nothing is offered until the file is mended by hand.
- **What is "the end of the hour"?** Here a slot belongs to the clock hour that it started in when the log was opened, and the hour ends when its last slot does. Drift is measured from where that end was when the log was opened, and not from the top of the hour.

## Rules that must always hold
1. Each slot starts exactly when the one before it ends.
2. A swap changes the song in one slot only, and the slots before it keep their times.
3. Swapping a song for one of equal length changes no airtime.
4. No song is offered, or swapped in, that would leave two plays by one artist less than the minimum gap apart anywhere in the log.
5. No library song is held back that would keep the gap.
6. The drift that's shown is how far the end of the slot's hour has really moved.
7. A swap that the screen calls saved is in the log file, and saving loses nothing else that's in the file.
