# Reviews

## 2027-01-07, of 8d7824d
**No bug was found.**

### What was tried
All of it was on the built program, in a terminal.
- **Random sessions.** 60 logs with fills, fixed breaks, midnight, mixed line endings and odd spacing. The offers and the file agreed with a separate model through 289 swaps and 91 swaps taken back.
- **Files.** A log that was cut short, removed, read-only, piped in, or behind a link that was pointed elsewhere. A library that was replaced, cut short or removed before Ctrl-R. One file as both. Two copies of the program, swapping and taking back in turn.
- **Saves.** A failure at each sync and rename of a swap and of Ctrl-T, a kill and a SIGTERM during Ctrl-T's save, and an outside edit during its sync. The screen was true each time, and the log was whole.
- **Text and keys.** 40 odd names in several alphabets, each searched for and most swapped in and taken back. Byte order marks, control characters, every printable ASCII key, pastes, the mouse, keys in the dialog, small screens, and gaps from 0 to 100,000,000 hours.
- **Size.** 12,000 slots and 100,000 songs. Opening, saving, reloading and Ctrl-T each took under half a second. With every name in Cyrillic, a typed letter or a move with a search took about 0.1 s, against 0.02 to 0.03 s in ASCII.

### For the owner to decide
Each of these was seen, and follows from what README.md or NOTES.md says, but could hurt a producer. The worst is first.

1. **A stray `|` turns the news into a song, which then moves.** Take `00:56:00 | 4:00 | Can | Spoon` and then `01:00:00 | 3:00 | [News] | fixed`. A song of 4:50 is offered for Spoon's slot, and the news is saved at 01:00:50 with no warning. Its row looks just like a real fixed break's. `[News | Weather] fixed` moves too. Should a song's line that looks this much like a break be refused or marked?
2. **An editor's save can be lost in the last instant of ours.** With the rename slowed to 1.5 s, a `# checked` line that was added meanwhile was gone after "Taken back". The instant is normally very short, but the ticket's rule on someone else's change has no exception. Is that acceptable?
3. **Ctrl-T won't take back a swap that mended a clash.** With Low at 00:00:00 and 00:03:00 and `--gap 5m`, swap the second for another artist. Ctrl-T says "Not taken back: Low would be too close again". The old song's line can then only be put back by hand, from memory. This is the open question in NOTES.md.
4. **One producer's Ctrl-T can undo a swap that another was told is saved.** Both open the log, and both swap Tender for Spoon. Each screen says "Saved". The first presses Ctrl-T, so the file has Spoon, while the second's screen still has Tender. Should the second be told that the swap was already there?
5. **The night that the clocks change can't be opened.** A slot that ends at 01:00:00, followed by one at 02:00:00, is refused as a hole.

These were seen too, and the owner has already settled them:
- With two separate clashes in the log, no song is offered in any slot.
- "Guns N´ Roses" can be swapped in straight after "Guns N' Roses", and `...baby` doesn't find "…Baby One More Time". Half-width "ｶﾞｸﾄ" and "ガクト" are two artists as well.
- An hour with drift +1:50 shows "no drift" once the log is opened again.
- A log's line in the library is read as a song, and a hard link keeps the old log.

## 2027-01-07, of c99ca14
**One small bug was found.** It loses no data.

### Bug: a new search's letters can come out in the wrong order
- **Input.** With the ticket's log and library, and `--gap 5m`, press Down, `t`, Left and Tab. The keys are now with the log. Type `tender`.
- **Right answer.** The search is `tender`, and Tender is offered. Typing in the log begins a new search, and rule 8 in NOTES.md says that a song that fits is found by typing its title.
- **What it did.** The search is `endert`, and the screen says "No other song matches". `ten` gives `ent`, which offers only Roundabout. Home in place of Left does the same. Without either, it's right.

### What was tried
All of it was on the built program, in a terminal, and where the review above didn't look.
- **Permissions,** with root's right to ignore them given up. A log or a folder that's read-only, unreadable, sticky or someone else's, a log that's locked down between a swap and Ctrl-T, and a limit on file size. The screen was true each time.
- **Files.** A save keeps the mode, an access list and extended attributes. A name of 255 bytes, a name that isn't UTF-8, and a folder that's linked or replaced all work. A log in UTF-16 or Latin-1, padded with NULs or pasted twice is refused.
- **Keys.** Whole swaps typed ahead in one burst, editing the search, Ctrl-Z with a resize or an outside edit meanwhile, closing the terminal in the dialog, and 17 command lines.
- **Names.** Ranking and lit letters for names with `/` or repeated words, 31 pairs of spellings that should or shouldn't be one artist, and titles of up to 70,000 bytes.
- **A long session.** Over 700 rounds of a swap, Ctrl-R and Ctrl-T with 100,000 songs stayed at about 0.3 s a round and levelled off near 150 MB. The file was as it began at each check.

### For the owner to decide
Each of these was seen, and breaks no written rule. The worst is first.

1. **"Not saved" is gone at the next letter.** Change the log from outside, and answer the dialog with `yes`. The `y` is refused, and the `e` begins a search, which clears the message. Only the log's row shows that the pulled song is still there. Should a failure stay until it's dismissed?
2. **A search can confirm a swap.** In Spoon's slot, press Enter twice, and type `yesterday`. The second Enter opens the dialog, the `y` saves Roundabout, and the `e` clears "Saved". Ctrl-T mends it, if it's noticed before the next swap.
3. **A save can change the log's owner.** Someone else's log of mode 660, saved through its group, then belongs to the producer, even after Ctrl-T. Its old owner, such as the playout system, can then read it only if it's in that group too.
4. **A comment at the end of a song's line goes with the song.** In `00:43:00 | 4:00 | Can | Spoon  # tell Dave` it's read as part of the title, so a swap removes it. README.md doesn't say that a comment needs a line of its own.
5. **One copy's stalled save freezes the other's.** With the first one's rename slowed, the second waited for as long as that took, up to the 14 s that were tried. It showed no message, and Ctrl-C worked only afterwards. It then rightly refused its swap.

These are smaller:
- `the the` put The The 41st, below every shorter name that begins with "The". `moby` puts Moby's "24/7" below a song by "Mobyland Orchestra".
- In the dialog, `Y` confirms and `n` cancels, but `N` and Ctrl-Q do nothing.
- Esc is lost if Down or a letter arrives together with it, and so is that key.
