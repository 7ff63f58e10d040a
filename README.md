# Log Slot Song Swapper

A full-screen picker that replaces a song in a station's music log. It offers only songs that keep every artist's plays the minimum gap apart, and the news on time. A swap recomputes the later airtimes, saves the log, and shows how far the end of the hour has drifted.

    stet build
    cp sample/log.txt tmp/log.txt
    tmp/main tmp/log.txt sample/library.txt --gap 20m

Press Down, type `moon`, and press Enter and then `y`.

| Key | What it does |
|-|-|
| Up, Down, Page Up, Page Down | Choose a slot, or while searching, a song |
| Letters | Search titles and artists |
| Enter, then `y` | Swap in the chosen song, and save the log |
| Esc | Cancel, or clear the search and go back to the log |
| Tab | Move between the log and the search, keeping what's typed |
| Ctrl-T | Take back the last swap, and save the log |
| Ctrl-R | Read the library again, after it has been edited |
| Ctrl-Q | Quit |

## Taking back a swap
Ctrl-T puts the old song back, whether or not it's in the library, and gives each fill the length that it had. The file is then byte for byte what it was before the swap. Only the last swap since the log was opened can be taken back, and only once.

It's refused if someone else has changed the log file. It's also refused if the swap mended two plays that were too close, since they'd be too close again.

## The files
Both are UTF-8 text, and may have blank lines and comments that begin with `#`. The log has a line for each slot, on a 24-hour clock, and may run past midnight. Each slot has to start when the one before it ends.

    23:58:00 | 3:42 | The Night Porters | Last Train to Nowhere
    00:01:42 | 4:05 | Marisol Vega | Neon Harbour

The library has a line for each song.

    3:30 | Ruby Calloway | Moon over Marlow

## Breaks
A log's line may be a break, such as an ident, an advert or the news. Its name isn't blank, and has no `|` or `]`.

    00:47:00 | 0:10 | [Ident]
    00:58:30 | 1:30 | [Bed] fill 0:30 to 2:30
    01:00:00 | 3:00 | [News] fixed

A break has no artist and can't be swapped, but its time counts toward the gap.

- A **fill** may be cut or stretched within its limits. After a swap, each later fill, nearest first, takes up as much of the change in length as it can. What's left moves the slots that follow.
- A **fixed** break never moves. A song is held back if any of its change would reach one.

The gap is judged on the times that would result, so a longer song is also held back if it would pull two later plays too close by shrinking a fill between them. Before you confirm, the dialog says how much the fills would change, and when the hour would end.

## Names
A typeset mark counts as the keyboard's own: ‘ and ’ as `'`, “ and ” as `"`, and the hyphens and dashes U+2010 to U+2015 as `-`. That goes both ways, in the search and in comparing names, so `don't stop` finds "Don’t Stop Believin’".

Two artists are the same if their names differ only in case, accents, those marks or spaces, even a space that one has and the other lacks. So "B. B. King" is "B.B. King", and "ZZTop" is "ZZ Top". What can't be seen doesn't count either: an invisible character such as a zero-width space, or whether a letter is stored whole or in pieces. That decides the gap and the `!` marks. The artist and the title are compared in the same way to tell whether a library song is the slot's own.

Ignoring case and accents also takes in a few variant characters, such as "æ" for "ae" and ′ for `'` (see NOTES.md). The search finds a name by any spelling that counts as the same. Nothing more is guessed. "BB King" and "B.B. King" are different artists, as are "The Cure" and "Cure", and "A" and "A feat. B". Names are shown and saved exactly as their file spells them.

## What's proved
These hold for every log, library and gap:
- Each slot, song or break, starts exactly when the one before it ends. A song's slot is as long as its song, and a fill is within its limits.
- A swap changes no other slot's song, and no break's name or kind. Its slot and the earlier ones keep their times, and a song of equal length changes no airtime.
- The later fills take up a swap's change in length, nearest first and as far as their limits allow, and what's left moves the slots that follow. No swap moves a fixed break.
- The screen opens with the `--gap` that was given, rounded up to a whole second, and no key changes it.
- Every song in the list would leave all plays by one artist at least the gap apart, through the whole log and with the fills' new lengths, and would move no fixed break. A log is saved only if that's so.
- The search is given the whole library as it was last read, with no limit on its matches. The list has just those that would keep the gap and move no fixed break, apart from the slot's own, in the search's order. On a break, nothing is listed or held back. That stays so for the chosen slot and what's typed after every move, reload and swap, and after taking one back.
- The held-back count is exactly the number of matches that would break the gap or move a fixed break, apart from the slot's own. The reason is about the best of them, and the slots, the length and the time late or early that it refers to are right.
- A play has a `!` just if it's too close to another by its artist.
- A confirmed swap tries one save, which has the dialog's song in the chosen slot. The screen takes that log, and says that it's saved, just if the save succeeded.
- Taking back tries one save, of the text that the program had from before the last saved swap, unless there's no such swap or the log had plays too close before it. The screen reports success just if that save succeeded. Every song, break, length and airtime is then as it was before the swap, its slot is chosen, the search is empty, and there's no swap left to take back. Otherwise the log, the slot and the search stay as they are, and so does the chance to take it back.
- Moving, searching, reloading, or a swap that's cancelled or not saved, doesn't change which swap would be taken back.
- Nothing else writes a file, or changes a slot's song, length or airtime, not even reloading the library.
- A slot's hour is the one that it started in when the log was opened. The hour ends when its last slot does, and the drift is how far that end has moved. A swap changes it by exactly what the hour's later fills leave of the change in length.
- The hour's end, its drift and the fills' total that are worked out for the dialog are those that the swap then gives.

## Where the proofs stop
All of this is only tested:
- **The files.** The proofs begin with the songs and breaks that were read, and end with the log or the old text that's handed over to be saved. Reading the text and writing it back are tested, including after a full disk, a failed sync, a power cut or another person's edit. So it's only tested that the file itself is byte for byte as it was after Ctrl-T, and that nobody else's change is written over. Two copies of this program take turns to save, but an editor's save in the instant between the check and the new file taking its place can be lost.
- **Names.** The proofs take as given which spellings count as one artist or one song.
- **Matching.** Which names match what's typed, how they rank and which letters are lit comes from the `extra/fuzzy` library. Its matches are compared with a plain search of 600 songs.
- **The screen.** The proofs cover what's worked out, but of what's drawn, only the `!` marks, the number of songs listed and the dialog's new song. So the wording of the reasons, a break's row and the dialog's lines on the fills and the hour are only tested. The proofs don't cover which key does what, what's said after a failed save or of taking back, or the terminal library that carries the state from key to key. Random sessions of moves, searches, reloads, swaps and Ctrl-T, with and without breaks, compare the screen and the saved file with a plain model.
- **Size.** Two scripts run the built program on 12,000 slots and 100,000 songs, one with a fill and a fixed break in every hour.

The program isn't proved never to panic. Positions in lists and arithmetic are checked as it runs, and a panic undoes that key on the screen.
