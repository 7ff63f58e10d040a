# Log Slot Song Swapper

A full-screen picker that replaces a song in a station's music log. It offers only songs that keep every artist's plays the minimum gap apart. A swap recomputes the later airtimes, saves the log, and shows how far the end of the hour has drifted.

    stet build
    cp sample/log.txt tmp/log.txt
    tmp/main tmp/log.txt sample/library.txt --gap 20m

Press Down, type `moon`, and press Enter and then `y`.

| Key | What it does |
|-|-|
| Up, Down, Page Up, Page Down | Choose a slot, or while searching, a song |
| Letters | Search titles and artists |
| Enter, then `y` | Swap in the chosen song, and save the log |
| Esc | Cancel, or clear the search and go back to the log |
| Tab | Move between the log and the search, keeping what's typed |
| Ctrl-R | Read the library again, after it has been edited |
| Ctrl-Q | Quit |

## The files
Both are UTF-8 text, and may have blank lines and comments that begin with `#`. The log has a line for each slot, on a 24-hour clock, and may run past midnight. Each slot has to start when the one before it ends.

    23:58:00 | 3:42 | The Night Porters | Last Train to Nowhere
    00:01:42 | 4:05 | Marisol Vega | Neon Harbour

The library has a line for each song.

    3:30 | Ruby Calloway | Moon over Marlow

## Names
A typeset mark counts as the keyboard's own: ‘ and ’ as `'`, “ and ” as `"`, and the hyphens and dashes U+2010 to U+2015 as `-`. That goes both ways, in the search and in comparing names, so `don't stop` finds "Don’t Stop Believin’".

Two artists are the same if their names differ only in case, accents, those marks or spaces, even a space that one has and the other lacks. So "B. B. King" is "B.B. King", and "ZZTop" is "ZZ Top". That decides the gap and the `!` marks. The artist and the title are compared in the same way to tell whether a library song is the slot's own.

Ignoring case and accents also takes in a few variant characters, such as "æ" for "ae" and ′ for `'` (see NOTES.md). Nothing more is guessed. "BB King" and "B.B. King" are different artists, as are "The Cure" and "Cure", and "A" and "A feat. B". Names are shown and saved exactly as their file spells them.

## What's proved
These hold for every log, library and gap:
- Each slot has a song, and starts exactly when the one before it ends.
- A swap changes no other slot's song. Its slot and the earlier ones keep their times, and a song of equal length changes no airtime.
- Every song in the list would leave all plays by one artist at least the gap apart, through the whole log. A log is saved only if that's so.
- Of the songs that the search finds, all that would keep the gap are offered, apart from the slot's own.
- A swap changes the drift of its slot's hour by exactly the change in length.
- Reloading the library changes no slot's song or airtime.
- A swap takes effect on the screen only after its save has succeeded.

## What's only tested
Reading the files and writing the log back, including after a full disk, a power cut or another person's edit. Which spellings count as one artist or one song, and which slots belong to an hour. Finding, ranking and lighting the matches, and all that's drawn, including the `!` marks and the reason that a song is held back. A script runs the built program on 12,000 slots and 100,000 songs.
