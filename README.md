# Log Slot Song Swapper

A full-screen picker that replaces a song in a station's music log. It offers only songs that keep every artist's plays the minimum gap apart, and the news on time. A swap recomputes the later airtimes, saves the log, and shows how far the end of the hour has drifted.

    stet build
    cp sample/log.txt tmp/log.txt
    tmp/main tmp/log.txt sample/library.txt --gap 20m

Press Down, type `moon`, and press Enter and then `y`.

| Key | What it does |
|-|-|
| Up, Down, Page Up, Page Down | Choose a slot, or while searching, a song |
| Letters | Search titles and artists |
| Enter, then `y` | Swap in the chosen song, and save the log |
| Esc | Cancel the dialog. Outside it, clear the message, and while searching, clear the search and go back to the log |
| Tab | Move between the log and the search, keeping what's typed |
| Ctrl-T | Take back the last swap, and save the log |
| Ctrl-R | Read the library again, after it has been edited |
| Ctrl-Q | Quit |

In the dialog, `y` or `Y` confirms. Any other letter, digit, mark or space cancels, and isn't added to the search. A search that begins with `y` can't be told from a yes, so typing one into the dialog confirms the swap.

A message about a swap, Ctrl-T or Ctrl-R stays until a newer one replaces it, or you press Esc outside the dialog. When there's none, a hint takes its place.

## Taking back a swap
Ctrl-T puts the old song back, whether or not it's in the library, and gives each fill the length that it had. The file is then byte for byte what it was before the swap. Only the last swap since the log was opened can be taken back, and only once.

It's refused if someone else has changed the log file, or had made the same swap first. It's also refused if the swap mended two plays that were too close, since they'd be too close again.

## The files
Both are UTF-8 text, and may have blank lines and comments that begin with `#`. The log has a line for each slot, on a 24-hour clock, and may run past midnight. Each slot has to start when the one before it ends.

    23:58:00 | 3:42 | The Night Porters | Last Train to Nowhere
    00:01:42 | 4:05 | Marisol Vega | Neon Harbour

The library has a line for each song.

    3:30 | Ruby Calloway | Moon over Marlow

There are three limits to know of:
- A comment needs a line of its own, since a `#` after a title is part of it.
- A log can't span a change of the clocks.
- Saving someone else's log can make the producer its owner.

## Breaks
A log's line may be a break, such as an ident, an advert or the news. Its name isn't blank, and has no `|` or `]`.

    00:47:00 | 0:10 | [Ident]
    00:58:30 | 1:30 | [Bed] fill 0:30 to 2:30
    01:00:00 | 3:00 | [News] fixed

A break has no artist and can't be swapped, but its time counts toward the gap.

- A **fill** may be cut or stretched within its limits. After a swap, each later fill, nearest first, takes up as much of the change in length as it can. What's left moves the slots that follow.
- A **fixed** break never moves. A song is held back if any of its change would reach one.

The gap is judged on the times that would result, so a longer song is also held back if it would pull two later plays too close by shrinking a fill between them. Before you confirm, the dialog says how much the fills would change, and when the hour would end.

A break with a `|` too many has as many fields as a song. So a song's line is refused, in the log or the library, if its artist begins with `[` and the first word after the line's first `]` is `fixed` or `fill`, in lower case. There a `|` counts as a space. That catches `[News] | fixed` and `[News | Weather] fixed`. But an artist may be in brackets, so `[Ident] | sting` is still a song.

## Names
A typeset mark counts as the keyboard's own: ‘ and ’ as `'`, “ and ” as `"`, and the hyphens and dashes U+2010 to U+2015 as `-`. That goes both ways, in the search and in comparing names, so `don't stop` finds "Don’t Stop Believin’".

Two artists are the same if their names differ only in case, accents, those marks or spaces, even a space that one has and the other lacks. So "B. B. King" is "B.B. King", and "ZZTop" is "ZZ Top". What can't be seen doesn't count either: an invisible character such as a zero-width space, or whether a letter is stored whole or in pieces. That decides the gap and the `!` marks. The artist and the title are compared in the same way to tell whether a library song is the slot's own.

Ignoring case and accents also takes in a few variant characters, such as "æ" for "ae" and ′ for `'` (see NOTES.md). The search finds a name by any spelling that counts as the same. Nothing more is guessed. "BB King" and "B.B. King" are different artists, as are "The Cure" and "Cure", and "A" and "A feat. B". Names are shown and saved exactly as their file spells them.

## What's proved
These hold for every log, library and gap. They're about what the program works out. Reading and writing the files, and nearly all of the drawing, are only tested, as the next section says.

**Airtimes**
- Each slot starts exactly when the one before it ends. A song's slot is as long as its song, and a fill is within its limits.
- A swap changes no other slot's song, and no break's name or kind. Its slot and the earlier ones keep their start times. A song of equal length changes no airtime.
- The later fills take up a swap's change in length, nearest first and as far as their limits allow. What's left moves the slots that follow. No swap moves a fixed break.
- A slot belongs to the hour that it started in when the log was opened. That hour ends when its last slot does, and the drift is how far that end has moved since.
- The hour's end, the drift and the change to the fills that are worked out before a swap are those that the swap then gives.

**The list**

A song *fits* a slot if swapping it in would move no fixed break, and would leave each artist's plays at least the gap apart through the whole log. The gap runs from the end of one play to the start of the next.
- The gap is the `--gap` that was given, rounded up to a whole second. No key changes it.
- The whole library is searched. The list has every match that fits, in the search's order, and nothing else. The slot's own song is left out, and a break has no list.
- The held-back count is exactly the number of matches that don't fit, apart from the slot's own song. On a break, none is held back. The reason is a true one for the best of them, with the right slots and lengths.
- The list and that count are up to date after every move, search, reload and swap, and after taking one back.
- A play has a `!` if it's too close to another by its artist, and not otherwise.

**Swapping and taking back**
- Only confirming a swap, or taking one back, writes a file or changes a slot's song, length or airtime. Reloading the library doesn't.
- Confirming tries one save, with the dialog's song in the chosen slot, and that song fits. If the save succeeds, the swap is made and reported as saved. If not, the log on the screen stays as it was.
- Taking back tries one save, of the file's text from before the last saved swap. It doesn't try if there's no such swap, or if two plays would be too close again.
- If that save succeeds, the swap is reported as taken back, and every song, break, length and airtime is as it was before it. Its slot is chosen, the search is empty, and there's no swap left to take back. Otherwise all of those stay as they are.
- Moving, searching, reloading, or a swap that's cancelled or not saved, doesn't change which swap would be taken back.

**Messages**
- Only confirming a swap, taking one back or reloading replaces a message, and only Esc clears one. That Esc does clear it outside the dialog, and leaves it inside, is only tested.

## Where the proofs stop
All of this is only tested:
- **The files.** The proofs begin with the songs and breaks that were read, and end with what's handed over to be saved. They don't say when a save succeeds or is refused. So it's only tested that a saved swap is in the file, that the file is byte for byte as it was after Ctrl-T, and that nobody else's change is written over. It's also only tested that a break with a `|` too many is refused, and that a saved log opens again. The tests include a full disk, a failed sync, a power cut and another person's edit.
- **Names.** The proofs take as given which spellings count as one artist or one song.
- **Matching.** Which names match what's typed, how they rank and which letters are lit comes from the `extra/fuzzy` library. Its matches are compared with a plain search of 600 songs.
- **The screen and the keys.** Of what's drawn, the proofs cover only the `!` marks, the number of songs listed and the dialog's new song. The rest is tested, including the times and the drift as they're shown, the messages, which key does what, and the terminal library that carries the state from key to key. Random sessions of moves, searches, reloads, swaps and Ctrl-T, with and without breaks, compare the screen and the saved file with a plain model. Random keys, pastes and clicks check that a message stays on the screen, and that a new search is just what was typed.
- **Size.** Two scripts run the built program on 12,000 slots and 100,000 songs, one with a fill and a fixed break in every hour.

Two copies of this program take turns to save. But an editor's save can be lost, if it comes in the instant between this program's check of the file and its own save.

The program isn't proved never to panic. Positions in lists and arithmetic are checked as it runs. A panic undoes that key on the screen, but not a save that the key had already made.
