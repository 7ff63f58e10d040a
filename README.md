# Log Slot Song Swapper

This program is for a radio producer who has to replace a song in the station's music log, because the song has been pulled or won't play. The **log** is a text file that lists what goes on the air, with one **slot** to a line. The replacement comes from the **library**, which is a text file of songs.

You choose a slot, and type part of a title or an artist's name. The program offers only the songs that keep every artist's plays the station's minimum **gap** apart, and that keep the news on time. When you confirm one, it works out the later airtimes again and saves the log. It also shows the **drift**, which is how far the end of the hour has moved.

## Swapping a song
Run these commands in the project's folder. They build the program, and open a copy of the sample log, since each swap is saved at once.

    stet build
    cp sample/log.txt tmp/log.txt
    tmp/main tmp/log.txt sample/library.txt --gap 20m

The first argument is the log, and the second is the library, which is only read. `--gap` is the least time from the end of one play to the start of the same artist's next, such as `20m` or `2h`. You have to give all three.

The screen shows the log above, and the songs that could go in the chosen slot below.

1. Press Down to choose Neon Harbour, and type `moon`. The best matches come first, with the letters that you typed lit. The last line counts the matches that were held back, and says why the best of them was.

       Length   Change Artist                  Title
         3:30    -0:35 Ruby Calloway           Moon over Marlow
         4:18    +0:13 Wren Halliday           Harvest Moonshine
         ...
       1 held back. Paper Moons: Zoë Lindqvist also plays at 23:16:06

2. Press Enter. A dialog says what the swap would do.

       Swap the song at 23:03:42?
       Out  4:05  Neon Harbour, by Marisol Vega
       In   3:30  Moon over Marlow, by Ruby Calloway
       The 23:00 hour ends at 23:59:35, drift -0:35

3. Press `y`. The screen says "Saved: Moon over Marlow replaces Neon Harbour", and every later slot starts 35 seconds earlier, both there and in tmp/log.txt.
4. Press Ctrl-T if you want to take the swap back, and Ctrl-Q to quit.

A red `!` in the log marks a play that's already too close to another by its artist.

## The keys
| Key | What it does |
|-|-|
| Up, Down, Page Up, Page Down | These choose a slot, or a song while you're searching. |
| Letters | These search the titles and artists. |
| Enter, then `y` | This swaps in the chosen song, and saves the log. |
| Esc | This cancels the dialog. Outside the dialog it clears the message. While you're searching, it also clears the search and goes back to the log. |
| Tab | This moves between the log and the search, and keeps what you've typed. |
| Ctrl-T | This takes back the last swap, and saves the log. |
| Ctrl-R | This reads the library again, after it has been edited. |
| Ctrl-Q | This quits. |

In the dialog, `y` or `Y` confirms. Any other letter, digit, mark or space cancels, and isn't added to the search.

A message about a swap, Ctrl-T or Ctrl-R stays until a newer one replaces it, or you press Esc outside the dialog. When there's none, a hint takes its place.

## The log and the library
Both are UTF-8 text, and may have blank lines and comments that begin with `#`. Each of the log's lines gives a slot's start, length, artist and title. The log uses a 24-hour clock, and may run past midnight. Each slot has to start when the one before it ends.

    23:58:00 | 3:42 | The Night Porters | Last Train to Nowhere
    00:01:42 | 4:05 | Marisol Vega | Neon Harbour

Each of the library's lines gives a song's length, artist and title.

    3:30 | Ruby Calloway | Moon over Marlow

### Breaks
A log's line may be a break, such as an ident, an advert or the news. Its name is in brackets, isn't blank, and has no `|` or `]`.

    00:47:00 | 0:10 | [Ident]
    00:58:30 | 1:30 | [Bed] fill 0:30 to 2:30
    01:00:00 | 3:00 | [News] fixed

A break has no artist and can't be swapped, but its time counts toward the gap.

- A **fill** may be cut or stretched within its limits. After a swap, each later fill, nearest first, takes up as much of the change in length as it can. What's left moves the slots that follow.
- A **fixed** break never moves. A song is held back if any of its change would reach one.

The gap is judged on the times that would result, so a longer song is also held back if it would pull two later plays too close by shrinking a fill between them. Before you confirm, the dialog says how much the fills would change, if at all.

A break with a `|` too many has as many fields as a song. So a song's line is refused, in the log or the library, if its artist begins with `[` and the first word after the line's first `]` is `fixed` or `fill`, in lower case. There a `|` counts as a space. That catches `[News] | fixed` and `[News | Weather] fixed`.

### Names
Two artists are the same if their names differ only in case, accents, typeset marks or spaces, even a space that one has and the other lacks. So "B. B. King" is "B.B. King", and "ZZTop" is "ZZ Top". That decides the gap and the `!` marks. The artist and the title are compared in the same way to tell whether a library song is the slot's own.

A typeset mark counts as the keyboard's own: ‘ and ’ as `'`, “ and ” as `"`, and the hyphens and dashes U+2010 to U+2015 as `-`. Ignoring case and accents also takes in a few variant characters, such as "æ" for "ae" and ′ for `'`, which NOTES.md lists. What can't be seen doesn't count, such as a zero-width space, or whether a letter is stored whole or in pieces.

The search finds a name by any spelling that counts as the same, so `don't stop` finds "Don’t Stop Believin’". Names are shown and saved exactly as their file spells them.

## Taking back a swap
Ctrl-T puts the old song back, whether or not it's in the library, and gives each fill the length that it had. The file is then byte for byte what it was before the swap.

Ctrl-T is refused if someone else has changed the log file, or had made the same swap first. It's also refused if the swap mended two plays that were too close, since they'd be too close again.

## Limits
**The keys**
- Only the last swap since the log was opened can be taken back, and only once.
- A search that begins with `y` can't be told from a yes, so typing one into the dialog confirms the swap.
- Esc is lost if another key arrives together with it.

**The files**
- A comment needs a line of its own, since a `#` after a title is part of it.
- A log can't span a change of the clocks.
- Not every stray `|` is caught. An artist may be in brackets, so `[Ident] | sting` is a song.
- A log's line in the library isn't refused. `00:03:43 | 4:50 | Can | Spoon` is read as a song of 3:43 by "4:50".

**Names**
- Nothing is guessed beyond the rules above. "BB King" and "B.B. King" are different artists, as are "The Cure" and "Cure", and "A" and "A feat. B".
- The mark … doesn't count as `...`, and ´ and a backtick don't count as `'`. So "Guns N´ Roses" and "Guns N' Roses" are two artists.

**Saving**
- Saving someone else's log can make the producer its owner.
- Two copies of this program take turns to save. One copy waits, with no message, for another's stalled save.
- If two producers make the same swap, both are told "Saved", and the first can still take it back.
- An editor's save can be lost, if it comes in the instant between this program's check of the file and its own save.
- The program isn't proved never to panic. Positions in lists and arithmetic are checked as it runs. A panic undoes that key on the screen, but not a save that the key had already made.

## What's proved
`stet prove --thorough` proves that the rules below hold for every log, library and gap. They're about what the program works out. Reading and writing the files, and nearly all of the drawing, are only tested, as the next section says.

**Airtimes**
- Each slot starts exactly when the one before it ends. A song's slot is as long as its song, and a fill is within its limits.
- A swap changes no other slot's song, and no break's name or kind. Its slot and the earlier ones keep their start times. A song of equal length changes no airtime.
- The later fills take up a swap's change in length, nearest first and as far as their limits allow. What's left moves the slots that follow. No swap moves a fixed break.
- A slot belongs to the hour that it started in when the log was opened. That hour ends when its last slot does, and the drift is how far that end has moved since.
- The hour's end, the drift and the change to the fills that are worked out before a swap are those that the swap then gives.

**The list**

A song *fits* a slot if swapping it in would move no fixed break, and would leave each artist's plays at least the gap apart through the whole log. The gap runs from the end of one play to the start of the next.
- The gap is the `--gap` that was given, rounded up to a whole second. No key changes it.
- The whole library is searched. The list has every match that fits, in the search's order, and nothing else. The slot's own song is left out, and a break has no list.
- The held-back count is exactly the number of matches that don't fit, apart from the slot's own song. On a break, none is held back. The reason is a true one for the best of them, with the right slots and lengths.
- The list and that count are up to date after every move, search, reload and swap, and after taking one back.
- A play has a `!` if it's too close to another by its artist, and not otherwise.

**Swapping and taking back**
- Only confirming a swap, or taking one back, writes a file or changes a slot's song, length or airtime. Reloading the library doesn't.
- Confirming tries one save, with the dialog's song in the chosen slot, and that song fits. If the save succeeds, the swap is made and reported as saved. If not, the log on the screen stays as it was.
- Taking back tries one save, of the file's text from before the last saved swap. It doesn't try if there's no such swap, or if two plays would be too close again.
- If that save succeeds, the swap is reported as taken back, and every song, break, length and airtime is as it was before it. Its slot is chosen, the search is empty, and there's no swap left to take back. Otherwise all of those stay as they are.
- Moving, searching, reloading, or a swap that's cancelled or not saved, doesn't change which swap would be taken back.

**Messages**
- Only confirming a swap, taking one back or reloading replaces a message, and only Esc clears one. That Esc does clear it outside the dialog, and leaves it inside, is only tested.

## What's only tested
`stet test --thorough --scripts` runs the tests. They're the only check on the following.
- **The files.** The proofs begin with the songs and breaks that were read, and end with what's handed over to be saved. They don't say when a save succeeds or is refused. So it's only tested that a saved swap is in the file, that the file is byte for byte as it was after Ctrl-T, and that nobody else's change is written over. It's also only tested that a break with a `|` too many is refused, and that a saved log opens again. The tests include a full disk, a failed sync, a power cut and another person's edit.
- **Names.** The proofs take as given which spellings count as one artist or one song.
- **Matching.** Which names match what's typed, how they rank and which letters are lit comes from the `extra/fuzzy` library. Its matches are compared with a plain search of 600 songs.
- **The screen and the keys.** Of what's drawn, the proofs cover only the `!` marks, the number of songs listed and the dialog's new song. The rest is tested, including the times and the drift as they're shown, the messages, which key does what, and the terminal library that carries the state from key to key. Random sessions of moves, searches, reloads, swaps and Ctrl-T, with and without breaks, compare the screen and the saved file with a plain model. Random keys, pastes and clicks check that a message stays on the screen, and that a new search is just what was typed.
- **Size.** Two scripts run the built program on 12,000 slots and 100,000 songs, one with a fill and a fixed break in every hour.
