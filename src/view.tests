import system { FakeDisk }
import ./desk { Desk, saved_log }
import ./files
import ./fixtures { blues_log, log_text, news_log }
import ./keys { Input, ctrl_r, ctrl_u, down, escape, home, left, page_down, paste, up }

with Fs, Disk, FileInfo, FileControl = FakeDisk.new()

test "the screen shows the log, and the end of the selected slot's hour" {
  var desk = Desk()
  screen = desk.press("")
  expect screen.contains("23:49:00 4:00 Can Vitamin C") and not screen.contains("!")
  expect screen.contains("The 23:00 hour ends at 00:00:00, no drift")
  expect desk.press(down.repeat(9)).contains("The 00:00 hour ends at 00:03:00, no drift")
}

test "plays that are already too close are marked" {
  var desk = Desk(gap: 661)
  expect desk.press("").count("! Nina Simone") == 2
}

test "the marks go once a swap has mended the log" {
  var desk = Desk(gap: 661)
  screen = desk.press("{down}pink\ry")
  expect screen.contains("Saved: Pink Moon") and not screen.contains("!")
}

test "typing lists the songs that fit, with their change in length" {
  var desk = Desk()
  screen = desk.press("{down}moon")
  expect screen.contains("4:12 +0:12 Nick Drake Pink Moon")
  expect screen.contains("4:00 0:00 Television Marquee Moon")
  expect screen.count("Harvest Moon") == 1
  expect screen.contains("1 held back. Harvest Moon: under 3:00 puts Nina Simone too close")
}

test "a title that's pasted into the log is searched for, and its line ending isn't Enter" {
  var desk = Desk()
  _ = desk.press(down + paste("Pink  Moon\r\n"))
  expect desk.app.typed == "Pink Moon" and desk.offered() == ["Pink Moon"]
  expect not desk.app.is_confirming
}

test "the typed letters are lit" {
  var desk = Desk()
  _ = desk.press("{down}drake moo")
  expect desk.lit() == ["Drake", "Moo"]
}

test "the screen says why nothing is offered" {
  var desk = Desk()
  expect desk.press("{down}good").contains("Feeling Good: Nina Simone also plays at 00:00:00")
  expect desk.press("x").contains("No other song matches")

  var clashing = Desk(log: "{log_text}\n00:03:00 | 3:00 | Low | Words", gap: 661)
  _ = clashing.press(down.repeat(5))
  expect clashing.press("pink")
    .contains("Nina Simone is too close already, at 23:45:00 and 00:00:00")
}

test "the screen gives both times of a pair that's too close, though the artist's name is long" {
  log = """
    22:00:00 | 3:00 | Wire | Mannequin
    22:03:00 | 3:00 | Crosby, Stills, Nash & Young | Ohio
    22:06:00 | 3:00 | Crosby, Stills, Nash & Young | Helpless
    """

  var desk = Desk(log: log)
  expect desk.press("").cut_text("held back").1?.contains("22:06:00") == true
}

test "each kind of reason is shown in full, for names of up to 90 letters" {
  set_time_limit(120s)
  words = each(1, 5, 10, 18)
  artist = List.filled(words, "Band").join(" ")
  title = List.filled(words, "Tune").join(" ")
  log = "{log_text}\n00:03:00 | 3:00 | Eno | Golden Hours".replace("Nina Simone", artist)
  (song, gap, keys, reason) = each(
    ("3:00 | {artist} | {title}", 600, down, "{title}: {artist} also plays at 00:00:00"),
    ("1:00 | Low | {title}", 600, down, "{title}: under 3:00 puts {artist} too close"),
    (
      "3:00 | Low | {title}",
      661,
      down.repeat(5),
      "{artist} is too close already, at 23:45:00 and 00:00:00",
    ),
  )

  var desk = Desk(log: log, library: song, gap: gap)
  shown = desk.press(keys).replace("│", " ").words().list().join(" ")
  expect shown.contains("1 held back. {reason}")
}

test "the count has every match that's held back, and the reason is the best one's" {
  log = """
    22:00:00 | 3:00 | Low | Words
    22:03:00 | 3:00 | Can | Spoon
    22:06:00 | 4:00 | Wire | Mannequin
    22:10:00 | 4:00 | Eno | Baby's on Fire
    22:14:00 | 3:00 | Björk | Jóga
    22:17:00 | 3:00 | Can | Vitamin C
    """
  library = """
    4:00 | Wire | Mannequin
    2:00 | Pixies | Gouge Away
    3:00 | Slint | Washer
    2:59 | Nico | These Days
    4:00 | Can | Halleluwah
    4:00 | Eno | Golden Hours
    """

  var desk = Desk(log: log, library: library)
  expect desk.press("{down}{down}").contains("4 held back. Gouge Away: under 3:00 puts Can too")
  expect desk.offered() == ["Washer"]
  expect desk.press("g").contains("2 held back.")
  expect desk.press("olden").contains("1 held back. Golden Hours: Eno also plays at 22:10:00")
}

test "the arrows choose a song while searching, and a slot again after Esc" {
  var desk = Desk()
  expect desk.press("").contains("choose a slot")
  expect desk.press("{down}moon{down}").contains("Enter swaps it in")
  expect desk.app.slot == 1 and desk.app.choice == 1
  _ = desk.press(escape)
  expect desk.press(down).contains("Harvest Moon") and desk.app.typed.is_empty()
  expect desk.app.slot == 2 and desk.app.choice == 0
}

test "the last song of a long list can be reached and swapped in" {
  set_time_limit(120s)
  songs = List.filled_by(1000, number => "4:00 | Low | Song {number}")
  var desk = Desk(library: songs.join("\n"), size: (80, 100))
  expect desk.press("\t{page_down.repeat(30)}\ry").contains("Saved: Song 999 replaces Sinnerman")
}

test "after a move, a reload or a swap, the list is for the slot and what's typed" {
  var desk = Desk()
  _ = desk.press("moon")
  expect desk.offered().sorted() == ["Harvest Moon", "Marquee Moon", "Pink Moon"]
  _ = desk.press("\t{down}")
  expect desk.offered().sorted() == ["Marquee Moon", "Pink Moon"]
  _ = desk.press("pink{ctrl_r}")
  expect desk.offered() == ["Pink Moon"]
  _ = desk.press("\ry")
  expect desk.offered() == ["Marquee Moon"] and desk.app.typed.is_empty()
  _ = desk.press("harvest\t{down}")
  expect desk.offered() == ["Harvest Moon"] and desk.app.slot == 2
}

test "whatever is pressed, the file matches the screen and has no clash" (
  steps: List<(Input, Bool)>,
) {
  set_time_limit(120s)
  var desk = Desk()
  for (input, then_swaps) in steps.first_items(30) {
    _ = desk.press(input.keys)
    expect_file_matches(desk.app.log.value)

    // Single keys would seldom get as far as a swap.
    if then_swaps {
      _ = desk.press("\r\ry")
      expect_file_matches(desk.app.log.value)
    }
  }
}

fn expect_file_matches(shown: Log) {
  (_, saved) = files.open_log("log.txt", 600)
  expect saved.slots.map(slot => slot.start) == shown.slots.map(slot => slot.start)
  for at in 0..5 {
    expect saved.song_in(at) == shown.song_in(at) and not separation.has_clash(saved, at)
  }
}

test "a screen of any size can be drawn" (columns: u8, rows: u8) {
  var desk = Desk(size: (Int(columns), Int(rows)))
  _ = desk.press("{down}moon\r")
}

test "an artist isn't offered straight after himself, though the library spaces his name" {
  var desk = Desk(:blues)
  screen = desk.press("{down}angel")
  expect desk.offered().is_empty()
  expect screen.contains("1 held back. Sweet Little Angel: B. B. King also plays at 22:00:00")
  _ = desk.press("\ry")
  expect saved_log() == blues_log
}

// Each pair looks the same on the screen. A library that's made from a Mac's file names has its
// letters in pieces, and a name that's copied from a web page may bring an invisible character.
test "an artist isn't offered next to a play whose name only looks the same" {
  (playing, listed) = each(
    ("スピッツ", "スヒ\u{309a}ッツ"),
    ("아이유", "\u{110b}\u{1161}\u{110b}\u{1175}\u{110b}\u{1172}"),
    ("Can", "Can\u{200b}"),
    ("Can", "\u{feff}Can"),
  )
  var desk = Desk(log: blues_log.replace("B.B. King", playing), library: "3:00 | {listed} | Encore")
  expect desk.press(down).contains("1 held back") and desk.offered().is_empty()
}

test "an artist who is spelled in two ways is offered at exactly the gap, and no nearer" {
  var at_gap = Desk(:blues, gap: 240), too_near = Desk(:blues, gap: 241)
  _ = at_gap.press("{down}{down}angel")
  expect at_gap.offered() == ["Sweet Little Angel"]
  expect too_near.press("{down}{down}angel").contains("1 held back")
  expect too_near.offered().is_empty()
}

test "a slot's own song isn't offered under another spelling" {
  var desk = Desk(:blues)
  expect desk.press("thrill").contains("No other song matches")
}

test "plays are marked if their artists differ only in spaces and marks" {
  artists = [
    "AC/DC",
    "AC / DC",
    "Jay-Z",
    "Jay\u{2010}Z",
    "Queen",
    "Queen Latifah",
    "BB King",
    "B.B. King",
  ]
  var text = ""
  for at, artist in artists { text.add("{time_text(180 * at)} | 3:00 | {artist} | Song\n") }

  var desk = Desk(log: text, gap: 1800, size: (80, 40))
  screen = desk.press("")
  for at, artist in artists {
    expect screen.contains("3:00 {if at < 4 { "! " } else { "" }}{artist} Song")
  }
}

test "a title is found with either apostrophe, or with none" {
  var desk = Desk(:blues)
  _ = desk.press(down + each("don't stop", "don’t stop", "dont stop"))
  expect desk.offered().sorted() == ["Don't Stop", "Don’t Stop Believin’"]
}

test "an apostrophe is lit like a letter, and so are the right letters after it" {
  var desk = Desk(:blues)
  _ = desk.press(down + each("don't stop", "don’t stop"))
  expect desk.lit().sorted() == ["Don't", "Don’t", "Stop", "Stop"]

  var other = Desk(:blues)
  _ = other.press("{down}believin'")
  expect other.offered() == ["Don’t Stop Believin’"] and other.lit() == ["Believin’"]
}

test "an artist is found by the keyboard's marks, and saved with the library's" {
  var desk = Desk(:blues)
  screen = desk.press("{down}go-go's\ry")
  expect screen.contains("22:03:00 2:50 The Go\u{2010}Go’s Vacation")
  expect screen.contains("22:05:50 -1:10 3:00 Low") and screen.contains("drift -1:10")
  expect saved_log() == """
    22:00:00 | 3:00 | B.B. King | The Thrill Is Gone
    22:03:00 | 2:50 | The Go\u{2010}Go’s | Vacation
    22:05:50 | 3:00 | Low | Words
    """
}

test "a song is found by the keyboard's own letters and marks, and by a pasted space" {
  (typed, title) = each(
    ("kamakawiwo'ole", "Over the Rainbow"),
    ("12\" mix", "Blue Monday (12\u{2033} Mix)"),
    ("strasse", "Die Straße"),
    ("yoasobi", "Idol"),
    ("over\u{a0}the", "Over the Rainbow"),
  )
  library = """
    4:00 | Israel Kamakawiwo\u{2bb}ole | Over the Rainbow
    4:00 | New Order | Blue Monday (12\u{2033} Mix)
    4:00 | Nena | Die Straße
    4:00 | \u{ff39}\u{ff2f}\u{ff21}\u{ff33}\u{ff2f}\u{ff22}\u{ff29} | Idol
    """

  var desk = Desk(library: library)
  _ = desk.press(typed)
  expect desk.offered() == [title]
}

const ident_log = """
  22:52:00 | 3:00 | Low | Words
  22:55:00 | 0:10 | [Ident]
  22:55:10 | 4:00 | Can | Spoon
  22:59:10 | 1:00 | [Ident]
  23:00:10 | 3:00 | Low | Sunflower
  """

test "a break has a row and an hour, never clashes, and its time counts toward the gap" {
  var at_gap = Desk(log: ident_log, gap: 310), too_near = Desk(log: ident_log, gap: 311)
  screen = at_gap.press("")
  expect screen.contains("22:55:00 0:10 [Ident]") and not screen.contains("!")
  expect screen.contains("The 22:00 hour ends at 23:00:10")
  expect too_near.press("").count("!") == 2 and too_near.press("").count("! Low") == 2
}

test "a break can't be swapped, even if the log opens on it" {
  log = ident_log.cut('\n').1 else ""
  var desk = Desk(log: log)
  screen = desk.press(each("", "pink", "pink\ry", "{ctrl_r}\r\ry", "pink\t{down}{down}\t\ry"))
  expect screen.contains("A break can't be swapped") and not screen.contains("held back")
  expect desk.offered().is_empty() and saved_log() == log
}

test "a song that would move a fixed break is held back, and the next such break is named" {
  var desk = Desk(log: ident_log.replace("[Ident]", "[News] fixed"), gap: 0)
  expect desk.press("").contains("22:55:00 0:10 [News] fixed")
  expect desk.press("pink").contains("1 held back. Pink Moon: News at 22:55:00 would be 1:12 late")
  expect desk.press("\t{down}{down}harvest").contains("News at 22:59:10 would be 1:01 early")
  expect desk.press(ctrl_u).contains("3 held back") and desk.offered() == ["Marquee Moon"]

  // Nothing is fixed after the last slot.
  expect desk.press("\t{down}{down}pink\ry").contains("Saved: Pink Moon replaces Sunflower")
}

test "a fill's row has its limits, and a song in brackets can be swapped" {
  log = news_log
    .replace("fill 0:20 to 1:00", "fill 0:40 to 0:40")
    .replace("Sade | Cherish", "[dunkelbunt] | Cinnamon Girl")

  var desk = Desk(log: log, gap: 300, size: (80, 40))
  screen = desk.press("{down.repeat(5)}marquee\ry")
  expect screen.contains("00:50:10 0:40 [Link] fill 0:40 to 0:40")
  expect screen.contains("00:58:30 1:30 [Bed] fill 0:30 to 2:30")
  expect screen.contains("Saved: Marquee Moon replaces Cinnamon Girl")
}

test "a song is offered if the fills before the news can take up all of its change" {
  var desk = Desk(:news)
  expect desk.offered() == ["Roundabout", "Tender", "Sunrise", "Goldfinger", "Remember", "Rosanna"]
  expect desk.press("bliss").contains("1 held back. Bliss: News at 01:00:00 would be 0:01 late")
  expect desk.press("{ctrl_u}loser")
    .contains("1 held back. Loser: News at 01:00:00 would be 0:01 early")

  var wider = Desk(:news, gap: 600)
  expect not wider.press("").contains("!")
}

test "no kind of break can be swapped" {
  var desk = Desk(:news)
  expect desk.press(down.repeat(each(1, 3, 5, 8))).contains("A break can't be swapped")
  expect not desk.press("tender\ry").contains("held back") and saved_log() == news_log
}

test "the nearest fill takes up a change first, and the next swap starts from its new length" {
  var desk = Desk(:news)
  expect desk.press("tender\ry").contains("00:51:00 +0:50 0:20 [Link]")
  expect saved_log() == """
    00:40:00 | 3:00 | Wire | Mannequin
    00:43:00 | 4:50 | Blur | Tender
    00:47:50 | 0:10 | [Ident]
    00:48:00 | 3:00 | Low | Words
    00:51:00 | 0:20 | [Link] fill 0:20 to 1:00
    00:51:20 | 4:00 | Sade | Cherish
    00:55:20 | 0:10 | [Ident]
    00:55:30 | 3:30 | Toto | Africa
    00:59:00 | 1:00 | [Bed] fill 0:30 to 2:30
    01:00:00 | 3:00 | [News] fixed
    01:03:00 | 3:00 | Low | Sunflower
    01:06:00 | 4:00 | Moby | Porcelain
    """

  if each(false, true) { desk = Desk(:news, log: saved_log()) }
  expect desk.press("goldfinger\ry").contains("The 00:00 hour ends at 01:00:00, no drift")
  expect saved_log().contains("00:48:50 | 1:00 | [Link] fill 0:20 to 1:00")
  expect saved_log().contains("00:57:30 | 2:30 | [Bed] fill 0:30 to 2:30\n01:00:00 | 3:00 | [News]")
}

test "a fill's line keeps its spacing, and the lines that its change spares are untouched" {
  log = news_log.replace("00:50:10 | 0:40 | [Link] fill", "00:50:10|0:40|[Link]  fill")
  var desk = Desk(:news, log: log)
  _ = desk.press("roundabout\ry")
  expect saved_log().contains("\n00:50:25|0:25|[Link]  fill 0:20 to 1:00\n")
  expect saved_log().lines()[5..] == log.lines()[5..]
}

test "a long song mustn't pull two later plays together by shrinking a fill" {
  var desk = Desk(:news, gap: 720)
  expect desk.offered().has("Tender")
  expect desk.press("sunrise").contains("1 held back. Sunrise: over 4:50 puts Low too close")
}

test "a short song can mend two later plays by stretching a fill" {
  var desk = Desk(:news, gap: 780)
  expect desk.press("").count("! Low") == 2 and desk.offered() == ["Goldfinger", "Remember"]
  screen = desk.press("remember\ry")
  expect screen.contains("Saved: Remember") and not screen.contains("!")
}

test "a pair that only a move of a fixed break could mend is called too close already" {
  log = news_log.replace("[Link] fill 0:20 to 1:00", "[Link] fixed")
  var desk = Desk(:news, log: log, gap: 780)
  expect desk.press("").contains("Low is too close already, at 00:47:10 and 01:03:00")
}

test "a song mustn't pull its own artist nearer by shrinking a fill" {
  var at_gap = Desk(:news, gap: 460), too_near = Desk(:news, gap: 461)
  expect at_gap.offered().has("Rosanna")
  expect too_near.press("rosanna").contains("1 held back. Rosanna: Toto also plays at 00:55:00")
}

test "a fill before the slot doesn't help, and nor does a fixed break before it hinder" {
  var desk = Desk(:news, log: news_log.replace("[Bed] fill 0:30 to 2:30", "[Bed]"))
  expect desk.press(down.repeat(6)).contains("Replace Africa") and desk.offered() == ["Remember"]
  screen = desk.press("{down.repeat(3)}roundabout\ry")
  expect screen.contains("01:07:15 +1:15 4:00 Moby") and screen.contains("drift +1:15")
}

test "what the fills can't take up moves a break that isn't fixed" {
  var desk = Desk(:news, log: news_log.replace("[News] fixed", "[News]"))
  expect desk.press("bliss\ry").contains("The 00:00 hour ends at 01:00:01, drift +0:01")
  expect saved_log().contains("01:00:01 | 3:00 | [News]\n")
}

test "the help line names Ctrl-T, and still has room for the other keys" {
  var desk = Desk()
  expect desk.press(each("", "moon"))
    .ends_with("ctrl+t take back ctrl+r reload the library ctrl+q quit")
}

test "a song that only looks a little like a break is still a song, and moves like one" {
  song = each("[spunge] | Ego", "[spunge] | Fixed", "[spunge] | filler", "Can | fixed")
  var desk = Desk(:four_songs, log: "00:56:00 | 4:00 | Can | Spoon\n01:00:00 | 3:00 | {song}")
  expect desk.app.log.has_song(1)
  _ = desk.press("{up}tender\ry")
  expect saved_log() == "00:56:00 | 4:50 | Blur | Tender\n01:00:50 | 3:00 | {song}"
}

test "a new search is in the order that it was typed, though the last one's cursor was moved" {
  var desk = Desk(:four_songs)
  _ = desk.press("t{each(left, home)}\ttender")
  expect desk.app.typed == "tender" and desk.offered() == ["Tender"]
}

test "whatever came before, what's typed or pasted in the log is the whole search, in order" (
  inputs: List<Input>,
  is_pasted: Bool,
) {
  set_time_limit(120s)
  var desk = Desk(:four_songs)

  // The old search may be just what the new one begins with.
  _ = desk.press("e")
  for input in inputs.first_items(30) { _ = desk.press(input.keys) }
  if desk.app.is_confirming { _ = desk.press(escape) }
  if desk.session.focused_name() != log_name { _ = desk.press("\t") }

  first = each("e", "y", "{desk.app.typed}")
  _ = desk.press(if is_pasted { "{paste(first)}nder" } else { "{first}nder" })
  expect desk.app.typed == "{first}nder"
}
