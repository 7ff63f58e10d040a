import system { FakeDisk }
import ./desk { Desk, saved_log }
import ./files
import ./fixtures { blues_log, log_text }
import ./keys { Input, ctrl_r, down, escape, home, left, page_down, paste }

with Fs, Disk, FileInfo, FileControl = FakeDisk.new()

test "the screen shows the log, and the end of the selected slot's hour" {
  var desk = Desk()
  screen = desk.press("")
  expect screen.contains("23:49:00 4:00 Can Vitamin C") and not screen.contains("!")
  expect screen.contains("The 23:00 hour ends at 00:00:00, no drift")
  expect desk.press(down.repeat(9)).contains("The 00:00 hour ends at 00:03:00, no drift")
}

test "plays that are already too close are marked" {
  var desk = Desk(gap: 661)
  expect desk.press("").count("! Nina Simone") == 2
}

test "the marks go once a swap has mended the log" {
  var desk = Desk(gap: 661)
  screen = desk.press("{down}pink\ry")
  expect screen.contains("Saved: Pink Moon") and not screen.contains("!")
}

test "typing lists the songs that fit, with their change in length" {
  var desk = Desk()
  screen = desk.press("{down}moon")
  expect screen.contains("4:12 +0:12 Nick Drake Pink Moon")
  expect screen.contains("4:00 0:00 Television Marquee Moon")
  expect screen.count("Harvest Moon") == 1
  expect screen.contains("1 held back. Harvest Moon: under 3:00 puts Nina Simone too close")
}

test "a title that's pasted into the log is searched for, and its line ending isn't Enter" {
  var desk = Desk()
  _ = desk.press(down + paste("Pink  Moon\r\n"))
  expect desk.app.typed == "Pink Moon" and desk.offered() == ["Pink Moon"]
  expect not desk.app.is_confirming
}

test "the typed letters are lit" {
  var desk = Desk()
  _ = desk.press("{down}drake moo")
  expect desk.lit() == ["Drake", "Moo"]
}

test "the screen says why nothing is offered" {
  var desk = Desk()
  expect desk.press("{down}good").contains("Feeling Good: Nina Simone also plays at 00:00:00")
  expect desk.press("x").contains("No other song matches")

  var clashing = Desk(log: "{log_text}\n00:03:00 | 3:00 | Low | Words", gap: 661)
  _ = clashing.press(down.repeat(5))
  expect clashing.press("pink")
    .contains("Nina Simone is too close already, at 23:45:00 and 00:00:00")
}

test "the screen gives both times of a pair that's too close, though the artist's name is long" {
  log = """
    22:00:00 | 3:00 | Wire | Mannequin
    22:03:00 | 3:00 | Crosby, Stills, Nash & Young | Ohio
    22:06:00 | 3:00 | Crosby, Stills, Nash & Young | Helpless
    """

  var desk = Desk(log: log)
  expect desk.press("").cut_text("held back").1?.contains("22:06:00") == true
}

test "each kind of reason is shown in full, for names of up to 90 letters" {
  set_time_limit(120s)
  words = each(1, 5, 10, 18)
  artist = List.filled(words, "Band").join(" ")
  title = List.filled(words, "Tune").join(" ")
  log = "{log_text}\n00:03:00 | 3:00 | Eno | Golden Hours".replace("Nina Simone", artist)
  (song, gap, keys, reason) = each(
    ("3:00 | {artist} | {title}", 600, down, "{title}: {artist} also plays at 00:00:00"),
    ("1:00 | Low | {title}", 600, down, "{title}: under 3:00 puts {artist} too close"),
    (
      "3:00 | Low | {title}",
      661,
      down.repeat(5),
      "{artist} is too close already, at 23:45:00 and 00:00:00",
    ),
  )

  var desk = Desk(log: log, library: song, gap: gap)
  shown = desk.press(keys).replace("│", " ").words().list().join(" ")
  expect shown.contains("1 held back. {reason}")
}

test "the count has every match that's held back, and the reason is the best one's" {
  log = """
    22:00:00 | 3:00 | Low | Words
    22:03:00 | 3:00 | Can | Spoon
    22:06:00 | 4:00 | Wire | Mannequin
    22:10:00 | 4:00 | Eno | Baby's on Fire
    22:14:00 | 3:00 | Björk | Jóga
    22:17:00 | 3:00 | Can | Vitamin C
    """
  library = """
    4:00 | Wire | Mannequin
    2:00 | Pixies | Gouge Away
    3:00 | Slint | Washer
    2:59 | Nico | These Days
    4:00 | Can | Halleluwah
    4:00 | Eno | Golden Hours
    """

  var desk = Desk(log: log, library: library)
  expect desk.press("{down}{down}").contains("4 held back. Gouge Away: under 3:00 puts Can too")
  expect desk.offered() == ["Washer"]
  expect desk.press("g").contains("2 held back.")
  expect desk.press("olden").contains("1 held back. Golden Hours: Eno also plays at 22:10:00")
}

test "the arrows choose a song while searching, and a slot again after Esc" {
  var desk = Desk()
  expect desk.press("").contains("choose a slot")
  expect desk.press("{down}moon{down}").contains("Enter swaps it in")
  expect desk.app.slot == 1 and desk.app.choice == 1
  _ = desk.press(escape)
  expect desk.press(down).contains("Harvest Moon") and desk.app.typed.is_empty()
  expect desk.app.slot == 2 and desk.app.choice == 0
}

test "the last song of a long list can be reached and swapped in" {
  set_time_limit(120s)
  songs = List.filled_by(1000, number => "4:00 | Low | Song {number}")
  var desk = Desk(library: songs.join("\n"), size: (80, 100))
  expect desk.press("\t{page_down.repeat(30)}\ry").contains("Saved: Song 999 replaces Sinnerman")
}

test "after a move, a reload or a swap, the list is for the slot and what's typed" {
  var desk = Desk()
  _ = desk.press("moon")
  expect desk.offered().sorted() == ["Harvest Moon", "Marquee Moon", "Pink Moon"]
  _ = desk.press("\t{down}")
  expect desk.offered().sorted() == ["Marquee Moon", "Pink Moon"]
  _ = desk.press("pink{ctrl_r}")
  expect desk.offered() == ["Pink Moon"]
  _ = desk.press("\ry")
  expect desk.offered() == ["Marquee Moon"] and desk.app.typed.is_empty()
  _ = desk.press("harvest\t{down}")
  expect desk.offered() == ["Harvest Moon"] and desk.app.slot == 2
}

test "whatever is pressed, the file matches the screen and has no clash" (
  steps: List<(Input, Bool)>,
) {
  set_time_limit(120s)
  var desk = Desk()
  for (input, then_swaps) in steps.first_items(30) {
    _ = desk.press(input.keys)
    expect_file_matches(desk.app.log.value)

    // Single keys would seldom get as far as a swap.
    if then_swaps {
      _ = desk.press("\r\ry")
      expect_file_matches(desk.app.log.value)
    }
  }
}

fn expect_file_matches(shown: Log) {
  (_, saved) = files.open_log("log.txt", 600)
  expect saved.slots.map(slot => slot.start) == shown.slots.map(slot => slot.start)
  for at in 0..5 {
    expect saved.song_in(at) == shown.song_in(at) and not separation.has_clash(saved, at)
  }
}

test "a screen of any size can be drawn" (columns: u8, rows: u8) {
  var desk = Desk(size: (Int(columns), Int(rows)))
  _ = desk.press("{down}moon\r")
}

test "an artist isn't offered straight after himself, though the library spaces his name" {
  var desk = Desk(:blues)
  screen = desk.press("{down}angel")
  expect desk.offered().is_empty()
  expect screen.contains("1 held back. Sweet Little Angel: B. B. King also plays at 22:00:00")
  _ = desk.press("\ry")
  expect saved_log() == blues_log
}

// Each pair looks the same on the screen. A library that's made from a Mac's file names has its
// letters in pieces, and a name that's copied from a web page may bring an invisible character.
test "an artist isn't offered next to a play whose name only looks the same" {
  (playing, listed) = each(
    ("スピッツ", "スヒ\u{309a}ッツ"),
    ("아이유", "\u{110b}\u{1161}\u{110b}\u{1175}\u{110b}\u{1172}"),
    ("Can", "Can\u{200b}"),
    ("Can", "\u{feff}Can"),
  )
  var desk = Desk(log: blues_log.replace("B.B. King", playing), library: "3:00 | {listed} | Encore")
  expect desk.press(down).contains("1 held back") and desk.offered().is_empty()
}

test "an artist who is spelled in two ways is offered at exactly the gap, and no nearer" {
  var at_gap = Desk(:blues, gap: 240), too_near = Desk(:blues, gap: 241)
  _ = at_gap.press("{down}{down}angel")
  expect at_gap.offered() == ["Sweet Little Angel"]
  expect too_near.press("{down}{down}angel").contains("1 held back")
  expect too_near.offered().is_empty()
}

test "a slot's own song isn't offered under another spelling" {
  var desk = Desk(:blues)
  expect desk.press("thrill").contains("No other song matches")
}

test "plays are marked if their artists differ only in spaces and marks" {
  artists = [
    "AC/DC",
    "AC / DC",
    "Jay-Z",
    "Jay\u{2010}Z",
    "Queen",
    "Queen Latifah",
    "BB King",
    "B.B. King",
  ]
  var text = ""
  for at, artist in artists { text.add("{time_text(180 * at)} | 3:00 | {artist} | Song\n") }

  var desk = Desk(log: text, gap: 1800, size: (80, 40))
  screen = desk.press("")
  for at, artist in artists {
    expect screen.contains("3:00 {if at < 4 { "! " } else { "" }}{artist} Song")
  }
}

test "a title is found with either apostrophe, or with none" {
  var desk = Desk(:blues)
  _ = desk.press(down + each("don't stop", "don’t stop", "dont stop"))
  expect desk.offered().sorted() == ["Don't Stop", "Don’t Stop Believin’"]
}

test "an apostrophe is lit like a letter, and so are the right letters after it" {
  var desk = Desk(:blues)
  _ = desk.press(down + each("don't stop", "don’t stop"))
  expect desk.lit().sorted() == ["Don't", "Don’t", "Stop", "Stop"]

  var other = Desk(:blues)
  _ = other.press("{down}believin'")
  expect other.offered() == ["Don’t Stop Believin’"] and other.lit() == ["Believin’"]
}

test "an artist is found by the keyboard's marks, and saved with the library's" {
  var desk = Desk(:blues)
  screen = desk.press("{down}go-go's\ry")
  expect screen.contains("22:03:00 2:50 The Go\u{2010}Go’s Vacation")
  expect screen.contains("22:05:50 -1:10 3:00 Low") and screen.contains("drift -1:10")
  expect saved_log() == """
    22:00:00 | 3:00 | B.B. King | The Thrill Is Gone
    22:03:00 | 2:50 | The Go\u{2010}Go’s | Vacation
    22:05:50 | 3:00 | Low | Words
    """
}

test "a song is found by the keyboard's own letters and marks, and by a pasted space" {
  (typed, title) = each(
    ("kamakawiwo'ole", "Over the Rainbow"),
    ("12\" mix", "Blue Monday (12\u{2033} Mix)"),
    ("strasse", "Die Straße"),
    ("yoasobi", "Idol"),
    ("over\u{a0}the", "Over the Rainbow"),
  )
  library = """
    4:00 | Israel Kamakawiwo\u{2bb}ole | Over the Rainbow
    4:00 | New Order | Blue Monday (12\u{2033} Mix)
    4:00 | Nena | Die Straße
    4:00 | \u{ff39}\u{ff2f}\u{ff21}\u{ff33}\u{ff2f}\u{ff22}\u{ff29} | Idol
    """

  var desk = Desk(library: library)
  _ = desk.press(typed)
  expect desk.offered() == [title]
}

test "the help line names Ctrl-T, and still has room for the other keys" {
  var desk = Desk()
  expect desk.press(each("", "moon"))
    .ends_with("ctrl+t take back ctrl+r reload the library ctrl+q quit")
}

test "a new search is in the order that it was typed, though the last one's cursor was moved" {
  var desk = Desk(:four_songs)
  _ = desk.press("t{each(left, home)}\ttender")
  expect desk.app.typed == "tender" and desk.offered() == ["Tender"]
}

test "whatever came before, what's typed or pasted in the log is the whole search, in order" (
  inputs: List<Input>,
  is_pasted: Bool,
) {
  set_time_limit(120s)
  var desk = Desk(:four_songs)

  // The old search may be just what the new one begins with.
  _ = desk.press("e")
  for input in inputs.first_items(30) { _ = desk.press(input.keys) }
  if desk.app.is_confirming { _ = desk.press(escape) }
  if desk.session.focused_name() != log_name { _ = desk.press("\t") }

  first = each("e", "y", "{desk.app.typed}")
  _ = desk.press(if is_pasted { "{paste(first)}nder" } else { "{first}nder" })
  expect desk.app.typed == "{first}nder"
}
