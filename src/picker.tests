// The search, the list, and the reasons that songs are held back.
import system { FakeDisk }
import ./desk { Desk }
import ./fixtures { log_text }
import ./keys { Input, ctrl_r, down, escape, home, left, page_down, paste }

with Fs, Disk, FileInfo, FileControl = FakeDisk.new()

test "typing lists the songs that fit, with their change in length" {
  var desk = Desk()
  screen = desk.press("{down}moon")
  expect screen.contains("4:12 +0:12 Nick Drake Pink Moon")
  expect screen.contains("4:00 0:00 Television Marquee Moon")
  expect screen.count("Harvest Moon") == 1
  expect screen.contains("1 held back. Harvest Moon: under 3:00 puts Nina Simone too close")
}

test "the typed letters are lit" {
  var desk = Desk()
  _ = desk.press("{down}drake moo")
  expect desk.lit() == ["Drake", "Moo"]
}

test "a title that's pasted into the log is searched for, and its line ending isn't Enter" {
  var desk = Desk()
  _ = desk.press(down + paste("Pink  Moon\r\n"))
  expect desk.app.typed == "Pink Moon" and desk.offered() == ["Pink Moon"]
  expect not desk.app.is_confirming
}

test "a new search is in the order that it was typed, though the last one's cursor was moved" {
  var desk = Desk(:four_songs)
  _ = desk.press("t{each(left, home)}\ttender")
  expect desk.app.typed == "tender" and desk.offered() == ["Tender"]
}

test "whatever came before, what's typed or pasted in the log is the whole search, in order" (
  inputs: List<Input>,
  is_pasted: Bool,
) {
  set_time_limit(120s)
  var desk = Desk(:four_songs)

  // The old search may be just what the new one begins with.
  _ = desk.press("e")
  for input in inputs.first_items(30) { _ = desk.press(input.keys) }
  if desk.app.is_confirming { _ = desk.press(escape) }
  if desk.session.focused_name() != focus.log { _ = desk.press("\t") }

  first = each("e", "y", "{desk.app.typed}")
  _ = desk.press(if is_pasted { "{paste(first)}nder" } else { "{first}nder" })
  expect desk.app.typed == "{first}nder"
}

test "the arrows choose a song while searching, and a slot again after Esc" {
  var desk = Desk()
  expect desk.press("").contains("choose a slot")
  expect desk.press("{down}moon{down}").contains("Enter swaps it in")
  expect desk.app.slot == 1 and desk.app.choice == 1
  _ = desk.press(escape)
  expect desk.press(down).contains("Harvest Moon") and desk.app.typed.is_empty()
  expect desk.app.slot == 2 and desk.app.choice == 0
}

test "the last song of a long list can be reached and swapped in" {
  set_time_limit(120s)
  songs = List.filled_by(1000, number => "4:00 | Low | Song {number}")
  var desk = Desk(library: songs.join("\n"), size: (80, 100))
  expect desk.press("\t{page_down.repeat(30)}\ry").contains("Saved: Song 999 replaces Sinnerman")
}

test "after a move, a reload or a swap, the list is for the slot and what's typed" {
  var desk = Desk()
  _ = desk.press("moon")
  expect desk.offered().sorted() == ["Harvest Moon", "Marquee Moon", "Pink Moon"]
  _ = desk.press("\t{down}")
  expect desk.offered().sorted() == ["Marquee Moon", "Pink Moon"]
  _ = desk.press("pink{ctrl_r}")
  expect desk.offered() == ["Pink Moon"]
  _ = desk.press("\ry")
  expect desk.offered() == ["Marquee Moon"] and desk.app.typed.is_empty()
  _ = desk.press("harvest\t{down}")
  expect desk.offered() == ["Harvest Moon"] and desk.app.slot == 2
}

test "the screen says why nothing is offered" {
  var desk = Desk()
  expect desk.press("{down}good").contains("Feeling Good: Nina Simone also plays at 00:00:00")
  expect desk.press("x").contains("No other song matches")

  var clashing = Desk(log: "{log_text}\n00:03:00 | 3:00 | Low | Words", gap: 661)
  _ = clashing.press(down.repeat(5))
  expect clashing.press("pink")
    .contains("Nina Simone is too close already, at 23:45:00 and 00:00:00")
}

test "with two pairs that are too close, no slot is offered a song, and the other pair is named" {
  log = """
    00:00:00 | 3:00 | Low | Words
    00:03:00 | 3:00 | Low | Sunflower
    00:06:00 | 4:00 | Moby | Porcelain
    00:10:00 | 3:00 | Can | Spoon
    00:13:00 | 3:00 | Can | Vitamin C
    """

  var desk = Desk(:four_songs, log: log)
  slot = each(0..5)
  screen = desk.press(home + down.repeat(slot))
  expect desk.app.slot == slot and screen.count("!") == 4 and desk.offered().is_empty()
  if slot == 0 {
    expect screen.contains("4 held back. Can is too close already, at 00:10:00 and 00:13:00")
  }

  if slot == 3 {
    expect screen.contains("4 held back. Low is too close already, at 00:00:00 and 00:03:00")
  }
}

test "the screen gives both times of a pair that's too close, though the artist's name is long" {
  log = """
    22:00:00 | 3:00 | Wire | Mannequin
    22:03:00 | 3:00 | Crosby, Stills, Nash & Young | Ohio
    22:06:00 | 3:00 | Crosby, Stills, Nash & Young | Helpless
    """

  var desk = Desk(log: log)
  expect desk.press("").cut_text("held back").1?.contains("22:06:00") == true
}

test "each kind of reason is shown in full, for names of up to 90 letters" {
  set_time_limit(120s)
  words = each(1, 5, 10, 18)
  artist = List.filled(words, "Band").join(" ")
  title = List.filled(words, "Tune").join(" ")
  log = "{log_text}\n00:03:00 | 3:00 | Eno | Golden Hours".replace("Nina Simone", artist)
  (song, gap, keys, reason) = each(
    ("3:00 | {artist} | {title}", 600, down, "{title}: {artist} also plays at 00:00:00"),
    ("1:00 | Low | {title}", 600, down, "{title}: under 3:00 puts {artist} too close"),
    (
      "3:00 | Low | {title}",
      661,
      down.repeat(5),
      "{artist} is too close already, at 23:45:00 and 00:00:00",
    ),
  )

  var desk = Desk(log: log, library: song, gap: gap)
  shown = desk.press(keys).replace("│", " ").words().list().join(" ")
  expect shown.contains("1 held back. {reason}")
}

test "the count has every match that's held back, and the reason is the best one's" {
  log = """
    22:00:00 | 3:00 | Low | Words
    22:03:00 | 3:00 | Can | Spoon
    22:06:00 | 4:00 | Wire | Mannequin
    22:10:00 | 4:00 | Eno | Baby's on Fire
    22:14:00 | 3:00 | Björk | Jóga
    22:17:00 | 3:00 | Can | Vitamin C
    """
  library = """
    4:00 | Wire | Mannequin
    2:00 | Pixies | Gouge Away
    3:00 | Slint | Washer
    2:59 | Nico | These Days
    4:00 | Can | Halleluwah
    4:00 | Eno | Golden Hours
    """

  var desk = Desk(log: log, library: library)
  expect desk.press("{down}{down}").contains("4 held back. Gouge Away: under 3:00 puts Can too")
  expect desk.offered() == ["Washer"]
  expect desk.press("g").contains("2 held back.")
  expect desk.press("olden").contains("1 held back. Golden Hours: Eno also plays at 22:10:00")
}
