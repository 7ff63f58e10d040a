// Names that the log, the library and the producer write in different ways.
import system { FakeDisk }
import ./desk { Desk, saved_log }
import ./fixtures { blues_log }
import ./keys { down }
import ./times { time_text }

with Fs, Disk, FileInfo, FileControl = FakeDisk.new()

test "an artist isn't offered straight after himself, though the library spaces his name" {
  var desk = Desk(:blues)
  screen = desk.press("{down}angel")
  expect desk.offered().is_empty()
  expect screen.contains("1 held back. Sweet Little Angel: B. B. King also plays at 22:00:00")
  _ = desk.press("\ry")
  expect saved_log() == blues_log
}

// Each pair looks the same on the screen. A library that's made from a Mac's file names has its
// letters in pieces, and a name that's copied from a web page may bring an invisible character.
test "an artist isn't offered next to a play whose name only looks the same" {
  (playing, listed) = each(
    ("スピッツ", "スヒ\u{309a}ッツ"),
    ("아이유", "\u{110b}\u{1161}\u{110b}\u{1175}\u{110b}\u{1172}"),
    ("Can", "Can\u{200b}"),
    ("Can", "\u{feff}Can"),
  )
  var desk = Desk(log: blues_log.replace("B.B. King", playing), library: "3:00 | {listed} | Encore")
  expect desk.press(down).contains("1 held back") and desk.offered().is_empty()
}

test "an artist who is spelled in two ways is offered at exactly the gap, and no nearer" {
  var at_gap = Desk(:blues, gap: 240), too_near = Desk(:blues, gap: 241)
  _ = at_gap.press("{down}{down}angel")
  expect at_gap.offered() == ["Sweet Little Angel"]
  expect too_near.press("{down}{down}angel").contains("1 held back")
  expect too_near.offered().is_empty()
}

test "a slot's own song isn't offered under another spelling" {
  var desk = Desk(:blues)
  expect desk.press("thrill").contains("No other song matches")
}

test "the slot's own song is offered at another length, and is whichever was last swapped in" {
  var desk = Desk(:news, library: "4:00 | CAN | spoon\n3:30 | Can | Spoon")
  screen = desk.press("")
  expect desk.offered() == ["Spoon"] and screen.contains("3:30 -0:30 Can Spoon")
  expect not screen.contains("held back")
  expect desk.press("\r\ry").contains("4:00 +0:30 CAN spoon") and desk.offered() == ["spoon"]
}

test "plays are marked if their artists differ only in spaces and marks" {
  artists = [
    "AC/DC",
    "AC / DC",
    "Jay-Z",
    "Jay\u{2010}Z",
    "Queen",
    "Queen Latifah",
    "BB King",
    "B.B. King",
  ]
  var text = ""
  for at, artist in artists { text.add("{time_text(180 * at)} | 3:00 | {artist} | Song\n") }

  var desk = Desk(log: text, gap: 1800, size: (80, 40))
  screen = desk.press("")
  for at, artist in artists {
    expect screen.contains("3:00 {if at < 4 { "! " } else { "" }}{artist} Song")
  }
}

test "a title is found with either apostrophe, or with none" {
  var desk = Desk(:blues)
  _ = desk.press(down + each("don't stop", "don’t stop", "dont stop"))
  expect desk.offered().sorted() == ["Don't Stop", "Don’t Stop Believin’"]
}

test "an apostrophe is lit like a letter, and so are the right letters after it" {
  var desk = Desk(:blues)
  _ = desk.press(down + each("don't stop", "don’t stop"))
  expect desk.lit().sorted() == ["Don't", "Don’t", "Stop", "Stop"]

  var other = Desk(:blues)
  _ = other.press("{down}believin'")
  expect other.offered() == ["Don’t Stop Believin’"] and other.lit() == ["Believin’"]
}

test "an artist is found by the keyboard's marks, and saved with the library's" {
  var desk = Desk(:blues)
  screen = desk.press("{down}go-go's\ry")
  expect screen.contains("22:03:00 2:50 The Go\u{2010}Go’s Vacation")
  expect screen.contains("22:05:50 -1:10 3:00 Low") and screen.contains("drift -1:10")
  expect saved_log() == """
    22:00:00 | 3:00 | B.B. King | The Thrill Is Gone
    22:03:00 | 2:50 | The Go\u{2010}Go’s | Vacation
    22:05:50 | 3:00 | Low | Words
    """
}

test "a song is found by the keyboard's own letters and marks, and by a pasted space" {
  (typed, title) = each(
    ("kamakawiwo'ole", "Over the Rainbow"),
    ("12\" mix", "Blue Monday (12\u{2033} Mix)"),
    ("strasse", "Die Straße"),
    ("yoasobi", "Idol"),
    ("over\u{a0}the", "Over the Rainbow"),
  )
  library = """
    4:00 | Israel Kamakawiwo\u{2bb}ole | Over the Rainbow
    4:00 | New Order | Blue Monday (12\u{2033} Mix)
    4:00 | Nena | Die Straße
    4:00 | \u{ff39}\u{ff2f}\u{ff21}\u{ff33}\u{ff2f}\u{ff22}\u{ff29} | Idol
    """

  var desk = Desk(library: library)
  _ = desk.press(typed)
  expect desk.offered() == [title]
}
