// Breaks, as a producer sees them. What fills do with a swap's change is in fills.tests.
import system { FakeDisk }
import ./desk { Desk, saved_log }
import ./fixtures { news_log }
import ./keys { ctrl_r, ctrl_u, down, up }

with Fs, Disk, FileInfo, FileControl = FakeDisk.new()

const ident_log = """
  22:52:00 | 3:00 | Low | Words
  22:55:00 | 0:10 | [Ident]
  22:55:10 | 4:00 | Can | Spoon
  22:59:10 | 1:00 | [Ident]
  23:00:10 | 3:00 | Low | Sunflower
  """

test "a break has a row and an hour, never clashes, and its time counts toward the gap" {
  var at_gap = Desk(log: ident_log, gap: 310), too_near = Desk(log: ident_log, gap: 311)
  screen = at_gap.press("")
  expect screen.contains("22:55:00 0:10 [Ident]") and not screen.contains("!")
  expect screen.contains("The 22:00 hour ends at 23:00:10")
  expect too_near.press("").count("!") == 2 and too_near.press("").count("! Low") == 2
}

test "a fill's row has its limits, and a song in brackets can be swapped" {
  log = news_log
    .replace("fill 0:20 to 1:00", "fill 0:40 to 0:40")
    .replace("Sade | Cherish", "[dunkelbunt] | Cinnamon Girl")

  var desk = Desk(log: log, gap: 300, size: (80, 40))
  screen = desk.press("{down.repeat(5)}marquee\ry")
  expect screen.contains("00:50:10 0:40 [Link] fill 0:40 to 0:40")
  expect screen.contains("00:58:30 1:30 [Bed] fill 0:30 to 2:30")
  expect screen.contains("Saved: Marquee Moon replaces Cinnamon Girl")
}

test "a break can't be swapped, even if the log opens on it" {
  log = ident_log.cut('\n').1 else ""
  var desk = Desk(log: log)
  screen = desk.press(each("", "pink", "pink\ry", "{ctrl_r}\r\ry", "pink\t{down}{down}\t\ry"))
  expect screen.contains("A break can't be swapped") and not screen.contains("held back")
  expect desk.offered().is_empty() and saved_log() == log
}

test "no kind of break can be swapped" {
  var desk = Desk(:news)
  expect desk.press(down.repeat(each(1, 3, 5, 8))).contains("A break can't be swapped")
  expect not desk.press("tender\ry").contains("held back") and saved_log() == news_log
}

test "a song that would move a fixed break is held back, and the next such break is named" {
  var desk = Desk(log: ident_log.replace("[Ident]", "[News] fixed"), gap: 0)
  expect desk.press("").contains("22:55:00 0:10 [News] fixed")
  expect desk.press("pink").contains("1 held back. Pink Moon: News at 22:55:00 would be 1:12 late")
  expect desk.press("\t{down}{down}harvest").contains("News at 22:59:10 would be 1:01 early")
  expect desk.press(ctrl_u).contains("3 held back") and desk.offered() == ["Marquee Moon"]

  // Nothing is fixed after the last slot.
  expect desk.press("\t{down}{down}pink\ry").contains("Saved: Pink Moon replaces Sunflower")
}

test "a song that only looks a little like a break is still a song, and moves like one" {
  song = each("[spunge] | Ego", "[spunge] | Fixed", "[spunge] | filler", "Can | fixed")
  var desk = Desk(:four_songs, log: "00:56:00 | 4:00 | Can | Spoon\n01:00:00 | 3:00 | {song}")
  expect desk.app.log.has_song(1)
  _ = desk.press("{up}tender\ry")
  expect saved_log() == "00:56:00 | 4:50 | Blur | Tender\n01:00:50 | 3:00 | {song}"
}
