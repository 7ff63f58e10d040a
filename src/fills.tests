// How fills take up a swap's change, as a producer sees it.
import system { FakeDisk }
import ./desk { Desk, saved_log }
import ./fixtures { news_log }
import ./keys { ctrl_u, down }

with Fs, Disk, FileInfo, FileControl = FakeDisk.new()

test "a song is offered if the fills before the news can take up all of its change" {
  var desk = Desk(:news)
  expect desk.offered() == ["Roundabout", "Tender", "Sunrise", "Goldfinger", "Remember", "Rosanna"]
  expect desk.press("bliss").contains("1 held back. Bliss: News at 01:00:00 would be 0:01 late")
  expect desk.press("{ctrl_u}loser")
    .contains("1 held back. Loser: News at 01:00:00 would be 0:01 early")

  var wider = Desk(:news, gap: 600)
  expect not wider.press("").contains("!")
}

test "the nearest fill takes up a change first, and the next swap starts from its new length" {
  var desk = Desk(:news)
  expect desk.press("tender\ry").contains("00:51:00 +0:50 0:20 [Link]")
  expect saved_log() == """
    00:40:00 | 3:00 | Wire | Mannequin
    00:43:00 | 4:50 | Blur | Tender
    00:47:50 | 0:10 | [Ident]
    00:48:00 | 3:00 | Low | Words
    00:51:00 | 0:20 | [Link] fill 0:20 to 1:00
    00:51:20 | 4:00 | Sade | Cherish
    00:55:20 | 0:10 | [Ident]
    00:55:30 | 3:30 | Toto | Africa
    00:59:00 | 1:00 | [Bed] fill 0:30 to 2:30
    01:00:00 | 3:00 | [News] fixed
    01:03:00 | 3:00 | Low | Sunflower
    01:06:00 | 4:00 | Moby | Porcelain
    """

  if each(false, true) { desk = Desk(:news, log: saved_log()) }
  expect desk.press("goldfinger\ry").contains("The 00:00 hour ends at 01:00:00, no drift")
  expect saved_log().contains("00:48:50 | 1:00 | [Link] fill 0:20 to 1:00")
  expect saved_log().contains("00:57:30 | 2:30 | [Bed] fill 0:30 to 2:30\n01:00:00 | 3:00 | [News]")
}

test "a fill's line keeps its spacing, and the lines that its change spares are untouched" {
  log = news_log.replace("00:50:10 | 0:40 | [Link] fill", "00:50:10|0:40|[Link]  fill")
  var desk = Desk(:news, log: log)
  _ = desk.press("roundabout\ry")
  expect saved_log().contains("\n00:50:25|0:25|[Link]  fill 0:20 to 1:00\n")
  expect saved_log().lines()[5..] == log.lines()[5..]
}

test "a long song mustn't pull two later plays together by shrinking a fill" {
  var desk = Desk(:news, gap: 720)
  expect desk.offered().has("Tender")
  expect desk.press("sunrise").contains("1 held back. Sunrise: over 4:50 puts Low too close")
}

test "a short song can mend two later plays by stretching a fill" {
  var desk = Desk(:news, gap: 780)
  expect desk.press("").count("! Low") == 2 and desk.offered() == ["Goldfinger", "Remember"]
  screen = desk.press("remember\ry")
  expect screen.contains("Saved: Remember") and not screen.contains("!")
}

test "a pair that only a move of a fixed break could mend is called too close already" {
  log = news_log.replace("[Link] fill 0:20 to 1:00", "[Link] fixed")
  var desk = Desk(:news, log: log, gap: 780)
  expect desk.press("").contains("Low is too close already, at 00:47:10 and 01:03:00")
}

test "a song mustn't pull its own artist nearer by shrinking a fill" {
  var at_gap = Desk(:news, gap: 460), too_near = Desk(:news, gap: 461)
  expect at_gap.offered().has("Rosanna")
  expect too_near.press("rosanna").contains("1 held back. Rosanna: Toto also plays at 00:55:00")
}

test "a fill before the slot doesn't help, and nor does a fixed break before it hinder" {
  var desk = Desk(:news, log: news_log.replace("[Bed] fill 0:30 to 2:30", "[Bed]"))
  expect desk.press(down.repeat(6)).contains("Replace Africa") and desk.offered() == ["Remember"]
  screen = desk.press("{down.repeat(3)}roundabout\ry")
  expect screen.contains("01:07:15 +1:15 4:00 Moby") and screen.contains("drift +1:15")
}

test "what the fills can't take up moves a break that isn't fixed" {
  var desk = Desk(:news, log: news_log.replace("[News] fixed", "[News]"))
  expect desk.press("bliss\ry").contains("The 00:00 hour ends at 01:00:01, drift +0:01")
  expect saved_log().contains("01:00:01 | 3:00 | [News]\n")
}
