// Ctrl-T. Its saves that fail or meet someone else's change are in files.tests.
import system { FakeDisk }
import ./desk { Desk, saved_log, write_library }
import ./fixtures { news_log }
import ./keys { ctrl_r, ctrl_t, down, end, escape, up }
import ./times { time_text }

with Fs, Disk, FileInfo, FileControl = FakeDisk.new()

test "Ctrl-T puts back the song, the fills and the file, and the next swap starts from those" {
  var desk = Desk(:four_songs)
  at_first = desk.press(ctrl_t)
  expect at_first.contains("No swap to take back")
  screen = desk.press("tender\ry")
  expect screen.contains("0:20 [Link]") and screen.contains("1:00 [Bed]")

  taken_back = desk.press(ctrl_t)
  expect taken_back == at_first.replace("No swap to take back", "Taken back: Spoon replaces Tender")
  expect taken_back.contains("00:50:10 0:40 [Link]") and taken_back.contains("00:58:30 1:30 [Bed]")
  expect desk.offered() == ["Roundabout", "Tender", "Goldfinger", "Remember"]
  expect saved_log() == news_log

  next = desk.press("roundabout\ry")
  expect next.contains("00:50:25 +0:15 0:25 [Link]") and next.contains("00:58:30 1:30 [Bed]")
}

test "only the last swap can be taken back, and only once" {
  var desk = Desk(:four_songs)
  _ = desk.press("tender\ry")
  with_tender = saved_log()
  screen = desk.press("goldfinger\ry{ctrl_t}")
  expect screen.contains("Taken back: Tender replaces Goldfinger")
  expect screen.contains("00:51:00 +0:50 0:20 [Link]")
  expect screen.contains("00:59:00 +0:30 1:00 [Bed]")

  again = desk.press(ctrl_t)
  expect again.contains("No swap to take back") and again.contains("00:43:00 4:50 Blur Tender")
  expect saved_log() == with_tender
}

test "the lines that a swap rewrote come back just as they were written" {
  log = "{each("", "\u{feff}")}# Overnight\n{news_log}\n"
    .replace("00:43:00 | 4:00 | Can | Spoon", "00:43:00|0:04:00|Can|Spoon")
    .replace("| 0:40 |", "| 00:40 |")
    .replace("\n", "\r\n")
  var desk = Desk(:four_songs, log: log)
  expect desk.press("tender\ry{ctrl_t}").contains("Taken back") and saved_log() == log
}

test "a # after a title is part of it, so it goes with a swap and comes back with Ctrl-T" {
  log = news_log.replace("Spoon", "Spoon # tell Dave")
  var desk = Desk(:four_songs, log: log)
  expect desk.press("tender\ry").contains("Saved: Tender replaces Spoon # tell Dave")
  expect not saved_log().has('#')
  _ = desk.press(ctrl_t)
  expect saved_log() == log
}

test "a log that's opened again has no drift, and no swap to take back" {
  var desk = Desk(:four_songs)
  expect desk.press("{down.repeat(9)}tender\ry")
    .contains("The 01:00 hour ends at 01:11:50, drift +1:50")

  desk = Desk(:four_songs, log: saved_log())
  expect desk.press(down.repeat(9)).contains("The 01:00 hour ends at 01:11:50, no drift")
  expect desk.press(ctrl_t).contains("No swap to take back")
  expect saved_log().contains("01:03:00 | 4:50 | Blur | Tender")
}

test "Ctrl-T chooses the swap's slot, clears the search and gives the keys to the log" {
  var desk = Desk(:four_songs)
  expect desk.press("{down.repeat(9)}roundabout\ry").contains("drift +1:15")
  screen = desk.press("{up}ten{ctrl_t}")
  expect screen.contains("Replace Sunflower at 01:03:00") and desk.app.typed.is_empty()
  expect screen.contains("Type part of a title")
  expect screen.contains("The 01:00 hour ends at 01:10:00, no drift")
  expect desk.press(down).contains("Replace Porcelain at 01:06:00")
}

test "the slot of a swap that's taken back is scrolled into sight" {
  lines = List.filled_by(100, at => "{time_text(180 * at)} | 3:00 | Band {at} | Tune {at}")
  var desk = Desk(log: lines.join("\n"))
  expect not desk.press("pink\ry{end}").contains("00:00:00")
  expect desk.app.slot == 99 and desk.press(ctrl_t).contains("00:00:00 3:00 Band 0 Tune 0")
}

test "a swap can be taken back after a reload and a cancelled swap, but not in the dialog" {
  var desk = Desk(:four_songs)
  _ = desk.press("tender\ry")
  with_tender = saved_log()
  write_library("3:30 | Air | Remember")
  dialog = desk.press("{ctrl_r}remember\r{each("", ctrl_t)}")
  expect dialog.contains("In 3:30 Remember") and desk.press(ctrl_t) == dialog
  expect saved_log() == with_tender

  _ = desk.press(each("n", escape))
  expect desk.press(ctrl_t).contains("Taken back: Spoon replaces Tender")
  expect desk.offered() == ["Remember"] and saved_log() == news_log
  expect desk.press(ctrl_r).contains("00:43:00 4:00 Can Spoon")
}

test "a Ctrl-T that takes nothing back leaves the slot, the search and the keys where they were" {
  var desk = Desk(:four_songs)
  has_swap = each(false, true)
  if has_swap { _ = desk.press("tender\ry") }
  Fs.free_bytes = 0
  screen = desk.press("{down.repeat(9)}r{down}{ctrl_t}")
  expect screen.contains(if has_swap { "Not taken back: log.txt" } else { "No swap to take back" })
  expect desk.app.slot == 10 and desk.app.typed == "r" and desk.app.choice == 1
  _ = desk.press(up)
  expect desk.app.slot == 10 and desk.app.choice == 0
}

test "a swap that mended two plays that were too close isn't taken back" {
  var desk = Desk(gap: 661)

  // One swap lengthens the rest between Nina Simone's plays, and the other replaces the second.
  (keys, later) = each((down, "00:00:12"), (down.repeat(4), "00:00:00"))
  _ = desk.press("{keys}pink\ry")
  mended = saved_log()
  screen = desk.press(ctrl_t)
  expect screen.contains(
    "Not taken back: Nina Simone would be too close again, in the slots at 23:45:00 and {later}"
  )
  expect saved_log() == mended and not screen.contains("!")

  // The swap after it can be.
  expect desk.press("{up}marquee\ry{ctrl_t}").contains("Taken back") and saved_log() == mended
}

test "a swap is taken back if that leaves two plays exactly the gap apart" {
  var desk = Desk(gap: 660)
  expect desk.press("{down}pink\ry{ctrl_t}").contains("Taken back: Vitamin C replaces Pink Moon")
}
