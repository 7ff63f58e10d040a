// The dialog that confirms a swap: what it says, and which keys answer it.
import system { FakeDisk }
import ./desk { Desk, saved_log }
import ./fixtures { log_text, news_log, swapped_text }
import ./keys {
  alt, backspace, ctrl_r, ctrl_space, ctrl_t, ctrl_u, down, escape, page_up, paste, up,
}

with Fs, Disk, FileInfo, FileControl = FakeDisk.new()

// Returns what the dialog says of the song that's typed, from its "In" line to its keys.
fn Desk.dialog_for(edit self, typed: Str) -> Text {
  @session.send_keys("{typed}\r")

  // The dialog's 64 columns are in the middle of the 80, and include its border.
  screen = @render().text()
  rows = screen.lines().map(row => row.pad_end(80).char_list()[9..71].map(c => "{c}").join(""))
  text = rows.map(row => row.trim()).join("; ")
  text.cut_text("; In ").1?.cut_text("; y swap").0.trim() else panic("there's no dialog")
}

// Only y or Y is a yes. Any other character closes the dialog, and changes nothing else.
fn expect_answers_dialog(char: Char) {
  var desk = Desk(:four_songs)

  // Ctrl-R gives a message, which has to stay too.
  before = desk.press("{ctrl_r}r{down}")
  title = desk.offered()[1]
  expect desk.press("\r").contains("{title}, by")
  after = desk.press("{char}")
  if char is 'y' | 'Y' {
    expect after.contains("Saved: {title}") and saved_log().contains(title)
  } else {
    expect after == before and saved_log() == news_log
    expect desk.app.typed == "r" and desk.app.choice == 1
  }
}

test "a confirmed swap moves the later slots, shows the drift and is saved" {
  var desk = Desk()
  expect desk.press("{down}pink\r").contains("In 4:12 Pink Moon, by Nick Drake")
  expect saved_log() == log_text

  screen = desk.press("y")
  expect screen.contains("23:49:00 4:12 Nick Drake") and screen.contains("23:53:12 +0:12 3:00 Wire")
  expect screen.contains("The 23:00 hour ends at 00:00:12, drift +0:12")
  expect screen.contains("Saved: Pink Moon replaces Vitamin C")
  expect saved_log() == swapped_text

  // The swap has made room for a song that was too short before.
  expect desk.press("{down}harvest\ry").contains("The 23:00 hour ends at 00:00:11, drift +0:11")
}

test "the song that the dialog shows is the one that's saved, whatever keys it ignores first" {
  var desk = Desk()
  screen = desk.press("{down}moon{down}\r")
  expect screen.contains("Swap the song at 23:49:00?")
  expect screen.contains("Out 4:00 Vitamin C, by Can")
  expect screen.contains("In 4:00 Marquee Moon, by Television")

  _ = desk.press(each("", up, down, page_up, "\t", backspace, "\r", ctrl_r) + "y")
  expect saved_log() == log_text.replace("Can | Vitamin C", "Television | Marquee Moon")
}

test "the dialog gives the fills' total change, and the hour's line as it would read" {
  var desk = Desk(:news)
  expect desk.dialog_for("tender")
    == "4:50  Tender, by Blur; Fills shrink by 0:50; The 00:00 hour ends at 01:00:00, no drift"
  _ = desk.press("y")

  if each(false, true) { desk = Desk(:news, log: saved_log()) }
  expect desk.dialog_for("goldfinger").contains("; Fills grow by 2:10; ")

  desk = Desk(:news, log: news_log.replace("[News] fixed", "[News]"))
  expect desk.dialog_for("bliss")
    .ends_with("; Fills shrink by 1:20; The 00:00 hour ends at 01:00:01, drift +0:01")
}

test "the dialog says nothing of fills if none would change" {
  var desk = Desk(:news, log: news_log.replace("[Bed] fill 0:30 to 2:30", "[Bed]"))
  expect desk.dialog_for("{down.repeat(6)}remember")
    == "3:30  Remember, by Air; The 00:00 hour ends at 01:00:00, no drift"

  // The drift counts the earlier swap too.
  _ = desk.press("y{down.repeat(3)}roundabout\ry")
  expect desk.dialog_for("tender")
    == "4:50  Tender, by Blur; The 01:00 hour ends at 01:11:50, drift +1:50"
}

test "a fill in the next hour counts toward the fills' total, but doesn't mend this hour's drift" {
  log = news_log.replace("[News] fixed", "[News] fill 2:00 to 3:00")
  var desk = Desk(:news, log: log)
  expect desk.dialog_for("bliss")
    .ends_with("; Fills shrink by 1:21; The 00:00 hour ends at 01:00:01, drift +0:01")
}

test "nothing is swapped without a y, or if nothing is offered" {
  var desk = Desk()
  _ = desk.press(down + each("pink\r\r\r\rny", "harvest\ry", "pink\r{escape}"))
  expect saved_log() == log_text and not desk.app.is_confirming
}

test "a search that's typed into the dialog cancels it, and its y doesn't swap" {
  var desk = Desk(:four_songs)
  expect desk.press("\r\r").contains("In 4:15 Roundabout, by Yes")
  expect not desk.press("lady").contains("Swap the song")
  expect saved_log() == news_log and desk.app.typed == "ady"

  _ = desk.press(escape)
  expect desk.press("tender\r").contains("In 4:50 Tender, by Blur")
  expect not desk.press(each("N", "7", ".", "é", " ")).contains("Swap the song")
  expect saved_log() == news_log and desk.app.typed == "tender"
}

test "each of the keyboard's letters, digits and marks answers the dialog, and so does a space" {
  set_time_limit(120s)
  expect_answers_dialog(Char(u8(each(0x20..0x7f))))
}

test "a character of any other alphabet answers the dialog" (char: Char) {
  // Those below are the keyboard's own, or are controls.
  if Int(char) >= 0xa0 { expect_answers_dialog(char) }
}

test "a key that isn't a character, or a paste, leaves the dialog as it is" {
  var desk = Desk(:four_songs)

  // Ctrl-R gives a message, which has to stay too.
  dialog = desk.press("{ctrl_r}tender\r")
  keys = each("\r", "\t", backspace, ctrl_u, ctrl_space, alt('y'), alt('n'), paste("y"), paste("n"))
  expect desk.press(keys) == dialog and saved_log() == news_log
}

test "a search that begins with y confirms, and the screen goes on saying so until Ctrl-T" {
  var desk = Desk(:four_songs)
  expect desk.press("\r\ryesterday").contains("Saved: Roundabout replaces Spoon")
  expect desk.app.typed == "esterday" and saved_log().contains("Yes | Roundabout")

  screen = desk.press(ctrl_t)
  expect screen.contains("Taken back: Spoon replaces Roundabout") and not screen.contains("Saved")
  expect saved_log() == news_log
}
