// The log's panel, and the screen as a whole.
import system { FakeDisk }
import ./desk { Desk, saved_log }
import ./files
import ./keys { Input, down }

with Fs, Disk, FileInfo, FileControl = FakeDisk.new()

fn expect_file_matches(shown: Log) {
  (_, saved) = files.open_log("log.txt", 600)
  expect saved.slots.map(slot => slot.start) == shown.slots.map(slot => slot.start)
  for at in 0..5 {
    expect saved.song_in(at) == shown.song_in(at) and not clashes.has_clash(saved, at)
  }
}

test "the screen shows the log, and the end of the selected slot's hour" {
  var desk = Desk()
  screen = desk.press("")
  expect screen.contains("23:49:00 4:00 Can Vitamin C") and not screen.contains("!")
  expect screen.contains("The 23:00 hour ends at 00:00:00, no drift")
  expect desk.press(down.repeat(9)).contains("The 00:00 hour ends at 00:03:00, no drift")
}

test "a song may last over an hour, and its hour then ends that much later" {
  var desk = Desk(
    log: "22:30:00 | 1:00:00 | Orb | Blue Room\n23:30:00 | 3:00 | Low | Words",
    library: "75:00 | Eno | Thursday Afternoon",
    gap: 300,
  )
  expect desk.press("\r\ry").contains("The 22:00 hour ends at 23:45:00, drift +15:00")
  expect saved_log()
    == "22:30:00 | 1:15:00 | Eno | Thursday Afternoon\n23:45:00 | 3:00 | Low | Words"
}

test "plays that are already too close are marked" {
  var desk = Desk(gap: 661)
  expect desk.press("").count("! Nina Simone") == 2
}

test "the marks go once a swap has mended the log" {
  var desk = Desk(gap: 661)
  screen = desk.press("{down}pink\ry")
  expect screen.contains("Saved: Pink Moon") and not screen.contains("!")
}

test "the help line names Ctrl-T, and still has room for the other keys" {
  var desk = Desk()
  expect desk.press(each("", "moon"))
    .ends_with("ctrl+t take back ctrl+r reload the library ctrl+q quit")
}

test "a screen of any size can be drawn" (columns: u8, rows: u8) {
  var desk = Desk(size: (Int(columns), Int(rows)))
  _ = desk.press("{down}moon\r")
}

test "whatever is pressed, the file matches the screen and has no clash" (
  steps: List<(Input, Bool)>,
) {
  set_time_limit(120s)
  var desk = Desk()
  for (input, then_swaps) in steps.first_items(30) {
    _ = desk.press(input.keys)
    expect_file_matches(desk.app.log.value)

    // Single keys would seldom get as far as a swap.
    if then_swaps {
      _ = desk.press("\r\ry")
      expect_file_matches(desk.app.log.value)
    }
  }
}
