// Saves that meet someone else's change or a failing disk, for both a swap and Ctrl-T.
import system { FakeDisk }
import ./desk { Desk, saved_log, write_log }
import ./fixtures { log_text, swapped_text }
import ./keys { ctrl_t, down, up }

with Fs, Disk, FileInfo, FileControl = FakeDisk.new()

fn fail_at(step: Int, fault: Str) {
  match fault {
    "one call" => Fs.failing_calls = [step]
    "all calls" => Fs.failing_calls = List.filled_by(50, at => if at == 0 { step } else { 0 })
    "syncs" => Fs.syncs_before_failure = step
    else => Fs.free_bytes = 10 * step
  }
}

test "someone else's change to the log isn't written over" {
  var desk = Desk()
  edited = "{log_text}\n# Read the weather"
  write_log(edited)
  expect desk.press("{down}pink\ry").contains("Not saved: the log file has changed")
  expect saved_log() == edited
}

test "a log that has been removed isn't written again" {
  var desk = Desk()
  _ = Fs.files.swap_remove("log.txt")
  expect desk.press("{down}pink\ry").contains("Not saved: the log file has changed")
  expect not Fs.files.has("log.txt")
}

test "taking back a swap doesn't write over someone else's change" {
  var desk = Desk(:four_songs)
  _ = desk.press("tender\ry")
  edited = "{saved_log()}\n# checked"
  write_log(edited)
  screen = desk.press(ctrl_t)
  expect screen.contains("Not taken back: the log file has changed")
  expect screen.contains("00:43:00 4:50 Blur Tender") and saved_log() == edited

  _ = Fs.files.swap_remove("log.txt")
  expect desk.press(ctrl_t).contains("Not taken back: the log file has changed")
  expect not Fs.files.has("log.txt")
}

test "a swap that someone else had made first is their change, and isn't taken back" {
  var desk = Desk(), other = Desk()
  _ = desk.press(down)

  // Nor does a try of this desk's make it its own, whether it fails before theirs or after.
  failure = each("none", "before", "after")
  if failure == "before" {
    Fs.syncs_before_failure = 0
    expect desk.press("pink\ry").contains("Not saved")
    Fs.syncs_before_failure = none
  }

  _ = other.press("{down}pink\ry")
  if failure == "after" {
    Fs.syncs_before_failure = 0
    expect desk.press("pink\ry").contains("The file may have the swap")
    Fs.syncs_before_failure = none
  }

  expect desk.press("pink\ry").contains("Saved: Pink Moon")
  expect desk.press(ctrl_t).contains("Not taken back: someone else had already made the same swap")
  expect saved_log() == swapped_text

  // The swap after it is this desk's own.
  expect desk.press("marquee\ry{ctrl_t}").contains("Taken back: Pink Moon replaces Marquee Moon")
  expect saved_log() == swapped_text
}

test "a swap that can't be saved isn't made" {
  var desk = Desk()
  Fs.free_bytes = 0
  screen = desk.press("{down}pink\ry")
  expect screen.contains("Not saved: log.txt") and screen.contains("23:49:00 4:00 Can Vitamin C")
  expect saved_log() == log_text
}

test "a swap that's in the file isn't called not saved, though the last sync failed" {
  var desk = Desk()
  Fs.syncs_before_failure = 1
  screen = desk.press("{down}pink\ry")
  expect saved_log() == swapped_text and not screen.contains("Not saved")
}

// With one sync left, the new log takes the old one's place, and then its folder can't be synced.
test "a save whose sync failed can be tried again, and then outlasts a power cut" {
  var desk = Desk()
  syncs = each(0, 1)
  Fs.syncs_before_failure = syncs
  screen = desk.press("{down}pink\ry")
  expect screen.contains(if syncs == 0 { "Not saved: log.txt" } else { "didn't finish: log.txt" })
  expect screen.contains("23:49:00 4:00 Can Vitamin C")
  expect saved_log() == if syncs == 0 { log_text } else { swapped_text }

  Fs.syncs_before_failure = none
  if syncs == 1 {
    expect desk.press("marquee\ry").contains("Not saved: the log file has changed")
  }

  expect desk.press("pink\ry").contains("Saved: Pink Moon")
  Disk.restart(each(0..10))
  expect saved_log() == swapped_text
}

test "whichever step of a save fails, what the screen says of the file is true" {
  set_time_limit(120s)
  var desk = Desk()

  // An earlier try may have left the swap in the file.
  if each(false, true) {
    Fs.syncs_before_failure = 1
    _ = desk.press("{down}pink\ry{up}")
    Fs.syncs_before_failure = none
  }

  step = each(0..30)
  fault = each("one call", "all calls", "syncs", "space")
  fail_at(step, fault)
  screen = desk.press("{down}pink\ry")
  text = saved_log()
  if screen.contains("Not saved") {
    expect text == log_text
  } else if screen.contains("Saved:") {
    expect text == swapped_text
  } else {
    // There's doubt only if the swap is in the file, or the file can't be read.
    expect screen.contains("The file may have the swap")
    expect text == swapped_text or (text == log_text and fault == "all calls")
  }

  // The steps reach past the end of the save.
  if step == 29 { expect screen.contains("Saved:") }
}

test "a power cut leaves the old log or the new, and the new once it's called saved" {
  var desk = Desk()
  Disk.power_loss_after = each(0..12)
  is_saved = desk.press("{down}pink\ry").contains("Saved:")
  Disk.restart(each(0..10))
  text = saved_log()
  expect text == swapped_text or (text == log_text and not is_saved)
}

test "a swap that isn't saved leaves the one before it to be taken back" {
  var desk = Desk()
  _ = desk.press("{down}pink\ry")
  Fs.syncs_before_failure = 0
  expect desk.press("{down}marquee\ry").contains("Not saved")
  Fs.syncs_before_failure = none
  expect desk.press(ctrl_t).contains("Taken back: Vitamin C replaces Pink Moon")
  expect saved_log() == log_text
}

test "a swap whose save didn't finish has to be made again before Ctrl-T takes it back" {
  var desk = Desk()
  _ = desk.press("{down}pink\ry")
  Fs.syncs_before_failure = 1
  expect desk.press("{down}marquee\ry").contains("The file may have the swap")
  Fs.syncs_before_failure = none
  with_both = saved_log()
  expect desk.press(ctrl_t).contains("Not taken back: the log file has changed")
  expect saved_log() == with_both

  expect desk.press("marquee\ry{ctrl_t}").contains("Taken back: Mannequin replaces Marquee Moon")
  expect saved_log() == swapped_text
}

test "a swap that took several tries to save is taken back, whichever step of them failed" {
  set_time_limit(120s)
  var desk = Desk()
  _ = desk.press(down)
  Fs.syncs_before_failure = 1
  expect desk.press("pink\ry").contains("The file may have the swap")
  Fs.syncs_before_failure = none

  fail_at(each(0..15), "all calls")
  if not desk.press("pink\ry").contains("Saved:") {
    Fs.failing_calls = []
    expect desk.press("pink\ry").contains("Saved:")
  }

  Fs.failing_calls = []
  expect desk.press(ctrl_t).contains("Taken back") and saved_log() == log_text
}

test "whichever step of taking back fails, the screen is true, and Ctrl-T can be tried again" {
  set_time_limit(120s)
  var desk = Desk()
  _ = desk.press("{down}pink\ry")

  // An earlier try may have left the old song in the file.
  if each(false, true) {
    Fs.syncs_before_failure = 1
    _ = desk.press(ctrl_t)
    Fs.syncs_before_failure = none
  }

  step = each(0..30)
  fault = each("one call", "all calls", "syncs", "space")
  fail_at(step, fault)
  screen = desk.press(ctrl_t)
  if screen.contains("Taken back:") {
    expect saved_log() == log_text
    return
  }

  // The steps reach past the end of the save.
  expect step < 29 and screen.contains("23:49:00 4:12 Nick Drake Pink Moon")
  if screen.contains("Not taken back: ") {
    expect saved_log() == swapped_text
  } else {
    expect screen.contains("The file may have the old song")
    expect saved_log() == log_text or (saved_log() == swapped_text and fault == "all calls")
  }

  Fs.failing_calls = []
  Fs.syncs_before_failure = none
  Fs.free_bytes = 1000
  expect desk.press(ctrl_t).contains("Taken back: Vitamin C replaces Pink Moon")
  Disk.restart(step)
  expect saved_log() == log_text
}

test "a power cut leaves the swap or the old log, and the old once it's called taken back" {
  var desk = Desk()
  _ = desk.press("{down}pink\ry")
  Disk.power_loss_after = each(0..12)
  is_taken_back = desk.press(ctrl_t).contains("Taken back:")
  Disk.restart(each(0..10))
  expect saved_log() == log_text or (saved_log() == swapped_text and not is_taken_back)
}
