// Ctrl-R, which reads the library again.
import system { FakeDisk }
import ./desk { Desk, write_library }
import ./fixtures { four_song_library }
import ./keys { ctrl_r, down }

with Fs, Disk, FileInfo, FileControl = FakeDisk.new()

test "Ctrl-R picks up edits to the library, and the log keeps its songs and its drift" {
  var desk = Desk()
  _ = desk.press("{down}pink\ry{down}moon")
  write_library("3:00 | The Police | Walking on the Moon")
  screen = desk.press(ctrl_r)
  expect screen.contains("Walking on the Moon") and not screen.contains("Marquee")
  expect screen.contains("23:49:00 4:12 Nick Drake Pink Moon") and screen.contains("drift +0:12")
}

test "Ctrl-R keeps the search, puts the choice back at the top, and counts the songs" {
  var desk = Desk(:four_songs)
  _ = desk.press("r{down}")
  expect desk.app.chosen_song().title == "Roundabout"
  expect desk.press(ctrl_r).contains("The library has 4 songs")
  expect desk.app.typed == "r" and desk.app.choice == 0 and desk.offered()[0] == "Remember"

  write_library("3:30 | Air | Remember")
  expect desk.press(ctrl_r).contains("The library has 1 song ")

  _ = Fs.files.swap_remove("library.txt")
  expect desk.press(ctrl_r).contains("Not reloaded: library.txt: no such file or folder")
  expect desk.offered() == ["Remember"]
}

test "a library with a mistake in it isn't taken" {
  var desk = Desk()
  write_library("3 minutes | The Police | Roxanne")
  screen = desk.press(ctrl_r)
  expect screen.contains("Not reloaded: library.txt: line 1") and screen.contains("Marquee Moon")
}

test "a library with a break in it isn't reloaded, though a | makes the line as long as a song's" {
  var desk = Desk(:four_songs)
  write_library("{four_song_library}\n3:00 | [News] | fixed")
  expect desk.press(ctrl_r).contains("Not reloaded: library.txt: line 5: this looks like a break")
  expect desk.offered() == ["Roundabout", "Tender", "Goldfinger", "Remember"]
  expect desk.press("ten").contains("Not reloaded: library.txt: line 5")
}
