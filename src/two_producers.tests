// Runs two copies of the real main on one simulated machine.
import server/scenarios { HostProcess, becomes_true, read_file, start_command }
import ./fixtures
import ./keys { ctrl_t, down }
import ./main

fn shows(process: HostProcess, text: Str) -> Bool {
  fixtures.screen_from(process.terminal_output().bytes).contains(text)
}

test "when two producers swap at once, one is saved and the other is told" with scenarios {
  station = [("log.txt", fixtures.log_text.bytes), ("library.txt", fixtures.library_text.bytes)]
  scenarios.run(main.main, autostart: false, files: station, () => {
    first = start_command("log.txt library.txt --gap 10m", has_terminal: true)
    second = start_command("log.txt library.txt --gap 10m", has_terminal: true)
    first.type_text("{down}pink\r")
    second.type_text("{down}marquee\r")
    expect becomes_true(5s, () => shows(first, "Swap the song") and shows(second, "Swap the song"))

    first.type_text("y")
    second.type_text("y")
    expect becomes_true(5s, () => shows(first, "aved: ") and shows(second, "aved: "))

    with_marquee = fixtures.log_text.replace("Can | Vitamin C", "Television | Marquee Moon")
    (winner, loser, expected) = if shows(first, "Saved: ") {
      (first, second, "{fixtures.swapped_text}")
    } else {
      (second, first, with_marquee)
    }

    expect shows(winner, "Saved: ") and shows(loser, "has changed")
    expect read_file("log.txt") == expected
  })
}

test "when one producer takes back as another swaps, just one is saved" with scenarios {
  station = [("log.txt", fixtures.log_text.bytes), ("library.txt", fixtures.library_text.bytes)]
  scenarios.run(main.main, autostart: false, files: station, () => {
    first = start_command("log.txt library.txt --gap 10m", has_terminal: true)
    first.type_text("{down}pink\ry")
    expect becomes_true(5s, () => shows(first, "Saved: "))
    second = start_command("log.txt library.txt --gap 10m", has_terminal: true)
    second.type_text("{down}{down}marquee\r")
    expect becomes_true(5s, () => shows(second, "Swap the song"))

    // The y comes at the same time as Ctrl-T, or once that has been saved.
    first.type_text(ctrl_t)
    if each(false, true) { expect becomes_true(5s, () => shows(first, "Taken back: ")) }
    second.type_text("y")
    expect becomes_true(5s, () => shows(first, "aken back: ") and shows(second, "aved: "))
    if shows(first, "Taken back: ") {
      expect shows(second, "has changed") and read_file("log.txt") == fixtures.log_text
    } else {
      expect shows(first, "has changed") and shows(second, "Saved: ")
      expect read_file("log.txt")?.contains("Pink Moon\n23:53:12 | 4:00 | Television") == true
    }
  })
}
