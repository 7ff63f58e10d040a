// These tests run the real main on a fake terminal. Time is simulated, so waiting takes no time.
import sockets { FakeSignals }
import system { FakeDisk, FakeEnv, FakeLog, FakeStdin, FakeStdout }
import unix { FakeTerminal }
import ./fixtures
import ./keys { ctrl_c, ctrl_q, down }

with Env = FakeEnv { vars: Map(), arguments: ["log.txt", "library.txt", "--gap", "10m"] },
  Fs, Disk, FileInfo, FileControl = fixtures.disk(),
  Log = FakeLog.new(),
  Signals = FakeSignals.new(),
  Stdin = FakeStdin { input: [], stays_open: true },
  Stdout, Console = FakeStdout.new(),
  Terminal = FakeTerminal.new()

test "Ctrl-Q quits, and the terminal is put back" {
  // If the key were lost, the program would rightly keep running.
  run_as_written()
  Stdin.after(2s, ctrl_q)
  expect main() == 0 and Terminal.mode is :normal
  expect Stdout.out.contains("Sinnerman")
}

test "Ctrl-C isn't a success" {
  run_as_written()
  Stdin.after(1s, ctrl_c)
  expect main() == 130
}

test "Ctrl-C in the dialog quits, and swaps nothing" {
  run_as_written()
  Fs.files["log.txt"] = copy fixtures.news_log.bytes
  Fs.files["library.txt"] = copy fixtures.four_song_library.bytes
  Env.arguments[3] = "5m"
  Stdin.after(1s, "{down}tender\r")
  Stdin.after(2s, ctrl_c)
  expect main() == 130 and fixtures.screen_from(Stdout.out).contains("4:50  Tender, by Blur")
  expect Fs.files["log.txt"] == fixtures.news_log
}

test "the terminal is put back after SIGTERM" {
  run_as_written()  // If the signal were lost, the program would rightly keep running.
  Signals.after(1s, :term)
  _ = main()
  expect Terminal.mode is :normal and Signals.exit_signal == :term
}

test "it says so if there's no terminal" {
  Terminal.attached = false
  expect main() == 1 and Log.lines.any(line => line.contains("can't use the terminal"))
}

test "a mistake in the log is reported with its line" {
  run_as_written()
  Fs.files["log.txt"] = copy "06:00:00 | 3:00 | A | B\n06:03:01 | 3:00 | C | D".bytes
  expect main() == 1
  expect Log.lines == [
    "songswap: log.txt: line 2: this slot should start at 06:03:00, when the one before it ends",
  ]
}

test "a break that's written wrongly is reported with its line, and what's wrong" {
  run_as_written()
  (field, problem) = each(
    ("[Link] fill 0:41 to 1:00", "the fill's length should be"),
    ("[Link] fill 0:00 to 1:00", "expected each of the fill's limits"),
    ("[Link] fill 0:20 to 1:00 fixed", "expected nothing after the break's name, or"),
    ("[Link] fixd", "expected nothing after the break's name, or"),
    ("[ ]", "the break's name is blank"),
    ("Link", "expected ARTIST | TITLE after the length, or a break's [NAME]"),
  )
  Fs.files["log.txt"] = copy fixtures.news_log.replace("[Link] fill 0:20 to 1:00", field).bytes
  expect main() == 1 and Log.lines[0].starts_with("songswap: log.txt: line 5: {problem}")
}

test "a break with a | too many is refused, in the log and in the library" {
  run_as_written()
  field = each(
    "[News] | fixed",
    "[News | Weather] fixed",
    "[News] fixed | read by Ann",
    "[Bed]|fill 0:30 to 4:00",
  )
  (name, text, line) = each(
    ("log.txt", "00:56:00 | 4:00 | Can | Spoon\n01:00:00 | 3:00 | {field}", 2),
    ("library.txt", "{fixtures.library_text}\n3:00 | {field}", 5),
  )
  Fs.files[name] = copy text.bytes
  Stdin.after(1s, ctrl_q)
  expect main() == 1
  expect Log.lines == ["songswap: {name}: line {line}: this looks like a break with a | too many"]
}

test "a file that's missing is named, and isn't taken as empty" {
  run_as_written()
  name = each("log.txt", "library.txt")
  _ = Fs.files.swap_remove(name)
  expect main() == 1 and Log.lines == ["songswap: {name}: no such file or folder"]
}

test "the gap that's given is the one in force, and a part of a second counts as a whole one" {
  run_as_written()

  // Nina Simone's two plays are 11 minutes apart.
  (gap, shown, is_marked) =
    each(("0s", "0:00", false), ("11m", "11:00", false), ("660001ms", "11:01", true))
  Env.arguments[3] = gap
  Stdin.after(1s, ctrl_q)
  expect main() == 0

  screen = fixtures.screen_from(Stdout.out)
  expect screen.contains("with artists {shown} apart")
  expect screen.contains("! Nina Simone") == is_marked
}

test "the gap has to be given, and can't be negative" {
  run_as_written()
  Env.arguments.truncate(Env.arguments.size - 2)
  expect main() == 2
  Env.arguments.push("--gap=-1s")
  expect main() == 2
}
