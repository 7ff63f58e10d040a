// Works a random station through the real view, beside a plain model that's written from SPEC.md
// and NOTES.md. The model shares no code with the program, and sees only the screen and the files.
import random { Rng }
import system { FakeDisk }
import extra/term_ui as ui
import ./app { App }
import ./fixtures { ctrl_r, down, escape, up }
import ./view

with Fs, Disk, FileInfo, FileControl = FakeDisk.new()

data Track { length: Int, artist: Text, title: Text }

data Station {
  gap: Size,
  first_start: Int,
  planned: List<Track>,
  plays: List<Track>,
  library: List<Track>,
  slot: Size = 0,
}

const slot_count = 7

// Few artists, and lengths and gaps in steps of five minutes, so that plays often land at exactly
// the gap or the top of an hour. Each title has a number of its own.
fn random_tracks(count: Size, series: Str, edit rng: Rng) -> List<Track> {
  List.filled_by(count, at => Track {
    length: 300 * (1 + rng.below(5)),
    artist: "band{rng.below(9)}",
    title: "{["moon", "rain"][rng.below(2)]}-{series}{at}",
  })
}

fn clock(time: Int) -> Text {
  [time / 3600 % 24, time / 60 % 60, time % 60].map(part => part.zero_pad(2)).join(":")
}

fn minutes(length: Int) -> Text {
  if length < 3600 { "{length / 60}:00" } else { clock(length).trim_prefix("0") }
}

fn signed(change: Int) -> Text {
  if change == 0 {
    "0:00"
  } else {
    "{if change > 0 { "+" } else { "-" }}{minutes(change.abs())}"
  }
}

fn Track.line(self) -> Text { "{minutes(@length)} | {@artist} | {@title}" }

fn length_of(tracks: [Track]) -> Int { tracks.sum(track => track.length) }

fn is_too_close(plays: [Track], at: Size, gap: Int) -> Bool {
  for other, play in plays {
    if other == at or play.artist != plays[at].artist { continue }
    if length_of(plays[min(at, other) + 1..max(at, other)]) < gap { return true }
  }

  false
}

fn Station.fits(self, track: Track) -> Bool {
  var swapped = copy @plays
  swapped[@slot] = track
  for at in 0..slot_count {
    if is_too_close(swapped, at, @gap) { return false }
  }

  true
}

// A swap has to keep the comments, the blank lines and the line endings.
fn Station.log_text(self) -> Text {
  var text = "# Tonight\r\n"
  for at, play in @plays {
    text.add("{clock(@first_start + length_of(@plays[..at]))} | {play.line()}")
    text.add(["\r\n", "\n\n", "\n# Read the weather\n"][at % 3])
  }

  text
}

fn Station.write_library(self) {
  Fs.files["library.txt"] = copy @library.map(track => track.line()).join("\n").bytes
}

fn Station.expect_log(self, screen: Str) {
  expect Fs.files["log.txt"] == @log_text()
  for at, play in @plays {
    start = @first_start + length_of(@plays[..at])
    shift = length_of(@plays[..at]) - length_of(@planned[..at])
    moved = if shift == 0 { "" } else { " {signed(shift)}" }
    mark = if is_too_close(@plays, at, @gap) { "! " } else { "" }
    row = "{clock(start)}{moved} {minutes(play.length)} {mark}{play.artist} {play.title}"
    expect screen.contains(row)
  }

  hours = List.filled_by(slot_count, at => (@first_start + length_of(@planned[..at])) / 3600)
  count = hours.count(hour => hour <= hours[@slot])
  end = clock(@first_start + length_of(@plays[..count]))
  change = length_of(@plays[..count]) - length_of(@planned[..count])
  drift = if change == 0 { "no drift" } else { "drift {signed(change)}" }
  expect screen.contains("The {(hours[@slot] % 24).zero_pad(2)}:00 hour ends at {end}, {drift}")
}

// Returns the offers in the order that the screen has them. No word here matches by scattered
// letters.
fn Station.expect_offers(self, screen: Str, typed: Str) -> List<Track> {
  own = @plays[@slot]
  list = screen.cut_text("Replace {own.title} at").1 else panic("the picker is for another slot")
  matches = @library.filter(track => track.title.contains(typed) and track != own)
  offers = matches.filter(track => @fits(track))
  for track in @library {
    row = "{minutes(track.length)} {signed(track.length - own.length)} {track.artist} {track.title}"
    expect list.count(" {row}") == Int(offers.has(track))
  }

  if offers.size < matches.size {
    expect list.contains("{matches.size - offers.size} held back")
  } else {
    expect not list.contains("held back")
  }

  offers.sorted_by(track => list.cut_text("{track.artist} {track.title}").0.size)
}

// Returns the screen after these keys, with single spaces between its words.
fn press(edit session: ui.Session, edit app: App, keys: Str) -> Text {
  session.send_keys(keys)
  frame = session.render((edit provider) => with ui.View = edit provider { view.show(edit app) })
  frame.text().words().list().join(" ")
}

test "the screen and the file agree with a plain model, through moves, reloads and swaps" (
  seed: u64,
) {
  set_time_limit(120s)
  var rng = random.new(seed)
  planned = random_tracks(slot_count, "p", edit rng)
  var station = Station {
    gap: 300 * rng.below(6),
    first_start: 23 * 3600 + 300 * rng.below(12),
    planned,
    plays: planned,
    library: random_tracks(7, "a", edit rng),
  }

  Fs.files["log.txt"] = copy station.log_text().bytes
  station.write_library()
  var app = App.open("log.txt", "library.txt", station.gap), session = ui.Session.new((80, 32))
  _ = press(edit session, edit app, "")

  for round in ["b", "c", "d", "e"] {
    // The slot is chosen after the typing, so the search has to follow it.
    typed = ["", "moon", "rain"][rng.below(3)]
    slot = rng.below(slot_count)
    arrows = up.repeat(max(station.slot - slot, 0)) + down.repeat(max(slot - station.slot, 0))
    station.slot = slot
    var screen = press(edit session, edit app, "\t{typed}\t{arrows}\t")
    if rng.chance(0.3) {
      station.library = station.library[3..] + random_tracks(3, round, edit rng)
      station.write_library()
      screen = press(edit session, edit app, ctrl_r)
    }

    station.expect_log(screen)
    offers = station.expect_offers(screen, typed)
    if offers.is_empty() {
      _ = press(edit session, edit app, "\ry")
      screen = press(edit session, edit app, escape)
    } else {
      choice = rng.below(offers.size)
      track = offers[choice]
      dialog = press(edit session, edit app, "{down.repeat(choice)}\r")
      expect dialog.contains("In {minutes(track.length)} {track.title}, by {track.artist}")
      station.plays[slot] = track
      screen = press(edit session, edit app, "y")
      expect screen.contains("Saved: {track.title}")
    }

    station.expect_log(screen)
    _ = station.expect_offers(screen, "")
  }
}
