// Works a random station through the real view, beside a plain model that's written from SPEC.md,
// README.md and NOTES.md. The model shares no code with the program, and sees only the screen and
// the files.
import random { Rng }
import system { FakeDisk }
import ./desk { Desk, saved_log, write_library }
import ./keys { ctrl_r, ctrl_t, down, escape, up }

with Fs, Disk, FileInfo, FileControl = FakeDisk.new()

type Kind = song | plain | fixed | fill(least: Int, most: Int)

// A break has its name in place of an artist, and the words after that in place of a title.
data Track { length: Int, artist: Text, title: Text, kind: Kind = :song }

data Station {
  gap: Size,
  first_start: Int,
  planned: List<Track>,
  plays: List<Track>,
  library: List<Track>,
  slot: Size = 0,
  // The last swap's slot, and the plays before it.
  last_swap: (Size, List<Track>)? = none,
}

const slot_count = 7

// Few artists, and lengths and gaps in steps of five minutes, so that plays often land at exactly
// the gap or the top of an hour. Each title has a number of its own.
fn random_tracks(count: Size, series: Str, edit rng: Rng) -> List<Track> {
  List.filled_by(count, at => Track {
    length: 300 * (1 + rng.below(5)),
    artist: "band{rng.below(9)}",
    title: "{["moon", "rain"][rng.below(2)]}-{series}{at}",
  })
}

// The breaks all have one name, which mustn't make them clash.
fn random_break(edit rng: Rng) -> Track {
  length = 300 * (1 + rng.below(3))
  least = max(length - 300 * rng.below(3), 300)
  most = length + 300 * rng.below(3)
  (kind, title) = match rng.below(6) {
    0 => (Kind.plain, "")
    1 => (Kind.fixed, "fixed")
    else => (Kind.fill(least, most), "fill {minutes(least)} to {minutes(most)}")
  }

  Track { length, artist: "[Break]", title, kind }
}

fn clock(time: Int) -> Text {
  [time / 3600 % 24, time / 60 % 60, time % 60].map(part => part.zero_pad(2)).join(":")
}

fn minutes(length: Int) -> Text {
  if length < 3600 { "{length / 60}:00" } else { clock(length).trim_prefix("0") }
}

fn signed(change: Int) -> Text {
  if change == 0 {
    "0:00"
  } else {
    "{if change > 0 { "+" } else { "-" }}{minutes(change.abs())}"
  }
}

fn Track.line(self) -> Text {
  "{minutes(@length)} | {@artist} {if @kind is :song { "| " } else { "" }}{@title}"
}

fn length_of(tracks: [Track]) -> Int { tracks.sum(track => track.length) }

fn is_too_close(plays: [Track], at: Size, gap: Int) -> Bool {
  for other, play in plays {
    if other == at or play.kind is not :song or play.artist != plays[at].artist { continue }
    if length_of(plays[min(at, other) + 1..max(at, other)]) < gap { return true }
  }

  false
}

// Hands out the change five minutes at a time, each to the nearest later fill that has room.
fn Station.swapped(self, track: Track) -> List<Track> {
  var plays = copy @plays
  change = track.length - plays[@slot].length
  plays[@slot] = track
  for _ in 0..change.abs() / 300 {
    for later in @slot + 1..slot_count {
      length = plays[later].length - 300 * change.sign()
      if plays[later].kind is :fill(least, most) and least <= length <= most {
        plays[later].length = length
        break
      }
    }
  }

  plays
}

fn Station.fits(self, track: Track) -> Bool {
  swapped = @swapped(track)
  for at in 0..slot_count {
    if is_too_close(swapped, at, @gap) { return false }
    if swapped[at].kind is :fixed and length_of(swapped[..at]) != length_of(@plays[..at]) {
      return false
    }
  }

  true
}

// Returns how the screen's message begins.
fn Station.take_back(edit self) -> Text {
  (slot, plays) = @last_swap else return "No swap to take back"
  for at in 0..slot_count {
    if is_too_close(plays, at, @gap) { return "Not taken back: " }
  }

  message = "Taken back: {plays[slot].title} replaces {@plays[slot].title}"
  @slot = slot
  @plays = plays
  @last_swap = none
  message
}

// A swap has to keep the comments, the blank lines and the line endings.
fn Station.log_text(self) -> Text {
  var text = "# Tonight\r\n"
  for at, play in @plays {
    text.add("{clock(@first_start + length_of(@plays[..at]))} | {play.line()}")
    text.add(["\r\n", "\n\n", "\n# Read the weather\n"][at % 3])
  }

  text
}

fn Station.library_text(self) -> Text { @library.map(track => track.line()).join("\n") }

fn Station.expect_log(self, screen: Str) {
  expect saved_log() == @log_text()
  for at, play in @plays {
    start = @first_start + length_of(@plays[..at])
    shift = length_of(@plays[..at]) - length_of(@planned[..at])
    moved = if shift == 0 { "" } else { " {signed(shift)}" }
    mark = if is_too_close(@plays, at, @gap) { "! " } else { "" }
    row = "{clock(start)}{moved} {minutes(play.length)} {mark}{play.artist} {play.title}"
    expect screen.contains(row)
  }

  expect screen.contains(@hour_line(@plays))
}

fn Station.hour_line(self, plays: [Track]) -> Text {
  hours = List.filled_by(slot_count, at => (@first_start + length_of(@planned[..at])) / 3600)
  count = hours.count(hour => hour <= hours[@slot])
  end = clock(@first_start + length_of(plays[..count]))
  change = length_of(plays[..count]) - length_of(@planned[..count])
  drift = if change == 0 { "no drift" } else { "drift {signed(change)}" }
  "The {(hours[@slot] % 24).zero_pad(2)}:00 hour ends at {end}, {drift}"
}

fn Station.expect_dialog(self, screen: Str, track: Track) {
  song = "In {minutes(track.length)} {track.title}, by {track.artist}"
  dialog = screen.cut_text(song).1 else panic("the dialog has another song")
  swapped = @swapped(track)
  expect dialog.contains(@hour_line(swapped))

  growth = length_of(swapped[@slot + 1..]) - length_of(@plays[@slot + 1..])
  expect dialog.contains("Fills") == (growth != 0)
  if growth > 0 { expect dialog.contains("Fills grow by {minutes(growth)}") }
  if growth < 0 { expect dialog.contains("Fills shrink by {minutes(-growth)}") }
}

// Returns the offers in the order that the screen has them. No word here matches by scattered
// letters.
fn Station.expect_offers(self, screen: Str, typed: Str) -> List<Track> {
  own = @plays[@slot]
  expect screen.contains("A break can't be swapped") == (own.kind is not :song)
  if own.kind is not :song {
    expect not screen.contains("held back")
    expect @library.all(
      track => not screen.contains("{track.artist} {track.title}") or @plays.has(track)
    )
    return []
  }

  list = screen.cut_text("Replace {own.title} at").1 else panic("the picker is for another slot")
  matches = @library.filter(track => track.title.contains(typed) and track != own)
  offers = matches.filter(track => @fits(track))
  for track in @library {
    row = "{minutes(track.length)} {signed(track.length - own.length)} {track.artist} {track.title}"
    expect list.count(" {row}") == Int(offers.has(track))
  }

  if offers.size < matches.size {
    expect list.contains("{matches.size - offers.size} held back")
  } else {
    expect not list.contains("held back")
  }

  offers.sorted_by(track => list.cut_text("{track.artist} {track.title}").0.size)
}

test "the screen and the file agree with a plain model, through moves, reloads and swaps" (
  seed: u64,
) {
  set_time_limit(120s)
  var rng = random.new(seed)
  var planned = random_tracks(slot_count, "p", edit rng)
  if each(false, true) {
    for edit play in planned {
      if rng.chance(0.35) { play = random_break(edit rng) }
    }
  }

  var station = Station {
    gap: 300 * rng.below(6),
    first_start: 23 * 3600 + 300 * rng.below(12),
    planned,
    plays: planned,
    library: random_tracks(7, "a", edit rng),
  }

  var desk =
    Desk(log: station.log_text(), library: station.library_text(), gap: station.gap, size: (80, 32))

  for round in ["b", "c", "d", "e", "f"] {
    // The slot is chosen after the typing, so the search has to follow it.
    var typed = ["", "moon", "rain"][rng.below(3)]
    slot = rng.below(slot_count)
    arrows = up.repeat(max(station.slot - slot, 0)) + down.repeat(max(slot - station.slot, 0))
    station.slot = slot
    var screen = desk.press("\t{typed}\t{arrows}\t")
    if rng.chance(0.3) {
      station.library = station.library[3..] + random_tracks(3, round, edit rng)
      write_library(station.library_text())
      screen = desk.press(ctrl_r)
    }

    for _ in 0..rng.below(3) {
      message = station.take_back()
      screen = desk.press(ctrl_t)
      expect screen.contains(message)
      if message.starts_with("Taken back") {
        typed = ""
        screen = desk.press("\t")
      }
    }

    station.expect_log(screen)
    offers = station.expect_offers(screen, typed)
    if offers.is_empty() {
      _ = desk.press("\ry")
      screen = desk.press(escape)
    } else {
      choice = rng.below(offers.size)
      track = offers[choice]
      dialog = desk.press("{down.repeat(choice)}\r")
      station.expect_dialog(dialog, track)
      station.last_swap = (station.slot, station.plays)
      station.plays = station.swapped(track)
      screen = desk.press("y")
      expect screen.contains("Saved: {track.title}")
    }

    station.expect_log(screen)
    _ = station.expect_offers(screen, "")
  }
}
