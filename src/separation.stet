// Which songs can go in a slot: those that leave every artist's plays the gap apart, and move no
// fixed break.
//
// A swap moves all the later slots together. So it changes the rest between two plays only if they
// are on either side of the slot, and the new song's own neighbors stay as near as they were,
// however long it is. That lets one pass over the log answer for every song in the library.
import ./log { Log }
import ./song { Song }
import ./times { Length }

// The rule itself. The gap runs from the end of one play to the start of the next.
pub spec fn is_separated(log: Log) -> Bool {
  every later in 0..log.slots.size {
    every earlier in 0..later {
      if have_one_artist(log, earlier, later) { rest_between(log, earlier, later) >= log.gap }
    }
  }
}

// The same rule, for the log as it would be with this song in this slot.
pub spec fn keeps_gap(log: Log, at: Size, song: Song) -> Bool {
  require log.has_song(at)

  every later in 0..log.slots.size {
    every earlier in 0..later {
      if log.has_song(earlier) and log.has_song(later) {
        first = if earlier == at { song } else { log.song_in(earlier) }
        second = if later == at { song } else { log.song_in(later) }
        shift = song.length - log.song_in(at).length
        end = log.slots[earlier].start + (if earlier > at { shift } else { 0 }) + first.length
        start = log.slots[later].start + (if later > at { shift } else { 0 })
        if first.artist_key == second.artist_key { start - end >= log.gap }
      }
    }
  }
}

spec fn moves_fixed_break(log: Log, at: Size, change: Int) -> Bool {
  any later in at + 1..log.slots.size { log.slots[later].is_fixed() and change != 0 }
}

// All that a swap asks of a song.
pub spec fn fits(log: Log, at: Size, song: Song) -> Bool {
  log.has_song(at)
    and keeps_gap(log, at, song)
    and not moves_fixed_break(log, at, song.length - log.slots[at].length)
}

// A break has no artist.
spec fn have_one_artist(log: Log, first: Size, second: Size) -> Bool {
  log.has_song(first)
    and log.has_song(second)
    and log.song_in(first).artist_key == log.song_in(second).artist_key
}

// The time from the end of one slot to the start of a later one.
spec fn rest_between(log: Log, earlier: Size, later: Size) -> Int {
  require earlier < later < log.slots.size

  log.slots[later].start - (log.slots[earlier].start + log.slots[earlier].length)
}

// These two slots break the rule.
spec fn are_too_close(log: Log, earlier: Size, later: Size) -> Bool {
  earlier < later < log.slots.size
    and have_one_artist(log, earlier, later)
    and rest_between(log, earlier, later) < log.gap
}

// Two slots that have the same artist.
pub data Pair { earlier: Size, later: Size }

pub type Refusal =
  // This pair is too close already, and no song in the slot would change that.
  | clash_elsewhere(Pair)
  // The next fixed break would start this much later, or earlier if it's negative.
  | moves_fixed(slot: Size, shift: Int)
  // The song's artist also has this slot, which is too near.
  | artist_nearby(slot: Size)
  // The song would leave this pair too close, as would any that's shorter than `shortest`.
  | too_short(Pair, shortest: Int)

// What the reason tells the producer is so, for this song in this slot.
pub spec fn is_true_reason(reason: Refusal, log: Log, at: Size, song: Song) -> Bool {
  require log.has_song(at)

  match reason {
    :clash_elsewhere(pair) =>
      are_too_close(log, pair.earlier, pair.later) and (pair.later < at or at < pair.earlier)
    :moves_fixed(slot, shift) =>
      is_next_fixed(log, at, slot) and shift == song.length - log.slots[at].length and shift != 0
    :artist_nearby(slot) => log.has_song(slot)
      and slot != at
      and log.song_in(slot).artist_key == song.artist_key
      and rest_between(log, min(slot, at), max(slot, at)) < log.gap
    // A song of the shortest length leaves the pair exactly the gap apart.
    :too_short(pair, shortest) => pair.earlier < at < pair.later < log.slots.size
      and have_one_artist(log, pair.earlier, pair.later)
      and rest_between(log, pair.earlier, pair.later) + shortest - log.song_in(at).length == log.gap
      and song.length < shortest
  }
}

spec fn is_next_fixed(log: Log, at: Size, slot: Size) -> Bool {
  at < slot < log.slots.size
    and log.slots[slot].is_fixed()
    and every between in at + 1..slot { not log.slots[between].is_fixed() }
}

// What the rest of the log asks of the song in one slot.
pub type Opening {
  // The length of the song that's there now.
  length: Length,
  clash: Pair?,
  next_fixed: Size?,
  // The artists that play within the gap of the slot, each with a slot that it has there.
  nearby: Map<Text, Size>,
  // Of the pairs that the slot lies between, the one that needs the longest song, and that length.
  tightest: (Pair, Int)?,
}

pub fn Opening.new(log: Log, at: Size) -> Opening {
  require log.has_song(at)
  claim every song: Song { (result.refusal(song) is none) == fits(log, at, song) }
  claim every song: Song {
    if result.refusal(song) is some(reason) { is_true_reason(reason, log, at, song) }
  }

  proof in_order(log, log.slots.size)
  pairs = repeats(log, at)
  clash = pairs.first_where(pair => not pair.spans(at) and shortfall(log, pair) > 0)
  tightest = pairs.filter(pair => pair.spans(at)).max_by(pair => shortfall(log, pair))
  Opening {
    length: log.slots[at].length,
    clash,
    next_fixed: next_fixed(log, at),
    nearby: nearby_artists(log, at),
    tightest: tightest.map(pair => (pair, log.song_in(at).length + shortfall(log, pair))),
  }
}

// Among the first `count` slots, none starts until all those before it have ended.
proof fn in_order(log: Log, count: Int) {
  require 0 <= count <= log.slots.size
  claim every later in 0..count {
    every earlier in 0..later {
      log.slots[earlier].start + log.slots[earlier].length <= log.slots[later].start
    }
  }

  if count > 0 { in_order(log, count - 1) }
}

// Returns why the song can't go in the slot, or none if it can.
pub fn Opening.refusal(self, song: Song) -> Refusal? {
  if @clash is some(pair) { return :clash_elsewhere(pair) }

  change = Int(song.length) - @length
  if @next_fixed is some(slot) and change != 0 { return :moves_fixed(slot, change) }
  if @nearby.get(song.artist_key) is some(slot) { return :artist_nearby(slot) }
  if @tightest is some((pair, shortest)) and song.length < shortest {
    return :too_short(pair, shortest)
  }

  none
}

fn next_fixed(log: Log, at: Size) -> Size? {
  for later in at + 1..log.slots.size {
    if log.slots[later].is_fixed() { return later }
  }

  none
}

fn Pair.spans(self, at: Size) -> Bool { @earlier < at < @later }

// Returns how much more rest the pair needs, which is 0 or less if it has enough.
fn shortfall(log: Log, pair: Pair) -> Int {
  log.gap - (log.slots[pair.later].start - log.end_of(pair.earlier))
}

spec fn is_repeat(log: Log, at: Size, earlier: Int, later: Int) -> Bool {
  0 <= earlier < later < log.slots.size
    and earlier != at
    and later != at
    and have_one_artist(log, earlier, later)
}

// Each repeat before `end` has one of these pairs inside it.
spec fn covers_repeats(log: Log, at: Size, pairs: [Pair], end: Int) -> Bool {
  every later in 0..end {
    every earlier in 0..later {
      if is_repeat(log, at, earlier, later) {
        any pair in pairs { pair.later == later and earlier <= pair.earlier }
      }
    }
  }
}

// Pairs each play with the same artist's one before it, as if this slot were empty.
fn repeats(log: Log, at: Size) -> List<Pair> {
  claim every pair in result { is_repeat(log, at, pair.earlier, pair.later) }
  claim covers_repeats(log, at, result, log.slots.size)

  var pairs = List<Pair>(), latest = Map<Text, Size>()
  for later in 0..log.slots.size {
    invariant every key, slot in latest {
      slot < later and slot != at and log.has_song(slot) and log.song_in(slot).artist_key == key
    }

    invariant every slot in 0..later {
      if slot != at and log.has_song(slot) {
        latest.get(log.song_in(slot).artist_key) is some(last) and slot <= last
      }
    }

    if later == at or not log.has_song(later) { continue }
    artist = log.song_in(later).artist_key
    if latest.get(artist) is some(earlier) { pairs.push(Pair { earlier, later }) }
    latest[artist] = later
  }

  pairs
}

fn nearby_artists(log: Log, at: Size) -> Map<Text, Size> {
  require at < log.slots.size
  claim every key, slot in result {
    slot < log.slots.size and is_near(log, at, slot) and log.song_in(slot).artist_key == key
  }

  claim every slot in 0..log.slots.size {
    if is_near(log, at, slot) { result.has(log.song_in(slot).artist_key) }
  }

  var nearby = Map<Text, Size>()
  for other in 0..log.slots.size {
    if is_near(log, at, other) { nearby[log.song_in(other).artist_key] = other }
  }

  nearby
}

// Returns true if the other slot has a song that plays within the gap of this one.
fn is_near(log: Log, at: Size, other: Size) -> Bool {
  other != at
    and log.has_song(other)
    and shortfall(log, Pair { earlier: min(at, other), later: max(at, other) }) > 0
}

// Returns true if this slot's artist also plays within the gap of it, as a log may when it's
// opened.
pub fn has_clash(log: Log, at: Size) -> Bool {
  require at < log.slots.size
  claim result == any other in 0..log.slots.size {
    are_too_close(log, other, at) or are_too_close(log, at, other)
  }

  // A log that keeps the gap has no marks.
  claim if is_separated(log) { not result }

  if not log.has_song(at) { return false }
  for other in 0..log.slots.size {
    if is_near(log, at, other) and log.song_in(other).artist_key == log.song_in(at).artist_key {
      return true
    }
  }

  false
}
