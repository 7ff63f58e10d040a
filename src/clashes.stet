// Finds an artist's plays in the log as it stands, and those of them that are too close.
import ./log { Log }
import ./separation { Pair, are_too_close, is_repeat, is_separated }

// Returns true if this slot's artist also plays within the gap of it, as a log may when it's
// opened.
pub fn has_clash(log: Log, at: Size) -> Bool {
  require at < log.slots.size
  claim result == any other in 0..log.slots.size {
    are_too_close(log, other, at) or are_too_close(log, at, other)
  }

  // A log that keeps the gap has no marks.
  claim if is_separated(log) { not result }

  if not log.has_song(at) { return false }
  for other in 0..log.slots.size {
    if is_near(log, at, other) and log.song_in(other).artist_key == log.song_in(at).artist_key {
      return true
    }
  }

  false
}

// Returns true if the other slot has a song that plays within the gap of this one.
fn is_near(log: Log, at: Size, other: Size) -> Bool {
  other != at and log.has_song(other) and shortfall(log, Pair.of(at, other)) > 0
}

// Returns two plays that are too close, or none if the log keeps the gap.
pub fn first_clash(log: Log) -> Pair? {
  claim match result {
    some(pair) => are_too_close(log, pair.earlier, pair.later)
    none => is_separated(log)
  }

  // No slot has this position, so none is left out.
  repeats(log, log.slots.size).first_where(pair => shortfall(log, pair) > 0)
}

// Returns how much more rest the pair needs, which is 0 or less if it has enough.
pub fn shortfall(log: Log, pair: Pair) -> Int {
  log.gap - (log.slots[pair.later].start - log.end_of(pair.earlier))
}

// Pairs each play with the same artist's one before it, as if this slot were empty.
pub fn repeats(log: Log, at: Size) -> List<Pair> {
  claim every pair in result { is_repeat(log, at, pair.earlier, pair.later) }
  claim covers_repeats(log, at, result, log.slots.size)

  var pairs = List<Pair>(), latest = Map<Text, Size>()
  for later in 0..log.slots.size {
    invariant every key, slot in latest {
      slot < later and slot != at and log.has_song(slot) and log.song_in(slot).artist_key == key
    }

    invariant every slot in 0..later {
      if slot != at and log.has_song(slot) {
        latest.get(log.song_in(slot).artist_key) is some(last) and slot <= last
      }
    }

    if later == at or not log.has_song(later) { continue }
    artist = log.song_in(later).artist_key
    if latest.get(artist) is some(earlier) { pairs.push(Pair { earlier, later }) }
    latest[artist] = later
  }

  pairs
}

// Each repeat before `end` has one of these pairs inside it.
pub spec fn covers_repeats(log: Log, at: Size, pairs: [Pair], end: Int) -> Bool {
  every later in 0..end {
    every earlier in 0..later {
      if is_repeat(log, at, earlier, later) {
        any pair in pairs { pair.later == later and earlier <= pair.earlier }
      }
    }
  }
}
