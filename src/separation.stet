// The gap between plays by one artist.
import ./fills { shift_of }
import ./log { Log }
import ./song { Song }

// The rule itself. The gap runs from the end of one play to the start of the next.
pub spec fn is_separated(log: Log) -> Bool {
  every later in 0..log.slots.size {
    every earlier in 0..later {
      if have_one_artist(log, earlier, later) { rest_between(log, earlier, later) >= log.gap }
    }
  }
}

// The same rule, for the log as it would be with this song in this slot.
pub spec fn keeps_gap(log: Log, at: Size, song: Song) -> Bool {
  require log.has_song(at)

  every later in 0..log.slots.size {
    every earlier in 0..later {
      if log.has_song(earlier) and log.has_song(later) {
        first = if earlier == at { song } else { log.song_in(earlier) }
        second = if later == at { song } else { log.song_in(later) }
        if first.artist_key == second.artist_key {
          rest_after(log, at, song.length, earlier, later) >= log.gap
        }
      }
    }
  }
}

// A break has no artist.
spec fn have_one_artist(log: Log, first: Size, second: Size) -> Bool {
  log.has_song(first)
    and log.has_song(second)
    and log.song_in(first).artist_key == log.song_in(second).artist_key
}

// The time from the end of one slot to the start of a later one.
pub spec fn rest_between(log: Log, earlier: Size, later: Size) -> Int {
  require earlier < later < log.slots.size

  log.slots[later].start - (log.slots[earlier].start + log.slots[earlier].length)
}

// The same, once slot `at` has a song of this length. A slot's end moves with the next one's start.
pub spec fn rest_after(log: Log, at: Size, length: Int, earlier: Size, later: Size) -> Int {
  require at < log.slots.size, earlier < later < log.slots.size

  change = length - log.slots[at].length
  rest_between(log, earlier, later)
    + shift_of(log, at, change, later)
    - shift_of(log, at, change, earlier + 1)
}

// These two slots break the rule.
pub spec fn are_too_close(log: Log, earlier: Size, later: Size) -> Bool {
  earlier < later < log.slots.size
    and have_one_artist(log, earlier, later)
    and rest_between(log, earlier, later) < log.gap
}

// Two slots that have songs, by any artists.
pub data Pair { earlier: Size, later: Size }

pub fn Pair.of(one: Size, other: Size) -> Pair {
  Pair { earlier: min(one, other), later: max(one, other) }
}

pub fn Pair.spans(self, at: Size) -> Bool { @earlier < at < @later }

// Returns how much more rest the pair needs, which is 0 or less if it has enough.
pub fn shortfall(log: Log, pair: Pair) -> Int {
  log.gap - (log.slots[pair.later].start - log.end_of(pair.earlier))
}

pub spec fn is_repeat(log: Log, at: Size, earlier: Int, later: Int) -> Bool {
  0 <= earlier < later < log.slots.size
    and earlier != at
    and later != at
    and have_one_artist(log, earlier, later)
}

// Each repeat before `end` has one of these pairs inside it.
pub spec fn covers_repeats(log: Log, at: Size, pairs: [Pair], end: Int) -> Bool {
  every later in 0..end {
    every earlier in 0..later {
      if is_repeat(log, at, earlier, later) {
        any pair in pairs { pair.later == later and earlier <= pair.earlier }
      }
    }
  }
}

// Pairs each play with the same artist's one before it, as if this slot were empty.
pub fn repeats(log: Log, at: Size) -> List<Pair> {
  claim every pair in result { is_repeat(log, at, pair.earlier, pair.later) }
  claim covers_repeats(log, at, result, log.slots.size)

  var pairs = List<Pair>(), latest = Map<Text, Size>()
  for later in 0..log.slots.size {
    invariant every key, slot in latest {
      slot < later and slot != at and log.has_song(slot) and log.song_in(slot).artist_key == key
    }

    invariant every slot in 0..later {
      if slot != at and log.has_song(slot) {
        latest.get(log.song_in(slot).artist_key) is some(last) and slot <= last
      }
    }

    if later == at or not log.has_song(later) { continue }
    artist = log.song_in(later).artist_key
    if latest.get(artist) is some(earlier) { pairs.push(Pair { earlier, later }) }
    latest[artist] = later
  }

  pairs
}

// Returns true if the other slot has a song that plays within the gap of this one.
fn is_near(log: Log, at: Size, other: Size) -> Bool {
  other != at and log.has_song(other) and shortfall(log, Pair.of(at, other)) > 0
}

// Returns true if this slot's artist also plays within the gap of it, as a log may when it's
// opened.
pub fn has_clash(log: Log, at: Size) -> Bool {
  require at < log.slots.size
  claim result == any other in 0..log.slots.size {
    are_too_close(log, other, at) or are_too_close(log, at, other)
  }

  // A log that keeps the gap has no marks.
  claim if is_separated(log) { not result }

  if not log.has_song(at) { return false }
  for other in 0..log.slots.size {
    if is_near(log, at, other) and log.song_in(other).artist_key == log.song_in(at).artist_key {
      return true
    }
  }

  false
}

// Returns two plays that are too close, or none if the log keeps the gap.
pub fn first_clash(log: Log) -> Pair? {
  claim match result {
    some(pair) => are_too_close(log, pair.earlier, pair.later)
    none => is_separated(log)
  }

  // No slot has this position, so none is left out.
  repeats(log, log.slots.size).first_where(pair => shortfall(log, pair) > 0)
}
