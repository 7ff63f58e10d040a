// The rule that one artist's plays are the gap apart, stated for the claims to use. The code that's
// proved against it is in clashes.stet, for the log as it stands, and in opening.stet, for a swap.
// Keep the two separate, so that one slip can't change both.
import ./fills { shift_of }
import ./log { Log }
import ./song { Song }

// The rule itself. The gap runs from the end of one play to the start of the next.
pub spec fn is_separated(log: Log) -> Bool {
  every later in 0..log.slots.size {
    every earlier in 0..later {
      if have_one_artist(log, earlier, later) { rest_between(log, earlier, later) >= log.gap }
    }
  }
}

// The same rule, for the log as it would be with this song in this slot.
pub spec fn keeps_gap(log: Log, at: Size, song: Song) -> Bool {
  require log.has_song(at)

  every later in 0..log.slots.size {
    every earlier in 0..later {
      if log.has_song(earlier) and log.has_song(later) {
        first = if earlier == at { song } else { log.song_in(earlier) }
        second = if later == at { song } else { log.song_in(later) }
        if first.artist_key == second.artist_key {
          rest_after(log, at, song.length, earlier, later) >= log.gap
        }
      }
    }
  }
}

// A break has no artist.
spec fn have_one_artist(log: Log, first: Size, second: Size) -> Bool {
  log.has_song(first)
    and log.has_song(second)
    and log.song_in(first).artist_key == log.song_in(second).artist_key
}

// The time from the end of one slot to the start of a later one.
pub spec fn rest_between(log: Log, earlier: Size, later: Size) -> Int {
  require earlier < later < log.slots.size

  log.slots[later].start - (log.slots[earlier].start + log.slots[earlier].length)
}

// The same, once slot `at` has a song of this length. A slot's end moves with the next one's start.
pub spec fn rest_after(log: Log, at: Size, length: Int, earlier: Size, later: Size) -> Int {
  require at < log.slots.size, earlier < later < log.slots.size

  change = length - log.slots[at].length
  rest_between(log, earlier, later)
    + shift_of(log, at, change, later)
    - shift_of(log, at, change, earlier + 1)
}

// These two slots break the rule.
pub spec fn are_too_close(log: Log, earlier: Size, later: Size) -> Bool {
  earlier < later < log.slots.size
    and have_one_artist(log, earlier, later)
    and rest_between(log, earlier, later) < log.gap
}

// Two plays by one artist, neither of which is in slot `at`.
pub spec fn is_repeat(log: Log, at: Size, earlier: Int, later: Int) -> Bool {
  0 <= earlier < later < log.slots.size
    and earlier != at
    and later != at
    and have_one_artist(log, earlier, later)
}

// Two slots that have songs, by any artists.
pub data Pair { earlier: Size, later: Size }

pub fn Pair.of(one: Size, other: Size) -> Pair {
  Pair { earlier: min(one, other), later: max(one, other) }
}

pub fn Pair.spans(self, at: Size) -> Bool { @earlier < at < @later }
