// What it means for a song to fit a slot, and the reasons that it may not.
import ./fills { shift_of }
import ./fixed_breaks { is_next_fixed, moves_fixed_break }
import ./log { Log }
import ./separation { Pair, are_too_close, is_repeat, keeps_gap, rest_after }
import ./song { Song }

// All that a swap asks of a song.
pub spec fn fits(log: Log, at: Size, song: Song) -> Bool {
  log.has_song(at) and keeps_gap(log, at, song) and not moves_fixed_break(log, at, song.length)
}

pub type Refusal =
  // This pair is too close already, and no song could mend that without moving a fixed break.
  | clash_elsewhere(Pair)
  // The next fixed break would start this much later, or earlier if it's negative.
  | moves_fixed(slot: Size, shift: Int)
  // The song's artist also has this slot, which would be too near.
  | artist_nearby(slot: Size)
  // The song would leave this pair too close, as would any that's shorter than `shortest`.
  | too_short(Pair, shortest: Int)
  // The same, for any song that's longer than `longest`.
  | too_long(Pair, longest: Int)

// What the reason tells the producer is so, for this song in this slot.
pub spec fn is_true_reason(reason: Refusal, log: Log, at: Size, song: Song) -> Bool {
  require log.has_song(at)

  match reason {
    :clash_elsewhere(pair) => is_repeat(log, at, pair.earlier, pair.later)
      and are_too_close(log, pair.earlier, pair.later)
      and every length: Size {
        length == 0
          or rest_after(log, at, length, pair.earlier, pair.later) < log.gap
          or moves_fixed_break(log, at, length)
      }
    :moves_fixed(slot, shift) => is_next_fixed(log, at, slot)
      and shift == shift_of(log, at, song.length - log.slots[at].length, slot)
      and shift != 0
    :artist_nearby(slot) => log.has_song(slot)
      and slot != at
      and log.song_in(slot).artist_key == song.artist_key
      and rest_after(log, at, song.length, min(slot, at), max(slot, at)) < log.gap
    :too_short(pair, shortest) => song.length < shortest
      and pair.earlier < at < pair.later
      and is_limit(log, at, pair, shortest, song)
    :too_long(pair, longest) =>
      0 < longest < song.length and at < pair.earlier and is_limit(log, at, pair, longest, song)
  }
}

// The song leaves the pair too close, and one of length `limit` would leave it exactly the gap
// apart.
spec fn is_limit(log: Log, at: Size, pair: Pair, limit: Int, song: Song) -> Bool {
  require at < log.slots.size

  is_repeat(log, at, pair.earlier, pair.later)
    and rest_after(log, at, song.length, pair.earlier, pair.later) < log.gap
    and rest_after(log, at, limit, pair.earlier, pair.later) == log.gap
}

// A song that there's a true reason against doesn't fit.
pub proof fn true_reason_bars(log: Log, at: Size, song: Song, reason: Refusal) {
  require log.has_song(at), is_true_reason(reason, log, at, song)
  claim not fits(log, at, song)
}
