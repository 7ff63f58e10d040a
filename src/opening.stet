// The fast way to tell which songs fit a slot.
//
// The longer the song, the more rest it gives two plays on either side of it, and the less it gives
// two later plays that have a fill between them. So each pair of plays allows one range of lengths,
// and so does the next fixed break. That lets one pass over the log answer for every song in the
// library.
//
// The terms and lemmas that only this module's proofs use are in opening_proofs.stet.
part opening_proofs

import ./clashes { covers_repeats, repeats, shortfall }
import ./fills { Slack, is_slack_after, slack_after }
import ./fixed_breaks { moves_fixed_break, next_fixed, only_next_fixed_counts }
import ./log { Log }
import ./refusals { Refusal, fits, is_true_reason, true_reason_bars }
import ./separation { Pair, is_repeat, keeps_gap, rest_after, rest_between }
import ./song { Song }
import ./times { Length }

const no_limit = Int.max_value()

// A range of lengths, ends included. Every song lasts at least a second, so a range whose `longest`
// is 0 or less has none.
data Lengths { shortest: Int = 1, longest: Int = no_limit }

const any_length = Lengths {}
const no_length = Lengths { longest: 0 }

fn Lengths.overlaps(self, other: Lengths) -> Bool {
  max(@shortest, other.shortest) <= min(@longest, other.longest)
}

// Two plays by one artist, and the lengths in the slot that would leave them the gap apart.
data Need { pair: Pair, lengths: Lengths }

// The length in the slot that would leave these two plays exactly the gap apart.
data Limit { pair: Pair, length: Int }

// A fixed break, and the slack of the fills between the slot and it.
data FixedBreak { slot: Size, slack: Slack }

// Another slot, whose artist can have no song longer than `longest` in this one.
data NearPlay { slot: Size, longest: Int }

// What the rest of the log asks of the song in one slot.
pub type Opening {
  // The length of the song that's there now.
  length: Length,
  // A pair that no song here could leave the gap apart, without moving a fixed break.
  clash: Pair?,
  next_fixed: FixedBreak?,
  // By their keys, the artists that could play within the gap of the slot, each with the play that
  // allows it the least time here.
  nearby: Map<Text, NearPlay>,
  // The pair that needs the longest song, and the one that needs the shortest.
  floor: Limit?,
  ceiling: Limit?,
}

pub fn Opening.new(log: Log, at: Size) -> Opening {
  require log.has_song(at)
  claim every song: Song { (result.refusal(song) is none) == fits(log, at, song) }
  claim every song: Song {
    if result.refusal(song) is some(reason) { is_true_reason(reason, log, at, song) }
  }

  slack = slack_after(log, at)
  fixed = next_fixed(log, at).map(slot => FixedBreak { slot, slack: slack[slot] })
  on_time = lengths_on_time(log.slots[at].length, fixed)
  pairs = repeats(log, at)
  needs = pairs.map(pair => Need { pair, lengths: lengths_for(log, at, slack, pair) })
  opening = Opening {
    length: log.slots[at].length,
    clash: needs.first_where(need => not need.lengths.overlaps(on_time)).map(need => need.pair),
    next_fixed: fixed,
    nearby: nearby_artists(log, at, slack),
    floor: needs
      .max_by(need => need.lengths.shortest)
      .map(need => Limit { pair: need.pair, length: need.lengths.shortest }),
    ceiling: needs
      .min_by(need => need.lengths.longest)
      .map(need => Limit { pair: need.pair, length: need.lengths.longest }),
  }

  // The rest is proof: each reason is true, a true reason bars its song, and any other song fits.
  prove every length: Int {
    if length > 0 {
      moves_fixed_break(log, at, length) == not (on_time.shortest <= length <= on_time.longest)
    }
  } by {
    only_next_fixed_counts(log, at, slack, next_fixed(log, at), length)
  }

  prove every need in needs {
    is_repeat(log, at, need.pair.earlier, need.pair.later)
      and allows_just(log, at, need.pair, need.lengths)
  }

  prove every song: Song {
    if opening.refusal(song) is some(reason) { is_true_reason(reason, log, at, song) }
  } by {
    if fixed is some(next) {
      fills.slack_gives_shift(log, at, slack, song.length - log.slots[at].length, next.slot)
    }

    if opening.clash is some(pair) { prove is_true_reason(:clash_elsewhere(pair), log, at, song) }
  }

  prove every song: Song {
    if opening.refusal(song) is not none { not fits(log, at, song) }
  } by {
    if opening.refusal(song) is some(reason) { true_reason_bars(log, at, song, reason) }
  }

  prove every song: Song {
    if opening.refusal(song) is none { fits(log, at, song) }
  } by {
    prove not moves_fixed_break(log, at, song.length)
    prove every index in 0..pairs.size {
      rest_after(log, at, song.length, pairs[index].earlier, pairs[index].later) >= log.gap
    } by {
      prove needs[index].lengths.shortest <= song.length <= needs[index].lengths.longest
    }

    only_nearest_plays_count(log, at, pairs, song)
  }

  opening
}

// Returns why the song can't go in the slot, or none if it can.
pub fn Opening.refusal(self, song: Song) -> Refusal? {
  if @clash is some(pair) { return :clash_elsewhere(pair) }

  if @next_fixed is some(fixed) {
    shift = fixed.slack.left_of(Int(song.length) - @length)
    if shift != 0 { return :moves_fixed(fixed.slot, shift) }
  }

  if @nearby.get(song.artist_key) is some(near) and song.length > near.longest {
    return :artist_nearby(near.slot)
  }

  if @floor is some(limit) and song.length < limit.length {
    return :too_short(limit.pair, limit.length)
  }

  if @ceiling is some(limit) and song.length > limit.length {
    return :too_long(limit.pair, limit.length)
  }

  none
}

// Returns the lengths that the fills before the next fixed break can make up for.
fn lengths_on_time(length: Length, fixed: FixedBreak?) -> Lengths {
  slack = fixed?.slack else return any_length
  Lengths { shortest: max(length - slack.grow, 1), longest: length + slack.shrink }
}

// Returns the lengths of a song in slot `at` that would leave the pair the gap apart.
fn lengths_for(log: Log, at: Size, slack: [Slack], pair: Pair) -> Lengths {
  proved require is_slack_after(log, at, slack),
    pair.earlier < pair.later < log.slots.size,
    log.has_song(pair.earlier)
  claim allows_just(log, at, pair, result)

  proof fills.slack_adds_up(log, at, slack, pair.earlier, pair.later)
  proof slack_gives_rest(log, at, slack, pair)

  length = log.slots[at].length
  missing = shortfall(log, pair)
  first = slack[pair.earlier]
  second = slack[pair.later]

  // The later play moves only once the fills before it have taken up all that they can.
  if pair.spans(at) {
    return Lengths {
      shortest: length + missing + (if missing > 0 { second.shrink } else { -second.grow }),
    }
  }

  // Any other pair's rest changes only with the fills inside it, which come after the nearer ones.
  if missing > 0 {
    can_mend = missing <= second.grow - first.grow
    if can_mend { Lengths { longest: length - missing - first.grow } } else { no_length }
  } else {
    can_break = -missing < second.shrink - first.shrink
    if can_break { Lengths { longest: length - missing + first.shrink } } else { any_length }
  }
}

fn nearby_artists(log: Log, at: Size, slack: [Slack]) -> Map<Text, NearPlay> {
  proved require is_slack_after(log, at, slack), log.has_song(at)
  claim names_near_plays(log, at, result)
  claim covers_near_plays(log, at, result, log.slots.size)

  var nearby = Map<Text, NearPlay>()
  for other in 0..log.slots.size {
    invariant names_near_plays(log, at, nearby)
    invariant covers_near_plays(log, at, nearby, other)

    if other == at or not log.has_song(other) { continue }
    longest = lengths_for(log, at, slack, Pair.of(at, other)).longest
    if longest == no_limit { continue }

    artist = log.song_in(other).artist_key
    if nearby.get(artist) is some(known) and known.longest < longest { continue }
    nearby[artist] = NearPlay { slot: other, longest }
  }

  nearby
}
