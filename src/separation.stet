// Which songs can go in a slot: those that leave every artist's plays the gap apart, and move no
// fixed break.
//
// The longer the song, the more rest it gives two plays on either side of it, and the less it gives
// two later plays that have a fill between them. So each pair of plays allows one range of lengths,
// and so does the next fixed break. That lets one pass over the log answer for every song in the
// library.
import ./fills { Slack, is_slack_after, shift_of, slack_after }
import ./fixed_breaks { moves_fixed_break, next_fixed, only_next_fixed_counts }
import ./log { Log }
import ./refusals { Refusal, fits, is_true_reason, true_reason_bars }
import ./song { Song }
import ./times { Length }

// The rule itself. The gap runs from the end of one play to the start of the next.
pub spec fn is_separated(log: Log) -> Bool {
  every later in 0..log.slots.size {
    every earlier in 0..later {
      if have_one_artist(log, earlier, later) { rest_between(log, earlier, later) >= log.gap }
    }
  }
}

// The same rule, for the log as it would be with this song in this slot.
pub spec fn keeps_gap(log: Log, at: Size, song: Song) -> Bool {
  require log.has_song(at)

  every later in 0..log.slots.size {
    every earlier in 0..later {
      if log.has_song(earlier) and log.has_song(later) {
        first = if earlier == at { song } else { log.song_in(earlier) }
        second = if later == at { song } else { log.song_in(later) }
        if first.artist_key == second.artist_key {
          rest_after(log, at, song.length, earlier, later) >= log.gap
        }
      }
    }
  }
}

// A break has no artist.
spec fn have_one_artist(log: Log, first: Size, second: Size) -> Bool {
  log.has_song(first)
    and log.has_song(second)
    and log.song_in(first).artist_key == log.song_in(second).artist_key
}

// The time from the end of one slot to the start of a later one.
spec fn rest_between(log: Log, earlier: Size, later: Size) -> Int {
  require earlier < later < log.slots.size

  log.slots[later].start - (log.slots[earlier].start + log.slots[earlier].length)
}

// The same, once slot `at` has a song of this length. A slot's end moves with the next one's start.
pub spec fn rest_after(log: Log, at: Size, length: Int, earlier: Size, later: Size) -> Int {
  require at < log.slots.size, earlier < later < log.slots.size

  change = length - log.slots[at].length
  rest_between(log, earlier, later)
    + shift_of(log, at, change, later)
    - shift_of(log, at, change, earlier + 1)
}

// These two slots break the rule.
pub spec fn are_too_close(log: Log, earlier: Size, later: Size) -> Bool {
  earlier < later < log.slots.size
    and have_one_artist(log, earlier, later)
    and rest_between(log, earlier, later) < log.gap
}

// Two slots that have songs, by any artists.
pub data Pair { earlier: Size, later: Size }

const no_limit = Int.max_value()

// A range of lengths, ends included. Every song lasts at least a second, so a range whose `longest`
// is 0 or less has none.
data Lengths { shortest: Int = 1, longest: Int = no_limit }

const any_length = Lengths {}
const no_length = Lengths { longest: 0 }

fn Lengths.overlaps(self, other: Lengths) -> Bool {
  max(@shortest, other.shortest) <= min(@longest, other.longest)
}

// Two plays by one artist, and the lengths in the slot that would leave them the gap apart.
data Need { pair: Pair, lengths: Lengths }

// The length in the slot that would leave these two plays exactly the gap apart.
data Limit { pair: Pair, length: Int }

// A fixed break, and the slack of the fills between the slot and it.
data FixedBreak { slot: Size, slack: Slack }

// Another slot, whose artist can have no song longer than `longest` in this one.
data NearPlay { slot: Size, longest: Int }

// What the rest of the log asks of the song in one slot.
pub type Opening {
  // The length of the song that's there now.
  length: Length,
  // A pair that no song here could leave the gap apart, without moving a fixed break.
  clash: Pair?,
  next_fixed: FixedBreak?,
  // By their keys, the artists that could play within the gap of the slot, each with the play that
  // allows it the least time here.
  nearby: Map<Text, NearPlay>,
  // The pair that needs the longest song, and the one that needs the shortest.
  floor: Limit?,
  ceiling: Limit?,
}

pub fn Opening.new(log: Log, at: Size) -> Opening {
  require log.has_song(at)
  claim every song: Song { (result.refusal(song) is none) == fits(log, at, song) }
  claim every song: Song {
    if result.refusal(song) is some(reason) { is_true_reason(reason, log, at, song) }
  }

  slack = slack_after(log, at)
  fixed = next_fixed(log, at).map(slot => FixedBreak { slot, slack: slack[slot] })
  on_time = lengths_on_time(log.slots[at].length, fixed)
  pairs = repeats(log, at)
  needs = pairs.map(pair => Need { pair, lengths: lengths_for(log, at, slack, pair) })
  opening = Opening {
    length: log.slots[at].length,
    clash: needs.first_where(need => not need.lengths.overlaps(on_time)).map(need => need.pair),
    next_fixed: fixed,
    nearby: nearby_artists(log, at, slack),
    floor: needs
      .max_by(need => need.lengths.shortest)
      .map(need => Limit { pair: need.pair, length: need.lengths.shortest }),
    ceiling: needs
      .min_by(need => need.lengths.longest)
      .map(need => Limit { pair: need.pair, length: need.lengths.longest }),
  }

  prove every length: Int {
    if length > 0 {
      moves_fixed_break(log, at, length) == not (on_time.shortest <= length <= on_time.longest)
    }
  } by {
    only_next_fixed_counts(log, at, slack, next_fixed(log, at), length)
  }

  prove every need in needs {
    is_repeat(log, at, need.pair.earlier, need.pair.later)
      and allows_just(log, at, need.pair, need.lengths)
  }

  prove every song: Song {
    if opening.refusal(song) is some(reason) { is_true_reason(reason, log, at, song) }
  } by {
    if fixed is some(next) {
      fills.slack_gives_shift(log, at, slack, song.length - log.slots[at].length, next.slot)
    }

    if opening.clash is some(pair) { prove is_true_reason(:clash_elsewhere(pair), log, at, song) }
  }

  prove every song: Song {
    if opening.refusal(song) is not none { not fits(log, at, song) }
  } by {
    if opening.refusal(song) is some(reason) { true_reason_bars(log, at, song, reason) }
  }

  prove every song: Song {
    if opening.refusal(song) is none { fits(log, at, song) }
  } by {
    prove not moves_fixed_break(log, at, song.length)
    prove every index in 0..pairs.size {
      rest_after(log, at, song.length, pairs[index].earlier, pairs[index].later) >= log.gap
    } by {
      prove needs[index].lengths.shortest <= song.length <= needs[index].lengths.longest
    }

    only_nearest_plays_count(log, at, pairs, song)
  }

  opening
}

// Returns why the song can't go in the slot, or none if it can.
pub fn Opening.refusal(self, song: Song) -> Refusal? {
  if @clash is some(pair) { return :clash_elsewhere(pair) }

  if @next_fixed is some(fixed) {
    shift = fixed.slack.left_of(Int(song.length) - @length)
    if shift != 0 { return :moves_fixed(fixed.slot, shift) }
  }

  if @nearby.get(song.artist_key) is some(near) and song.length > near.longest {
    return :artist_nearby(near.slot)
  }

  if @floor is some(limit) and song.length < limit.length {
    return :too_short(limit.pair, limit.length)
  }

  if @ceiling is some(limit) and song.length > limit.length {
    return :too_long(limit.pair, limit.length)
  }

  none
}

// Returns the lengths that the fills before the next fixed break can make up for.
fn lengths_on_time(length: Length, fixed: FixedBreak?) -> Lengths {
  slack = fixed?.slack else return any_length
  Lengths { shortest: max(length - slack.grow, 1), longest: length + slack.shrink }
}

fn Pair.of(one: Size, other: Size) -> Pair {
  Pair { earlier: min(one, other), later: max(one, other) }
}

fn Pair.spans(self, at: Size) -> Bool { @earlier < at < @later }

// Returns how much more rest the pair needs, which is 0 or less if it has enough.
fn shortfall(log: Log, pair: Pair) -> Int {
  log.gap - (log.slots[pair.later].start - log.end_of(pair.earlier))
}

// A song in slot `at` leaves the pair the gap apart just if it has one of these lengths, and at
// either limit it leaves exactly the gap.
spec fn allows_just(log: Log, at: Size, pair: Pair, lengths: Lengths) -> Bool {
  at < log.slots.size
    and pair.earlier < pair.later < log.slots.size
    and (every length: Int {
      if length > 0 {
        (rest_after(log, at, length, pair.earlier, pair.later) >= log.gap)
          == (lengths.shortest <= length <= lengths.longest)
      }
    })
    and (lengths.shortest <= 1
      or (pair.earlier < at < pair.later
        and rest_after(log, at, lengths.shortest, pair.earlier, pair.later) == log.gap))
    and (lengths.longest <= 0
      or lengths.longest == no_limit
      or (at <= pair.earlier
        and rest_after(log, at, lengths.longest, pair.earlier, pair.later) == log.gap))
    and (rest_between(log, pair.earlier, pair.later) < log.gap
      or lengths.shortest <= log.slots[at].length <= lengths.longest)
}

// Returns the lengths of a song in slot `at` that would leave the pair the gap apart.
fn lengths_for(log: Log, at: Size, slack: [Slack], pair: Pair) -> Lengths {
  proved require is_slack_after(log, at, slack),
    pair.earlier < pair.later < log.slots.size,
    log.has_song(pair.earlier)
  claim allows_just(log, at, pair, result)

  proof fills.slack_adds_up(log, at, slack, pair.earlier, pair.later)

  // The rest changes by what the fills leave of the change at each end of it.
  prove every length: Int {
    change = length - log.slots[at].length
    rest_after(log, at, length, pair.earlier, pair.later)
      == rest_between(log, pair.earlier, pair.later)
        + (if pair.earlier < at < pair.later { change } else { 0 })
        - min(max(change, -slack[pair.later].grow), slack[pair.later].shrink)
        + min(max(change, -slack[pair.earlier].grow), slack[pair.earlier].shrink)
  } by {
    if at < pair.later {
      fills.slack_gives_shift(log, at, slack, length - log.slots[at].length, pair.later)
    }

    // The earlier play's end moves with the next slot's start.
    if at <= pair.earlier {
      fills.slack_gives_shift(log, at, slack, length - log.slots[at].length, pair.earlier + 1)
    }
  }

  length = log.slots[at].length
  missing = shortfall(log, pair)
  first = slack[pair.earlier]
  second = slack[pair.later]

  // The later play moves only once the fills before it have taken up all that they can.
  if pair.spans(at) {
    return Lengths {
      shortest: length + missing + (if missing > 0 { second.shrink } else { -second.grow }),
    }
  }

  // Any other pair's rest changes only with the fills inside it, which come after the nearer ones.
  if missing > 0 {
    can_mend = missing <= second.grow - first.grow
    if can_mend { Lengths { longest: length - missing - first.grow } } else { no_length }
  } else {
    can_break = -missing < second.shrink - first.shrink
    if can_break { Lengths { longest: length - missing + first.shrink } } else { any_length }
  }
}

pub spec fn is_repeat(log: Log, at: Size, earlier: Int, later: Int) -> Bool {
  0 <= earlier < later < log.slots.size
    and earlier != at
    and later != at
    and have_one_artist(log, earlier, later)
}

// Each repeat before `end` has one of these pairs inside it.
spec fn covers_repeats(log: Log, at: Size, pairs: [Pair], end: Int) -> Bool {
  every later in 0..end {
    every earlier in 0..later {
      if is_repeat(log, at, earlier, later) {
        any pair in pairs { pair.later == later and earlier <= pair.earlier }
      }
    }
  }
}

// Pairs each play with the same artist's one before it, as if this slot were empty.
fn repeats(log: Log, at: Size) -> List<Pair> {
  claim every pair in result { is_repeat(log, at, pair.earlier, pair.later) }
  claim covers_repeats(log, at, result, log.slots.size)

  var pairs = List<Pair>(), latest = Map<Text, Size>()
  for later in 0..log.slots.size {
    invariant every key, slot in latest {
      slot < later and slot != at and log.has_song(slot) and log.song_in(slot).artist_key == key
    }

    invariant every slot in 0..later {
      if slot != at and log.has_song(slot) {
        latest.get(log.song_in(slot).artist_key) is some(last) and slot <= last
      }
    }

    if later == at or not log.has_song(later) { continue }
    artist = log.song_in(later).artist_key
    if latest.get(artist) is some(earlier) { pairs.push(Pair { earlier, later }) }
    latest[artist] = later
  }

  pairs
}

// A song of this length in slot `at` would be within the gap of the other slot.
spec fn would_be_near(log: Log, at: Size, length: Int, other: Size) -> Bool {
  at < log.slots.size
    and other != at
    and log.has_song(other)
    and rest_after(log, at, length, min(at, other), max(at, other)) < log.gap
}

spec fn names_near_plays(log: Log, at: Size, nearby: Map<Text, NearPlay>) -> Bool {
  every key, near in nearby {
    log.has_song(near.slot) and log.song_in(near.slot).artist_key == key and every length: Length {
      if length > near.longest { would_be_near(log, at, length, near.slot) }
    }
  }
}

spec fn covers_near_plays(log: Log, at: Size, nearby: Map<Text, NearPlay>, end: Size) -> Bool {
  every other in 0..end {
    every length: Length {
      if would_be_near(log, at, length, other) {
        nearby.get(log.song_in(other).artist_key) is some(near) and length > near.longest
      }
    }
  }
}

fn nearby_artists(log: Log, at: Size, slack: [Slack]) -> Map<Text, NearPlay> {
  proved require is_slack_after(log, at, slack), log.has_song(at)
  claim names_near_plays(log, at, result)
  claim covers_near_plays(log, at, result, log.slots.size)

  var nearby = Map<Text, NearPlay>()
  for other in 0..log.slots.size {
    invariant names_near_plays(log, at, nearby)
    invariant covers_near_plays(log, at, nearby, other)

    if other == at or not log.has_song(other) { continue }
    longest = lengths_for(log, at, slack, Pair.of(at, other)).longest
    if longest == no_limit { continue }

    artist = log.song_in(other).artist_key
    if nearby.get(artist) is some(known) and known.longest < longest { continue }
    nearby[artist] = NearPlay { slot: other, longest }
  }

  nearby
}

// Returns true if the other slot has a song that plays within the gap of this one.
fn is_near(log: Log, at: Size, other: Size) -> Bool {
  other != at and log.has_song(other) and shortfall(log, Pair.of(at, other)) > 0
}

// Returns true if this slot's artist also plays within the gap of it, as a log may when it's
// opened.
pub fn has_clash(log: Log, at: Size) -> Bool {
  require at < log.slots.size
  claim result == any other in 0..log.slots.size {
    are_too_close(log, other, at) or are_too_close(log, at, other)
  }

  // A log that keeps the gap has no marks.
  claim if is_separated(log) { not result }

  if not log.has_song(at) { return false }
  for other in 0..log.slots.size {
    if is_near(log, at, other) and log.song_in(other).artist_key == log.song_in(at).artist_key {
      return true
    }
  }

  false
}

// Returns two plays that are too close, or none if the log keeps the gap.
pub fn first_clash(log: Log) -> Pair? {
  claim match result {
    some(pair) => are_too_close(log, pair.earlier, pair.later)
    none => is_separated(log)
  }

  // No slot has this position, so none is left out.
  repeats(log, log.slots.size).first_where(pair => shortfall(log, pair) > 0)
}

// If each play keeps the gap from the same artist's one before it, it keeps it from the rest.
proof fn only_nearest_plays_count(log: Log, at: Size, pairs: [Pair], song: Song) {
  require log.has_song(at), covers_repeats(log, at, pairs, log.slots.size)
  require every pair in pairs {
    is_repeat(log, at, pair.earlier, pair.later)
      and rest_after(log, at, song.length, pair.earlier, pair.later) >= log.gap
  }

  require every other in 0..log.slots.size {
    if would_be_near(log, at, song.length, other) {
      log.song_in(other).artist_key != song.artist_key
    }
  }

  claim keeps_gap(log, at, song)

  change = song.length - log.slots[at].length
  prove every later in 0..log.slots.size {
    every earlier in 0..later {
      if is_repeat(log, at, earlier, later) {
        rest_after(log, at, song.length, earlier, later) >= log.gap
      }
    }
  } by {
    if pairs.first_where(pair => pair.later == later and earlier <= pair.earlier) is some(pair) {
      fills.ends_in_order(log, at, change, earlier, pair.earlier)
    }
  }
}
