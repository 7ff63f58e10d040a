// Why an Opening's answers are the rules' own. None of this runs.
part of opening

// A song in slot `at` leaves the pair the gap apart just if it has one of these lengths, and at
// either limit it leaves exactly the gap.
spec fn allows_just(log: Log, at: Size, pair: Pair, lengths: Lengths) -> Bool {
  at < log.slots.size
    and pair.earlier < pair.later < log.slots.size
    and (every length: Int {
      if length > 0 {
        (rest_after(log, at, length, pair.earlier, pair.later) >= log.gap)
          == (lengths.shortest <= length <= lengths.longest)
      }
    })
    and (lengths.shortest <= 1
      or (pair.earlier < at < pair.later
        and rest_after(log, at, lengths.shortest, pair.earlier, pair.later) == log.gap))
    and (lengths.longest <= 0
      or lengths.longest == no_limit
      or (at <= pair.earlier
        and rest_after(log, at, lengths.longest, pair.earlier, pair.later) == log.gap))
    and (rest_between(log, pair.earlier, pair.later) < log.gap
      or lengths.shortest <= log.slots[at].length <= lengths.longest)
}

// A song of this length in slot `at` would be within the gap of the other slot.
spec fn would_be_near(log: Log, at: Size, length: Int, other: Size) -> Bool {
  at < log.slots.size
    and other != at
    and log.has_song(other)
    and rest_after(log, at, length, min(at, other), max(at, other)) < log.gap
}

// Each artist's play is its own, and any song that's longer than it allows would be too near it.
spec fn names_near_plays(log: Log, at: Size, nearby: Map<Text, NearPlay>) -> Bool {
  every key, near in nearby {
    log.has_song(near.slot) and log.song_in(near.slot).artist_key == key and every length: Length {
      if length > near.longest { would_be_near(log, at, length, near.slot) }
    }
  }
}

// Each song that would be too near a slot before `end` is longer than that slot's artist is
// allowed.
spec fn covers_near_plays(log: Log, at: Size, nearby: Map<Text, NearPlay>, end: Size) -> Bool {
  every other in 0..end {
    every length: Length {
      if would_be_near(log, at, length, other) {
        nearby.get(log.song_in(other).artist_key) is some(near) and length > near.longest
      }
    }
  }
}

// A pair's rest changes by what the fills leave of the change at each end of it.
proof fn slack_gives_rest(log: Log, at: Size, slack: [Slack], pair: Pair) {
  require is_slack_after(log, at, slack), pair.earlier < pair.later < log.slots.size
  require log.has_song(pair.earlier)
  claim every length: Int {
    change = length - log.slots[at].length
    rest_after(log, at, length, pair.earlier, pair.later)
      == rest_between(log, pair.earlier, pair.later)
        + (if pair.earlier < at < pair.later { change } else { 0 })
        - min(max(change, -slack[pair.later].grow), slack[pair.later].shrink)
        + min(max(change, -slack[pair.earlier].grow), slack[pair.earlier].shrink)
  } by {
    if at < pair.later {
      fills.slack_gives_shift(log, at, slack, length - log.slots[at].length, pair.later)
    }

    // The earlier play's end moves with the next slot's start.
    if at <= pair.earlier {
      fills.slack_gives_shift(log, at, slack, length - log.slots[at].length, pair.earlier + 1)
    }
  }
}

// If each play keeps the gap from the same artist's one before it, it keeps it from the rest.
proof fn only_nearest_plays_count(log: Log, at: Size, pairs: [Pair], song: Song) {
  require log.has_song(at), covers_repeats(log, at, pairs, log.slots.size)
  require every pair in pairs {
    is_repeat(log, at, pair.earlier, pair.later)
      and rest_after(log, at, song.length, pair.earlier, pair.later) >= log.gap
  }

  require every other in 0..log.slots.size {
    if would_be_near(log, at, song.length, other) {
      log.song_in(other).artist_key != song.artist_key
    }
  }

  claim keeps_gap(log, at, song)

  change = song.length - log.slots[at].length
  prove every later in 0..log.slots.size {
    every earlier in 0..later {
      if is_repeat(log, at, earlier, later) {
        rest_after(log, at, song.length, earlier, later) >= log.gap
      }
    }
  } by {
    if pairs.first_where(pair => pair.later == later and earlier <= pair.earlier) is some(pair) {
      fills.ends_in_order(log, at, change, earlier, pair.earlier)
    }
  }
}
