import random
import ./breaks { Break }
import ./clashes { has_clash }
import ./fixtures { log_of_songs }
import ./log { Entry }
import ./opening { Opening }
import ./refusals { Refusal }
import ./search
import ./spellings { names, respelled }
import ./times

// Each letter is an artist's song of 100 seconds.
fn log_of(artists: Str, gap: Size) -> Log {
  log_of_songs(gap, 0, artists.char_list().map(artist => Song(100, "{artist}", "Title")))
}

fn refusal_in(log: Log, at: Size, artist: Str, length: times.Length) -> Refusal? {
  Opening(log, at).refusal(Song(length, artist, "Other"))
}

test "an artist is refused within the gap on either side, and allowed at exactly the gap" {
  expect refusal_in(log_of("abcde", 101), 2, "a", 100) == :artist_nearby(0)
  expect refusal_in(log_of("abcde", 101), 2, "E", 9000) == :artist_nearby(4)
  expect refusal_in(log_of("abcde", 100), 2, each("a", "e"), 1) is none
}

test "the play that's being replaced doesn't count against its artist" {
  expect refusal_in(log_of("abc", 500), 1, "b", 100) is none
}

test "a short song mustn't pull another artist's plays together" {
  log = log_of("abcda", 270)
  expect refusal_in(log, 2, "z", 69) == :too_short(Pair { earlier: 0, later: 4 }, 70)
  expect refusal_in(log, 2, "z", 70) is none
}

test "a clash that's already there can be mended from inside it, and blocks every other slot" {
  log = log_of("xabay", 150)
  expect [0, 1, 2, 3, 4].filter(at => has_clash(log, at)) == [1, 3]
  expect refusal_in(log, each(1, 3), "z", 100) is none
  expect refusal_in(log, 2, "z", 150) is none
  expect refusal_in(log, each(0, 4), "z", 100) == :clash_elsewhere(Pair { earlier: 1, later: 3 })
}

// Few artists and small numbers, so that plays often land at exactly the gap.
type Artist = a | b | c | d | e | f
type Brief = Int where 1 <= it <= 4
type SmallGap = Int where 0 <= it <= 7

// The spec's words: lay the songs end to end, and look at every pair.
fn model_is_separated(plays: [(Artist, Brief)], gap: Int) -> Bool {
  for later in 0..plays.size {
    for earlier in 0..later {
      rest = plays[earlier + 1..later].sum(play => Int(play.1))
      if plays[earlier].0 == plays[later].0 and rest < gap { return false }
    }
  }

  true
}

test "matches a simple model" (
  drawn: List<(Artist, Brief)>,
  gap: SmallGap,
  other: (Artist, Brief),
) {
  plays = drawn.first_items(8)
  log = log_of_songs(gap, 0, plays.map(((artist, length)) => Song(length, artist.name, "Title")))
  for at in 0..plays.size {
    var swapped = copy plays
    swapped[at] = other
    expect (refusal_in(log, at, other.0.name, other.1) is none) == model_is_separated(swapped, gap)
  }
}

test "just the plays that are too close are marked" (drawn: List<(Artist, Brief)>, gap: SmallGap) {
  plays = drawn.first_items(8)
  log = log_of_songs(gap, 0, plays.map(((artist, length)) => Song(length, artist.name, "Title")))
  var marked = List.filled(plays.size, false)
  for later in 0..plays.size {
    for earlier in 0..later {
      rest = plays[earlier + 1..later].sum(play => Int(play.1))
      if plays[earlier].0 == plays[later].0 and rest < gap {
        marked[earlier] = true
        marked[later] = true
      }
    }
  }

  for at in 0..plays.size { expect has_clash(log, at) == marked[at] }
}

test "an artist keeps the gap however the name is written, and holds back nobody else" (seed: u64) {
  var rng = random.new(seed)
  for playing in names {
    for other in names {
      is_same = playing == other
      first = Song(100, respelled(playing, edit rng), "First")
      second = Song(100, respelled(other, edit rng), "Second")
      expect has_clash(log_of_songs(1, 0, [first, second]), 0) == is_same

      var log = log_of_songs(1, 0, [first, Song(100, "Wire", "Mannequin")])
      ids = log.load_library([second])
      expect search.Offers(log, 1, ids).songs.is_empty() == is_same
      if is_same { expect log.swap(1, ids[0]) fails :artist_nearby(0) }
    }
  }
}

// Each lasts a few seconds, so that fills often run out exactly where the gap does.
fn random_entry(edit rng: random.Rng) -> Entry {
  length = 1 + rng.below(4)
  match rng.below(12) {
    0 => :break(Break { name: "Ident", timing: :plain }, length)
    1 => :break(Break { name: "News", timing: :fixed }, length)
    2..=5 => :break(
      Break { name: "Bed", timing: :fill(1 + rng.below(length), length + rng.below(3)) },
      length,
    )
    else => :song(Song(length, "{rng.below(5)}", "Title"))
  }
}

// README.md's words, a second at a time. Returns each slot's length after the swap, or none if the
// song is held back.
fn model_swap(entries: [Entry], at: Size, song: Song, gap: Int) -> List<Int>? {
  before = entries.map(entry => Int(entry.length()))
  change = song.length - before[at]
  var after = copy before, plays = copy entries
  after[at] = song.length
  plays[at] = :song(song)
  for _ in 0..change.abs() {
    for later in at + 1..plays.size {
      length = after[later] - change.sign()
      if plays[later] is :break(pause, _)
          and pause.timing is :fill(least, most)
          and least <= length <= most {
        after[later] = length
        break
      }
    }
  }

  for later, play in plays {
    is_fixed = play is :break(pause, _) and pause.timing is :fixed
    if is_fixed and after[..later].sum() != before[..later].sum() { return none }
    for earlier in 0..later {
      if plays[earlier] is :song(first)
          and play is :song(second)
          and first.artist == second.artist {
        if after[earlier + 1..later].sum() < gap { return none }
      }
    }
  }

  after
}

test "with breaks, every song in every slot is swapped in or refused as a simple model says" (
  seed: u64,
) {
  set_time_limit(120s)
  var rng = random.new(seed)
  entries = List.filled_by(9, _ => random_entry(edit rng))
  songs = List.filled_by(40, number => Song(1 + number / 5, "{number % 5}", "Other"))
  var log = Log(rng.below(9), 0, entries)
  ids = log.load_library(songs)
  for at in 0..entries.size {
    if not log.has_song(at) { continue }
    for number, song in songs {
      var swapped = copy log
      if model_swap(entries, at, song, log.gap) is some(lengths) {
        swapped.swap(at, ids[number])
        expect swapped.slots.map(slot => Int(slot.length)) == lengths
        for other, slot in swapped.slots { expect slot.start == lengths[..other].sum() }
      } else {
        expect swapped.swap(at, ids[number]) fails _
      }
    }
  }
}
