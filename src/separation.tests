import random
import ./fixtures { log_of_songs }
import ./search
import ./spellings { names, respelled }
import ./times

// Each letter is an artist's song of 100 seconds.
fn log_of(artists: Str, gap: Size) -> Log {
  log_of_songs(gap, 0, artists.char_list().map(artist => Song(100, "{artist}", "Title")))
}

fn refusal_in(log: Log, at: Size, artist: Str, length: times.Length) -> Refusal? {
  Opening(log, at).refusal(Song(length, artist, "Other"))
}

test "an artist is refused within the gap on either side, and allowed at exactly the gap" {
  expect refusal_in(log_of("abcde", 101), 2, "a", 100) == :artist_nearby(0)
  expect refusal_in(log_of("abcde", 101), 2, "E", 9000) == :artist_nearby(4)
  expect refusal_in(log_of("abcde", 100), 2, each("a", "e"), 1) is none
}

test "the play that's being replaced doesn't count against its artist" {
  expect refusal_in(log_of("abc", 500), 1, "b", 100) is none
}

test "a short song mustn't pull another artist's plays together" {
  log = log_of("abcda", 270)
  expect refusal_in(log, 2, "z", 69) == :too_short(Pair { earlier: 0, later: 4 }, 70)
  expect refusal_in(log, 2, "z", 70) is none
}

test "a clash that's already there can be mended from inside it, and blocks every other slot" {
  log = log_of("xabay", 150)
  expect [0, 1, 2, 3, 4].filter(at => has_clash(log, at)) == [1, 3]
  expect refusal_in(log, each(1, 3), "z", 100) is none
  expect refusal_in(log, 2, "z", 150) is none
  expect refusal_in(log, each(0, 4), "z", 100) == :clash_elsewhere(Pair { earlier: 1, later: 3 })
}

// Few artists and small numbers, so that plays often land at exactly the gap.
type Artist = a | b | c | d | e | f
type Brief = Int where 1 <= it <= 4
type SmallGap = Int where 0 <= it <= 7

// The spec's words: lay the songs end to end, and look at every pair.
fn model_is_separated(plays: [(Artist, Brief)], gap: Int) -> Bool {
  for later in 0..plays.size {
    for earlier in 0..later {
      rest = plays[earlier + 1..later].sum(play => Int(play.1))
      if plays[earlier].0 == plays[later].0 and rest < gap { return false }
    }
  }

  true
}

test "matches a simple model" (
  drawn: List<(Artist, Brief)>,
  gap: SmallGap,
  other: (Artist, Brief),
) {
  plays = drawn.first_items(8)
  log = log_of_songs(gap, 0, plays.map(((artist, length)) => Song(length, artist.name, "Title")))
  for at in 0..plays.size {
    var swapped = copy plays
    swapped[at] = other
    expect (refusal_in(log, at, other.0.name, other.1) is none) == model_is_separated(swapped, gap)
  }
}

test "just the plays that are too close are marked" (drawn: List<(Artist, Brief)>, gap: SmallGap) {
  plays = drawn.first_items(8)
  log = log_of_songs(gap, 0, plays.map(((artist, length)) => Song(length, artist.name, "Title")))
  var marked = List.filled(plays.size, false)
  for later in 0..plays.size {
    for earlier in 0..later {
      rest = plays[earlier + 1..later].sum(play => Int(play.1))
      if plays[earlier].0 == plays[later].0 and rest < gap {
        marked[earlier] = true
        marked[later] = true
      }
    }
  }

  for at in 0..plays.size { expect has_clash(log, at) == marked[at] }
}

test "an artist keeps the gap however the name is written, and holds back nobody else" (seed: u64) {
  var rng = random.new(seed)
  for playing in names {
    for other in names {
      is_same = playing == other
      first = Song(100, respelled(playing, edit rng), "First")
      second = Song(100, respelled(other, edit rng), "Second")
      expect has_clash(log_of_songs(1, 0, [first, second]), 0) == is_same

      var log = log_of_songs(1, 0, [first, Song(100, "Wire", "Mannequin")])
      ids = log.load_library([second])
      expect search.Offers(log, 1, ids).songs.is_empty() == is_same
      if is_same { expect log.swap(1, ids[0]) fails :artist_nearby(0) }
    }
  }
}
