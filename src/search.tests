import random
import ./fixtures { log_of_songs }
import ./spellings { names, respelled, with_any_marks }

const library_songs = [
  Song(200, "Beck", "Movie Theme for No One"),
  Song(200, "ABBA", "Waterloo"),
  Song(200, "Nick Drake", "Pink Moon"),
  Song(200, "Can", "Moonshake"),
  Song(200, "Björk", "Jóga"),
  Song(200, "Wire", "Mannequin"),
]

// Searches for the second slot of a log in which Can plays just before Wire.
fn search(typed: Str) -> (Log, Offers) {
  var log = log_of_songs(600, 0, [Song(180, "Can", "Vitamin C"), Song(200, "Wire", "Mannequin")])
  library = Library.load(edit log, library_songs)
  (log, Offers(log, 1, library.matches(typed)))
}

fn titles_for(typed: Str) -> List<Text> {
  (log, offers) = search(typed)
  offers.songs.map(id => log.songs.at(id).title)
}

test "letters that run together rank above scattered ones" {
  expect titles_for("moon") == ["Pink Moon", "Movie Theme for No One"]
}

test "the artist matches too, whatever the case, accents or order of words" {
  expect titles_for(each("Abba", "water abba")) == ["Waterloo"]
  expect titles_for(each("bjork", "JÓGA")) == ["Jóga"]
  expect titles_for("xyz").is_empty()
}

test "with nothing typed, all that fit are offered in order, apart from the slot's own song" {
  expect titles_for("") == ["Movie Theme for No One", "Waterloo", "Pink Moon", "Jóga"]
}

// NOTES.md's words: each word's letters come in order, and the words come in any order.
fn model_matches(name: Str, typed: Str) -> Bool {
  typed.words().all(word => {
    var found = 0
    for byte in name.bytes {
      if found < word.size and byte == word[found] { found += 1 }
    }

    found == word.size
  })
}

fn random_word(size: Size, edit rng: random.Rng) -> Text {
  List.filled_by(size, _ => ["a", "b", "e", "n", "s", "t"][rng.below(6)]).join("")
}

// The matcher takes other paths for 256 names or more, and for a name that's long or isn't ASCII.
test "a large library gives each song that matches, once, and no other" (seed: u64) {
  set_time_limit(120s)
  var rng = random.new(seed), plain = List<Text>(), songs = List<Song>()
  for at in 0..600 {
    artist = random_word(4, edit rng)
    title = random_word(if at % 200 == 0 { 300 } else { 6 }, edit rng)
    plain.push("{artist} {title}")
    songs.push(Song(200, artist, if at % 7 == 0 { title.replace("e", "É") } else { title }))
  }

  var log = log_of_songs(600, 0, [Song(200, "Wire", "Mannequin")])
  library = Library.load(edit log, songs)
  for typed in ["", "e", "{random_word(3, edit rng)} {random_word(2, edit rng)}"] {
    var expected = List<u64>()
    for at, name in plain {
      if model_matches(name, typed) { expected.push(library.ids[at].number()) }
    }

    expect library.matches(typed).map(id => id.number()).sorted() == expected.sorted()
  }
}

test "a slot's own song is left out however it's written, and no other song is" (seed: u64) {
  var rng = random.new(seed)
  for title in names {
    own = Song(200, respelled("The Go-Go's", edit rng), respelled(title, edit rng))
    songs =
      names.map(name => Song(200, respelled("The Go-Go's", edit rng), respelled(name, edit rng)))
    var log = log_of_songs(600, 0, [own])
    ids = log.load_library(songs)
    offered = Offers(log, 0, ids).songs
    for at, name in names { expect offered.has(ids[at]) == (name != title) }
  }
}

test "a match that would break the gap is held back, with its reason" {
  (log, offers) = search("moon")
  expect offers.held_back is some(held)
    and held.count == 1
    and log.songs.at(held.best).title == "Moonshake"
    and held.reason == :artist_nearby(0)
}

fn marked(text: [Letter]) -> Text {
  text.map(letter => if letter.is_lit { "[{letter.text}]" } else { letter.text }).join("")
}

test "the typed letters are lit, with their accents" {
  lit = light(Song(200, "Björk", "Jo\u{301}ga"), "bjo joga")
  expect marked(lit.artist) == "[B][j][ö]rk" and marked(lit.title) == "[J][o\u{301}][g][a]"
  expect marked(light(Song(200, "Can", "Spoon"), "").title) == "Spoon"
}

// Returns the positions of the songs that are offered for a slot that any of them could go in.
fn offered_among(songs: [Song], typed: Str) -> List<Size> {
  var log = log_of_songs(600, 0, [Song(200, "Wire", "Mannequin")])
  library = Library.load(edit log, songs)
  Offers(log, 0, library.matches(typed)).songs.filter_map(id => library.ids.find(id))
}

test "a song is found by its title or its artist, and ranks the same, whatever the marks" (
  seed: u64,
) {
  var rng = random.new(seed)
  plain = names.flat_map(name => [Song(200, name, "Quiz"), Song(200, "Quiz", name)])
  typeset = plain.map(song => {
    Song(200, with_any_marks(song.artist, edit rng), with_any_marks(song.title, edit rng))
  })

  for at, name in names {
    for typed in [name, with_any_marks(name, edit rng)] {
      offered = offered_among(typeset, typed)
      expect offered.has(2 * at) and offered.has(2 * at + 1)
      expect offered == offered_among(plain, name)
    }
  }
}

test "just what's typed is lit, in the file's own spelling, whatever the marks" (seed: u64) {
  var rng = random.new(seed)
  for name in names {
    written = with_any_marks(name, edit rng)
    typed = with_any_marks(name, edit rng)
    in_full = written.char_list().map(char => if char == ' ' { " " } else { "[{char}]" }).join("")
    whole = typed.replace(" ", "")
    expect marked(light(Song(200, written, "Quiz"), whole).artist) == in_full
    expect marked(light(Song(200, "Zz", written), whole).title) == in_full

    after = light(Song(200, written, "{written} Quiz {written}"), "quiz")
    expect marked(after.artist) == written
    expect marked(after.title) == "{written} [Q][u][i][z] {written}"
  }
}

// The search and the gap mustn't disagree about what's one name.
test "a name finds each spelling that counts as the same artist, and lights it" {
  set_time_limit(120s)

  // No character above U+2FFFF has a plainer spelling, apart from invisible ones.
  for code in 0x20..0x30000 {
    char = Char.of(u32(code)) else continue
    variant = Song(200, "q{char}z", "x")
    if variant.artist_key == variant.artist { continue }

    plain = Song(200, variant.artist_key, "x")
    for (song, typed) in [(variant, plain.artist), (plain, variant.artist)] {
      expect offered_among([song], typed) == [0]
      lit = light(song, "{typed} x")
      expect lit.artist.last()?.is_lit == true and marked(lit.title) == "[x]"
    }
  }
}

test "a song is found however its name and the search are written" (seed: u64) {
  var rng = random.new(seed)
  songs = names.map(name => Song(200, respelled(name, edit rng), "Quiz"))
  for at, name in names {
    expect offered_among(songs, respelled(name, edit rng)).has(at)
    expect marked(light(songs[at], "quiz").title) == "[Q][u][i][z]"
  }
}
