import random
import ./spellings { names, respelled }

const library_songs = [
  Song(200, "Beck", "Movie Theme for No One"),
  Song(200, "ABBA", "Waterloo"),
  Song(200, "Nick Drake", "Pink Moon"),
  Song(200, "Can", "Moonshake"),
  Song(200, "Björk", "Jóga"),
  Song(200, "Wire", "Mannequin"),
]

// Searches for the second slot of a log in which Can plays just before Wire.
fn search(typed: Str) -> (Log, Offers) {
  var log = Log(600, 0, [Song(180, "Can", "Vitamin C"), Song(200, "Wire", "Mannequin")])
  library = Library.load(edit log, library_songs)
  (log, Offers(log, 1, library.matches(typed)))
}

fn titles_for(typed: Str) -> List<Text> {
  (log, offers) = search(typed)
  offers.songs.map(id => log.songs.at(id).title)
}

test "letters that run together rank above scattered ones" {
  expect titles_for("moon") == ["Pink Moon", "Movie Theme for No One"]
}

test "the artist matches too, whatever the case, accents or order of words" {
  expect titles_for(each("Abba", "water abba")) == ["Waterloo"]
  expect titles_for(each("bjork", "JÓGA")) == ["Jóga"]
  expect titles_for("xyz").is_empty()
}

test "with nothing typed, all that fit are offered in order, apart from the slot's own song" {
  expect titles_for("") == ["Movie Theme for No One", "Waterloo", "Pink Moon", "Jóga"]
}

test "a slot's own song is left out however it's written, and no other song is" (seed: u64) {
  var rng = random.new(seed)
  for title in names {
    own = Song(200, respelled("The Go-Go's", edit rng), respelled(title, edit rng))
    songs =
      names.map(name => Song(200, respelled("The Go-Go's", edit rng), respelled(name, edit rng)))
    var log = Log(600, 0, [own])
    ids = log.load_library(songs)
    offered = Offers(log, 0, ids).songs
    for at, name in names { expect offered.has(ids[at]) == (name != title) }
  }
}

test "a match that would break the gap is held back, with its reason" {
  (log, offers) = search("moon")
  expect offers.held_back is some(held)
    and held.count == 1
    and log.songs.at(held.best).title == "Moonshake"
    and held.reason == :artist_nearby(0)
}

fn marked(text: [Letter]) -> Text {
  text.map(letter => if letter.is_lit { "[{letter.text}]" } else { letter.text }).join("")
}

test "the typed letters are lit, with their accents" {
  lit = light(Song(200, "Björk", "Jo\u{301}ga"), "bjo joga")
  expect marked(lit.artist) == "[B][j][ö]rk" and marked(lit.title) == "[J][o\u{301}][g][a]"
  expect marked(light(Song(200, "Can", "Spoon"), "").title) == "Spoon"
}
