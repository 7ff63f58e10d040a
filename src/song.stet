// A song, and what it means for two songs to be by one artist.
import text_search
import unicode
import ./times { Length }

pub type Song {
  pub readonly length: Length,
  pub readonly artist: Text,
  pub readonly title: Text,
  // Two songs are by one artist if they have the same key.
  pub readonly artist_key: Text,
}

pub fn Song.new(length: Length, artist: Str, title: Str) -> Song {
  Song { length, artist, title, artist_key: name_key(artist) }
}

// The log and the library are often typed by different people. A listener can't hear case, accents,
// typeset marks or spaces, so those mustn't get an artist past the gap.
fn name_key(name: Str) -> Text { unicode.words(plain_spelling(name)).join("") }

// Returns the text without case, accents, typeset marks or invisible characters. Names are both
// compared and searched in this form.
pub fn plain_spelling(text: Str) -> Text {
  visible = unicode.split_where(text, char => unicode.is_default_ignorable(char)).join("")

  // `fold` needs whole letters, and misses the capitals of some alphabets.
  unicode.fold_simple(text_search.fold(unicode.nfc(with_keyboard_marks(visible))))
}

// Returns the text with the keyboard's own marks in place of typeset ones.
fn with_keyboard_marks(text: Str) -> Text {
  var result = ""
  for char in text.chars {
    result.push_char(match char {
      '‘' | '’' => '\''
      '“' | '”' => '"'
      '\u{2010}'..='\u{2015}' => '-'
      else => char
    })
  }

  result
}

pub fn Song.is_same_track(self, other: Song) -> Bool {
  @length == other.length
    and @artist_key == other.artist_key
    and name_key(@title) == name_key(other.title)
}

test "an artist is the same however the name is typed" {
  spelling = each("SINÉAD O'CONNOR", "sinead  o'connor", "Sine\u{301}ad\u{a0}O’Connor")
  expect name_key(spelling) == name_key("Sinéad O'Connor")
  expect name_key("Queen") != name_key("Queen Latifah")
}

test "a space or a long dash doesn't make another artist" {
  expect name_key("Simon&Garfunkel") == name_key("Simon & Garfunkel")
  expect name_key("ZZTop") == name_key("ZZ Top")
  expect name_key("Jay\u{2015}Z") == name_key("Jay-Z")
}

test "another edit of a song is another track" {
  album = Song(225, "Björk", "Jóga")
  expect album.is_same_track(Song(225, "bjork", "joga"))
  expect not album.is_same_track(
    each(Song(200, "Björk", "Jóga"), Song(225, "Björk", "Isobel"), Song(225, "Eno", "Jóga"))
  )
}

test "a name in capitals is the same artist, in every alphabet" {
  set_time_limit(120s)
  expect name_key("ᏣᎳᎩ") == name_key("ꮳꮃꭹ") and name_key("ⒶⒷⒷⒶ") == name_key("ⓐⓑⓑⓐ")

  // No letter above U+1FFFF has a capital.
  for code in 0..0x20000 {
    letter = Char.of(u32(code)) else continue
    capital = unicode.upper_char(letter)

    // U+0345 is an accent, which is dropped, though its capital is the letter iota.
    if capital != letter and letter != '\u{345}' {
      expect name_key("{capital}") == name_key("{letter}")
    }
  }
}

test "names that are drawn alike are the same artist, whichever characters they're stored as" {
  set_time_limit(120s)

  // No character above U+E0FFF is invisible or has pieces.
  for code in 0..0xe1000 {
    char = Char.of(u32(code)) else continue
    pieces = unicode.nfd("{char}")
    if pieces != "{char}" { expect name_key(pieces) == name_key("{char}") }
    if unicode.is_default_ignorable(char) { expect name_key("C{char}an") == name_key("Can") }
  }
}
