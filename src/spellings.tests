// Other ways to write a name, as a log or a library from another place might.
import random { Rng }
import unicode

table forms_of(char: Char) -> Str {
  '\'' => "'‘’"
  '"'  => "\"“”"
  '-'  => "-\u{2010}\u{2011}\u{2012}\u{2013}\u{2014}\u{2015}"
  else => ""
}

// Writes each of the keyboard's marks in any of its forms.
pub fn with_any_marks(name: Str, edit rng: Rng) -> Text {
  var result = ""
  for char in name.chars {
    result.push_char(rng.choice(forms_of(char).char_list()) else char)
  }

  result
}

const spaces: List<Text> = ["", "", "", " ", "  ", "\t", "\u{a0}", "\u{2009}", "\u{3000}"]

const invisibles = "\u{ad}\u{200b}\u{200d}\u{200e}\u{2060}\u{fe0f}\u{feff}"

// Changes the marks, the case and the accents, takes letters apart, and adds and drops spaces and
// invisible characters anywhere.
pub fn respelled(name: Str, edit rng: Rng) -> Text {
  var result = ""
  for char in with_any_marks(name, edit rng).replace(" ", "").chars {
    letter = "{if rng.chance(0.5) { unicode.upper_char(char) } else { char }}"
    result.add(if rng.chance(0.5) { unicode.nfd(letter) } else { letter })
    if char is 'a' | 'e' | 'o' and rng.chance(0.5) { result.push_char('\u{301}') }
    if rng.chance(0.2) {
      result.push_char(invisibles.char_list()[rng.below(invisibles.char_count())])
    }

    result.add(spaces[rng.below(spaces.size)])
  }

  result
}

// These are all different artists, though some are only a mark or a word apart.
pub const names: List<Text> = [
  "B.B. King", "BB King", "The Go-Go's", "The Go'Go-s", "The GoGos", "\"Weird Al\"", "'Weird Al'",
  "The Cure", "Cure", "A", "A feat. B", "スピッツ", "スビッツ", "아이유", "아이오", "≠ME", "=ME",
]
