// The slots that aren't songs, such as idents, adverts and the news.
import ./times { Length, length_text }

pub type Timing =
  // It moves with the slots around it.
  | plain
  // No swap may move it.
  | fixed
  // It may be cut or stretched to any length within these limits.
  | fill(shortest: Length, longest: Length)

pub data Break { name: Text, timing: Timing }

pub fn Timing.allows(self, length: Length) -> Bool {
  if self is :fill(shortest, longest) { shortest <= length <= longest } else { true }
}

// Returns the timing as a log writes it after the break's name.
pub fn Timing.words(self) -> Text {
  match self {
    :plain => ""
    :fixed => "fixed"
    :fill(shortest, longest) => "fill {length_text(shortest)} to {length_text(longest)}"
  }
}
