// The slots that aren't songs, such as idents, adverts and the news.

pub type Timing =
  // It moves with the slots around it.
  | plain
  // No swap may move it.
  | fixed

pub data Break { name: Text, timing: Timing }

// Returns the timing as a log writes it after the break's name.
pub fn Timing.words(self) -> Text {
  match self {
    :plain => ""
    :fixed => "fixed"
  }
}
