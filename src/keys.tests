// What the terminal sends for the keys that the tests press. Enter and Tab are "\r" and "\t".

pub const up = "\x1b[A"
pub const down = "\x1b[B"
pub const left = "\x1b[D"
pub const home = "\x1b[H"
pub const end = "\x1b[F"
pub const page_up = "\x1b[5~"
pub const page_down = "\x1b[6~"
pub const backspace = "\x7f"
pub const escape = "\x1b"

pub const ctrl_space = "\x00"
pub const ctrl_a = "\x01"  // moves the search's cursor to its start
pub const ctrl_c = "\x03"
pub const ctrl_q = "\x11"
pub const ctrl_r = "\x12"
pub const ctrl_t = "\x14"
pub const ctrl_u = "\x15"  // cuts the search, as far as its cursor

pub fn alt(letter: Char) -> Text { "\x1b{letter}" }

pub fn paste(text: Str) -> Text { "\x1b[200~{text}\x1b[201~" }

// The top left corner is column 1 of row 1.
fn click(column: Int, row: Int) -> Text { "\x1b[<0;{column};{row}M\x1b[<0;{column};{row}m" }

// One key, paste or click, for the tests that draw them at random. The clicks are aimed for a
// screen of 40 rows.
pub table Input | keys: Text {
  earlier       | up
  later         | down
  cursor_left   | left
  cursor_home   | home
  line_start    | ctrl_a
  word_back     | alt('b')
  next_page     | page_down
  tab           | "\t"
  letter_e      | "e"
  letter_m      | "m"
  yes           | "y"
  erase         | backspace
  cut           | ctrl_u
  pasted        | paste("e")
  click_slot    | click(2, 4)
  click_search  | click(2, 21)
  enter         | "\r"
  back          | escape
  reload        | ctrl_r
  undo          | ctrl_t
}
