import random
import ./fixtures { news_log }

const overnight = """
  # Friday night
  23:55:00 | 3:00 | Nina Simone | Sinnerman

  23:58:00 | 4:10 | Björk | Jóga
  0:02:10  | 2:00 | Can   | Vitamin C | live
  """

fn swapped(text: Str, at: Size, song: Song) -> Text {
  var log = parse_log(text, 0)
  log.swap(at, log.load_library([song])[0])
  rewrite_log(text, log)
}

test "a log runs on past midnight" {
  log = parse_log(overnight, 600)
  expect log.slots.map(slot => slot.start) == [86_100, 86_280, 86_530]
  expect log.song_in(2) == Song(120, "Can", "Vitamin C | live")
}

test "a library may be empty, but a log may not" {
  expect parse_library("\u{feff}3:00|A|B\r\n# C\r\n") == [Song(180, "A", "B")]
  expect parse_library("").is_empty()
  expect parse_log("# Nothing yet\n", 0) fails :no_slots
}

test "a hole or an overlap is refused" {
  expect parse_log(overnight.replace("0:02:10", each("0:02:09", "0:02:11")), 0) fails :bad_line(
    5,
    :not_back_to_back(130),
  )
}

test "a mistake is reported with its line" {
  expect parse_library(
    "\n" + each("3:00", "3:00 | A", "3:00 | | B", "3:00 | A | ")
  ) fails :bad_line(2, :missing_field)
  expect parse_library("0:00 | A | B") fails :bad_line(1, :bad_length)
  expect parse_log("3:00 | A | B", 0) fails :bad_line(1, :bad_start)
  expect parse_log(overnight.cut('\n').1?.replace("\n", "\r") else "", 0) fails :bad_line(
    1,
    :control_character,
  )
}

test "a line's mistakes are found in order: start, control characters, names, length, timing" {
  (line, problem) = each(
    ("0:00 | \x01 | B", Problem.control_character),
    ("0:00 | \x01", Problem.control_character),
    ("0:00 | A | ", Problem.missing_field),
    ("0:00 | [News] | fixed", Problem.stray_bar),
    ("0:00 | News", Problem.not_a_break),
    ("0:00 | [ ]", Problem.blank_name),
    ("0:00 | [News] fixd", Problem.bad_length),
  )
  expect parse_slot("01:00:00 | {line}") fails found and found == problem
  expect parse_slot("1 o'clock | {line}") fails :bad_start
}

test "a swap rewrites its own line and the later times, and nothing else" {
  expected = overnight
    .replace("4:10 | Björk | Jóga", "1:00 | Wire | Mannequin")
    .replace("0:02:10", "23:59:00")
  song = Song(60, "Wire", "Mannequin")
  expect swapped(overnight, 1, song) == expected
  expect swapped("\u{feff}{overnight}\n".replace("\n", "\r\n"), 1, song)
    == "\u{feff}{expected}\n".replace("\n", "\r\n")
}

test "a log that hasn't changed is written as it was read" {
  expect rewrite_log(overnight, parse_log(overnight, 0)) == overnight
}

test "any library song that's swapped in reads back the same" (
  length: times.Length,
  artist: Text,
  title: Text,
) {
  library = parse_library("{length_text(length)}|a{artist}|{title}t") catch _ { return }
  at = each(0..3)
  var log = parse_log(overnight, 0)
  log.swap(at, log.load_library(library)[0])
  saved = parse_log(rewrite_log(overnight, log), 0)
  expect saved.slots.map(slot => slot.start) == log.slots.map(slot => slot.start)
  for other in 0..3 { expect saved.song_in(other) == log.song_in(other) }
}

// Names are made of the pieces that a break is made of, which random text would seldom have.
const break_pieces: List<Text> = [
  "[",
  "]",
  "|",
  " ",
  "\u{a0}",
  "\u{feff}",
  "#",
  "fixed",
  "fill",
  "[News]",
  "[Bed] fill",
  "0:30",
]

test "a log that's saved opens again, however like a break the library's song is" (seed: u64) {
  var rng = random.new(seed)
  for _ in 0..50 {
    names = List.filled_by(2, _ => {
      List.filled_by(1 + rng.below(3), _ => break_pieces[rng.below(break_pieces.size)]).join("")
    })

    [song] = (parse_library("4:00|{names.join("|")}") catch _ { continue }) else panic("one line")
    expect parse_log(swapped(news_log, 1, song), 0).song_in(1) == song
  }
}

test "a damaged log is refused, or else kept as it is" (position: u16, byte: u8) {
  var bytes = copy each(overnight, news_log).bytes
  bytes[Int(position) % bytes.size] = byte
  text = bytes.utf8_lossy()
  log = parse_log(text, 0) catch _ { return }
  expect rewrite_log(text, log) == text
}

test "songs after a comment that ends in a bare CR aren't taken as part of it" {
  expect parse_library("# Library\r3:00 | Can | Spoon\r") fails :bad_line(1, :control_character)
  expect parse_log(overnight.replace("night\n", "night\r"), 0) fails :bad_line(
    1,
    :control_character,
  )
}

test "whatever its line endings, a file is refused or has every one of its songs" {
  endings = ["\n", "\r\n", "\r"]
  var library = "", log = "", has_bare_cr = false
  for at in 0..2 {
    before = each("", "# Read the weather", "  # 3:00 | Can | Spoon")
    (first, second) = (endings[each(0..3)], endings[each(0..3)])
    library.add("{before}{first}3:00 | Low | Words{second}")
    log.add("{before}{first}{time_text(180 * at)} | 3:00 | Low | Words{second}")
    has_bare_cr = has_bare_cr or first == "\r" or second == "\r"
  }

  songs = parse_library(library).size catch _ { -1 }
  slots = parse_log(log, 0).slots.size catch _ { -1 }
  for count in [songs, slots] { expect count == 2 or (count == -1 and has_bare_cr) }
}

fn entry_of(field: Str) -> Entry { parse_slot("00:50:10 | 0:40 | {field}").1 }

test "a line of three fields is a break, with its name in brackets" {
  expect entry_of(each("[Top of hour]", "[ Top of hour\u{a0}]"))
    == :break(Break { name: "Top of hour", timing: :plain }, 40)
  expect entry_of(each("Link", "[Link", "Link]", "a [Link]")) fails :not_a_break
  expect entry_of(each("[]", "[ ]", "[\u{a0}]")) fails :blank_name
  expect entry_of(each("[Link] fixd", "[Li]nk]")) fails :bad_timing
  expect entry_of("[Li\x1bnk]") fails :control_character
  expect parse_slot("00:50:10 | 0:00 | [Link]") fails :bad_length
}

test "a break may be fixed" {
  expect entry_of(each("[News] fixed", "[News]\t fixed", "[News]fixed"))
    == :break(Break { name: "News", timing: :fixed }, 40)
  expect entry_of(each("[News] Fixed", "[News] fixed fixed")) fails :bad_timing
}

test "a fill has two limits, and its length is within them, ends included" {
  (limits, timing) = each(
    ("0:20 to 1:00", Timing.fill(20, 60)),
    (" 0:40\tto  0:40", Timing.fill(40, 40)),
    ("0:01 to 23:59:59", Timing.fill(1, 86_399)),
  )
  expect entry_of("[Link] fill {limits}") == :break(Break { name: "Link", timing }, 40)
}

test "a fill that's written in any other way is refused" {
  (limits, problem) = each(
    ("0:41 to 1:00", Problem.outside_limits),
    ("0:20 to 0:39", Problem.outside_limits),
    ("1:00 to 0:20", Problem.outside_limits),
    ("0:00 to 1:00", Problem.bad_limit),
    ("0:20 to 24:00:00", Problem.bad_limit),
    ("20 to 60", Problem.bad_limit),
    ("", Problem.bad_timing),
    ("0:20 - 1:00", Problem.bad_timing),
    ("0:20 to 1:00 fixed", Problem.bad_timing),
  )
  expect entry_of("[Link] fill {limits}") fails found and found == problem
}

test "a line of four fields is a song, though its artist is in brackets" {
  expect entry_of("[dunkelbunt] | Cinnamon Girl")
    == :song(Song(40, "[dunkelbunt]", "Cinnamon Girl"))
  expect entry_of("[News | Weather]") == :song(Song(40, "[News", "Weather]"))
  expect entry_of("[Ident] |") fails :missing_field
}

test "a song is refused only for a bracket, and then fixed or fill straight after the first ]" {
  (artist, title) = each(
    ("[Ident]", "sting"),
    ("[spunge]", "fixed-up"),
    ("[spunge]", "Not fixed"),
    ("[spunge]", "[Live] fixed"),
    ("[spunge", "fixed"),
    ("The [News]", "fixed"),
    ("Can", "[News] fixed"),
  )
  expect entry_of("{artist} | {title}") == :song(Song(40, artist, title))
  expect parse_library("0:40 | {artist} | {title}") == [Song(40, artist, title)]
  expect entry_of(
    each("[spunge] | fill me up", "[spunge | Live]fixed", "[News] fixed |")
  ) fails :stray_bar
}

type Filler = nothing | space | tab | no_break_space | bar

fn filler_text(fillers: [Filler]) -> Text {
  fillers.map(filler => ["", " ", "\t", "\u{a0}", "|"][Int(filler)]).join("")
}

test "whatever bars stray between its words, a fixed break or a fill is itself or is refused" (
  strays: List<(u8, Filler)>,
) {
  (parts, timing) = each(
    (["", "[", "News ", "at one", "]", "fixed"].map(part => "{part}"), Timing.fixed),
    (
      ["", "[", "Bed", "]", "fill", " 0:30", " to", " 4:00"].map(part => "{part}"),
      Timing.fill(30, 240),
    ),
  )
  var field = ""
  for at, part in parts {
    here = strays.filter(stray => Int(stray.0) % parts.size == at)
    field.add(part + filler_text(here.map(stray => stray.1)))
  }

  expect parse_library("3:00 | {field}") fails :bad_line(1, _)
  log = parse_log("01:00:00 | 3:00 | {field}", 0) catch e {
    expect field.has('|') and e is :bad_line(1, _)
    return
  }

  expect log.slots[0].content is :break(pause) and pause.timing == timing
}

test "the library has no breaks" {
  expect parse_library("0:10 | [Ident]") fails :bad_line(1, :missing_field)
}

test "a break's line gets its new start, and keeps the rest" {
  text = "0:00:00 | 3:00 | Can | Spoon\n0:03:00|00:10|[ Ident ] \r\n"
  expect swapped(text, 0, Song(60, "Wire", "Mannequin"))
    == "00:00:00 | 1:00 | Wire | Mannequin\n00:01:00|00:10|[ Ident ] \r\n"
}
