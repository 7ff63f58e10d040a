// The two text files. A library's lines are `LENGTH | ARTIST | TITLE`, and a log's have `START | `
// in front of that. A log may also have breaks, as `START | LENGTH | [NAME] TIMING`. Both may have
// blank lines, and comments that begin with #.
import unicode
import ./breaks { Break, Timing }
import ./log { Entry, Log }
import ./song { Song }
import ./times { Length, TimeOfDay, length_text, time_of_day, time_text }

pub type Problem =
  | missing_field
  | bad_start
  | bad_length
  | control_character
  | not_a_break
  | stray_bar
  | blank_name
  | bad_timing
  | bad_limit
  | outside_limits
  | not_back_to_back(expected: TimeOfDay)

pub type Error = bad_line(number: Int, Problem) | no_slots

fn Problem.message(self) -> Text {
  match self {
    :missing_field => "expected LENGTH | ARTIST | TITLE, after START | in a log"
    :bad_start => "expected a start time such as 23:05:00"
    :bad_length => "expected a length such as 3:45, above nothing and under a day"
    :control_character => "the line has a control character"
    :not_a_break => "expected ARTIST | TITLE after the length, or a break's [NAME]"
    :stray_bar => "this looks like a break with a | too many"
    :blank_name => "the break's name is blank"
    :bad_timing => "expected nothing after the break's name, or fixed, or fill 0:30 to 2:30"
    :bad_limit => "expected each of the fill's limits to be a length, above nothing and under a day"
    :outside_limits => "the fill's length should be from its first limit up to its second"
    :not_back_to_back(expected) =>
      "this slot should start at {time_text(expected)}, when the one before it ends"
  }
}

pub fn Error.message(self) -> Text {
  match self {
    :bad_line(number, problem) => "line {number}: {problem.message()}"
    :no_slots => "the log has no slots"
  }
}

// Returns the line without the space around it, or none if it's blank or a comment.
fn entry_in(line: Str) -> Str? {
  entry = unicode.trim(line.trim_prefix("\u{feff}"))
  if entry.is_empty() or entry.starts_with("#") { none } else { entry }
}

fn each_entry(text: Str, handle: fn(Str) fails Problem) {
  for index, line in text.split('\n').list() {
    // Lines that end in a bare CR would otherwise be taken as part of one song or one comment.
    if unicode.trim(line).has('\r') { fail Error.bad_line(index + 1, :control_character) }

    entry = entry_in(line) else continue
    handle(entry) catch problem { fail Error.bad_line(index + 1, problem) }
  }
}

fn refuse_control_characters(text: Str) {
  if text.bytes.any(byte => byte < ' ' and byte != '\t') { fail Problem.control_character }
}

// Taken as a song, a fixed break could be moved, and a fill wouldn't give way. A | counts as a
// space here, so the answer doesn't change when a swap writes the song with other spacing.
fn looks_like_break(names: Str) -> Bool {
  (_, some(after_name)) = names.cut(']') else return false
  unicode.trim(names).starts_with("[")
    and unicode.words(after_name.replace("|", " ")) is ["fixed" | "fill", ..]
}

// The title is the rest of the line, so it may have a | in it.
fn parse_song(entry: Str) -> Song {
  refuse_control_characters(entry)

  (digits, some(names)) = entry.cut('|') else fail Problem.missing_field
  (artist, some(title)) = names.cut('|') else fail Problem.missing_field
  if looks_like_break(names) { fail Problem.stray_bar }
  if unicode.trim(artist).is_empty() or unicode.trim(title).is_empty() {
    fail Problem.missing_field
  }

  length = times.parse_length(unicode.trim(digits)) else fail Problem.bad_length
  Song(length, unicode.trim(artist), unicode.trim(title))
}

fn parse_limit(text: Str) -> Length { times.parse_length(text) else fail Problem.bad_limit }

fn parse_timing(text: Str) -> Timing {
  match unicode.words(text) {
    [] => :plain
    ["fixed"] => :fixed
    ["fill", shortest, "to", longest] => :fill(parse_limit(shortest), parse_limit(longest))
    else => fail Problem.bad_timing
  }
}

fn parse_break(entry: Str) -> Entry {
  refuse_control_characters(entry)

  (digits, some(field)) = entry.cut('|') else fail Problem.missing_field
  opened = unicode.trim(field).strip_prefix("[") else fail Problem.not_a_break
  (name, some(words)) = opened.cut(']') else fail Problem.not_a_break
  if unicode.trim(name).is_empty() { fail Problem.blank_name }

  length = times.parse_length(unicode.trim(digits)) else fail Problem.bad_length
  timing = parse_timing(words)
  if not timing.allows(length) { fail Problem.outside_limits }
  :break(Break { name: unicode.trim(name), timing }, length)
}

// Only the number of fields tells a break from a song, whose artist may be in brackets too.
fn parse_slot(entry: Str) -> (TimeOfDay, Entry) {
  (time, some(rest)) = entry.cut('|') else fail Problem.missing_field
  start = times.parse_time(unicode.trim(time)) else fail Problem.bad_start
  (start, if rest.count("|") == 1 { parse_break(rest) } else { :song(parse_song(rest)) })
}

pub fn parse_library(text: Str) -> List<Song> {
  var songs = List<Song>()
  each_entry(text, entry => songs.push(parse_song(entry)))
  songs
}

// A hole or an overlap is refused, since a swap would have to both close it and leave it alone.
pub fn parse_log(text: Str, gap: Size) -> Log {
  claim if succeeds { result.slots.size > 0 and result.gap == gap }

  var plays = List<Entry>(), first_start: TimeOfDay = 0, next_start: TimeOfDay = 0
  each_entry(text, entry => {
    (start, play) = parse_slot(entry)
    if plays.is_empty() {
      first_start = start
    } else if start != next_start {
      fail Problem.not_back_to_back(next_start)
    }

    next_start = time_of_day(Int(start) + play.length())
    plays.push(play)
  })

  if plays.is_empty() { fail Error.no_slots }
  Log(gap, first_start, plays)
}

// Returns the text that the log was read from, brought up to date. Only what differs is rewritten,
// so comments, spacing and line endings stay.
pub fn rewrite_log(text: Str, log: Log) -> Text {
  var lines = List<Text>(), at = 0
  for line in text.split('\n') {
    if entry_in(line) is some(entry) {
      lines.push(line.replace(entry, rewrite_slot(entry, log, at)))
      at += 1
    } else {
      lines.push(line)
    }
  }

  lines.join("\n")
}

fn rewrite_slot(entry: Str, log: Log, at: Size) -> Text {
  (old_start, old_play) = parse_slot(entry) catch _ { panic("the log was read from this text") }
  slot = log.slots[at]
  if old_play is :song(old_song) and log.song_in(at) != old_song {
    song = log.song_in(at)
    return "{time_text(slot.start)} | {length_text(song.length)} | {song.artist} | {song.title}"
  }

  var fields = entry.split('|').map(field => "{field}")
  if time_of_day(slot.start) != old_start {
    fields[0] = with_value(fields[0], time_text(slot.start))
  }

  if slot.length != old_play.length() {
    fields[1] = with_value(fields[1], length_text(slot.length))
  }

  fields.join("|")
}

// Returns the field with another value, and the same spaces around it.
fn with_value(field: Str, value: Str) -> Text { field.replace(unicode.trim(field), value) }
