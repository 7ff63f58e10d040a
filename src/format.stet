// The two text files. A library's lines are `LENGTH | ARTIST | TITLE`, and a log's have `START | `
// in front of that. A log may also have breaks, as `START | LENGTH | [NAME] TIMING`. Both may have
// blank lines, and comments that begin with #.
import unicode
import ./breaks { Break, Timing }
import ./log { Entry, Log }
import ./song { Song }
import ./times { Length, TimeOfDay, length_text, time_of_day, time_text }

pub type Problem =
  | missing_field
  | bad_start
  | bad_length
  | control_character
  | not_a_break
  | stray_bar
  | blank_name
  | bad_timing
  | bad_limit
  | outside_limits
  | not_back_to_back(expected: TimeOfDay)

pub type Error = bad_line(number: Int, Problem) | no_slots

fn Problem.message(self) -> Text {
  match self {
    :missing_field => "expected LENGTH | ARTIST | TITLE, after START | in a log"
    :bad_start => "expected a start time such as 23:05:00"
    :bad_length => "expected a length such as 3:45, above nothing and under a day"
    :control_character => "the line has a control character"
    :not_a_break => "expected ARTIST | TITLE after the length, or a break's [NAME]"
    :stray_bar => "this looks like a break with a | too many"
    :blank_name => "the break's name is blank"
    :bad_timing => "expected nothing after the break's name, or fixed, or fill 0:30 to 2:30"
    :bad_limit => "expected each of the fill's limits to be a length, above nothing and under a day"
    :outside_limits => "the fill's length should be from its first limit up to its second"
    :not_back_to_back(expected) =>
      "this slot should start at {time_text(expected)}, when the one before it ends"
  }
}

pub fn Error.message(self) -> Text {
  match self {
    :bad_line(number, problem) => "line {number}: {problem.message()}"
    :no_slots => "the log has no slots"
  }
}

// Returns the line without the space around it, or none if it's blank or a comment.
fn trimmed_line(raw_line: Str) -> Str? {
  line = unicode.trim(raw_line.trim_prefix("\u{feff}"))
  if line.is_empty() or line.starts_with("#") { none } else { line }
}

fn each_trimmed_line(text: Str, handle: fn(Str) fails Problem) {
  for index, raw_line in text.split('\n').list() {
    // Lines that end in a bare CR would otherwise be taken as part of one song or one comment.
    if unicode.trim(raw_line).has('\r') { fail Error.bad_line(index + 1, :control_character) }

    line = trimmed_line(raw_line) else continue
    handle(line) catch problem { fail Error.bad_line(index + 1, problem) }
  }
}

// Returns the length that a song's or a break's fields begin with, and the fields after it. A bad
// length is none, and not a failure, since a mistake in the names is reported first.
fn cut_length(fields: Str) -> (Length?, Str) {
  if fields.bytes.any(byte => byte < ' ' and byte != '\t') { fail Problem.control_character }

  (digits, some(rest)) = fields.cut('|') else fail Problem.missing_field
  (times.parse_length(unicode.trim(digits)), rest)
}

// Taken as a song, a fixed break could be moved, and a fill wouldn't give way. A | counts as a
// space here, so the answer doesn't change when a swap writes the song with other spacing.
fn looks_like_break(names: Str) -> Bool {
  (_, some(after_name)) = names.cut(']') else return false
  unicode.trim(names).starts_with("[")
    and unicode.words(after_name.replace("|", " ")) is ["fixed" | "fill", ..]
}

// The title is the rest of the line, so it may have a | in it.
fn parse_song(fields: Str) -> Song {
  (maybe_length, names) = cut_length(fields)
  (artist, some(title)) = names.cut('|') else fail Problem.missing_field
  if looks_like_break(names) { fail Problem.stray_bar }
  if unicode.trim(artist).is_empty() or unicode.trim(title).is_empty() {
    fail Problem.missing_field
  }

  length = maybe_length else fail Problem.bad_length
  Song(length, unicode.trim(artist), unicode.trim(title))
}

fn parse_limit(text: Str) -> Length { times.parse_length(text) else fail Problem.bad_limit }

fn parse_timing(text: Str) -> Timing {
  match unicode.words(text) {
    [] => :plain
    ["fixed"] => :fixed
    ["fill", shortest, "to", longest] => :fill(parse_limit(shortest), parse_limit(longest))
    else => fail Problem.bad_timing
  }
}

fn parse_break(fields: Str) -> Entry {
  (maybe_length, field) = cut_length(fields)
  opened = unicode.trim(field).strip_prefix("[") else fail Problem.not_a_break
  (name, some(words)) = opened.cut(']') else fail Problem.not_a_break
  if unicode.trim(name).is_empty() { fail Problem.blank_name }

  length = maybe_length else fail Problem.bad_length
  timing = parse_timing(words)
  if not timing.allows(length) { fail Problem.outside_limits }
  :break(Break { name: unicode.trim(name), timing }, length)
}

// Only the number of fields tells a break from a song, whose artist may be in brackets too.
fn parse_slot(line: Str) -> (TimeOfDay, Entry) {
  (time, some(rest)) = line.cut('|') else fail Problem.missing_field
  start = times.parse_time(unicode.trim(time)) else fail Problem.bad_start
  (start, if rest.count("|") == 1 { parse_break(rest) } else { :song(parse_song(rest)) })
}

pub fn parse_library(text: Str) -> List<Song> {
  var songs = List<Song>()
  each_trimmed_line(text, line => songs.push(parse_song(line)))
  songs
}

// A hole or an overlap is refused, since a swap would have to both close it and leave it alone.
pub fn parse_log(text: Str, gap: Size) -> Log {
  claim if succeeds { result.slots.size > 0 and result.gap == gap }

  var entries = List<Entry>(), first_start: TimeOfDay = 0, next_start: TimeOfDay = 0
  each_trimmed_line(text, line => {
    (start, entry) = parse_slot(line)
    if entries.is_empty() {
      first_start = start
    } else if start != next_start {
      fail Problem.not_back_to_back(next_start)
    }

    next_start = time_of_day(Int(start) + entry.length())
    entries.push(entry)
  })

  if entries.is_empty() { fail Error.no_slots }
  Log(gap, first_start, entries)
}

// Returns the text that the log was read from, brought up to date. Only what differs is rewritten,
// so comments, spacing and line endings stay.
pub fn rewrite_log(text: Str, log: Log) -> Text {
  var lines = List<Text>(), at = 0
  for raw_line in text.split('\n') {
    if trimmed_line(raw_line) is some(line) {
      lines.push(raw_line.replace(line, rewrite_slot(line, log, at)))
      at += 1
    } else {
      lines.push(raw_line)
    }
  }

  lines.join("\n")
}

fn rewrite_slot(line: Str, log: Log, at: Size) -> Text {
  (old_start, old_entry) = parse_slot(line) catch _ { panic("the log was read from this text") }
  slot = log.slots[at]
  if old_entry is :song(old_song) and log.song_in(at) != old_song {
    song = log.song_in(at)
    return "{time_text(slot.start)} | {length_text(song.length)} | {song.artist} | {song.title}"
  }

  var fields = line.split('|').map(field => "{field}")
  if time_of_day(slot.start) != old_start {
    fields[0] = with_value(fields[0], time_text(slot.start))
  }

  if slot.length != old_entry.length() {
    fields[1] = with_value(fields[1], length_text(slot.length))
  }

  fields.join("|")
}

// Returns the field with another value, and the same spaces around it.
fn with_value(field: Str, value: Str) -> Text { field.replace(unicode.trim(field), value) }
