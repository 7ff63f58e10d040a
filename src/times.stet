// Times and lengths as a log writes them. Both are counted in whole seconds.

pub const hour = 3600
pub const day = 24 * hour

// A log gives only the time of day, which couldn't account for a song of a day or more.
pub type Length = Int where 0 < it < day
pub type TimeOfDay = Int where 0 <= it < day

// Reads minutes or seconds that follow a colon, which always have two digits.
fn parse_sixtieths(text: Str) -> Int? {
  number = try text.parse_digits(10)
  if text.size == 2 and number < 60 { Int(number) } else { none }
}

// Reads H:MM:SS, on a 24-hour clock.
pub fn parse_time(text: Str) -> TimeOfDay? {
  [hours, minutes, seconds] = text.split(':').list() else return none
  whole_hours = try u8.of(try hours.parse_digits(10))
  TimeOfDay.of(
    Int(whole_hours) * hour + (try parse_sixtieths(minutes)) * 60 + (try parse_sixtieths(seconds))
  )
}

// Reads M:SS or H:MM:SS.
pub fn parse_length(text: Str) -> Length? {
  [minutes, seconds] = text.split(':').list() else return Length.of(try parse_time(text))
  whole_minutes = try u16.of(try minutes.parse_digits(10))
  Length.of(Int(whole_minutes) * 60 + (try parse_sixtieths(seconds)))
}

// An airtime counts from the midnight before the log begins, so it keeps rising overnight.
pub fn time_of_day(airtime: Int) -> TimeOfDay { airtime.floor_mod(day) }

pub fn time_text(airtime: Int) -> Text {
  time = time_of_day(airtime)
  "{(time / hour).zero_pad(2)}:{(time / 60 % 60).zero_pad(2)}:{(time % 60).zero_pad(2)}"
}

pub fn length_text(length: Int) -> Text {
  require length >= 0

  seconds = (length % 60).zero_pad(2)
  if length < hour { return "{length / 60}:{seconds}" }
  "{length / hour}:{(length / 60 % 60).zero_pad(2)}:{seconds}"
}

// Writes a difference with its sign, as in +0:12.
pub fn change_text(change: Int) -> Text {
  sign = if change > 0 { "+" } else if change < 0 { "-" } else { "" }
  "{sign}{length_text(change.abs())}"
}
