test "times are on a 24-hour clock" {
  expect parse_time("00:00:00") == 0 and parse_time("6:01:02") == 21_662
  expect parse_time("23:59:59") == day - 1
  expect parse_time(each("", "24:00:00", "6:00", "6:60:00", "6:00:5", "-1:00:00", "6:00:00:00"))
    is none
}

test "a length is more than nothing and less than a day" {
  expect parse_length("3:45") == 225 and parse_length("0:01") == 1
  expect parse_length("75:00") == 4500 and parse_length("1:15:00") == 4500
  expect parse_length(each("", "225", "0:00", "3:5", "3:60", "+3:45", "1440:00", "24:00:00"))
    is none
  expect parse_length("9223372036854775807:00") is none
}

test "the clock starts again at midnight" { expect time_text(day + 61) == "00:01:01" }

test "a change has a sign unless it's nothing" {
  expect change_text(12) == "+0:12"
    and change_text(-3725) == "-1:02:05"
    and change_text(0) == "0:00"
}

test "what's written reads back the same" (time: TimeOfDay, length: Length) {
  expect parse_time(time_text(time)) == time
  expect parse_length(length_text(length)) == length
}
