import ./fixtures { log_of_songs }
import ./times { hour }

// Four songs of 20 minutes from 23:00, so the last one begins the hour after midnight.
fn late_log() -> Log {
  log_of_songs(1800, 23 * hour, ["A", "B", "C", "D"].map(artist => Song(1200, artist, "Title")))
}

fn Log.swap_in(edit self, at: Size, song: Song) { @swap(at, @load_library([song])[0]) }

fn Log.airtimes(self) -> List<Text> { @slots.map(slot => times.time_text(slot.start)) }

test "a swap moves the later slots, and not the earlier ones" {
  var log = late_log()
  expect log.airtimes() == ["23:00:00", "23:20:00", "23:40:00", "00:00:00"]
  log.swap_in(1, Song(1212, "E", "Longer"))
  expect log.airtimes() == ["23:00:00", "23:20:00", "23:40:12", "00:00:12"]
  expect log.song_in(1).title == "Longer"
  log.swap_in(0, Song(1140, "F", "Shorter"))
  expect log.airtimes() == ["23:00:00", "23:19:00", "23:39:12", "23:59:12"]
}

test "a song of equal length changes no airtime" {
  var log = late_log()
  log.swap_in(each(0..4), Song(1200, "E", "Equal"))
  expect log.airtimes() == late_log().airtimes() and log.hour_of(0).drift == 0
}

test "drift adds up, and carries into the next hour but not the one before" {
  var log = late_log()
  log.swap_in(0, Song(1212, "E", "Longer"))
  log.swap_in(2, Song(1205, "F", "Longer"))
  log.swap_in(3, Song(1100, "G", "Shorter"))
  expect log.hour_of(each(0..3)) == Hour { top: 23 * hour, end: 24 * hour + 17, drift: 17 }
  expect log.hour_of(3) == Hour { top: 24 * hour, end: 24 * hour + 1117, drift: -83 }
}

test "a slot that's moved across the top of an hour stays in its own" {
  var log = late_log()
  change = each(-60, 1300)
  log.swap_in(0, Song(1200 + change, "E", "Other"))
  expect log.hour_of(0) == Hour { top: 23 * hour, end: 24 * hour + change, drift: change }
}

test "a swap that would break the gap is refused, and changes nothing" {
  var log = late_log()
  expect log.swap_in(1, Song(900, "D", "Too soon")) fails :artist_nearby(3)
  expect log.slots == late_log().slots
}

test "a slot keeps its song when the library drops it, and unused songs go" {
  var log = late_log()
  ids = log.load_library([Song(1212, "E", "Used"), Song(1200, "F", "Unused")])
  log.swap(1, ids[0])
  _ = log.load_library([Song(60, "G", "New")])
  expect log.song_in(1) == Song(1212, "E", "Used")
  expect not log.songs.has(ids[1]) and log.songs.size() == 5
}
