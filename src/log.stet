// The day's log: its slots, their airtimes, and the swap that moves them.
import idmap { Id, IdMap }
import ./separation { Opening, is_separated, keeps_gap }
import ./song { Song }
import ./times { TimeOfDay }

// The times are in seconds from the midnight before the log begins. The planned ones are those that
// the slot had when the log was opened.
pub data Slot { song: Id<Song>, start: Int, planned_start: Int, planned_end: Int }

pub type Log {
  // The station's minimum gap between plays by one artist, in seconds.
  pub readonly gap: Size,
  // Holds the library's songs and the slots'. A slot's song needn't be in the library.
  pub readonly songs: IdMap<Song>,
  pub readonly slots: List<Slot>,
}
  // Every slot has a song.
  claim every slot in @slots { @songs.has(slot.song) }
  // Each slot starts exactly when the one before it ends.
  claim every at in 1..@slots.size {
    @slots[at].start == @slots[at - 1].start + @songs.at(@slots[at - 1].song).length
  }

  // So did the plan.
  claim every slot in @slots { slot.planned_start < slot.planned_end }
  claim every at in 1..@slots.size { @slots[at].planned_start == @slots[at - 1].planned_end }

// Returns a log that plays these songs one after another.
pub fn Log.new(gap: Size, first_start: TimeOfDay, plays: [Song]) -> Log {
  claim result.gap == gap and result.slots.size == plays.size
  claim every at in 0..plays.size { result.song_in(at) == plays[at] }
  claim if plays.size > 0 { result.slots[0].start == first_start }
  claim every at, slot in result.slots {
    slot.planned_start == slot.start and slot.planned_end == result.end_of(at)
  }

  var songs = IdMap<Song>.new(), slots = List<Slot>(), start: Int = first_start
  for play in plays {
    end = start + play.length
    slots.push(Slot { song: songs.add(play), start, planned_start: start, planned_end: end })
    start = end
  }

  Log { gap, songs, slots }
}

pub fn Log.song_in(self, at: Size) -> read Song {
  require at < @slots.size

  @songs.at(@slots[at].song)
}

pub fn Log.end_of(self, at: Size) -> Int {
  require at < @slots.size

  @slots[at].start + @song_in(at).length
}

// Replaces the library's songs, and returns the new ones' ids. Each slot keeps the song that it
// has.
pub fn Log.load_library(edit self, library: [Song]) -> List<Id<Song>> {
  claim @gap == old @gap and @slots == old @slots
  claim every at in 0..@slots.size { @song_in(at) == (old self).song_in(at) }
  claim result.size == library.size
  claim every at, id in result { @songs.has(id) and @songs.at(id) == library[at] }

  in_use = Set.of(@slots.map(slot => slot.song))
  @songs.retain((id, _) => in_use.has(id))

  var ids = List<Id<Song>>()
  for song in library { ids.push(@songs.add(song)) }
  ids
}

// Puts the song in this slot, and moves every later slot by the change in length. Fails with a
// Refusal if that wouldn't keep the gap.
pub fn Log.swap(edit self, at: Size, song: Id<Song>) {
  require at < @slots.size, @songs.has(song)
  claim succeeds == keeps_gap(old self, at, (old @songs).at(song))
  claim if succeeds {
    is_separated(self) and @slots[at].song == song
  } else {
    identical(self, old self)
  }

  // No other slot's song changes, and neither does the plan.
  claim @gap == old @gap and identical(@songs, old @songs) and @slots.size == old @slots.size
  claim every other, slot in @slots {
    was = (old @slots)[other]
    (other == at or slot.song == was.song)
      and slot.planned_start == was.planned_start
      and slot.planned_end == was.planned_end
  }

  // The slot keeps its start, and so do those before it.
  claim every earlier in 0..=at { @slots[earlier].start == (old @slots)[earlier].start }

  // A song of equal length changes no airtime.
  claim if @song_in(at).length == (old self).song_in(at).length {
    every other, slot in @slots { slot.start == (old @slots)[other].start }
  }

  // The end of the slot's hour drifts by the change in length.
  claim @hour_of(at).drift - (old self).hour_of(at).drift
    == @song_in(at).length - (old self).song_in(at).length

  if Opening(self, at).refusal(@songs.at(song)) is some(refusal) { fail refusal }

  shift = Int(@songs.at(song).length) - @song_in(at).length
  @slots[at].song = song
  for later in at + 1..@slots.size { @slots[later].start += shift }
}

// `drift` is how much later than planned the hour ends, and is negative if it ends early.
pub data Hour { top: Int, end: Int, drift: Int }

// A slot stays in the hour that it was planned for, even if a swap pushes it past the top of the
// next. Otherwise the hour would lose a whole song, and seem to end early.
fn Slot.top_of_hour(self) -> Int { @planned_start - @planned_start.floor_mod(times.hour) }

fn Log.last_of_hour(self, at: Size) -> Size {
  require at < @slots.size
  claim at <= result < @slots.size
  claim every other in at..=result { @slots[other].top_of_hour() == @slots[at].top_of_hour() }
  claim result + 1 == @slots.size or @slots[result + 1].top_of_hour() != @slots[at].top_of_hour()

  top = @slots[at].top_of_hour()
  var last = at
  while last + 1 < @slots.size and @slots[last + 1].top_of_hour() == top { last += 1 }
  last
}

// Returns the hour that this slot belongs to.
pub fn Log.hour_of(self, at: Size) -> Hour {
  require at < @slots.size
  claim result.top % 3600 == 0 and result.top <= @slots[at].planned_start < result.top + 3600

  // The hour ends with the last slot in the whole log that was planned to start in it.
  claim any last in at..@slots.size {
    (every other, slot in @slots { (slot.planned_start < result.top + 3600) == (other <= last) })
      and result.end == @slots[last].start + @song_in(last).length
      and result.drift == result.end - @slots[last].planned_end
  }

  proof plan_in_order(self, @slots.size)
  last = @last_of_hour(at)
  end = @end_of(last)
  Hour { top: @slots[at].top_of_hour(), end, drift: end - @slots[last].planned_end }
}

// Among the first `count` slots, each was planned to start after all those before it.
proof fn plan_in_order(log: Log, count: Int) {
  require 0 <= count <= log.slots.size
  claim every later in 0..count {
    every earlier in 0..later {
      log.slots[earlier].planned_start < log.slots[later].planned_start
    }
  }

  if count > 0 { plan_in_order(log, count - 1) }
}
