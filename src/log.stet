// The day's log: its slots, their airtimes, and the swap that moves them.
import idmap { Id, IdMap }
import ./breaks { Break }
import ./clashes
import ./fills { length_after, shift_of, slack_after, slack_of }
import ./opening { Opening }
import ./refusals { fits }
import ./separation { is_separated }
import ./song { Song }
import ./times { Length, TimeOfDay, change_text, time_text }

// What one line of a log puts on the air.
pub type Entry = song(Song) | break(Break, Length)

pub fn Entry.length(self) -> Length {
  match self {
    :song(song) => song.length
    :break(_, length) => length
  }
}

pub type Content = song(Id<Song>) | break(Break)

// The times are in seconds from the midnight before the log begins. The planned ones are those that
// the slot had when the log was opened.
pub data Slot { content: Content, start: Int, length: Length, planned_start: Int, planned_end: Int }

pub type Log {
  // The station's minimum gap between plays by one artist, in seconds.
  pub readonly gap: Size,
  // Holds the library's songs and the slots'. A slot's song needn't be in the library.
  pub readonly songs: IdMap<Song>,
  pub readonly slots: List<Slot>,
}
  // A song's slot has that song, and is as long as it is.
  claim every slot in @slots {
    if slot.content is :song(id) { @songs.has(id) and @songs.at(id).length == slot.length }
  }

  // A fill is within its limits.
  claim every slot in @slots {
    if slot.content is :break(pause) and pause.timing is :fill(shortest, longest) {
      shortest <= slot.length <= longest
    }
  }

  // Each slot starts exactly when the one before it ends.
  claim every at in 1..@slots.size {
    @slots[at].start == @slots[at - 1].start + @slots[at - 1].length
  }

  // So did the plan.
  claim every slot in @slots { slot.planned_start < slot.planned_end }
  claim every at in 1..@slots.size { @slots[at].planned_start == @slots[at - 1].planned_end }

// Returns a log that plays these entries one after another.
pub fn Log.new(gap: Size, first_start: TimeOfDay, entries: [Entry]) -> Log {
  require every entry in entries {
    if entry is :break(pause, length) { pause.timing.allows(length) }
  }

  claim result.gap == gap and result.slots.size == entries.size
  claim every at, entry in entries {
    slot = result.slots[at]
    match entry {
      :song(song) => result.has_song(at) and result.song_in(at) == song
      :break(pause, length) => slot.content == :break(pause) and slot.length == length
    }
  }

  claim if entries.size > 0 { result.slots[0].start == first_start }
  claim every at, slot in result.slots {
    slot.planned_start == slot.start and slot.planned_end == result.end_of(at)
  }

  var songs = IdMap<Song>.new(), slots = List<Slot>(), start: Int = first_start
  for entry in entries {
    content: Content = match entry {
      :song(song) => :song(songs.add(song))
      :break(pause, _) => :break(pause)
    }

    length = entry.length()
    slots.push(Slot { content, start, length, planned_start: start, planned_end: start + length })
    start += length
  }

  Log { gap, songs, slots }
}

fn Slot.song(self) -> Id<Song>? {
  if @content is :song(id) { id } else { none }
}

pub fn Slot.is_fixed(self) -> Bool { @content is :break(pause) and pause.timing is :fixed }

// Returns false for a break.
pub fn Log.has_song(self, at: Size) -> Bool { at < @slots.size and @slots[at].content is :song(_) }

pub fn Log.song_in(self, at: Size) -> read Song {
  require @has_song(at)

  @songs.at(@slots[at].song() else panic("the slot has a song"))
}

pub fn Log.end_of(self, at: Size) -> Int {
  require at < @slots.size

  @slots[at].start + @slots[at].length
}

// Replaces the library's songs, and returns the new ones' ids. Each slot keeps the song that it
// has.
pub fn Log.load_library(edit self, library: [Song]) -> List<Id<Song>> {
  claim @gap == old @gap and @slots == old @slots
  claim every at in 0..@slots.size {
    if @has_song(at) { @song_in(at) == (old self).song_in(at) }
  }

  claim result.size == library.size
  claim every at, id in result { @songs.has(id) and @songs.at(id) == library[at] }

  in_use = Set.of(@slots.filter_map(slot => slot.song()))
  @songs.retain((id, _) => in_use.has(id))

  var ids = List<Id<Song>>()
  for song in library { ids.push(@songs.add(song)) }
  ids
}

// Puts the song in this slot. The later fills take up the change in length, and what's left of it
// moves the slots that follow. Fails with a Refusal if that wouldn't keep the gap, or would move a
// fixed break.
pub fn Log.swap(edit self, at: Size, song: Id<Song>) {
  require @has_song(at), @songs.has(song)
  claim succeeds == fits(old self, at, (old @songs).at(song))
  claim if succeeds {
    is_separated(self) and @slots[at].content == :song(song)
  } else {
    identical(self, old self)
  }

  // No other slot's song or break changes, and neither does the plan.
  claim @gap == old @gap and identical(@songs, old @songs) and @slots.size == old @slots.size
  claim every other, slot in @slots {
    was = (old @slots)[other]
    (other == at or slot.content == was.content)
      and slot.planned_start == was.planned_start
      and slot.planned_end == was.planned_end
  }

  // The slot keeps its start, and so do those before it, which therefore keep their lengths too.
  claim every earlier in 0..=at { @slots[earlier].start == (old @slots)[earlier].start }

  // Each later fill, nearest first, takes up as much of the change as it can.
  claim every later in at + 1..@slots.size {
    was = (old @slots)[later]
    moved = shift_of(old self, at, @slots[at].length - (old @slots)[at].length, later)
    @slots[later].start == was.start + moved and @slots[later].length == length_after(was, moved)
  }

  // No fixed break moves.
  claim every other, slot in @slots {
    if slot.content is :break(pause) and pause.timing is :fixed {
      slot.start == (old @slots)[other].start
    }
  }

  // A song of equal length changes no airtime.
  claim if @song_in(at).length == (old self).song_in(at).length {
    every other, slot in @slots { slot.start == (old @slots)[other].start }
  }

  // The end of the slot's hour drifts by what the hour's fills leave of the change in length.
  claim @hour_of(at).drift - (old self).hour_of(at).drift == shift_of(
    old self,
    at,
    @slots[at].length - (old @slots)[at].length,
    (old self).last_of_hour(at) + 1,
  )

  // The preview was right. The log's end has moved by the song's change and the fills' together.
  claim if succeeds and (old self).preview(at, @slots[at].length) returns preview {
    last = @slots.size - 1
    @hour_of(at) == preview.hour
      and @end_of(last) - (old self).end_of(last)
        == @slots[at].length - (old @slots)[at].length + preview.fills_growth
  }

  if Opening(self, at).refusal(@songs.at(song)) is some(refusal) { fail refusal }

  length = @songs.at(song).length
  var shift = Int(length) - @slots[at].length
  @slots[at].content = :song(song)
  @slots[at].length = length
  for later in at + 1..@slots.size {
    invariant shift == shift_of(old self, at, length - (old @slots)[at].length, later)
    invariant @slots.size == (old @slots).size
    invariant every other, now in @slots {
      was = (old @slots)[other]
      moved = shift_of(old self, at, length - (old @slots)[at].length, other)
      if other == at {
        now == Slot { ..was, content: :song(song), length }
      } else if at < other < later {
        now.content == was.content
          and now.planned_start == was.planned_start
          and now.planned_end == was.planned_end
          and now.start == was.start + moved
          and now.length == length_after(was, moved)
      } else {
        now == was
      }
    }

    edit slot = @slots[later]
    left = slack_of(slot).left_of(shift)
    slot.start += shift
    slot.length = slot.length + left - shift
    shift = left
  }
}

// The two logs have the same songs and breaks, apart from the song in slot `at`.
pub spec fn Log.is_one_swap_from(self, earlier: Log, at: Size) -> Bool {
  @gap == earlier.gap
    and @slots.size == earlier.slots.size
    and @has_song(at)
    and earlier.has_song(at)
    and every other in 0..@slots.size {
      if other != at {
        @slots[other].content == earlier.slots[other].content
          and if @has_song(other) { @song_in(other) == earlier.song_in(other) }
      }
    }
}

// The two logs have the same songs, breaks, lengths, airtimes and plan. A song's id may differ.
pub spec fn Log.is_same_as(self, other: Log) -> Bool {
  @gap == other.gap and @slots.size == other.slots.size and every at, slot in @slots {
    was = other.slots[at]
    slot.start == was.start
      and slot.length == was.length
      and slot.planned_start == was.planned_start
      and slot.planned_end == was.planned_end
      and if other.has_song(at) {
        @has_song(at) and @song_in(at) == other.song_in(at)
      } else {
        slot.content == was.content
      }
  }
}

// Undoes the swap in slot `at`, given the log from before it. Swapping the old song in wouldn't do,
// since that may leave the fills at other lengths. If the swap mended a pair of plays that were too
// close, this fails with that Pair.
pub fn Log.take_back(edit self, at: Size, earlier: Log) {
  proved require @is_one_swap_from(earlier, at)
  claim succeeds == is_separated(earlier)
  claim if succeeds {
    @is_same_as(earlier) and is_separated(self)
  } else {
    identical(self, old self)
  }

  // The library's songs stay.
  claim every id: Id<Song> {
    if (old @songs).has(id) { @songs.has(id) and @songs.at(id) == (old @songs).at(id) }
  }

  if clashes.first_clash(earlier) is some(pair) { fail pair }

  // A reload may have dropped the old song, so it gets a new id.
  id = @songs.add(earlier.song_in(at))
  @slots = earlier.slots
  @slots[at].content = :song(id)
}

// `drift` is how much later than planned the hour ends, and is negative if it ends early.
pub data Hour { top: Int, end: Int, drift: Int }

pub fn Hour.summary(self) -> Text {
  drift = if @drift == 0 { "no drift" } else { "drift {change_text(@drift)}" }
  "The {time_text(@top).first_bytes(5)} hour ends at {time_text(@end)}, {drift}"
}

// A slot stays in the hour that it was planned for, even if a swap pushes it past the top of the
// next. Otherwise the hour would lose a whole song, and seem to end early.
fn Slot.top_of_hour(self) -> Int { @planned_start - @planned_start.floor_mod(times.hour) }

fn Log.last_of_hour(self, at: Size) -> Size {
  require at < @slots.size
  claim at <= result < @slots.size
  claim every other in at..=result { @slots[other].top_of_hour() == @slots[at].top_of_hour() }
  claim result + 1 == @slots.size or @slots[result + 1].top_of_hour() != @slots[at].top_of_hour()

  top = @slots[at].top_of_hour()
  var last = at
  while last + 1 < @slots.size and @slots[last + 1].top_of_hour() == top { last += 1 }
  last
}

// Returns the hour that this slot belongs to.
pub fn Log.hour_of(self, at: Size) -> Hour {
  require at < @slots.size
  claim result.top % 3600 == 0 and result.top <= @slots[at].planned_start < result.top + 3600

  // The hour ends with the last slot in the whole log that was planned to start in it.
  claim any last in at..@slots.size {
    (every other, slot in @slots { (slot.planned_start < result.top + 3600) == (other <= last) })
      and result.end == @slots[last].start + @slots[last].length
      and result.drift == result.end - @slots[last].planned_end
  }

  proof plan_in_order(self, @slots.size)
  last = @last_of_hour(at)
  end = @end_of(last)
  Hour { top: @slots[at].top_of_hour(), end, drift: end - @slots[last].planned_end }
}

// What a swap would do: the slot's hour as it would then be, and how much longer all the fills
// would get, which is negative if they'd shrink.
pub data Preview { hour: Hour, fills_growth: Int }

pub fn Log.preview(self, at: Size, length: Length) -> Preview {
  require @has_song(at)
  spec now = @hour_of(at)
  spec moved = shift_of(self, at, length - @slots[at].length, @last_of_hour(at) + 1)
  claim result.hour.top == now.top
    and result.hour.end == now.end + moved
    and result.hour.drift == now.drift + moved
  claim result.fills_growth
    == shift_of(self, at, length - @slots[at].length, @slots.size) - (length - @slots[at].length)

  change = Int(length) - @slots[at].length
  slack = slack_after(self, at)
  proof fills.slack_gives_shift(self, at, slack, change, @last_of_hour(at) + 1)  // the hour's end
  proof fills.slack_gives_shift(self, at, slack, change, @slots.size)            // the log's end
  hour = @hour_of(at)
  shift = slack[@last_of_hour(at) + 1].left_of(change)
  Preview {
    hour: Hour { ..hour, end: hour.end + shift, drift: hour.drift + shift },
    fills_growth: slack[@slots.size].left_of(change) - change,
  }
}

// Among the first `count` slots, each was planned to start after all those before it.
proof fn plan_in_order(log: Log, count: Int) {
  require 0 <= count <= log.slots.size
  claim every later in 0..count {
    every earlier in 0..later {
      log.slots[earlier].planned_start < log.slots[later].planned_start
    }
  }

  if count > 0 { plan_in_order(log, count - 1) }
}
