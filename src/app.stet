// The state of the interface, and what the producer can do to it. This module knows nothing about
// the screen.
import ./files { LogFile, SaveFailure }
import ./fills { shift_of }
import ./log { Log }
import ./refusals { fits }
import ./search { Library, Offers }
import ./separation { is_separated }
import ./song { Song }
import ./times { time_text }

pub type Message = done(Text) | failed(Text)

// The two changes that are saved, and the words that their messages use for each outcome.
table Change | done: Str    | not_done: Str    | in_file: Str   | retry: Str {
  swap       | "Saved"      | "Not saved"      | "the swap"     | "Make the same swap again"
  take_back  | "Taken back" | "Not taken back" | "the old song" | "Press Ctrl-T again"
}

// The slot of a swap that can be taken back, with the log and the file as they were before it.
type LastSwap { slot: Size, log: Frozen<Log>, file: Frozen<LogFile> }

// The state is copied at each key, so its large parts are Frozen.
pub type App {
  file: Frozen<LogFile>,
  library_path: Path,
  library: Frozen<Library>,
  pub readonly log: Frozen<Log>,
  pub readonly slot: Size = 0,
  pub readonly typed: Text = "",
  pub readonly offers: Offers,
  // A position in `offers.songs`, or 0 if there are none.
  pub readonly choice: Size = 0,
  pub readonly is_confirming: Bool = false,
  pub readonly message: Message? = none,
  last_swap: LastSwap? = none,
}
  claim @slot < @log.slots.size
  claim @choice < @offers.songs.size or (@choice == 0 and not @is_confirming)

  // The list is never out of date: each song in it fits, in this slot of this log.
  claim every id in @offers.songs {
    @log.songs.has(id) and fits(@log.value, @slot, @log.songs.at(id))
  }

  // Nor is it ever incomplete: it's the whole library's answer for this slot and what's typed.
  claim @library.is_loaded_in(@log.value)
  claim @offers == Offers(@log.value, @slot, @library.matches(@typed))

  // Since the last swap, nothing else in the log has changed.
  claim if @last_swap is some(last) { @log.is_one_swap_from(last.log.value, last.slot) }

  // Moving, searching, reloading and cancelling don't lose the chance to take it back.
  claim every pub method except [confirm_swap, take_back] {
    identical(@last_swap, old @last_swap) and identical(@file, old @file)
  }

  // A message stays until a newer one replaces it, or it's dismissed.
  claim every pub method except [confirm_swap, take_back, reload_library, dismiss_message] {
    @message == old @message
  }

  claim every method except [dismiss_message] {
    if old @message is not none { @message is not none }
  }

  // The gap stays the one that it was opened with.
  claim every pub method { @log.gap == (old @log).gap }

  // Only a reload changes the library. Taking back a swap adds the old song to the log's own.
  claim every pub method except [reload_library] {
    identical(@library, old @library)
      and every id in @library.ids { @log.songs.at(id) == (old @log).songs.at(id) }
  }

  claim every pub method except [reload_library, take_back] {
    identical(@log.songs, (old @log).songs)
  }

  // Only a confirmed swap, or taking one back, changes a slot's song or its time.
  claim every pub method except [confirm_swap, take_back] {
    @log.slots == (old @log).slots and every at in 0..@log.slots.size {
      if @log.has_song(at) { @log.song_in(at) == (old @log).song_in(at) }
    }
  }

  // While the dialog is open, it goes on asking about the same song and slot.
  claim every method {
    if old @is_confirming and @is_confirming {
      @slot == old @slot and @chosen_song() == (old self).chosen_song()
    }
  }

pub fn App.open(log_path: Path, library_path: Path, gap: Size) -> App {
  claim if succeeds { result.log.gap == gap }
  claim if succeeds { result.last_swap is none }
  claim if succeeds {
    any files.read_library(_) returned songs { result.library.lists(result.log.value, songs) }
  }

  (file, opened) = files.open_log(log_path, gap)
  var log = opened
  library = Library.load(edit log, files.read_library(library_path))
  offers = Offers(log, 0, library.matches(""))
  App {
    file: Frozen.of(file),
    library_path,
    library: Frozen.of(library),
    log: Frozen.of(log),
    offers,
  }
}

pub fn App.move_to(edit self, slot: Size) {
  require slot < @log.slots.size
  claim @slot == slot and @typed == old @typed

  @show_offers(@log, @library, slot, @typed)
}

pub fn App.search_for(edit self, typed: Str) {
  claim @slot == old @slot and @typed == typed

  @show_offers(@log, @library, @slot, typed)
}

// Every change to what the list depends on goes through here. The list is made afresh, with the
// choice at its top and no dialog.
fn App.show_offers(
  edit self,
  take log: Frozen<Log>,
  take library: Frozen<Library>,
  slot: Size,
  typed: Str,
) {
  require slot < log.slots.size
  proved require library.is_loaded_in(log.value)
  proved require if @last_swap is some(last) { log.is_one_swap_from(last.log.value, last.slot) }

  @offers = Offers(log.value, slot, library.matches(typed))
  @log = log
  @library = library
  @slot = slot
  @typed = typed
  @choice = 0
  @is_confirming = false
}

pub fn App.dismiss_message(edit self) { @message = none }

pub fn App.choose(edit self, choice: Size) {
  require choice < @offers.songs.size
  claim @choice == choice and @slot == old @slot and @typed == old @typed

  @choice = choice
  @is_confirming = false
}

// Returns the song that's selected in the list.
pub fn App.chosen_song(self) -> read Song {
  require @choice < @offers.songs.size

  @log.songs.at(@offers.songs[@choice])
}

// Picks up edits to the library file, such as the removal of a track that won't play.
pub fn App.reload_library(edit self) {
  claim @slot == old @slot and @typed == old @typed

  // The library is all that was read, or else stays as it was.
  claim files.read_library called
  claim every files.read_library(_) returned songs { @library.lists(@log.value, songs) }
  claim if files.read_library failed _ {
    identical(@library, old @library) and identical(@log, old @log)
  }

  songs = files.read_library(@library_path) catch e {
    @message = :failed("Not reloaded: {e.message}")
    return
  }

  var log = copy @log.value
  library = Library.load(edit log, songs)
  @show_offers(Frozen.of(log), Frozen.of(library), @slot, @typed)
  @message = :done("The library has {songs.size.with_noun("song", "songs")}")
}

pub fn App.ask_to_swap(edit self) {
  claim @is_confirming == not @offers.songs.is_empty()
  claim @slot == old @slot and @offers == old @offers and @choice == old @choice

  @is_confirming = not @offers.songs.is_empty()
}

pub fn App.cancel_swap(edit self) { @is_confirming = false }

// `after` is the app's log with the chosen song in the chosen slot, and the same start.
spec fn is_swap_of(after: Log, app: App) -> Bool {
  app.is_confirming
    and after.slots.size == app.log.slots.size
    and after.slots[0].start == app.log.slots[0].start
    and every at in 0..after.slots.size {
      if app.log.has_song(at) {
        after.has_song(at)
          and after.song_in(at)
            == if at == app.slot { app.chosen_song() } else { app.log.song_in(at) }
      } else {
        after.slots[at].content == app.log.slots[at].content
      }
    }
}

// In `after`, each slot has moved as the fills have it move, and no fixed break has moved at all.
spec fn is_retimed_from(after: Log, app: App) -> Bool {
  app.is_confirming and after.slots.size == app.log.slots.size and every at, was in app.log.slots {
    change = app.chosen_song().length - app.log.slots[app.slot].length
    after.slots[at].start == was.start + shift_of(app.log.value, app.slot, change, at)
      and after.slots[at].start + after.slots[at].length
        == was.start + was.length + shift_of(app.log.value, app.slot, change, at + 1)
      and if was.content is :break(pause) and pause.timing is :fixed {
        after.slots[at].start == was.start
      }
  }
}

// The screen takes the new log only once the file has it.
pub fn App.confirm_swap(edit self) {
  require @is_confirming
  claim identical(@log, old @log) or (LogFile.saved_with returned _)
  claim before LogFile.saved_with(_, saved) { is_separated(saved) }

  // There's one save, which has the chosen song in the chosen slot and changes no other song.
  claim LogFile.saved_with.calls.size == 1
  claim before LogFile.saved_with(_, saved) { is_swap_of(saved, old self) }
  claim before LogFile.saved_with(_, saved) { is_retimed_from(saved, old self) }

  // The screen says that it's saved just if it is, and then shows the log that was saved.
  claim (@message is some(:done(_))) == (LogFile.saved_with returned _)
  claim every LogFile.saved_with(_, saved) returned file {
    identical(@log.value, saved) and identical(@file.value, file)
  }

  claim @slot == old @slot and not @is_confirming

  // A swap that's saved becomes the one to take back, and one that isn't leaves the one before it.
  claim if LogFile.saved_with returned _ {
    @last_swap is some(last)
      and last.slot == @slot
      and identical(last.log, old @log)
      and identical(last.file, old @file)
  } else {
    identical(@last_swap, old @last_swap) and @file.text == (old @file).text
  }

  @is_confirming = false
  var swapped = copy @log.value
  swapped.swap(@slot, @offers.songs[@choice]) catch _ { panic("an offer fits") }
  file = @file.saved_with(swapped) catch e {
    @report_failed_save(:swap, e)
    return
  }

  last = LastSwap { slot: @slot, log: @log, file: @file }
  @show_saved(:swap, file, swapped, @slot)
  @last_swap = last
}

// As with a swap, the screen takes the old log only once the file has it.
pub fn App.take_back(edit self) {
  require not @is_confirming

  // There's one save if there's a swap to take back and the log kept the gap before it, or else
  // none.
  claim LogFile.restored_to.calls.size
    == if old @last_swap is some(last) and is_separated(last.log.value) { 1 } else { 0 }
  claim before LogFile.restored_to(file, earlier) {
    identical(file, (old @file).value)
      and old @last_swap is some(last)
      and identical(earlier, last.file.value)
      and is_separated(last.log.value)
  }

  // The screen says "Taken back" just if that save succeeded. The log and its text are then as they
  // were before the swap, which can't be taken back again. Otherwise only the message changes.
  claim (@message is some(:done(_))) == (LogFile.restored_to returned _)
  claim if @message is some(:done(_)) {
    old @last_swap is some(last)
      and @log.is_same_as(last.log.value)
      and @file.text == last.file.text
      and @slot == last.slot
      and @typed == ""
      and @last_swap is none
  } else {
    identical(@log, old @log)
      and identical(@last_swap, old @last_swap)
      and @file.text == (old @file).text
      and @slot == old @slot
      and @typed == old @typed
      and @choice == old @choice
  }

  // Whatever the old log was like, no artist is left too close.
  claim if @message is some(:done(_)) { is_separated(@log.value) }

  last = @last_swap else {
    @message = :failed("No swap to take back")
    return
  }

  var restored = copy @log.value
  restored.take_back(last.slot, last.log.value) catch pair {
    artist = last.log.song_in(pair.later).artist
    starts = [pair.earlier, pair.later].map(slot => time_text(@log.slots[slot].start)).join(" and ")
    @refuse(:take_back, "{artist} would be too close again, in the slots at {starts}")
    return
  }

  file = @file.restored_to(last.file.value) catch e {
    @report_failed_save(:take_back, e)
    return
  }

  @show_saved(:take_back, file, restored, last.slot)
}

// Takes on a log that has just been saved with another song in this slot, and clears the search.
// The swap before it can no longer be taken back.
fn App.show_saved(edit self, change: Change, take file: LogFile, take log: Log, slot: Size) {
  require @log.has_song(slot), log.has_song(slot)
  proved require @library.is_loaded_in(log)
  claim @message is some(:done(_)) and @last_swap is none
  claim identical(@file.value, file) and identical(@log.value, log)
  claim @slot == slot and @typed == "" and not @is_confirming

  @message = :done("{change.done}: {log.song_in(slot).title} replaces {@log.song_in(slot).title}")
  @last_swap = none
  @file = Frozen.of(file)
  @show_offers(Frozen.of(log), @library, slot, "")
}

fn App.report_failed_save(edit self, change: Change, failure: SaveFailure) {
  claim @message is some(:failed(_))
  claim if failure is :in_doubt(_, file) {
    identical(@file.value, file)
  } else {
    identical(@file, old @file)
  }

  match failure {
    :not_saved(reason) => @refuse(change, reason)
    :in_doubt(reason, file) => {
      @file = Frozen.of(file)
      @message = :failed(
        "The file may have {change.in_file}, but saving didn't finish: {reason}. {change.retry}"
      )
    }
  }
}

fn App.refuse(edit self, change: Change, reason: Str) {
  @message = :failed("{change.not_done}: {reason}")
}
