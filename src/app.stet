// The state of the interface, and what the producer can do to it. This module knows nothing about
// the screen.
import ./files { LogFile }
import ./log { Log }
import ./search { Library, Offers }
import ./separation { is_separated, keeps_gap }

pub type Notice = done(Text) | failed(Text)

// The state is copied at each key, so its large parts are Frozen.
pub type App {
  file: Frozen<LogFile>,
  library_path: Path,
  library: Frozen<Library>,
  pub readonly log: Frozen<Log>,
  pub readonly slot: Size = 0,
  pub readonly typed: Text = "",
  pub readonly offers: Offers,
  // A position in `offers.songs`, or 0 if there are none.
  pub readonly choice: Size = 0,
  pub readonly is_confirming: Bool = false,
  pub readonly notice: Notice? = none,
}
  claim @slot < @log.slots.size
  claim @choice < @offers.songs.size or (@choice == 0 and not @is_confirming)

  // The list is never out of date: each song in it keeps the gap, in this slot of this log.
  claim every id in @offers.songs {
    @log.songs.has(id) and keeps_gap(@log.value, @slot, @log.songs.at(id))
  }

  // Nor is it ever incomplete: it's the whole library's answer for this slot and what's typed.
  claim @library.is_loaded_in(@log.value)
  claim @offers == Offers(@log.value, @slot, @library.matches(@typed))

  // Only a reload changes the library.
  claim every method except [reload_library] {
    identical(@library, old @library) and identical(@log.songs, (old @log).songs)
  }

pub fn App.open(log_path: Path, library_path: Path, gap: Size) -> App {
  claim if succeeds {
    any files.read_library(_) returned songs { result.library.lists(result.log.value, songs) }
  }

  (file, opened) = files.open_log(log_path, gap)
  var log = opened
  library = Library.load(edit log, files.read_library(library_path))
  offers = Offers(log, 0, library.matches(""))
  App {
    file: Frozen.of(file),
    library_path,
    library: Frozen.of(library),
    log: Frozen.of(log),
    offers,
  }
}

pub fn App.move_to(edit self, slot: Size) {
  require slot < @log.slots.size
  claim @slot == slot and @typed == old @typed

  @show_offers(slot, @typed)
}

pub fn App.search_for(edit self, typed: Str) {
  claim @slot == old @slot and @typed == typed

  @show_offers(@slot, typed)
}

fn App.show_offers(edit self, slot: Size, typed: Str) {
  require slot < @log.slots.size

  @offers = Offers(@log.value, slot, @library.matches(typed))
  @slot = slot
  @typed = typed
  @choice = 0
  @is_confirming = false
  @notice = none
}

pub fn App.choose(edit self, choice: Size) {
  require choice < @offers.songs.size

  @choice = choice
}

// Picks up edits to the library file, such as the removal of a track that won't play.
pub fn App.reload_library(edit self) {
  claim @slot == old @slot and @typed == old @typed

  // The library is all that was read, or else stays as it was.
  claim files.read_library called
  claim every files.read_library(_) returned songs { @library.lists(@log.value, songs) }
  claim if files.read_library failed _ {
    identical(@library, old @library) and identical(@log, old @log)
  }

  songs = files.read_library(@library_path) catch e {
    @notice = :failed("Not reloaded: {e.message}")
    return
  }

  var log = copy @log.value
  library = Library.load(edit log, songs)
  @offers = Offers(log, @slot, library.matches(@typed))
  @library = Frozen.of(library)
  @log = Frozen.of(log)
  @choice = 0
  @is_confirming = false
  @notice = :done("The library has {songs.size.with_noun("song", "songs")}")
}

pub fn App.ask_to_swap(edit self) { @is_confirming = not @offers.songs.is_empty() }

pub fn App.cancel_swap(edit self) { @is_confirming = false }

// The screen takes the new log only once the file has it.
pub fn App.confirm_swap(edit self) {
  require @is_confirming
  claim identical(@log, old @log) or (LogFile.saved_with returned _)
  claim before LogFile.saved_with(_, saved) { is_separated(saved) }

  @is_confirming = false
  var swapped = copy @log.value
  swapped.swap(@slot, @offers.songs[@choice]) catch _ { panic("an offer keeps the gap") }
  file = @file.saved_with(swapped) catch e {
    @notice = :failed("Not saved: {e.message}")
    return
  }

  notice = "Saved: {swapped.song_in(@slot).title} replaces {@log.song_in(@slot).title}"
  @offers = Offers(swapped, @slot, @library.matches(""))
  @file = Frozen.of(file)
  @log = Frozen.of(swapped)
  @typed = ""
  @choice = 0
  @notice = :done(notice)
}
