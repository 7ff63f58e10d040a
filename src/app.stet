// The state of the interface, and what the producer can do to it. This module knows nothing about
// the screen.
import ./files { LogFile }
import ./log { Log }
import ./search { Library, Offers }
import ./separation { keeps_gap }

// The state is copied at each key, so its large parts are Frozen.
pub type App {
  file: Frozen<LogFile>,
  library: Frozen<Library>,
  pub readonly log: Frozen<Log>,
  pub readonly slot: Size = 0,
  pub readonly typed: Text = "",
  pub readonly offers: Offers,
  // A position in `offers.songs`, or 0 if there are none.
  pub readonly choice: Size = 0,
}
  claim @slot < @log.slots.size
  claim @choice < @offers.songs.size or @choice == 0

  // The list is never out of date: each song in it keeps the gap, in this slot of this log.
  claim every id in @offers.songs {
    @log.songs.has(id) and keeps_gap(@log.value, @slot, @log.songs.at(id))
  }

pub fn App.open(log_path: Path, library_path: Path, gap: Size) -> App {
  (file, opened) = files.open_log(log_path, gap)
  var log = opened
  library = Library.load(edit log, files.read_library(library_path))
  offers = Offers(log, 0, library.matches(""))
  App { file: Frozen.of(file), library: Frozen.of(library), log: Frozen.of(log), offers }
}

pub fn App.move_to(edit self, slot: Size) {
  require slot < @log.slots.size

  @show_offers(slot, @typed)
}

pub fn App.search_for(edit self, typed: Str) { @show_offers(@slot, typed) }

fn App.show_offers(edit self, slot: Size, typed: Str) {
  require slot < @log.slots.size

  @offers = Offers(@log.value, slot, @library.matches(typed))
  @slot = slot
  @typed = typed
  @choice = 0
}

pub fn App.choose(edit self, choice: Size) {
  require choice < @offers.songs.size or choice == 0

  @choice = choice
}
