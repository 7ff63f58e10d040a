// The state of the interface, and what the producer can do to it. This module knows nothing about
// the screen.
import ./files { LogFile }
import ./log { Log }

// The state is copied at each key, so its large parts are Frozen.
pub type App { file: Frozen<LogFile>, pub readonly log: Frozen<Log>, pub readonly slot: Size = 0 }
  claim @slot < @log.slots.size

pub fn App.open(log_path: Path, gap: Size) -> App {
  (file, log) = files.open_log(log_path, gap)
  App { file: Frozen.of(file), log: Frozen.of(log) }
}

pub fn App.move_to(edit self, slot: Size) {
  require slot < @log.slots.size

  @slot = slot
}
