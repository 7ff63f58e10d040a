// The files that the producer named.
import io
import ./format
import ./log { Log }
import ./song { Song }

pub data Failure { message: Text }

pub type LogFile { path: Path, text: Text }

pub fn open_log(path: Path, gap: Size) -> (LogFile, Log) {
  claim if succeeds { result.1.slots.size > 0 }

  text = read_file(path)
  log = format.parse_log(text, gap) catch e { fail invalid(path, e) }
  (LogFile { path, text }, log)
}

pub fn read_library(path: Path) -> List<Song> {
  text = read_file(path)
  format.parse_library(text) catch e { fail invalid(path, e) }
}

fn read_file(path: Path) -> Text {
  io.read_text(path) catch e { fail Failure { message: "{e.unquoted()}" } }
}

fn invalid(path: Path, error: format.Error) -> Failure {
  Failure { message: "{path.display()}: {error.message()}" }
}
