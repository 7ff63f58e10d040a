// The files that the producer named.
import io
import ./format
import ./log { Log }
import ./song { Song }

pub data Failure { message: Text }

// Why a save failed, and whether the file may have the new log all the same.
pub type SaveFailure = not_saved(Text) | unfinished(Text)

// `text` is what the file held when this program last read or wrote it.
pub type LogFile { path: Path, text: Text }

pub fn open_log(path: Path, gap: Size) -> (LogFile, Log) {
  claim if succeeds { result.1.slots.size > 0 and result.1.gap == gap }

  text = read_file(path)
  log = format.parse_log(text, gap) catch e { fail invalid(path, e) }
  (LogFile { path, text }, log)
}

// Brings the file up to date with the log that was read from it.
pub fn LogFile.saved_with(self, log: Log) -> LogFile {
  claim if succeeds { io.update returned _ }
  claim if succeeds { result.text == format.rewrite_log(@text, log) }
  claim before io.update(path, _, _, _) { identical(path, @path) }
  claim never uses files except [io.update, io.read]

  @overwritten_with(format.rewrite_log(@text, log))
}

// Puts back the very text that the file had earlier.
pub fn LogFile.restored_to(self, earlier: LogFile) -> LogFile { @overwritten_with(earlier.text) }

// This won't write over a change that someone else has made.
fn LogFile.overwritten_with(self, text: Str) -> LogFile {
  io.update(@path, contents => {
    // A save that failed at its last sync has left the new text there, and may be tried again.
    is_ours = contents is some(bytes) and (bytes == @text.bytes or bytes == text.bytes)
    if not is_ours {
      fail SaveFailure.not_saved("the log file has changed. Quit and open it again")
    }

    copy text.bytes
  }) catch io.Error(e) {
    // The error doesn't say whether the new file had taken the old one's place.
    reason = "{e.unquoted()}"
    left = io.read(@path) catch _ { fail SaveFailure.unfinished(reason) }
    if left == text.bytes { fail SaveFailure.unfinished(reason) }
    fail SaveFailure.not_saved(reason)
  }

  LogFile { path: @path, text }
}

pub fn read_library(path: Path) -> List<Song> {
  text = read_file(path)
  format.parse_library(text) catch e { fail invalid(path, e) }
}

fn read_file(path: Path) -> Text {
  io.read_text(path) catch e { fail Failure { message: "{e.unquoted()}" } }
}

fn invalid(path: Path, error: format.Error) -> Failure {
  Failure { message: "{path.display()}: {error.message()}" }
}
