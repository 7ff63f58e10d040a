// The files that the producer named.
import io
import ./format
import ./log { Log }
import ./song { Song }

pub data Failure { message: Text }

// Why a save failed, and whether the file may have the new log all the same. If so, the next try
// should use this LogFile.
pub type SaveFailure = not_saved(Text) | unfinished(Text, LogFile)

pub type LogFile {
  path: Path,
  // What the file held when this program last read or saved it.
  pub readonly text: Text,
  // False if that save found that someone else had already put the text there.
  is_own: Bool = false,
  // What this program may have written since, in a save that didn't finish.
  unfinished: Text? = none,
}

pub fn open_log(path: Path, gap: Size) -> (LogFile, Log) {
  claim if succeeds { result.1.slots.size > 0 and result.1.gap == gap }

  text = read_file(path)
  log = format.parse_log(text, gap) catch e { fail invalid(path, e) }
  (LogFile { path, text }, log)
}

// Brings the file up to date with the log that was read from it.
pub fn LogFile.saved_with(self, log: Log) -> LogFile {
  claim if succeeds { io.update returned _ }
  claim if succeeds { result.text == format.rewrite_log(@text, log) }
  claim before io.update(path, _, _, _) { identical(path, @path) }
  claim never uses files except [io.update, io.read]

  @overwritten_with(format.rewrite_log(@text, log))
}

// Puts back the very text that the file had earlier.
pub fn LogFile.restored_to(self, earlier: LogFile) -> LogFile {
  claim if succeeds { io.update returned _ }
  claim if succeeds { result.text == earlier.text }
  claim before io.update(path, _, _, _) { identical(path, @path) and @is_own }
  claim never uses files except [io.update, io.read]

  if not @is_own {
    fail SaveFailure.not_saved("someone else had already made the same swap")
  }

  @overwritten_with(earlier.text)
}

// This won't write over a change that someone else has made.
fn LogFile.overwritten_with(self, text: Str) -> LogFile {
  var is_own = false
  io.update(@path, contents => {
    // A save that failed at its last sync has left the new text there, and may be tried again.
    is_unchanged = contents is some(bytes) and bytes == @text.bytes
    if not (is_unchanged or (contents is some(found) and found == text.bytes)) {
      fail SaveFailure.not_saved("the log file has changed. Quit and open it again")
    }

    is_own = is_unchanged or @unfinished == text
    copy text.bytes
  }) catch io.Error(e) {
    // The error doesn't say whether the new file had taken the old one's place.
    reason = "{e.unquoted()}"
    in_doubt = LogFile { ..self, unfinished: if is_own { text } else { @unfinished } }
    left = io.read(@path) catch _ { fail SaveFailure.unfinished(reason, in_doubt) }
    if left == text.bytes { fail SaveFailure.unfinished(reason, in_doubt) }
    fail SaveFailure.not_saved(reason)
  }

  LogFile { path: @path, text, is_own }
}

pub fn read_library(path: Path) -> List<Song> {
  text = read_file(path)
  format.parse_library(text) catch e { fail invalid(path, e) }
}

fn read_file(path: Path) -> Text {
  io.read_text(path) catch e { fail Failure { message: "{e.unquoted()}" } }
}

fn invalid(path: Path, error: format.Error) -> Failure {
  Failure { message: "{path.display()}: {error.message()}" }
}
