// The files that the producer named.
import io
import ./format
import ./log { Log }
import ./song { Song }

pub data Failure { message: Text }

pub type SaveFailure =
  // The file doesn't have the new text, for this reason.
  | not_saved(Text)
  // The save failed, but the file has the new text or can't be read to tell. The next try should
  // use this LogFile.
  | in_doubt(Text, LogFile)

// Who put a text in the file. Ctrl-T may take back only this program's own change.
type Author = this_program | someone_else

// A save that succeeds sets `text` and `author`, and clears `maybe_written`. One that ends in doubt
// changes only `maybe_written`, which may therefore be set whoever the author is.
pub type LogFile {
  path: Path,
  // What the file held when this program last read or saved it.
  pub readonly text: Text,
  // Who put that text there. It's none until the first save.
  author: Author? = none,
  // What this program may have written over it since, in a save that ended in doubt.
  maybe_written: Text? = none,
}

pub fn open_log(path: Path, gap: Size) -> (LogFile, Log) {
  claim if succeeds { result.1.slots.size > 0 and result.1.gap == gap }

  text = read_file(path)
  log = format.parse_log(text, gap) catch e { fail invalid(path, e) }
  (LogFile { path, text }, log)
}

// Brings the file up to date with the log that was read from it.
pub fn LogFile.saved_with(self, log: Log) -> LogFile {
  claim if succeeds { io.update returned _ }
  claim if succeeds { result.text == format.rewrite_log(@text, log) }
  claim if fails :in_doubt(_, file) { file.text == @text }
  claim before io.update(path, _, _, _) { identical(path, @path) }
  claim never uses files except [io.update, io.read]

  @overwritten_with(format.rewrite_log(@text, log))
}

// Puts back the very text that the file had earlier.
pub fn LogFile.restored_to(self, earlier: LogFile) -> LogFile {
  claim if succeeds { io.update returned _ }
  claim if succeeds { result.text == earlier.text }
  claim if fails :in_doubt(_, file) { file.text == @text }
  claim before io.update(path, _, _, _) { identical(path, @path) and @author == :this_program }
  claim never uses files except [io.update, io.read]

  if @author != :this_program {
    fail SaveFailure.not_saved("someone else had already made the same swap")
  }

  @overwritten_with(earlier.text)
}

// This won't write over a change that someone else has made.
fn LogFile.overwritten_with(self, text: Str) -> LogFile {
  var author: Author? = none
  io.update(@path, found => {
    author = @author_of(text, found)
    if author is none {
      fail SaveFailure.not_saved("the log file has changed. Quit and open it again")
    }

    copy text.bytes
  }) catch io.Error(e) {
    fail @failure_after(e, text, author)
  }

  LogFile { path: @path, text, author }
}

// Returns whose change it would be to save this text, given what's found in the file. Returns none
// if the file has some other change, which the save would lose.
fn LogFile.author_of(self, text: Str, found: [u8]?) -> Author? {
  bytes = try found
  if bytes == @text.bytes { return :this_program }
  if bytes != text.bytes { return none }

  // The text is there already. A save of ours may have left it, and then failed at its last sync.
  if @maybe_written == text { :this_program } else { :someone_else }
}

// Works out what a failed save has left, since its error doesn't say whether the new file had taken
// the old one's place. `author` is none if the save didn't get as far as reading the file.
fn LogFile.failure_after(self, error: io.Error, text: Str, author: Author?) -> SaveFailure {
  reason = "{error.unquoted()}"
  may_have_text = (io.read(@path) == text.bytes) catch _ { true }
  if not may_have_text { return :not_saved(reason) }

  maybe_written = if author == :this_program { text } else { @maybe_written }
  :in_doubt(reason, LogFile { ..self, maybe_written })
}

pub fn read_library(path: Path) -> List<Song> {
  text = read_file(path)
  format.parse_library(text) catch e { fail invalid(path, e) }
}

fn read_file(path: Path) -> Text {
  io.read_text(path) catch e { fail Failure { message: "{e.unquoted()}" } }
}

fn invalid(path: Path, error: format.Error) -> Failure {
  Failure { message: "{path.display()}: {error.message()}" }
}
