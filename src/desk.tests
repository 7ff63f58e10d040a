// A producer's desk, which runs the real view on the fake disk, with no terminal.
import system { FakeDisk }
import extra/term_ui as ui
import extra/tui
import ./app { App }
import ./fixtures {
  blues_log, four_song_library, library_text, log_text, news_library, news_log, typeset_library,
}
import ./keys { down }
import ./view

// Each file of tests that uses a desk needs this line too.
with Fs, Disk, FileInfo, FileControl = FakeDisk.new()

// What a desk opens. Those with the news start in Spoon's slot, and have room for the whole log.
pub table Station | log: Str  | library: Str      | gap: Size | rows: Int | slot: Size {
  friday          | log_text  | library_text      | 600       | 24        | 0
  blues           | blues_log | typeset_library   | 1800      | 24        | 0
  news            | news_log  | news_library      | 300       | 40        | 1
  four_songs      | news_log  | four_song_library | 300       | 40        | 1
}

pub data Desk { app: App, session: ui.Session }

// Writes the station's files, and opens them. A test can replace any part of the station.
pub fn Desk.new(
  station: Station = :friday,
  log: Str? = none,
  library: Str? = none,
  gap: Size? = none,
  size: (Int, Int)? = none,
) -> Desk {
  write_log(log else station.log)
  write_library(library else station.library)
  var desk = Desk {
    app: App.open("log.txt", "library.txt", gap else station.gap),
    session: ui.Session.new(size else (80, station.rows)),
  }

  _ = desk.render()
  _ = desk.press(down.repeat(station.slot))
  desk
}

pub fn Desk.render(edit self) -> tui.Frame {
  @session.render((edit provider) => with ui.View = edit provider { view.show(edit @app) })
}

// Returns the screen after these keys, with single spaces between its words.
pub fn Desk.press(edit self, typed: Str) -> Text {
  @session.send_keys(typed)
  @render().text().words().list().join(" ")
}

// Returns the titles in the list.
pub fn Desk.offered(self) -> List<Text> { @app.offers.songs.map(id => @app.log.songs.at(id).title) }

// Returns each run of lit letters on the screen.
pub fn Desk.lit(edit self) -> List<Text> {
  lit = @render().runs().flat_map(row => row.filter(run => run.style.color == :green))
  lit.map(run => run.text)
}

pub fn write_log(text: Str) { Fs.files["log.txt"] = copy text.bytes }

pub fn write_library(text: Str) { Fs.files["library.txt"] = copy text.bytes }

pub fn saved_log() -> Text { Fs.files["log.txt"].utf8_lossy() }
