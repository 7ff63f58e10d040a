// The logs, libraries and small helpers that the tests share.
import system { FakeDisk }
import extra/tui
import ./log { Entry, Log }
import ./song { Song }
import ./times { TimeOfDay }

// With a gap of 10 minutes, Nina Simone's two plays have a minute to spare.
pub const log_text = """
  # Friday night
  23:45:00 | 4:00 | Nina Simone | Sinnerman
  23:49:00 | 4:00 | Can | Vitamin C
  23:53:00 | 3:00 | Wire | Mannequin
  23:56:00 | 4:00 | Björk | Jóga
  00:00:00 | 3:00 | Nina Simone | Lilac Wine
  """

pub const library_text = """
  4:12 | Nick Drake | Pink Moon
  2:59 | Neil Young | Harvest Moon
  4:00 | Television | Marquee Moon
  3:30 | Nina Simone | Feeling Good
  """

// The log once Pink Moon is in its second slot.
pub const swapped_text = """
  # Friday night
  23:45:00 | 4:00 | Nina Simone | Sinnerman
  23:49:00 | 4:12 | Nick Drake | Pink Moon
  23:53:12 | 3:00 | Wire | Mannequin
  23:56:12 | 4:00 | Björk | Jóga
  00:00:12 | 3:00 | Nina Simone | Lilac Wine
  """

// Two fills lead up to the news. Together they can shrink by 1:20, or grow by as much.
pub const news_log = """
  00:40:00 | 3:00 | Wire | Mannequin
  00:43:00 | 4:00 | Can | Spoon
  00:47:00 | 0:10 | [Ident]
  00:47:10 | 3:00 | Low | Words
  00:50:10 | 0:40 | [Link] fill 0:20 to 1:00
  00:50:50 | 4:00 | Sade | Cherish
  00:54:50 | 0:10 | [Ident]
  00:55:00 | 3:30 | Toto | Africa
  00:58:30 | 1:30 | [Bed] fill 0:30 to 2:30
  01:00:00 | 3:00 | [News] fixed
  01:03:00 | 3:00 | Low | Sunflower
  01:06:00 | 4:00 | Moby | Porcelain
  """

pub const news_library = """
  4:15 | Yes | Roundabout
  4:50 | Blur | Tender
  5:20 | Pulp | Sunrise
  5:21 | Muse | Bliss
  2:40 | Ash | Goldfinger
  2:39 | Beck | Loser
  3:30 | Air | Remember
  4:30 | Toto | Rosanna
  """

pub const four_song_library = """
  4:15 | Yes | Roundabout
  4:50 | Blur | Tender
  2:40 | Ash | Goldfinger
  3:30 | Air | Remember
  """

// This log and library come from different places, and spell names in different ways.
pub const blues_log = """
  22:00:00 | 3:00 | B.B. King | The Thrill Is Gone
  22:03:00 | 4:00 | Wire | Mannequin
  22:07:00 | 3:00 | Low | Words
  """

pub const typeset_library = """
  3:30 | B. B. King | Sweet Little Angel
  3:00 | B. B. King | The Thrill Is Gone
  4:10 | Journey | Don’t Stop Believin’
  3:13 | Fleetwood Mac | Don't Stop
  2:50 | The Go\u{2010}Go’s | Vacation
  """

pub fn disk() -> FakeDisk {
  var station = FakeDisk.new()
  station.files["log.txt"] = copy log_text.bytes
  station.files["library.txt"] = copy library_text.bytes
  station
}

pub fn log_of_songs(gap: Size, first_start: TimeOfDay, songs: [Song]) -> Log {
  Log(gap, first_start, songs.map(song => Entry.song(song)))
}

// Returns the last that a program showed on the full screen, given all that it wrote there.
pub fn screen_from(output: [u8]) -> Text {
  leave_full_screen = "\x1b[?1049l"
  var pane = tui.Pane.new(80, 24, 0)
  _ = pane.push(output.cut_bytes(leave_full_screen).0)
  pane.frame(0).text()
}
