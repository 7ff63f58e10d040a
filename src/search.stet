// Finds library songs by typed letters, and keeps those that can go in a slot.
import idmap { Id }
import unicode
import extra/fuzzy
import ./log { Log }
import ./opening { Opening }
import ./refusals { Refusal, fits, is_true_reason }
import ./song { Song, plain_spelling }

pub type Library { pub readonly ids: List<Id<Song>>, names: List<Text> }
  claim @ids.size == @names.size

// Each id is a song that this log holds, and is searched by that song's own name.
pub spec fn Library.is_loaded_in(self, log: Log) -> Bool {
  every at, id in @ids {
    log.songs.has(id) and @names[at] == search_name(log.songs.at(id))
  }
}

// The library has just these songs, in this order.
pub spec fn Library.lists(self, log: Log, songs: [Song]) -> Bool {
  @ids.size == songs.size
    and every at, id in @ids { log.songs.has(id) and log.songs.at(id) == songs[at] }
}

// Makes these the songs that can be swapped into the log.
pub fn Library.load(edit log: Log, songs: [Song]) -> Library {
  claim result.is_loaded_in(log) and result.lists(log, songs)

  Library { ids: log.load_library(songs), names: songs.map(song => search_name(song)) }
}

fn search_name(song: Song) -> Text { plain_spelling("{song.artist} {song.title}") }

// The matcher splits words only at ASCII's spaces.
fn query(typed: Str) -> fuzzy.Query { fuzzy.query(unicode.words(plain_spelling(typed)).join(" ")) }

// Returns every song that matches, with the best first.
pub fn Library.matches(self, typed: Str) -> List<Id<Song>> {
  // The matcher has room for the whole library, and all that it finds is returned, in its order.
  claim if query(typed).best_match_indexes(@names, @ids.size) returns found {
    result.size == found.size and every rank, at in found { result[rank] == @ids[at] }
  }

  query(typed).best_match_indexes(@names, @names.size).map(index => @ids[index])
}

// The matches that can't go in the slot: how many there are, and the best one with its reason.
pub data HeldBack { count: Size, best: Id<Song>, reason: Refusal }

pub data Offers { songs: List<Id<Song>>, held_back: HeldBack? }

// The slot's own song is neither offered nor held back, and nor is any song in a break's slot.
pub spec fn can_replace(log: Log, at: Size, id: Id<Song>) -> Bool {
  log.has_song(at)
    and log.songs.get(id) is some(song)
    and not song.is_same_track(log.song_in(at))
    and fits(log, at, song)
}

spec fn is_held_back(log: Log, at: Size, id: Id<Song>) -> Bool {
  log.has_song(at)
    and log.songs.get(id) is some(song)
    and not song.is_same_track(log.song_in(at))
    and not fits(log, at, song)
}

// A song is offered if it fits, and isn't the one that's being replaced.
pub fn Offers.new(log: Log, at: Size, matches: [Id<Song>]) -> Offers {
  require at < log.slots.size

  // Just the matches that can replace the song are offered, and they keep their ranking.
  claim result.songs == matches.filter(id => can_replace(log, at, id))

  // The count is exact, and the reason is a true one for the best of those songs.
  spec refused = matches.filter(id => is_held_back(log, at, id))
  claim match result.held_back {
    none => refused.is_empty()
    some(held) => held.count == refused.size
      and refused.first() == held.best
      and is_true_reason(held.reason, log, at, log.songs.at(held.best))
  }

  if not log.has_song(at) { return Offers { songs: [], held_back: none } }

  opening = Opening(log, at)
  var songs = List<Id<Song>>(), held_back: HeldBack? = none
  for id in matches {
    song = log.songs.at(id)
    if song.is_same_track(log.song_in(at)) { continue }
    match opening.refusal(song) {
      none => songs.push(id)
      some(reason) => if edit held_back is some(held) {
        held.count += 1
      } else {
        held_back = HeldBack { count: 1, best: id, reason }
      }
    }
  }

  Offers { songs, held_back }
}

// One character as a person sees it, and whether it's one of those that were typed.
pub data Letter { text: Text, is_lit: Bool }

pub data LitSong { artist: List<Letter>, title: List<Letter> }

pub fn light(song: Song, typed: Str) -> LitSong {
  name = search_name(song)
  offsets = query(typed).match_offsets(name)
  LitSong {
    artist: letters(song.artist, 0, offsets),
    title: letters(song.title, name.size - searched_size(song.title), offsets),
  }
}

// `first` is where the text begins in the name that the offsets refer to.
fn letters(text: Str, first: Int, offsets: [Size]) -> List<Letter> {
  var result = List<Letter>(), start = first
  for grapheme in unicode.graphemes(text) {
    end = start + searched_size(grapheme)
    result.push(Letter { text: grapheme, is_lit: offsets.any(offset => start <= offset < end) })
    start = end
  }

  result
}

// A letter or a mark may have one size in the file, and another in the name that's searched.
fn searched_size(text: Str) -> Size { plain_spelling(text).size }
