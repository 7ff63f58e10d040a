// The lower half of the screen, and its keys: what's been typed, the songs that could go in the
// slot, and why others can't.
import bytes
import extra/term_ui as ui
import extra/tui { Run, Style }
import ./app { App }
import ./focus
import ./log { Log }
import ./search { HeldBack, Letter }
import ./times { change_text, length_text, time_text }

// A reason wraps, since its times come after names of any length. The list needs room too.
const max_summary_rows = 4

const lit = Style { color: :green, bold: true, underline: true }

const song_columns = [
  ui.TableColumn { title: "Length", width: :fixed(8), align: :right },
  ui.TableColumn { title: "Change", width: :fixed(8), align: :right },
  ui.TableColumn { title: "Artist", width: :weighted(2) },
  ui.TableColumn { title: "Title", width: :weighted(3) },
]

// A text input keeps its cursor until its text is changed for it, and a new search may have the
// same text as the last. So each search has a number, which gives it an input of its own. This
// keeps that number from one key to the next.
pub fn with_search_number(children: fn(edit Int)) {
  ui.with_state("search number", "", 0, bytes.try_decode<Int>, bytes.encode_to<Int>, children)
}

pub fn begin_search(edit app: App, edit search_number: Int, typed: Str) {
  claim app.slot == (old app).slot and app.typed == typed and search_number != old search_number

  search_number += 1
  app.search_for(typed)
}

pub fn show(edit app: App, search_number: Int) {
  claim app.log.gap == (old app).log.gap

  ui.panel(heading(app.log.value, app.slot), () => {
    var typed = copy app.typed, is_entered = false
    ui.component("{search_number}", () => {
      is_entered =
        ui.text_input(focus.search, edit typed, placeholder: "Type part of a title or an artist")
    })

    if typed != app.typed { app.search_for(typed) }

    song_list(edit app)
    ui.column(height: :at_most(max_summary_rows), () => {
      ui.text(summary(app), style: Style { dim: not app.offers.songs.is_empty() })
    })

    if is_entered { app.ask_to_swap() }
    if ui.is_pressed(:escape, help: "back to the log") {
      app.dismiss_message()
      app.search_for("")
      ui.focus(focus.log)
    }
  })
}

fn heading(log: Log, at: Size) -> Text {
  start = time_text(log.slots[at].start)
  match log.slots[at].content {
    :song(_) => "Replace {log.song_in(at).title} at {start}"
    :break(pause) => "{pause.name} at {start}"
  }
}

fn song_list(edit app: App) {
  // There's a row for every offer.
  claim before ui.table_list(_, _, rows, _, _, _, _, _) { rows == (old app).offers.songs.size }

  choice = ui.table_list(
    "songs",
    song_columns,
    app.offers.songs.size,
    app.choice,
    takes_focus: false,
    (row, column) => song_cell(app, row, column),
  )
  if choice != app.choice { app.choose(choice) }
}

fn song_cell(app: App, row: Size, column: Size) {
  song = app.log.songs.at(app.offers.songs[row])
  change = Int(song.length) - app.log.song_in(app.slot).length
  match column {
    0 => ui.label(length_text(song.length), align: :right)
    1 => ui.label(change_text(change), align: :right)
    2 => lit_label(search.light(song, app.typed).artist)
    else => lit_label(search.light(song, app.typed).title)
  }
}

fn lit_label(letters: [Letter]) {
  runs = letters.map(letter => {
    Run { text: letter.text, style: if letter.is_lit { lit } else { Style {} } }
  })

  ui.styled_text(runs, wraps: false)
}

fn summary(app: App) -> Text {
  if not app.log.has_song(app.slot) { return "A break can't be swapped" }
  if app.offers.held_back is some(held) {
    return "{held.count.with_commas()} held back. {reason_text(app.log.value, held)}"
  }

  if app.offers.songs.is_empty() { "No other song matches" } else { "" }
}

fn reason_text(log: Log, held: HeldBack) -> Text {
  song = log.songs.at(held.best)
  match held.reason {
    :moves_fixed(slot, shift) => {
      :break(pause) = log.slots[slot].content else panic("only a break is fixed")
      miss = "{length_text(shift.abs())} {if shift > 0 { "late" } else { "early" }}"
      "{song.title}: {pause.name} at {time_text(log.slots[slot].start)} would be {miss}"
    }
    :artist_nearby(slot) =>
      "{song.title}: {song.artist} also plays at {time_text(log.slots[slot].start)}"
    :too_short(pair, shortest) =>
      "{song.title}: under {length_text(shortest)} puts {log.song_in(pair.later).artist} too close"
    :too_long(pair, longest) =>
      "{song.title}: over {length_text(longest)} puts {log.song_in(pair.later).artist} too close"
    :clash_elsewhere(pair) => {
      starts = [pair.earlier, pair.later].map(slot => time_text(log.slots[slot].start))
      "{log.song_in(pair.later).artist} is too close already, at {starts.join(" and ")}"
    }
  }
}
