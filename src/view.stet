// The screen as a whole: the log's panel and its keys, the message, and Ctrl-T, Ctrl-R and Ctrl-Q.
// The search is in picker.stet and the dialog in dialog.stet, each with its own keys.
import extra/term_ui as ui
import extra/tui { Style }
import ./app { App }
import ./clashes
import ./dialog
import ./focus
import ./log { Log }
import ./picker
import ./times { change_text, length_text, time_text }

const muted = Style { dim: true }
const alarm = Style { color: :red, bold: true }
const moved = Style { color: :yellow }

const slot_columns = [
  ui.TableColumn { title: "Start", width: :fixed(8) },
  ui.TableColumn { title: "Moved", width: :fixed(8), align: :right },
  ui.TableColumn { title: "Length", width: :fixed(8), align: :right },
  ui.TableColumn { title: "Artist", width: :weighted(2) },
  ui.TableColumn { title: "Title", width: :weighted(3) },
]

// This runs again after every key, so change the state only inside a handler.
pub fn show(edit app: App) {
  claim app.log.gap == (old app).log.gap

  // Only Esc dismisses a message.
  claim before App.dismiss_message(_) {
    last ui.is_pressed(key, _, _) returned true and key is :escape
  }

  picker.with_search_number((edit search_number) => {
    log_panel(edit app, edit search_number)
    picker.show(edit app, search_number)
  })

  if not app.is_confirming and ui.is_pressed(:char('t'), mods: :ctrl, help: "take back") {
    app.take_back()
    if app.message is some(:done(_)) { ui.focus(focus.log) }
  }

  if ui.is_pressed(:char('r'), mods: :ctrl, help: "reload the library") { app.reload_library() }
  if ui.is_pressed(:char('q'), mods: :ctrl, help: "quit") { ui.quit() }
  match app.message {
    some(:done(text)) => ui.label(text, style: Style { color: :green })
    some(:failed(text)) => ui.text(text, style: alarm)
    none => ui.label(hint(), style: muted)
  }

  ui.key_help()
  if app.is_confirming { dialog.show(edit app) }
}

// The widgets' own keys aren't in the help line.
fn hint() -> Str {
  if ui.has_focus(focus.search) {
    "Up and Down choose a song, and Enter swaps it in."
  } else {
    "Up and Down choose a slot. Type to find a song for it."
  }
}

fn log_panel(edit app: App, edit search_number: Int) {
  claim app.log.gap == (old app).log.gap

  ui.panel("Log, with artists {length_text(app.log.gap)} apart", () => {
    slot = ui.table_list(focus.log, slot_columns, app.log.slots.size, app.slot, (at, column) => {
      slot_cell(app.log.value, at, column)
    })

    if slot != app.slot { app.move_to(slot) }
    if ui.is_pressed(:enter, help: "choose a song") { ui.focus(focus.search) }
    if ui.is_pressed(:escape) { app.dismiss_message() }
    ui.on_event(event => start_search(edit app, edit search_number, event))

    hour = app.log.hour_of(app.slot)
    ui.label(hour.summary(), style: if hour.drift == 0 { muted } else { moved })
  })
}

// Typing in the log begins a new search.
fn start_search(edit app: App, edit search_number: Int, event: tui.Event) -> Bool {
  claim app.log.gap == (old app).log.gap

  match event {
    :key(:char(letter), :plain) => picker.begin_search(edit app, edit search_number, "{letter}")
    :paste(text) => picker.begin_search(edit app, edit search_number, text.words().list().join(" "))
    else => return false
  }

  ui.focus(focus.search)
  true
}

fn slot_cell(log: Log, at: Size, column: Size) {
  require at < log.slots.size

  // The artist's cell is drawn, and has the mark just if the play is too close to another.
  claim ui.label called
  claim before ui.label(text, _, _, _, _) {
    name = artist_or_break(log, at)
    if column == 3 {
      text == if clashes.has_clash(log, at) { "! {name}" } else { name }
    }
  }

  slot = log.slots[at]
  shift = slot.start - slot.planned_start
  match column {
    0 => ui.label(time_text(slot.start))
    1 => ui.label(if shift == 0 { "" } else { change_text(shift) }, style: moved, align: :right)
    2 => ui.label(length_text(slot.length), align: :right)
    3 if clashes.has_clash(log, at) => ui.label("! {artist_or_break(log, at)}", style: alarm)
    3 => ui.label(artist_or_break(log, at))
    else => ui.label(title_or_timing(log, at))
  }
}

fn artist_or_break(log: Log, at: Size) -> Text {
  match log.slots[at].content {
    :song(_) => log.song_in(at).artist
    :break(pause) => "[{pause.name}]"
  }
}

fn title_or_timing(log: Log, at: Size) -> Text {
  match log.slots[at].content {
    :song(_) => log.song_in(at).title
    :break(pause) => pause.timing.words()
  }
}
