// The dialog that asks whether to make a swap, and the keys that answer it.
import extra/term_ui as ui
import ./app { App }
import ./focus
import ./song { Song }
import ./times { length_text, time_text }

// Enter doesn't confirm, so that holding it down can't swap a song.
pub fn show(edit app: App) {
  require app.is_confirming

  // The song that's swapped in is the one that the dialog names.
  claim before App.confirm_swap(confirmed) {
    any ui.text(line, _, _, _) returned _ { line == "In   {song_text(confirmed.chosen_song())}" }
  }

  title = "Swap the song at {time_text(app.log.slots[app.slot].start)}?"
  ui.dialog("confirm", title, width: :fixed(64), () => {
    ui.text("Out  {song_text(app.log.song_in(app.slot))}")
    ui.text("In   {song_text(app.chosen_song())}")

    preview = app.log.preview(app.slot, app.chosen_song().length)
    if preview.fills_growth != 0 { ui.text(fills_text(preview.fills_growth)) }
    ui.text(preview.hour.summary())

    if ui.is_pressed(:char('y'), help: "swap and save") or ui.is_pressed(:char('Y')) {
      app.confirm_swap()
      ui.focus(focus.log)
    }

    if ui.is_pressed(:escape, help: "cancel") { app.cancel_swap() }

    // Any other character is a no, so that a search that's typed here by mistake can't reach a y.
    ui.on_event(event => {
      if event is not :key(:char(_), :plain) { return false }
      app.cancel_swap()
      true
    })

    ui.key_help()
  })
}

fn song_text(song: Song) -> Text { "{length_text(song.length)}  {song.title}, by {song.artist}" }

fn fills_text(growth: Int) -> Text {
  "Fills {if growth > 0 { "grow" } else { "shrink" }} by {length_text(growth.abs())}"
}
