// A Session runs the view with no terminal.
import ./fixtures { down }

with Fs, Disk, FileInfo, FileControl = fixtures.disk()

type Desk { app: App, session: ui.Session }

fn Desk.new(gap: Size = 600, size: (Int, Int) = (80, 24)) -> Desk {
  var desk = Desk { app: App.open("log.txt", gap), session: ui.Session.new(size) }
  _ = desk.render()
  desk
}

fn Desk.render(edit self) -> tui.Frame {
  @session.render((edit provider) => with ui.View = edit provider { show(edit @app) })
}

// Returns the screen after these keys, with single spaces between its words.
fn Desk.press(edit self, keys: Str) -> Text {
  @session.send_keys(keys)
  @render().text().words().list().join(" ")
}

test "the screen shows the log, and the end of the selected slot's hour" {
  var desk = Desk()
  screen = desk.press("")
  expect screen.contains("23:49:00 4:00 Can Vitamin C") and not screen.contains("!")
  expect screen.contains("The 23:00 hour ends at 00:00:00, no drift")
  expect desk.press(down.repeat(9)).contains("The 00:00 hour ends at 00:03:00, no drift")
}

test "plays that are already too close are marked" {
  var desk = Desk(gap: 661)
  expect desk.press("").count("! Nina Simone") == 2
}

test "a screen of any size can be drawn" (columns: u8, rows: u8) {
  _ = Desk(size: (Int(columns), Int(rows)))
}
