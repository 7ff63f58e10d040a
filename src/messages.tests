// How long a message stays on the screen.
import system { FakeDisk }
import ./desk { Desk, write_log }
import ./fixtures { news_log }
import ./keys { Input, ctrl_t, down, escape }

with Fs, Disk, FileInfo, FileControl = FakeDisk.new()

fn Desk.message(self) -> Text {
  match @app.message {
    some(:done(text) | :failed(text)) => text
    none => panic("the last key gave a message")
  }
}

test "a swap that's refused is reported until Esc is pressed outside the dialog" {
  var desk = Desk(:four_songs)
  refusal = "Not saved: the log file has changed. Quit and open it again"
  _ = desk.press("tender\r")
  write_log("{news_log}\n# checked")
  expect desk.press("yes").contains(refusal) and desk.app.typed == "es"
  expect desk.press("\r").contains(refusal) and desk.app.is_confirming
  expect desk.press(escape).contains(refusal) and not desk.app.is_confirming
  expect desk.press("\t{down}").contains(refusal) and desk.app.slot == 2

  // In the log, Esc keeps the search.
  screen = desk.press(escape)
  expect screen.contains("Up and Down choose a slot") and not screen.contains("Not saved")
  expect desk.app.typed == "es" and desk.app.slot == 2
}

test "Esc in the search clears the message too" {
  var desk = Desk(:four_songs)
  expect desk.press("{ctrl_t}ten").contains("No swap to take back")
  screen = desk.press(escape)
  expect screen.contains("Up and Down choose a slot") and not screen.contains("No swap")
  expect desk.app.typed.is_empty()
}

test "whatever is pressed, a message stays until there's a newer one or Esc outside the dialog" (
  inputs: List<Input>,
) {
  set_time_limit(120s)
  var desk = Desk(:four_songs)
  if each(false, true) { write_log("{news_log}\n# checked") }
  _ = desk.press("tender\ry")

  var message = desk.message()
  for input in inputs.first_items(30) {
    was_in_dialog = desk.app.is_confirming
    screen = desk.press(input.keys)
    if (if was_in_dialog { input is :yes } else { input is :reload | :undo }) {
      message = desk.message()
    } else if input is :back and not was_in_dialog {
      message = "Up and Down choose a"
    }

    // It comes straight after the lower panel, so the hint and a message are never both there.
    expect screen.contains("╯ {message}")
  }
}
