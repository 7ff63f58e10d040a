// songswap LOG LIBRARY --gap DURATION
//
// Finds replacement songs for the slots of a music log.
import cli
import io
import screen_io { ScreenIo }
import system
import terminal
import extra/term_ui as ui
import ./app { App }
import ./files { LogFile }
import ./separation { is_separated }
import ./view

// Swaps songs from LIBRARY into the music log LOG.
data Options {
  log: cli.File,
  library: cli.File,
  gap: Gap,  // the least time between plays by one artist, such as 30m
}

Options is cli.Cli { log as "LOG", library as "LIBRARY", gap as "--gap DURATION" }

type Gap = Duration where it >= 0s, "can't be negative"

// How long the program has to finish after a signal such as SIGTERM.
const time_to_stop = 5s

// Only a confirmed swap, or taking one back, writes a file. A swap saves a log that keeps the gap.
claim never uses files except [files.read, LogFile.saved_with, LogFile.restored_to]
claim never uses LogFile.saved_with except [App.confirm_swap]
claim never uses LogFile.restored_to except [App.take_back]
claim before LogFile.saved_with(_, saved) { is_separated(saved) }

// Takes over the terminal, runs the view until it ends, and then puts the terminal back.
fn run_on_screen(edit app: App) -> ui.Ending {
  // No key can put another log, with another gap, in this one's place.
  claim never uses App.open

  (ending, received) = terminal.full_screen(time_to_stop, screen => with ScreenIo = screen.io() {
    ui.run(edit app, (edit draft, edit provider) => with ui.View = edit provider {
      view.show(edit draft)
    })
  })

  // If a signal stopped the program, it exits by that signal once main has returned.
  if received is some(signal) { Signals.exit_with_signal(signal) }
  ending
}

pub fn main() -> u8 {
  // The screen starts with the gap that was given, rounded up to a whole second.
  claim before run_on_screen(app) {
    any cli.read<Options>(_, _, _, _, _) returned given {
      (app.log.gap - 1) * 1_000_000 < given.gap.micros() <= app.log.gap * 1_000_000
    }
  }

  options = cli.read<Options>("songswap") catch e { return cli.report(e) }

  // Airtimes are whole seconds, so a fraction of one needs the next.
  gap = options.gap.micros().ceil_div(1_000_000)
  var app = App.open(options.log.path(), options.library.path(), gap) catch e {
    return io.report(1, "songswap: {system.unquoted_line(e.message)}")
  }

  ending = run_on_screen(edit app) catch e {
    return io.report(1, "songswap: can't use the terminal: {e}")
  }

  match ending {
    :quit => 0
    :interrupted => 130  // as a shell reports Ctrl-C
  }
}
