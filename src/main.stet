// pairing-desk [--demo] FILE
//
// Pairs the rounds of a club tournament and takes their results, on a full screen.
import cli
import io
import screen_io { ScreenIo }
import terminal
import extra/term_ui as ui
import ./app { App }
import ./demo
import ./storage
import ./view

// Pairs a club tournament and takes its results. The tournament is kept in FILE, which is created
// if it isn't there.
data Options {
  file: cli.File,
  demo: Bool,  // start a new FILE with a made-up club
}

Options is cli.Cli { file as "FILE" }

// How long the program has to finish after a signal such as SIGTERM.
const time_to_stop = 5s

// A pasted list has to arrive in one piece, or only its last piece would be added.
const screen_options = ui.Options { max_paste_bytes: Size.largest() }

// Takes over the terminal, runs the view until it ends, and then puts the terminal back.
fn run_on_screen(edit app: App) -> ui.Ending {
  (ending, received) = terminal.full_screen(time_to_stop, screen => with ScreenIo = screen.io() {
    ui.run(edit app, screen_options, (edit draft, edit provider) => with ui.View = edit provider {
      view.show(edit draft)
    })
  })

  // If a signal stopped the program, it exits by that signal once main has returned.
  if received is some(signal) { Signals.exit_with_signal(signal) }
  ending
}

fn main() -> u8 {
  options = cli.read<Options>("pairing-desk") catch e { return cli.report(e) }
  path = options.file.path()
  if options.demo {
    club = demo.club() catch _ { panic("the made-up club keeps the rules") }
    storage.create(path, club) catch e {
      if e.reason is :exists {
        return io.report(1, "pairing-desk: {e}. Leave out --demo to open it.")
      }

      return io.report(1, "pairing-desk: {e}")
    }
  }

  saved = storage.load(path) catch e {
    return match e {
      storage.Damaged(damage) =>
        io.report(1, "pairing-desk: that isn't a tournament file: {damage.reason}")
      io.Error(problem) => io.report(1, "pairing-desk: {problem}")
    }
  }

  var app = App.new(path, saved)
  ending = run_on_screen(edit app) catch e {
    return io.report(1, "pairing-desk: can't use the terminal: {e}")
  }

  match ending {
    :quit => 0
    :interrupted => 130  // as a shell reports Ctrl-C
  }
}
