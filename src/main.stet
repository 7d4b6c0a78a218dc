// tankledger FILE
//
// Shows a board of tanks and the cohorts of fish in them, until the technician quits.
import cli
import io
import screen_io { ScreenIo }
import system
import terminal
import zone { Zone }
import extra/term_ui as ui
import ./app { App }
import ./book
import ./view

// Nothing is written except by recording an entry or undoing one.
claim never uses files except [files.read, book.Book.record, book.Book.undo]

// Keeps a ledger of fish cohorts and their tanks in FILE.
data Options { file: cli.File }

Options is cli.Cli { file as "FILE" }

// How long the program has to finish after a signal such as SIGTERM.
const time_to_stop = 5s

// Takes over the terminal, runs the view until it ends, and then puts the terminal back.
fn run_on_screen(edit app: App, local: Zone) -> ui.Ending {
  (ending, received) = terminal.full_screen(time_to_stop, screen => with ScreenIo = screen.io() {
    ui.run(edit app, (edit draft, edit provider) => with ui.View = edit provider {
      view.show(edit draft, local.to_local(Clock.now()).date)
    })
  })

  // If a signal stopped the program, it exits by that signal once main has returned.
  if received is some(signal) { Signals.exit_with_signal(signal) }
  ending
}

fn main() -> u8 {
  options = cli.read<Options>("tankledger") catch e { return cli.report(e) }
  local = zone.local(system.time_zone()) catch e { return io.report(2, "tankledger: {e}") }
  path = options.file.path()
  loaded = book.load(path) catch e {
    return match e {
      book.BadLine(line) => io.report(1, "tankledger: {system.unquoted_line(line.message())}")
      io.Error(error) => io.report(1, "tankledger: {error}")
    }
  }

  var app = App.new(path, loaded)
  ending = run_on_screen(edit app, local) catch e {
    return io.report(1, "tankledger: can't use the terminal: {e}")
  }

  match ending {
    :quit => 0
    :interrupted => 130  // as a shell reports Ctrl-C
  }
}
