// callouts FOLDER
//
// Edits the annotated figures of the book in FOLDER, and saves them there as they change.
import cli
import io
import screen_io { ScreenIo }
import system
import terminal
import extra/term_ui as ui
import ./app { App }
import ./folder { Folder, book_file }
import ./saved
import ./view

// Puts callouts on the text captures in FOLDER, and keeps them attached when those change.
data Options { folder: cli.File }

Options is cli.Cli { folder as "FOLDER" }

// How long the program has to finish after a signal such as SIGTERM.
const time_to_stop = 5s
const save_interval = 500ms

// A book is never saved over one that couldn't be read, or without taking the folder's lock.
claim before Folder.save(_, _) { Folder.lock returned _ and Folder.load returned _ }

// Takes over the terminal, runs the view until it ends, and then puts the terminal back.
fn run_on_screen(edit app: App) -> ui.Ending {
  options = ui.Options { uses_mouse: false, uses_alt: false }
  (ending, received) = terminal.full_screen(time_to_stop, screen => with ScreenIo = screen.io() {
    ui.run(edit app, options, (edit draft, edit provider) => with ui.View = edit provider {
      view.show(edit draft)
      if not draft.is_saved and ui.every("save", save_interval) { draft.save() }
    })
  })

  // If a signal stopped the program, it exits by that signal once main has returned.
  if received is some(signal) { Signals.exit_with_signal(signal) }
  ending
}

fn save_at_exit(edit app: App) {
  app.save()
  if app.conflict_warning() is some(warning) {
    Log.line("callouts: {system.unquoted_line(warning)}")
  }
}

fn main() -> u8 {
  options = cli.read<Options>("callouts") catch e { return cli.report(e) }
  var folder = Folder(options.folder.path())
  _lock = folder.lock() catch e {
    if e.reason is :busy {
      return io.report(1, "callouts: that book is already open somewhere else")
    }

    return io.report(1, "callouts: can't open the folder: {e}")
  }

  book = folder.load() catch e { return io.report(1, "callouts: can't read {book_file}: {e}") }
  var app = App(folder, book)
  ending = run_on_screen(edit app) catch e {
    save_at_exit(edit app)
    return io.report(1, "callouts: can't use the terminal: {e}")
  }

  save_at_exit(edit app)
  if app.save_problem is some(problem) {
    Console.print(saved.encode(app.book))
    return io.report(
      1,
      "callouts: can't save {app.folder.save_file()}, so it's printed above: {system.unquoted_line(problem)}",
    )
  }

  if app.folder.has_conflict() { return 1 }
  match ending {
    :quit => 0
    :interrupted => 130  // as a shell reports Ctrl-C
  }
}
