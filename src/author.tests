// Plays an author at the keyboard, with no terminal.
import io
import extra/term_ui as ui
import extra/tui { Frame }
import ./app { App }
import ./book { Book }
import ./folder { Folder }
import ./view

pub const escape = "\x1b"
pub const down = "\x1b[B"
pub const clear_line = "\x15"

pub data Author { app: App, session: ui.Session }

pub fn Author.new(size: (Int, Int) = (80, 24)) -> Author {
  var author = Author { app: App(Folder("book"), Book {}), session: ui.Session(size) }
  author.press("")
  author
}

pub fn Author.frame(edit self) -> Frame {
  @session.render((edit provider) => with ui.View = edit provider { view.show(edit @app) })
}

// Returns what's on the screen after these keys.
pub fn Author.screen_after(edit self, keys: Str) -> Text {
  @session.send_keys(keys, uses_alt: false)
  @frame().text()
}

// Returns what's in reverse video.
pub fn Author.highlighted(edit self) -> Text { ui.highlighted_text(@frame()) }

pub fn Author.press(edit self, keys: Str) { _ = @screen_after(keys) }

// Puts a file in the book's folder.
pub fn write(name: Str, contents: [u8]) {
  root: Path = "book"
  io.make_folders("book/v2")
  io.save(root.inside(name) else panic("{name} isn't inside the folder"), contents)
}
