// Plays an author at the keyboard, with no terminal.
import io
import extra/term_ui as ui
import extra/tui { Frame }
import ./app { App }
import ./book { Book }
import ./folder { Folder }
import ./view

pub const escape = "\x1b"
pub const down = "\x1b[B"
pub const page_up = "\x1b[5~"
pub const page_down = "\x1b[6~"
pub const shift_tab = "\x1b[Z"
pub const clear_line = "\x15"

pub data Author { app: App, session: ui.Session }

pub fn Author.new(size: (Int, Int) = (80, 24), book: Book = Book {}) -> Author {
  var author = Author { app: App(Folder("book"), book), session: ui.Session(size) }
  author.press("")
  author
}

// Starts a new book's first figure from this text, in a.txt, and then presses the keys.
pub fn editing(text: Str, keys: Str = "") -> Author {
  write("a.txt", text)
  var author = Author()
  author.press("na\r{keys}")
  author
}

// Starts the program again, on the book that's saved.
pub fn reopening() -> Author {
  var author = Author(), folder = Folder("book")
  book = folder.load()
  author.app = App(folder, book)
  author
}

pub fn Author.frame(edit self) -> Frame {
  @session.render((edit provider) => with ui.View = edit provider { view.show(edit @app) })
}

// Returns what's on the screen after these keys.
pub fn Author.screen_after(edit self, keys: Str) -> Text {
  @session.send_keys(keys, uses_alt: false)
  @frame().text()
}

// Returns what the program says after these keys, if anything.
pub fn Author.message_after(edit self, keys: Str) -> Text? {
  @press(keys)
  @app.message?.text
}

pub fn Author.is_warned(self) -> Bool { @app.message?.is_warning else panic("nothing was said") }

// Returns what's in reverse video.
pub fn Author.highlighted(edit self) -> Text { ui.highlighted_text(@frame()) }

pub fn Author.press(edit self, keys: Str) { _ = @screen_after(keys) }

// Puts a newer capture in a.txt, and returns the screen after it's loaded.
pub fn Author.load(edit self, text: Str) -> Text {
  write("a.txt", text)
  @screen_after("r\r")
}

// Exports the book, and returns the text and then the SVG of each of these figures.
pub fn Author.exports(edit self, names: [Str] = ["a"]) -> List<Text> {
  @press("e")
  names.flat_map(name => ["txt", "svg"].map(kind => io.read_text("book/exported/{name}.{kind}")))
}

// Puts a file in the book's folder.
pub fn write(name: Str, contents: [u8]) {
  root: Path = "book"
  io.make_folders("book/v2")
  io.save(root.inside(name) else panic("{name} isn't inside the folder"), contents)
}
