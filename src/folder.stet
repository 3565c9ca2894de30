// The book's folder, which has the captures, the saved book and the exported figures. No other
// module touches a file.
import io
import ./book { Book }
import ./capture { Capture }
import ./saved

pub const book_file = "callouts.json"

pub type Folder { path: Path }

pub fn Folder.new(take path: Path) -> Folder { Folder { path } }

// While this is held, another copy of the program can't open the book and save over our changes.
pub fn Folder.lock(self) -> io.Lock { io.lock("{@path}/", wait: 200ms) }

pub fn Folder.load(self) -> Book {
  bytes = io.read("{@path}/{book_file}") catch io.Error { reason: :missing, .. } { return Book {} }
  saved.decode(bytes)
}

pub fn Folder.save(self, book: Book) { io.save("{@path}/{book_file}", saved.encode(book)) }

pub type Refusal = outside | not_a_file

pub Refusal is Shown {
  fn text(self) -> LogLine {
    match self {
      :outside => "a capture has to be inside the book's folder"
      :not_a_file => "that isn't an ordinary file"
    }
  }
}

fn Folder.locate(self, name: Str) -> Path {
  if name.is_empty() { @path } else { @path.inside(name) else fail Refusal.outside }
}

// Returns the files and folders that a partly typed path could go on to. A folder ends in a slash.
pub fn Folder.complete(self, typed: Str) -> List<Text> {
  name_start = typed.find_last('/').map(slash => slash + 1) else 0
  (parent, prefix) = (typed[..name_start], typed[name_start..])
  if parent == "/" { fail Refusal.outside }

  var found = List<Text>()
  for entry in io.list(@locate(parent.trim_suffix("/"))) {
    is_hidden = entry.name == book_file or (entry.name.starts_with(".") and prefix.is_empty())
    if is_hidden or not entry.name.starts_with(prefix) { continue }
    if entry.stat.kind is :file { found.push("{parent}{entry.name}") }
    if entry.stat.kind is :folder { found.push("{parent}{entry.name}/") }
  }

  found
}

pub fn Folder.read_capture(self, source: Str) -> Capture {
  path = @locate(source)

  // Reading a named pipe would freeze the screen.
  if io.stat(path) is some(stat) and stat.kind is not :file { fail Refusal.not_a_file }
  Capture(io.read_text(path))
}
