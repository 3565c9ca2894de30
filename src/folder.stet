// The book's folder, which has the captures, the saved book and the exported figures. No other
// module touches a file.
import io
import ./book { Book }
import ./capture { Capture }
import ./page { Page }
import ./saved
import ./svg

pub const book_file = "callouts.json"
pub const export_folder = "exported"

pub type Folder {
  path: Path,
  conflict: Int? = none,                   // the conflict file that saves go to, by its number
  last_bytes: Frozen<List<u8>>? = none,    // what was last read from `save_file`, or written to it
  failed_bytes: Frozen<List<u8>>? = none,  // what a save that failed may have left there
}

pub fn Folder.new(take path: Path) -> Folder { Folder { path } }

// While this is held, another copy of the program can't open the book and save over our changes.
pub fn Folder.lock(self) -> io.Lock { io.lock("{@path}/", wait: 200ms) }

pub fn Folder.load(edit self) -> Book {
  // Only a missing file counts as an empty book.
  claim if succeeds {
    saved.decode returned _ or io.read failed io.Error { reason: :missing, .. }
  }

  bytes = io.read("{@path}/{book_file}") catch io.Error { reason: :missing, .. } { return Book {} }
  book = saved.decode(bytes)
  @last_bytes = Frozen.of(bytes)
  book
}

fn conflict_file(number: Int) -> Text { "callouts.conflict-{number}.json" }

fn is_saved_book(name: Str) -> Bool {
  digits = name.trim_suffix(".json").cut('-').1 else return name == book_file
  digits.to_int() is some(number) and number > 0 and name == conflict_file(number)
}

// Once a save has found callouts.json changed from outside, this is true for the rest of the run.
pub fn Folder.has_conflict(self) -> Bool { @conflict is not none }

pub fn Folder.save_file(self) -> Text {
  if @conflict is some(number) { conflict_file(number) } else { book_file }
}

fn Folder.save_path(self) -> Path {
  if @conflict is some(number) { "{@path}/{conflict_file(number)}" } else { "{@path}/{book_file}" }
}

pub fn Folder.save(edit self, book: Book) {
  bytes = Frozen.of(saved.encode(book).into_bytes())

  // A save can fail after its bytes are in place, as when the folder can't be synced.
  if @file_holds(@failed_bytes) { @last_bytes = @failed_bytes }
  @failed_bytes = none
  while @is_file_taken() { (@conflict, @last_bytes) = ((@conflict else 0) + 1, none) }

  @failed_bytes = bytes
  if @has_conflict() and @last_bytes is none {
    io.save_new(@save_path(), bytes.value)
  } else {
    io.save(@save_path(), bytes.value)
  }

  (@last_bytes, @failed_bytes) = (bytes, none)
}

// Says whether `save_file` is someone else's. A conflict file is ours once we've written it.
fn Folder.is_file_taken(self) -> Bool {
  if @has_conflict() { return @last_bytes is none and io.exists(@save_path()) }
  not @file_holds(@last_bytes) and io.stat(@save_path()) is not none
}

fn Folder.file_holds(self, expected: Frozen<List<u8>>?) -> Bool {
  bytes = expected else return false
  stat = io.stat(@save_path()) else return false
  stat.kind is :file and stat.size == bytes.value.size and io.read(@save_path()) == bytes.value
}

pub type Refusal = outside | not_a_file | exported

pub Refusal is Shown {
  fn text(self) -> LogLine {
    match self {
      :outside => "a capture has to be inside the book's folder"
      :not_a_file => "that isn't an ordinary file"
      :exported => "a capture can't be among the exported figures, which get overwritten"
    }
  }
}

fn Folder.locate(self, name: Str) -> Path {
  if name.is_empty() { @path } else { @path.inside(name) else fail Refusal.outside }
}

// Returns the files and folders that a partly typed path could go on to. A folder ends in a slash.
// Links aren't looked through yet, since the runtime prints a warning at one that leads outside.
pub fn Folder.complete(self, typed: Str) -> List<Text> {
  name_start = typed.find_last('/').map(slash => slash + 1) else 0
  (parent, prefix) = (typed[..name_start], typed[name_start..])
  if parent == "/" { fail Refusal.outside }

  var found = List<Text>()
  for entry in io.list(@locate(parent.trim_suffix("/"))) {
    is_hidden = is_saved_book(entry.name) or (entry.name.starts_with(".") and prefix.is_empty())
    if is_hidden or not entry.name.starts_with(prefix) { continue }
    if entry.stat.kind is :file | :link { found.push("{parent}{entry.name}") }
    if entry.stat.kind is :folder { found.push("{parent}{entry.name}/") }
  }

  found
}

// This is false for what can't be looked at, and reading it then says why.
pub fn Folder.is_folder(self, name: Str) -> Bool {
  (io.stat(@locate(name)) catch _ { none })?.kind is some(:folder)
}

pub fn Folder.read_capture(self, source: Str) -> Capture {
  path = @locate(source)

  // Reading a named pipe would freeze the screen.
  if io.stat(path) is some(stat) and stat.kind is not :file { fail Refusal.not_a_file }
  exports: Path = "{@path}/{export_folder}"
  if io.exists(exports) and io.is_within(path, exports) { fail Refusal.exported }

  Capture(io.read_text(path))
}

// The numbers of the figures that weren't exported, and of those whose lines may mislead.
pub data Warnings { held_back: List<Int>, crowded: List<Int> }

// Writes each figure that has no flags.
pub fn Folder.export(self, book: Book) -> Warnings {
  claim before svg.draw(page) { Page.for_export returned some(page) }
  claim before Page.as_text(page) { Page.for_export returned some(page) }
  claim if succeeds {
    every index, entry in book.entries {
      result.held_back.has(index + 1) == (entry.figure.flags.size > 0)
    }
  }

  exports: Path = "{@path}/{export_folder}"
  io.make_folders(exports)

  var held_back = List<Int>(), crowded = List<Int>()
  for index, entry in book.entries {
    if Page.for_export(book, index) is some(page) {
      io.save("{exports}/{entry.name}.svg", svg.draw(page))
      io.save("{exports}/{entry.name}.txt", page.as_text())
      if page.layout.is_crowded() { crowded.push(index + 1) }
    } else {
      held_back.push(index + 1)
    }
  }

  Warnings { held_back, crowded }
}

// Returns the .svg and .txt files among the exports that belong to no figure, in order of name.
pub fn Folder.stray_exports(self, book: Book) -> List<Text> {
  figures = Set.of(book.entries.map(entry => "{entry.name}"))
  var strays = List<Text>()
  for file in io.list("{@path}/{export_folder}") {
    (stem, some("svg" | "txt")) = file.name.cut_last('.') else continue
    if file.stat.kind is :file | :link and not figures.has(stem) { strays.push(file.name) }
  }

  strays
}
