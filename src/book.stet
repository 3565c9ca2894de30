// All of an author's figures, in the order that her readers meet them.
import ./capture { Capture }
import ./figure { Figure }
import ./listing { Width }

const name_letters = ascii_set("abcdefghijklmnopqrstuvwxyz0123456789-")

// What a figure's exported files are called. It never changes, so the manuscript's links stay good.
pub type Name = Text
  where not it.is_empty() and it.bytes.all(byte => name_letters.has(byte)),
    "must be lower-case letters, digits and dashes"

pub data Entry {
  name: Name,
  title: Text,
  source: Text,  // the file that its capture was last loaded from, inside the book's folder
  figure: Frozen<Figure>,
  has_line_numbers: Bool = false,
}

pub data Book { width: Width = 72, entries: List<Entry> = [] }

pub fn Book.add(edit self, source: Str, take capture: Capture) {
  (folder, after_slash) = source.cut_last('/')
  file = after_slash else folder
  stem = if file.find_last('.') is some(dot) and dot > 0 { file[..dot] } else { file }
  figure = Frozen.of(Figure(capture))
  @entries.push(Entry { name: @unused_name(stem), title: stem, source, figure })
}

pub fn Book.toggle_line_numbers(edit self, index: Size) {
  // Nothing else changes, so neither does what's marked, folded, flagged or confirmed.
  claim @width == old @width, @entries.size == old @entries.size
  claim every at, was in old @entries {
    @entries[at] == Entry { ..was, has_line_numbers: was.has_line_numbers != (at == index) }
  }

  @entries[index].has_line_numbers = not @entries[index].has_line_numbers
}

fn Book.unused_name(self, stem: Str) -> Name {
  var letters = ""
  for byte in stem.lower_ascii().bytes {
    letters.push_char(if name_letters.has(byte) { Char(byte) } else { ' ' })
  }

  base: Text = if letters.is_blank() { "figure" } else { letters.words().list().join("-") }

  var name = base, copies = 1
  while @entries.any(entry => entry.name == name) {
    copies += 1
    name = "{base}-{copies}"
  }

  name
}

test "a figure is named after its capture, and no two share a name" {
  var book = Book {}
  for source in ["ch1/Git Log.txt", "ch2/git_log.txt", "日本"] { book.add(source, Capture("")) }
  expect book.entries.map(entry => "{entry.name}") == ["git-log", "git-log-2", "figure"]
  expect book.entries[0].title == "Git Log"
}

test "a capture whose name starts with a dot keeps that name" {
  var book = Book {}
  book.add("home/.bashrc", Capture(""))
  expect book.entries[0].name == "bashrc" and book.entries[0].title == ".bashrc"
}
