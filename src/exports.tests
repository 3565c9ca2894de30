// What an export says of the files that it leaves behind, and of the figures that need work.
import io
import system { FakeDisk }
import ./app { App }
import ./author { Author, escape, write }
import ./book { Book, Entry }
import ./folder { Folder }

with Fs, Disk, FileInfo, FileControl = FakeDisk.new()

// Each figure has a box on its one word.
fn exported_book(names: [Str]) -> Author {
  var author = Author()
  for name in names {
    write("{name}.txt", "alpha")
    author.press("n{name}.txt\rb\r{escape}")
  }

  author.press("e")
  author
}

test "an export warns of a deleted figure's files, and removes nothing" {
  var author = exported_book(["a", "b", "c"])
  write("exported/notes.md", "mine")
  write("a.txt", "gamma")
  screen = author.screen_after("Rkde").words().list().join(" ")  // The message is wrapped.
  expect screen.contains("Exported 1 figure") and screen.contains("still to place: figure 1.")
  expect screen.contains("2 files belong to no figure: b.svg and b.txt.")
  expect io.list_names("book/exported").size == 7

  undone = author.screen_after("ue")
  expect undone.contains("Exported 2 figures") and not undone.contains("no figure")
}

test "a figure that's moved keeps its files, which get its new number" {
  var author = exported_book(["a", "b"])
  author.press("kJe")
  expect io.read_text("book/exported/a.txt").contains("  Figure 2. a\n")
  expect io.read_text("book/exported/b.txt").contains("  Figure 1. b\n")
  expect not author.is_warned()
}

test "a new figure takes over a deleted one's files, with no warning" {
  for (folder, text) in [("c1", "one"), ("c2", "two")] {
    io.make_folders("book/{folder}")
    write("{folder}/out.txt", text)
  }

  var author = Author()
  author.press("nc1/out.txt\r{escape}")
  expect author.exports(["out"])[0] == "  one\n\n  Figure 1. out\n"
  expect author.message_after("d") == "Figure 1 is deleted. Press u to bring it back."

  author.press("nc2/out.txt\r")
  expect author.exports(["out"])[0] == "  two\n\n  Figure 1. out\n"
  expect not author.is_warned()
}

// These are in order of name.
table Leftover   | path: Str       | is_counted: Bool {
  longer_name    | "a-2.svg"       | true
  backup         | "a.svg.bak"     | false
  two_extensions | "a.svg.txt"     | true
  deleted_image  | "b.svg"         | true
  deleted_text   | "b.txt"         | true
  no_dot         | "btxt"          | false
  notes          | "notes.md"      | false
  in_a_folder    | "old.svg/b.svg" | false
  handmade       | "read me.txt"   | true
}

test "an export counts just the files of no figure, and names the first three" (
  leftovers: List<Leftover>,
  is_flagged: Bool,
) {
  var author = exported_book(["a"])
  io.make_folders("book/exported/old.svg")
  for file in leftovers { write("exported/{file.path}", "old") }
  if is_flagged { write("a.txt", "gamma") }
  author.press("Re")

  message = author.app.message else panic("an export always says something")
  strays = Leftover.all.filter(file => file.is_counted and leftovers.has(file))
  expect message.is_warning == (is_flagged or strays.size > 0)
  expect message.text.contains("{strays.size} file") == (strays.size > 0)
  expect Leftover.all.filter(file => message.text.contains(file.path)) == strays.first_items(3)
  for file in leftovers { expect Fs.files["book/exported/{file.path}"] == "old" }
}

test "a leftover file's name can't send commands to the terminal" {
  var author = exported_book([])
  write("exported/\x1b[2J.txt", "old")
  screen = author.screen_after("e")
  expect screen.contains("1 file belongs to no figure") and not screen.contains(escape)
}

// The first figure has an unconfirmed callout. Then come the flagged ones, and the crowded ones.
fn export_screen(flagged: Size, crowded: Size) -> Text {
  write("a.txt", "forge 1.4")
  write("b.txt", "alpha")
  write("c.txt", "x".repeat(66))
  var author = Author((80, 24))
  author.press("na.txt\rwb\r~{escape}nb.txt\rb\r{escape}nc.txt\r{"Va\r".repeat(4)}{escape}")
  write("a.txt", "forge 1.5")
  write("b.txt", "gamma")
  author.press("R")

  var book = Book {}
  for kind, count in [1, flagged, crowded] {
    for at in 0..count {
      book.entries.push(Entry { ..author.app.book.entries[kind], name: "{kind}-{at}" })
    }
  }

  author.app = App(Folder("book"), book)
  author.screen_after("e").words().list().join(" ")
}

test "hundreds of flagged figures don't push the count of unconfirmed callouts off the screen" {
  screen = export_screen(400, 0)
  expect screen.contains("figure 2, 3, 4, 5, 6, 7, 8, 9, 10, 11 and 390 more.")
  expect screen.contains("1 unconfirmed")
}

type Count = Int where 0 <= it <= 25

test "each of an export's lists names its first ten figures, and counts the rest" (
  flagged: Count,
  crowded: Count,
) {
  screen = export_screen(flagged, crowded)
  expect screen.contains("1 unconfirmed")
  for (heading, first, count) in [("to place:", 2, flagged), ("the notes:", 2 + flagged, crowded)] {
    named = List.filled_by(count, at => "{first + at}").first_items(10).join(", ")
    rest: Text = if count > 10 { " and {count - 10} more" } else { "" }
    expect if count > 0 {
      screen.contains("{heading} figure {named}{rest}.")
    } else {
      not screen.contains(heading)
    }
  }
}
