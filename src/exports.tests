// What an export says of the files that it leaves behind.
import io
import system { FakeDisk }
import ./author { Author, escape, write }

with Fs, Disk, FileInfo, FileControl = FakeDisk.new()

// Each figure has a box on its one word.
fn exported_book(names: [Str]) -> Author {
  var author = Author()
  for name in names {
    write("{name}.txt", "alpha")
    author.press("n{name}.txt\rb\r{escape}")
  }

  author.press("e")
  author
}

test "an export warns of a deleted figure's files, and removes nothing" {
  var author = exported_book(["a", "b", "c"])
  write("exported/notes.md", "mine")
  write("a.txt", "gamma")
  screen = author.screen_after("Rkde").words().list().join(" ")  // The message is wrapped.
  expect screen.contains("Exported 1 figure") and screen.contains("still to place: figure 1.")
  expect screen.contains("2 files belong to no figure: b.svg and b.txt.")
  expect io.list_names("book/exported").size == 7

  undone = author.screen_after("ue")
  expect undone.contains("Exported 2 figures") and not undone.contains("no figure")
}
