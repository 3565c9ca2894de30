// Draws what may happen in a book's folder, and checks what's left there.
import file_details
import system { FakeDisk }
import ./author { Author, escape, write }

with Fs, Disk, FileInfo, FileControl = FakeDisk.new()

// How many calls to the disk work before one fails. A save makes fewer than the most.
type Calls = Int where 0 <= it <= 60

type Event = retitle | retitle_on_bad_disk(Calls) | pull | remove_book | take_conflict_name
type Events = List<Event> where it.size <= 12

fn with_one_figure() -> Author {
  run_as_written()
  write("a.txt", "alpha")
  var author = Author()
  author.press("n\r{escape}")
  author.app.save()
  author
}

fn retitle(edit author: Author, failing_calls: [Int] = []) {
  author.press("t!\r")
  Fs.failing_calls = failing_calls
  author.app.save()
  Fs.failing_calls = []
}

fn conflict_files() -> List<Text> {
  io.list_names("book").filter(name => name.starts_with("callouts.conflict"))
}

test "neither my work nor anyone else's is lost, whenever the disk fails" (events: Events) {
  var author = with_one_figure(), theirs = Map<Text, Text>(), was_pulled = false, was_warned = false
  for at, event in events + [:retitle] {
    match event {
      :retitle => retitle(edit author)
      :retitle_on_bad_disk(calls) => retitle(edit author, [calls])
      :pull => {
        (theirs[book_file], was_pulled) = ("pull {at}", true)
        write(book_file, "pull {at}")
      }
      :remove_book => {
        _ = theirs.swap_remove(book_file)
        io.remove("book/callouts.json")
      }
      :take_conflict_name => {
        name = "callouts.conflict-{conflict_files().size + 1}.json"
        theirs[name] = "theirs"
        write(name, "theirs")
      }
    }

    for name, contents in theirs { expect io.read_text("book/{name}") == contents }

    // The warning needs a cause, and then it stays.
    screen = author.screen_after("")
    is_warned = screen.contains("callouts.json has changed")
    expect if is_warned { was_pulled } else { not was_warned }
    was_warned = is_warned
    if is_warned {
      expect io.exists("book/callouts.json") == theirs.has(book_file)
    }

    if event is not :retitle | :retitle_on_bad_disk(_) { continue }
    if screen.contains("Not saved") {
      expect event is not :retitle
      continue
    }

    mine = conflict_files().filter(name => not theirs.has(name))
    expect if is_warned { mine is [name] and screen.contains(name) } else { mine.is_empty() }
    expect saved.decode(io.read("book/{mine.first() else book_file}")) == author.app.book
  }
}

test "a save that failed, however far it got, isn't taken for an outside change" {
  var author = with_one_figure()
  is_pulled = each(false, true)
  if is_pulled { write(book_file, "pulled") }

  calls = each(0..=60)
  retitle(edit author, [calls])
  if calls == 60 { expect author.app.is_saved }  // So no call was left out.
  retitle(edit author, [each(0, calls / 2, calls)])
  retitle(edit author)

  mine = if is_pulled { "callouts.conflict-1.json" } else { book_file }
  expect conflict_files().all(name => name == mine)
  expect saved.decode(io.read("book/{mine}")) == author.app.book
}

test "any change is a conflict, and it lasts even if callouts.json is put back" {
  var author = with_one_figure()
  original = io.read_text("book/callouts.json")
  io.remove("book/callouts.json")
  if each(true, false) {
    write(book_file, each("", original + "\n", original.replace("alpha", "gamma")))
  } else {
    io.make_folders("book/callouts.json")
  }

  retitle(edit author)
  io.remove("book/callouts.json")
  write(book_file, original)
  retitle(edit author)
  expect io.read_text("book/callouts.json") == original
  expect saved.decode(io.read("book/callouts.conflict-1.json")) == author.app.book
}

test "the conflict file takes the first number that's free" {
  var author = with_one_figure()
  io.make_folders("book/callouts.conflict-1.json")
  file_details.make_symlink("nowhere", "book/callouts.conflict-2.json")
  for name in ["callouts.conflict-4.json", book_file] { write(name, "theirs") }
  retitle(edit author)
  expect saved.decode(io.read("book/callouts.conflict-3.json")) == author.app.book
}

test "conflict files aren't offered as captures" {
  captures: List<Text> = ["callouts.conflict-1.txt", "callouts.conflict-notes.json", "run-1.json"]
  for name in captures { write(name, "") }
  for name in [book_file, "callouts.conflict-1.json", "callouts.conflict-12.json"] {
    write(name, "")
  }

  expect Folder("book").complete("") == captures + ["v2/"]
  expect Folder("book").complete("callouts.conflict-1.json").is_empty()
}
