// Draws what may happen in a book's folder, and checks what's left there.
import system { FakeDisk }
import ./author { Author, escape, write }

with Fs, Disk, FileInfo, FileControl = FakeDisk.new()

// How many calls to the disk work before one fails. A save makes fewer than the most.
type Calls = Int where 0 <= it <= 60

type Event = retitle | retitle_on_bad_disk(Calls) | pull | remove_book | take_conflict_name
type Events = List<Event> where it.size <= 12

fn with_one_figure() -> Author {
  run_as_written()
  write("a.txt", "alpha")
  var author = Author()
  author.press("n\r{escape}")
  author.app.save()
  author
}

fn retitle(edit author: Author, failing_calls: [Int] = []) {
  author.press("t!\r")
  Fs.failing_calls = failing_calls
  author.app.save()
  Fs.failing_calls = []
}

fn conflict_files() -> List<Text> {
  io.list_names("book").filter(name => name.starts_with("callouts.conflict"))
}

test "neither my work nor anyone else's is lost, whenever the disk fails" (events: Events) {
  var author = with_one_figure(), theirs = Map<Text, Text>(), was_pulled = false, was_warned = false
  for at, event in events + [:retitle] {
    match event {
      :retitle => retitle(edit author)
      :retitle_on_bad_disk(calls) => retitle(edit author, [calls])
      :pull => {
        (theirs[book_file], was_pulled) = ("pull {at}", true)
        write(book_file, "pull {at}")
      }
      :remove_book => {
        _ = theirs.swap_remove(book_file)
        io.remove("book/callouts.json")
      }
      :take_conflict_name => {
        name = "callouts.conflict-{conflict_files().size + 1}.json"
        theirs[name] = "theirs"
        write(name, "theirs")
      }
    }

    for name, contents in theirs { expect io.read_text("book/{name}") == contents }

    // The warning needs a cause, and then it stays.
    screen = author.screen_after("")
    is_warned = screen.contains("callouts.json has changed")
    expect if is_warned { was_pulled } else { not was_warned }
    was_warned = is_warned
    if is_warned {
      expect io.exists("book/callouts.json") == theirs.has(book_file)
    }

    if event is not :retitle | :retitle_on_bad_disk(_) { continue }
    if screen.contains("Not saved") {
      expect event is not :retitle
      continue
    }

    mine = conflict_files().filter(name => not theirs.has(name))
    expect if is_warned { mine is [name] and screen.contains(name) } else { mine.is_empty() }
    expect saved.decode(io.read("book/{mine.first() else book_file}")) == author.app.book
  }
}

test "a save that failed, however far it got, isn't taken for an outside change" {
  var author = with_one_figure()
  is_pulled = each(false, true)
  if is_pulled { write(book_file, "pulled") }

  calls = each(0..=60)
  retitle(edit author, [calls])
  if calls == 60 { expect author.app.is_saved }  // So no call was left out.
  retitle(edit author, [each(0, calls / 2, calls)])
  retitle(edit author)

  mine = if is_pulled { "callouts.conflict-1.json" } else { book_file }
  expect conflict_files().all(name => name == mine)
  expect saved.decode(io.read("book/{mine}")) == author.app.book
}
