// These tests run the real main on a simulated machine, and change callouts.json behind its back.
import sim
import tasks
import extra/tui
import server/scenarios { HostProcess, main_host, read_file, start_command, write_file }
import ./author { escape }
import ./book { Book }
import ./capture { Capture }
import ./main
import ./saved

const book_path = "book/callouts.json"
const first_conflict = "book/callouts.conflict-1.json"
const second_conflict = "book/callouts.conflict-2.json"

fn book_of(titles: [Str]) -> Text {
  var book = Book {}
  for title in titles { book.add("{title}.txt", Capture("alpha")) }
  saved.encode(book)
}

fn titles_in(path: Str) -> List<Text> {
  saved.decode(read_file(path) else panic("{path} is missing")).entries.map(entry => entry.title)
}

// With no titles, the folder has no callouts.json.
fn with_open_book(titles: [Str], scene: fn(HostProcess)) {
  run_as_written()
  scenarios.run(main.main, autostart: false, files: [("book/a.txt", "alpha")], () => {
    if not titles.is_empty() { write_file(book_path, book_of(titles)) }
    program = start_command("book", has_terminal: true)
    _ = tasks.sleep(1s)
    scene(program)
  })
}

// Waits long enough for a save.
fn screen_after(program: HostProcess, keys: Str) -> Text {
  program.type_text(keys)
  _ = tasks.sleep(1s)
  var pane = tui.Pane.new(80, 24, 0)
  _ = pane.push(program.terminal_output().bytes)
  pane.frame(0).text()
}

fn warns_of(text: Str, path: Str) -> Bool {
  text.contains("callouts.json has changed") and text.contains(path.trim_prefix("book/"))
}

test "a pulled book is left alone, and the work is saved beside it" with scenarios {
  with_open_book(["a", "b"], program => {
    pulled = book_of(["a", "b", "c"])
    write_file(book_path, pulled)
    screen = screen_after(program, "t1\r")
    expect read_file(book_path) == pulled
    expect titles_in(first_conflict) == ["a1", "b"] and warns_of(screen, first_conflict)

    for keys in ["j", "\r", "l", escape] {
      expect warns_of(screen_after(program, keys), first_conflict)
    }

    _ = screen_after(program, each("t2\rq", "t2\r\x03"))
    expect warns_of(program.stderr(), first_conflict)
    expect program.exit_code() == 1 and read_file(book_path) == pulled
    expect titles_in(first_conflict) == ["a1", "b2"] and read_file(second_conflict) is none
  })
}

test "the last save notices a new callouts.json, and passes over a name in use" with scenarios {
  with_open_book([], program => {
    write_file(first_conflict, "earlier work")
    write_file(book_path, "<<<<<<< HEAD")
    _ = screen_after(program, "n\rq")
    expect read_file(book_path) == "<<<<<<< HEAD" and read_file(first_conflict) == "earlier work"
    expect titles_in(second_conflict) == ["a"] and warns_of(program.stderr(), second_conflict)
    expect program.exit_code() == 1
  })
}

test "a book that was removed, or replaced with the same bytes, is saved as usual" with scenarios {
  with_open_book(["a"], program => {
    main_host().edit_disk(disk => _ = disk.files.swap_remove(book_path))
    expect read_file(book_path) is none
    if each(true, false) { write_file(book_path, book_of(["a"])) }

    for keys in ["t1\r", "t2\rq"] { expect not screen_after(program, keys).contains("changed") }
    expect titles_in(book_path) == ["a12"] and read_file(first_conflict) is none
    expect program.exit_code() == 0
  })
}

test "with no change in the program, nothing is written" with scenarios {
  with_open_book(["a"], program => {
    write_file(book_path, "pulled")
    expect not screen_after(program, "\rlq").contains("changed")
    expect read_file(book_path) == "pulled" and read_file(first_conflict) is none
    expect program.exit_code() == 0
  })
}

test "a conflict file opens as a book once it's renamed" with scenarios {
  with_open_book(["a"], program => {
    write_file(book_path, "pulled")
    _ = screen_after(program, "t of mine\rq")
    write_file(book_path, read_file(first_conflict) else panic("it wasn't saved"))
    expect screen_after(start_command("book", has_terminal: true), "").contains("1. a of mine")
  })
}

test "if the conflict file can't be saved either, the book is printed" with scenarios {
  with_open_book(["a"], program => {
    write_file(book_path, "pulled")
    main_host().edit_disk(disk => disk.free_bytes = 0)
    expect screen_after(program, "t1\r").contains("Not saved")
    expect screen_after(program, "q")
      .contains("can't save callouts.conflict-1.json, so it's printed")
    expect program.stdout().contains(`"title": "a1"`)
    expect program.exit_code() == 1 and read_file(book_path) == "pulled"
  })
}

test "a save that a signal cut short isn't taken for an outside change" with scenarios {
  with_open_book(["a"], program => {
    is_pulled = each(false, true)
    if is_pulled { write_file(book_path, "pulled") }

    operation = each(1..=50)
    (_, signaled) = sim.pause_at_file_operation(
      operation,
      1s,
      () => screen_after(program, "t1\r"),
      _ => {
        program.signal(:term)
        tasks.sleep(100ms)
      },
    )

    if operation == 1 { expect signaled is not none }
    if operation == 50 { expect signaled is none }  // So no operation was left out.
    _ = program.wait_for_exit(10s)
    (mine, next) = if is_pulled {
      (first_conflict, second_conflict)
    } else {
      (book_path, first_conflict)
    }

    expect titles_in(mine) == ["a1"] and read_file(next) is none
  })
}
