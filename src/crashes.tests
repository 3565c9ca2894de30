// These tests run the real main on a simulated machine, which can be killed or lose its power.
import tasks
import server/scenarios { HostProcess, read_file, start_command }
import ./main
import ./saved

fn with_book(scene: fn()) {
  scenarios.run(main.main, autostart: false, files: [("book/a.txt", "alpha")], scene)
}

fn start_typing(keys: Str) -> HostProcess {
  program = start_command("book", has_terminal: true)
  _ = tasks.sleep(1s)
  program.type_text(keys)
  _ = tasks.sleep(2s)
  program
}

fn saved_callouts() -> Int {
  book = saved.decode(read_file("book/callouts.json") else panic("the book is gone"))
  book.entries[0].figure.callouts.size
}

test "work is saved as it's done, and a second copy can't save over it" with scenarios {
  run_as_written()
  with_book(() => {
    first = start_typing("n\rbone\r")
    expect start_typing("dq").wait_for_exit(1s) == 1
    first.signal(:kill)
    expect saved_callouts() == 1
  })
}

test "whatever fails, the saved book is the old one or the new one" with scenarios {
  with_book(() => {
    expect start_typing("n\rbone\rq").wait_for_exit(1s) == 0

    var exit_code: Int? = none
    simulate(() => exit_code = start_typing("\ratwo\rq").wait_for_exit(1m))
    expect saved_callouts() == 2 or (saved_callouts() == 1 and exit_code != 0)
  })
}
