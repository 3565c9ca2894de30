// These tests run the real main on a fake terminal. Time is simulated, so waiting takes no time.
import sockets { FakeSignals }
import system { FakeDisk, FakeEnv, FakeLog, FakeStdin, FakeStdout }
import unix { FakeTerminal }

fn disk_with_capture() -> FakeDisk {
  var disk = FakeDisk.new()
  disk.files["book/a.txt"] = copy "alpha".bytes
  disk
}

with Env = FakeEnv { vars: Map(), arguments: ["book"] },
  Fs, Disk, FileInfo, FileControl = disk_with_capture(),
  Log = FakeLog.new(),
  Signals = FakeSignals.new(),
  Stdin = FakeStdin { input: [], stays_open: true },
  Stdout, Console = FakeStdout.new(),
  Terminal = FakeTerminal.new()

fn saved_figures() -> Int { Folder("book").load().entries.size }

test "q saves and quits, and the terminal is put back" {
  run_as_written()  // If the q were lost, the program would rightly keep running.
  Stdin.after(1s, "n\rq")
  expect main() == 0 and Terminal.mode is :normal
  expect saved_figures() == 1
}

test "Ctrl-C isn't a success, but loses no work" {
  run_as_written()
  Stdin.after(1s, "n\r\x03")
  expect main() == 130 and saved_figures() == 1
}

test "after SIGTERM, the work is saved and the terminal is put back" {
  run_as_written()
  Stdin.after(1s, "n\r")
  Signals.after(1100ms, :term)
  _ = main()
  expect Terminal.mode is :normal and Signals.exit_signal == :term
  expect saved_figures() == 1
}

test "a book that can't be saved is printed at the end" {
  run_as_written()
  Fs.free_bytes = 0
  Stdin.after(1s, "n\r")
  Stdin.after(3s, "q")
  expect main() == 1
  expect Stdout.out.contains("Not saved") and Stdout.out.contains(`"alpha"`)
}

test "a book that can't be read is left alone" {
  Fs.files["book/callouts.json"] = copy "<<<<<<< HEAD".bytes
  Stdin.after(1s, "n\rq")
  expect main() == 1 and Fs.files["book/callouts.json"] == "<<<<<<< HEAD"
}

test "it says so if there's no terminal" {
  Terminal.attached = false
  expect main() == 1 and Log.lines.any(line => line.contains("can't use the terminal"))
}
