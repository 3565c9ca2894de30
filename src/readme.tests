// Follows README.md's example, and compares the export with the figure that it shows.
import io
import system { FakeDisk }
import ./author { Author, clear_line, write }

with Fs, Disk, FileInfo, FileControl = FakeDisk.new()

const readme: Str = embed "../README.md"
const first_capture: Str = embed "../example/v1/test-run.txt"
const newer_capture: Str = embed "../example/v2/test-run.txt"

test "README.md's keys make the figure that it shows" {
  io.make_folders("book/v1")
  write("v1/test-run.txt", first_capture)
  write("v2/test-run.txt", newer_capture)
  var author = Author()
  author.press("nv1/\rjwbthe release\rjVjjjfjjjj$athis one fails\rjjjjVj[why it failed\r")
  expect author.message_after("r{clear_line}v2/\r")
    == "2 callouts followed the text. 1 to place: press p."

  author.press("p\r")
  rows = author.exports(["test-run"])[0].lines().map(row => copy "    {row}".trim_end())
  expect readme.contains(".\n\n{rows.join("\n")}\n\n#")
}
