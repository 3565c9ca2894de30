import file_details
import io
import system { FakeDisk }
import ./author { Author, clear_line, down, editing, escape, page_down, page_up, shift_tab, write }
import ./saved

with Fs, Disk, FileInfo, FileControl = FakeDisk.new()

fn titles(author: Author) -> List<Text> { author.app.book.entries.map(entry => entry.title) }

fn with_two_figures() -> Author {
  write("a.txt", "alpha")
  write("v2/b.txt", "beta")
  var author = Author()
  author.press("na\r{escape}n{down}\r\r{escape}")
  author
}

test "a capture is chosen by typing its name, or from the list" {
  var author = with_two_figures()
  expect titles(author) == ["a", "b"]
  expect author.screen_after("").contains("v2/b.txt")
}

test "what can't be loaded is explained" {
  write("picture", [0xff, 0xd8])
  var author = Author()
  expect author.screen_after("np\r").contains("Can't load it")
  expect author.screen_after("nzz\r").contains("No file here")
  expect author.screen_after("{clear_line}{each("../", "/", "/etc/")}\r")
    .contains("Can't look there")
  expect author.screen_after(escape).contains("no figures yet")
}

test "figures are retitled, reordered and deleted, and all of that can be undone" {
  var author = with_two_figures()
  author.press("t quid\rK")
  expect titles(author) == ["b quid", "a"]
  author.press("jdd")
  expect titles(author).is_empty()
  author.press("uuuu")
  expect titles(author) == ["a", "b"]
  author.press("U")
  expect titles(author) == ["a", "b quid"]
}

test "a width that's out of range is refused" {
  var author = Author()
  expect author.screen_after("={clear_line}5\r").contains("from 32 to 1000")
  expect author.screen_after("0\r").contains("50 columns")
}

test "the view follows the cursor, down a long figure and across a wide one" {
  write("long.txt", "top\n" + "line\n".repeat(60) + "a last line that is wider than the screen")
  var author = Author((30, 10))
  expect author.screen_after("n\r").contains("top")
  expect author.screen_after("G$").contains("the screen")
  expect author.screen_after("g0").contains("top")
}

test "going down from the last line scrolls on to the end of the captions" {
  write("a.txt", "alpha")
  var author = Author((80, 8))
  expect not author.screen_after("n\r{escape}t{" and on".repeat(90)} finis\r\r").contains("finis")
  expect author.screen_after("j".repeat(40)).contains("finis")
  expect author.screen_after("k").contains("alpha")
}

fn exported(author: Author) -> Text { author.app.page?.as_text() else panic("there's no figure") }

test "text is marked, annotated and folded from the keyboard" {
  var author = editing("make all\ncc one\ncc two\nbuilt 2 files\ndone")
  author.press("jjjwvwbcount\rcHow many were built.\rJG0a\rgVj[command\rKJVjjf")
  expect exported(author) == """
      make all ┬───(1) command
      cc one   ┘
      ⋯ 1 line ⋯
           ┌───────┐
      built│2 files│
           └───┬───┘
              (2) count
      done ◀────(3)

      Figure 1. a
      (1) command
      (2) How many were built.
      (3) done

    """

  author.press("\tdgjjf")
  expect exported(author).contains("cc two") and exported(author).contains("(2) done")
}

test "the screen shows a figure just as it will be exported" {
  var author = editing("日本 word\ndull\n" + "a long line ".repeat(8))
  screen = author.screen_after("$bnote\rcA caption.\rjfj0atwo\r")
  rows = exported(author).lines()
  expect screen.lines()[1..rows.size + 1].map(row => row.trim_end().trim_suffix("┊").trim_end())
    == rows
}

test "Esc drops a new callout, and one undo takes back a finished one" {
  var author = editing("word")
  author.press(each("bnote{escape}", "bnote\ru"))
  expect author.app.figure().callouts.is_empty()
}

test "a note that was pushed against the edge comes straight back" {
  var author = editing("word")
  author.press("ahi\r" + "L".repeat(60))
  expect exported(author).lines()[0].char_count() == 71
  author.press("H")
  expect exported(author).lines()[0].char_count() == 69
}

test "Tab reaches each of two callouts on the same text" {
  var author = editing("word")
  author.press("bone\ratwo\r\tn!\r\ts")
  expect author.app.figure().callouts.map(each => (each.mark.note, each.mark.shape))
    == [("one!", :box), ("two", :box)]
}

fn captions(author: Author) -> List<Text> {
  author.app.figure().captions().map(caption => "({caption.number}) {caption.text}")
}

test "Shift-Tab goes to the callout before, and from the first to the last" {
  var author = editing("one\ntwo\nthree", "bA\rjbB\rjbC\r")
  author.press("{shift_tab}n!\r{shift_tab}{shift_tab}n?\r")
  expect captions(author) == ["(1) A", "(2) B!", "(3) C?"]
}

test "Page Down and Page Up move by fifteen lines" {
  var author = editing(List.filled_by(40, at => "w{at + 1}").join("\n"))
  author.press("{page_down}{page_down}b\r{page_up}b\r")
  expect captions(author) == ["(1) w16", "(2) w31"]
}

test "a key with nothing to do says so, and leaves nothing to undo" {
  var author = editing("one\n\ntwo")
  expect author.message_after("U") == "There's nothing to redo."
  expect author.message_after("\t") == "This figure has no callouts yet."
  expect author.message_after("p") == "Nothing in this figure is left to place."
  expect author.message_after("d") == "There's no callout here. Tab goes to the next one."
  expect author.message_after("jb") == "There's no text here to mark."
  expect author.message_after("r\r") == "The text hasn't changed."

  author.press("u")
  expect author.app.book.entries.is_empty()
  expect author.message_after("u") == "There's nothing to undo."
}

test "a fold goes around a line with a callout, and says so" {
  var author = editing("a\nb\nc\nd", "jbx\r")
  expect author.message_after("gVGf") == "A line with a callout stays in view."
  expect exported(author) == """
      ⋯ 1 line ⋯
     ┌─┐
     │b├────────────(1) x
     └─┘
      ⋯ 2 lines ⋯

      Figure 1. a
      (1) x

    """
}

// Returns each callout's note and the text that it's on.
fn attached(author: Author) -> List<Text> {
  figure = author.app.figure()
  figure.callouts.map(each => "{each.mark.note}: {figure.capture.quote(each.target).join("/")}")
}

fn after_release() -> Author {
  var author = editing("tool 1.4\nretry\nwait\nwarning\nstatus ok\nfirst\nsecond")
  author.press("wbversion\rj0aagain\rjjacareful\rjwbresult\rjVjf")
  write("a.txt", "tool 1.5\nretry\nretry\nwait\nstatus   ok\nfirst\nsecond")
  expect author.screen_after("r\r").contains("1 callout followed the text. 3 to place")
  author
}

test "after a newer capture, each flag is placed in turn" {
  var author = after_release()
  expect attached(author) == ["result: ok"]
  expect author.screen_after("p").contains("“1.4” has changed. Suggestion 1 of 1.")
  expect author.screen_after("\r\t").contains("“retry” is now ambiguous. Suggestion 2 of 2.")
  expect author.screen_after("\r").contains("“warning” has vanished.")
  expect author.screen_after("\r").contains("Move to a word")

  // This line was folded.
  author.press("G\r")
  expect attached(author) == ["version: 1.5", "again: retry", "result: ok", "careful: second"]
  expect author.app.figure().callouts[1].target.first == 2
  expect author.app.figure().folded[5..] == [true, false]
}

test "a flag can be skipped, deleted or left for later, and the reload undone" {
  var author = after_release()
  author.press("ppd{escape}")
  expect author.app.figure().flags.map(flag => flag.mark.note) == ["version", "careful"]
  expect author.app.figure().folded[5..] == [true, true]
  author.press("uu")
  expect attached(author) == ["version: 1.4", "again: retry", "careful: warning", "result: ok"]
}

test "an empty file flags every marker and drops every fold, and only undo brings them back" {
  text = "$ run\na ok\nb ok\nend"
  var author = editing(text, "bx\rjVjf")
  for newer in ["", text] { _ = author.load(newer) }
  expect not author.app.figure().folded.has(true)
  expect attached(author) == [] and author.app.figure().flags.size == 1
  expect author.screen_after("p").contains("“$” is no longer where it was. Suggestion 1 of 1.")

  author.press("{escape}uu")
  expect attached(author) == ["x: $"] and author.app.figure().folded == [false, true, true, false]
}

test "a callout can be moved to other text" {
  var author = editing("one two")
  author.press("bnote\rmw\r")
  expect attached(author) == ["note: two"]
}

test "reloading the whole book goes on past a file that's missing" {
  var author = with_two_figures()
  io.remove("book/a.txt")
  write("v2/b.txt", "gamma")
  expect author.screen_after("R").contains("1 figure changed, with 0 to place. 1 not read")
  expect author.app.book.entries.map(entry => entry.figure.capture.lines[0]) == ["alpha", "gamma"]
}

test "r and Enter don't load another file, if the figure's own is hidden or missing" {
  name = each(".bashrc", "z.txt")
  write("a.txt", "unrelated")
  write(name, "alias")
  var author = Author()
  author.press("n{name}\rbnote\r")
  if name == "z.txt" { io.remove("book/z.txt") }

  author.press("r\r")
  expect author.app.book.entries[0].source == name and attached(author) == ["note: alias"]
}

table File  | path: Str {
  plain     | "a.txt"
  backup    | "a.txt~"
  last      | "z.txt"
  hidden    | ".profile"
  nested    | "v2/b.txt"
  hidden_in | "v2/.env"
}

test "r and Enter load a figure's own file or nothing, whatever else is there" (
  own: File,
  others: List<File>,
  is_removed: Bool,
) {
  for file in others + [own] { write(file.path, "old") }
  var author = Author()
  author.press("n{own.path}\r")
  write(own.path, "new")
  root: Path = "book"
  if is_removed {
    io.remove(root.inside(own.path) else panic("it's in the folder"))
  }

  author.press("r\r")
  expect author.app.book.entries[0].source == own.path
  expect author.app.figure().capture.lines == [if is_removed { "old" } else { "new" }]
}

test "a capture can be reached by a link" {
  write("v2/b.txt", "beta")
  file_details.make_symlink("v2", "book/latest")
  file_details.make_symlink("v2/b.txt", "book/last.txt")
  file_details.make_symlink("nowhere", "book/lost.txt")
  file_details.make_symlink("/", "book/leaves")
  var author = Author()
  expect author.screen_after(each("nlast.txt\r", "nlatest\r\r")).contains("beta")
}

test "a link that's broken, or leads out of the book, isn't loaded" {
  write("a.txt", "alpha")
  io.save("secret.txt", "secret")
  file_details.make_symlink(each("nowhere", "../secret.txt"), "book/link")
  var author = Author()
  expect author.screen_after("nlink\r").contains("Can't load it")
}

test "a figure with a flag isn't exported until that's placed" {
  var author = with_two_figures()
  author.press("\rbnote\r")
  write("v2/b.txt", "gamma")
  expect author.screen_after("r\re").contains("flags still to place")
  expect io.list_names("book/exported") == ["a.svg", "a.txt"]

  expect author.screen_after("p0\re").contains("Exported 2 figures")
  expect io.read_text("book/exported/b.txt") == """
     ┌─────┐
     │gamma├───(1) note
     └─────┘

      Figure 2. b
      (1) note

    """
}

test "a marker whose row was replaced holds up the export, until Enter accepts the new row" {
  older = "running 3 tests\ntest parse_header ... ok\ntest keeps_widows ... FAILED\n"
  rest = "test numbers ... ok\ndone"
  var author = editing(older + rest)
  author.press("jj$bwidows\r")
  write("a.txt", older.replace("keeps_widows", "loads_fonts") + rest)
  expect author.screen_after(each("r\r", "{escape}R")).contains("1 to place")
  expect author.screen_after("e").contains("flags still to place")
  expect not io.exists("book/exported/a.txt")
  expect saved.decode(saved.encode(author.app.book)) == author.app.book

  expect author.screen_after("p").contains("“FAILED” is on a line that has changed. Suggestion 1")
  expect author.screen_after("\re").contains("Exported 1 figure")
  expect attached(author) == ["widows: FAILED"]
    and author.app.figure().callouts[0].target.first == 2
}

test "a box on part of a longer value is flagged, and follows again once it's put there by hand" {
  var author = editing("sent 500 bytes")
  author.press("wbsize\r")
  reload = each("r\r", "{escape}R")
  write("a.txt", "sent 1,500 bytes")
  expect author.screen_after(reload).contains("1 to place")
  expect author.screen_after("p").contains("“500” has changed. Suggestion 1 of 2.")

  author.press("\t\r")
  write("a.txt", "connected\nsent 1,500 bytes")
  author.press(reload)
  expect attached(author) == ["size: 500"] and author.app.figure().callouts[0].target.first == 1
}

test "a bracket that would swallow the next function is flagged, and Enter puts it on its own" {
  close = "fn close() \{\n  unlock();\n}"
  var author = editing("fn open() \{\n  lock();\n}\n\n{close}")
  author.press("Vjj[opens\r")
  write("a.txt", "fn open() \{\n  lock();\n  log();\n}\n\nfn flush() \{\n  sync();\n}\n\n{close}")
  expect author.screen_after(each("r\r", "{escape}R")).contains("1 to place")
  author.press("p\r")
  expect attached(author) == ["opens: fn open() \{/lock();/log();/}"]
}

test "a box whose line has a new copy is flagged, and Enter puts it on the top one" {
  var author = editing("[db]\nhost = alpha\ntls = on")
  author.press("jjwwbsecure\r{each("", "~")}")
  write("a.txt", "[db]\nhost = alpha\nuser = ann\ntls = on\n[cache]\nhost = beta\ntls = on")
  expect author.screen_after(each("r\r", "{escape}R")).contains("1 to place")
  expect author.screen_after("p").contains("“on” is now ambiguous. Suggestion 1 of 2.")
  author.press("\r")
  expect attached(author) == ["secure: on"] and author.app.figure().callouts[0].target.first == 3
}

test "a flag doesn't say that text has vanished while it suggests that text" {
  var author = editing("a1b2c3d (HEAD -> main) Fix typo\n9f8e7d6 Add parser")
  author.press("{"l".repeat(17)}bbranch\r")
  write("a.txt", "77aa001 (HEAD -> main) Add tests\na1b2c3d Fix typo\n9f8e7d6 Add parser")
  expect author.screen_after("r\rp")
    .contains("“main” is no longer where it was. Suggestion 1 of 1.")
}

type Word = main | domain | fix | typo
type Lines = List<(Word, Word)> where it.size <= 4

test "a flag says that its text has vanished only if no suggestion has it" (after: Lines) {
  var author = editing("main fix typo\nend")
  author.press(each("b\r", "vlb\r", "Vb\r", "Vjb\r"))
  write("a.txt", "fix typo\nend\n" + after.map(((a, b)) => "{a.name} {b.name}").join("\n"))
  author.press("r\r")

  // A flag can be offered its text by a later capture too.
  if each(false, true) { write("a.txt", "main  fix typo\nend") }
  screen = author.screen_after("r\rp")
  figure = author.app.figure()
  for flag in figure.flags {
    is_offered = flag.suggestions.any(place => figure.capture.quote(place) == flag.quote)
    expect screen.contains("has vanished") == (flag.reason is :vanished and not is_offered)
    expect screen.contains("is no longer where it was") == (flag.reason is :vanished and is_offered)
  }
}

test "an export can't overwrite a capture, and says so if it fails" {
  var author = with_two_figures()
  expect author.screen_after("enexported/a.txt\r").contains("Can't load it")
  Fs.free_bytes = 0
  expect author.screen_after("e").contains("didn't finish")
}

test "the list of keys fits on a standard screen" {
  var author = Author()
  expect author.screen_after("?").contains("delete the marker")
  expect not author.screen_after(escape).contains("delete the marker")
}

test "every row of the list of keys is whole on a standard screen" {
  var author = Author((80, 24))
  screen = author.screen_after("?")
  expect screen.contains("#      line numbers")
  for row in key_help.lines() { expect screen.contains(row) }
}

const key_groups =
  "j k l h w W $ G g v V b\r anote\r [\r f s d m p ~ H J K L u U r\r R \t \x1b[Z \r \x1b n\r"
    + " Cy\x1b CY\x1b Cj\r #"

const releases: List<Text> = [
  "tool 1.4\n\nretry\n  日本 ok",
  "retry\nretry\ntool 1.5 with a line that has to be wrapped\n\n日本 ok\n\n",
  "",
]

// Each change lays the figure out again, so thousands of them would make the test slow.
type Choices = List<u8> where it.size <= 100

test "whatever is pressed, the book can be saved, and undone to the start" (choices: Choices) {
  var author = editing(releases[0])
  author.press("={clear_line}32\rwb\rjj0a\r")
  keys = key_groups.split(' ').list()
  for choice in choices {
    if choice % 7 == 0 { write("a.txt", releases[choice % releases.size]) }
    author.press(keys[choice % keys.size])
  }

  expect saved.decode(saved.encode(author.app.book)) == author.app.book
  author.press(escape + "u".repeat(choices.size + 4))
  expect author.app.book.entries.is_empty()
}
