// An author takes her live markers through releases, at the keyboard.
import io
import system { FakeDisk }
import ./author { Author, escape, write }

with Fs, Disk, FileInfo, FileControl = FakeDisk.new()

fn marking(text: Str, keys: Str) -> Author {
  write("a.txt", text)
  var author = Author()
  author.press("na\r{keys}")
  author
}

// Returns the screen after a newer capture is loaded.
fn Author.load(edit self, text: Str) -> Text {
  write("a.txt", text)
  @screen_after("r\r")
}

// Returns each callout's text, after a ~ if it's live.
fn Author.marked(self) -> List<Text> {
  figure = @app.figure()
  figure.callouts.map(each => {
    sign = if each.mark.is_live() { "~" } else { "" }
    sign + figure.capture.quote(each.target).join(" / ")
  })
}

fn Author.exports(edit self) -> List<Text> {
  @press("e")
  ["txt", "svg"].map(kind => io.read_text("book/exported/a.{kind}"))
}

test "~ makes a callout live or ordinary, which the screen shows and the exports don't" {
  var author = marking("forge 1.4.0", "atool\rwbrelease\r")
  (screen, exports) = (author.screen_after(""), author.exports())
  live = author.screen_after("~")
  expect live.count("~(2) release") == 2 and not live.contains("~(1)")
  expect author.exports() == exports
  expect author.screen_after(each("~", "u")) == screen
}

test "a marker stays live when it's moved, flagged and placed" {
  var author = marking("one two", "bnote\r~mw\r")
  expect author.marked() == ["~two"]
  _ = author.load("one three")
  expect author.screen_after("p").contains("live box: note")
  author.press(each("\r", "~"))
  expect author.marked() == ["~three"]
}

test "~ places a flag and makes it live, in one step of undo" {
  var author = marking("forge 1.4.0", "wb\r")
  _ = author.load("forge 1.5.0")
  author.press("p~")
  expect author.marked() == ["~1.5.0"]
  author.press("u")
  expect author.app.figure().flags.map(flag => flag.mark.is_live()) == [false]
}

test "~ leaves a flag as it is, if nothing is lit" {
  var author = marking("a\nwarning\nb", "jb\r")
  _ = author.load("a\nb")
  expect author.screen_after("p~").contains("Move to a word")
  author.press(escape)
  expect author.app.figure().flags.map(flag => flag.mark.is_live()) == [false]
}
