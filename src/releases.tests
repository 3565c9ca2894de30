// An author takes her live markers through releases, at the keyboard.
import io
import system { FakeDisk }
import ./author { Author, clear_line, editing, escape, reopening, write }
import ./capture { Capture }
import ./cells
import ./image { Image }
import ./samples { find }
import ./saved

with Fs, Disk, FileInfo, FileControl = FakeDisk.new()

// Returns each callout's text, after a ~ if it's live.
fn Author.marked(self) -> List<Text> {
  figure = @app.figure()
  figure.callouts.map(each => {
    sign = if each.mark.is_live() { "~" } else { "" }
    sign + figure.capture.quote(each.target).join(" / ")
  })
}

// Returns the items of C's list that are on a screen.
fn items_on(screen: Str) -> List<Text> {
  screen.lines()
    .filter(row => row.contains("→"))
    .map(row => cells.squeeze(row.replace("│", "").replace("┃", "")))
}

fn Author.listed(edit self) -> List<Text> {
  items = items_on(@screen_after("C"))
  @press(escape)
  items
}

test "~ makes a callout live or ordinary, which the screen shows and the exports don't" {
  var author = editing("forge 1.4.0", "atool\rwbrelease\r")
  (screen, exports) = (author.screen_after(""), author.exports())
  live = author.screen_after("~")
  expect live.count("~(2) release") == 2 and not live.contains("~(1)")
  expect author.exports() == exports
  expect author.screen_after(each("~", "u")) == screen
}

test "a marker stays live when it's moved, flagged and placed" {
  var author = editing("one two", "bnote\r~mw\r")
  expect author.marked() == ["~two"]
  _ = author.load("one three")
  expect author.screen_after("p").contains("live box: note")
  author.press(each("\r", "~"))
  expect author.marked() == ["~three"]
}

test "~ places a flag and makes it live, in one step of undo" {
  var author = editing("forge 1.4.0", "wb\r")
  _ = author.load("forge 1.5.0")
  author.press("p~")
  expect author.marked() == ["~1.5.0"]
  author.press("u")
  expect author.app.figure().flags.map(flag => flag.mark.is_live()) == [false]
}

test "~ leaves a flag as it is, if nothing is lit" {
  var author = editing("a\nwarning\nb", "jb\r")
  _ = author.load("a\nb")
  expect author.screen_after("p~").contains("Move to a word")
  author.press(escape)
  expect author.app.figure().flags.map(flag => flag.mark.is_live()) == [false]
}

test "a live box follows its value, until it's made ordinary again" {
  var author = editing("forge 1.4.0 (stable)", "wb\r~")
  write("a.txt", "hello\nforge 1.15.2 (stable)")
  author.press(each("r\r", "{escape}R\r"))
  expect author.marked() == ["~1.15.2"] and author.listed().size == 1

  author.press("\t~")
  expect author.listed() == []
  expect author.load("forge 1.16.0 (stable)").contains("1 to place")
}

// Puts a live box on some text.
fn boxing(before: Str, line: Int, text: Str, note: Str = "") -> Author {
  start = find(Capture(before), line, text).start()
  keys = "j".repeat(line) + "l".repeat(start) + "v" + "l".repeat(text.char_count() - 1)
  editing(before, "{keys}b{note}\r~")
}

// Returns the line and text that the one marker is on after a release, or why it was flagged.
fn Author.outcome(edit self, after: Str) -> Text {
  _ = @load(after)
  if @app.figure().flags is [flag] { return flag.reason.name }
  "{@app.figure().callouts[0].target.first}:{@marked()[0]}"
}

fn live_box_goes(before: Str, line: Int, text: Str, after: Str, note: Str = "") -> Text {
  var author = boxing(before, line, text, note)
  author.outcome(after)
}

fn live_bracket_goes(before: Str, after: Str, note: Str = "") -> Text {
  var author = editing(before, "VG[{note}\r~")
  author.outcome(after)
}

test "a live marker goes to the words in the same position" {
  (before, after) = ("ann 30412 Mar  1 10:00 forge", "ann 977 Sep 14 11:00 forge")
  expect live_box_goes(before, 0, "30412", after) == "0:~977"
  expect live_box_goes(before, 0, "Mar  1 10:00", after) == "0:~Sep 14 11:00"
  expect live_box_goes("3 passed, 1 failed", 0, "3", "5 passed, 3 failed") == "0:~5"
  expect live_bracket_goes("real 0m2.104s\nuser 0m6.020s", "real 0m1.870s\nuser 0m5.411s")
    == "0:~real 0m1.870s / user 0m5.411s"
}

test "a live box that can't follow is flagged, and is still live once it's placed" {
  (before, line, text, after) = each(
    ("HTTP/1.1 200 OK", 0, "200", "HTTP/1.1 404 Not Found"),
    ("sent 640 bytes", 0, "640", "sent 1,024 bytes"),
    ("took 0.38s", 0, "0.38", "took 0.41s"),
    ("start\ntook 5 s\ndone", 1, "5", "start\ntook 6 s\ntook 7 s\ndone"),
  )
  var author = boxing(before, line, text)
  expect author.load(after).contains("1 to place")
  author.press("p\r")
  expect author.app.figure().callouts.map(callout => callout.mark.is_live()) == [true]
}

test "neighbors choose among matching lines, unless a live marker's own is unchanged" {
  ports = "[server]\nport = 80\n[cache]\nport = 6379"
  expect live_box_goes(ports, 1, "80", "[server]\nport = 8080\n[cache]\nport = 6380") == "1:~8080"
  expect live_box_goes(ports, 1, "80", "[cache]\nport = 6380") == "changed"

  pings = "seq=1 time=4\nseq=2 time=5\nseq=3 time=6"
  expect live_box_goes(pings, 1, "5", "seq=1 time=5\nseq=2 time=7\nseq=3 time=9") == "1:~7"
  expect live_box_goes("node1 Ready 5m\nnode2 Ready 7m", 0, "5m", "node2 Ready 7m\nnode1 Ready 5m")
    == "1:~5m"
}

test "a neighbor whose month or weekday has changed doesn't help a live marker" {
  (was, now) = each(("Mar", "Sep"), ("Mon", "Friday"))
  (before, after) = ("{was} 1\n{was} 2\n{was} 3", "{was} 4\n{was} 5\n{was} 6")
  expect live_box_goes(before, 1, "2", after) == "1:~5"

  var author = boxing(before, 1, "2")
  expect author.load(after.replace(was, now)).contains("1 to place")
}

test "a live marker may have part of a word, so long as that word is the same" {
  expect live_box_goes("forge v2 took 5", 0, "2 took 5", "forge v2 took 60") == "0:~2 took 60"
  expect live_box_goes("forge v2 took 5", 0, "2 took 5", "forge v3 took 60") == "changed"
}

test "a live marker doesn't gain a joint, even in a line that matches" {
  expect live_box_goes("delta - 5", 0, "5", "delta -6") == "changed"
  expect live_box_goes("sizes 1, 500", 0, "500", "sizes 1,600") == "changed"
}

test "with no matching line, a live marker follows as an ordinary one does" {
  expect live_box_goes("on port 8080", 0, "8080", "on port 8080 with TLS") == "0:~8080"
  expect live_bracket_goes("f\na\nend", "f\na\nb\nend") == "0:~f / a / b / end"
}

fn Author.exports_note_and_caption(edit self, words: Str) -> Bool {
  files = @exports()
  seen = Image(files[1])
  files[0].count("(1) {words}") == 2
    and (seen.notes + seen.captions).map(each => each.words.map(word => word.text).join(" "))
      == [words, words]
}

test "a live note has its value on the screen and in both exports, but not while it's edited" {
  var author = boxing("forge 1.4.0 (stable)", 0, "1.4.0", `release {value}`)
  expect author.load("hello\nforge 1.15.2 (stable)").count("release 1.15.2") == 2
  expect author.exports_note_and_caption("release 1.15.2")
  expect author.screen_after("\tn").contains(`release {value}`)

  expect author.screen_after("{escape}~").count(`release {value}`) == 2
  expect author.exports_note_and_caption(`release {value}`)
}

test "a block's value is its first line that isn't blank, which is filled in just once" {
  var author = editing("\n  say \{value}\nend", "VG[\r~c\{value} and \{value}\r")
  expect author.exports()[0].contains(`(1) say {value} and say {value}` + "\n")
}

test "a live flag's note has the text that's lit, or else its old text" {
  var author = boxing("a\nforge 1.4\nb", 1, "1.4", `release {value}`)
  _ = author.load("a\nb")
  expect author.screen_after("p").contains("live box: release 1.4")
  expect author.screen_after("j").contains("live box: release b")
}

test "a value that's wider than the book is wrapped, and covers no text" {
  hash = "0123456789abcdef".repeat(4)
  var author = boxing("id a1 ok", 0, "a1", `{value}`)
  author.press("={clear_line}32\r{each("", "K", "J")}")
  _ = author.load("id {hash} ok")
  text = author.exports()[0]
  expect text.lines().all(row => cells.width(row) <= 32)

  letters = cells.split(text).filter(cell => cell.is_ascii() and not cell.is_blank()).join("")
  expect letters.count("(1){hash}") == 2
  expect letters.replace("(1){hash}", "") == "id{hash}okFigure1.a"
}

test "a marker is flagged if its note spells out its old value, and the note can then be mended" {
  var author = boxing("running 4 tests", 0, "4", "all 4 run at once")
  expect author.load("running 5 tests").contains("1 to place")
  expect saved.decode(saved.encode(author.app.book)) == author.app.book
  expect author.screen_after("p").contains("“4” is quoted in its note. Suggestion 1")

  author.press("n{clear_line}all \{value} run at once\r")
  expect author.screen_after("\r").contains("(1) all 5 run at once")
  expect author.marked() == ["~5"] and author.listed() == []
}

test "only a whole word that's marked, and has changed, counts as quoted" {
  expect live_box_goes("running 4 tests", 0, "4", "running 5 tests", "up to 40, since 4.1")
    == "0:~5"
  expect live_box_goes("running 4 tests", 0, "4", "running 5 tests", "just (4).") == "quoted"
  expect live_box_goes("4 of 9 ran", 0, "4", "5 of 8 ran", "of 9") == "0:~5"
  expect live_box_goes("4 of 9 ran", 0, "4 of 9", "5 of 9 ran", "of 9") == "0:~5 of 9"
  expect live_box_goes("4 of 9 ran", 0, "4 of 9", "9 of 4 ran", "of 9") == "quoted"
  expect live_box_goes("due in May", 0, "May", "due in June", "by May") == "quoted"
  expect live_box_goes("due in May", 0, "May", "due in June", "it may slip") == "0:~June"
}

test "a caption can quote any line of a block, even where an ordinary bracket would follow" {
  var author = editing("begin\nsteps\ntook 5 s\nend", "VG[\r~cIt takes 5 seconds.\r")
  expect author.outcome("begin\nsteps\ntook 6 s\nend") == "quoted"
}

test "n and c edit the flag that's picked up, and not the callout at the cursor" {
  var author = editing("forge 1.4", "btool\rwbold\r")
  _ = author.load("forge 1.5")
  author.press("pner\rcNew.\r")
  expect author.app.figure().flags.map(flag => "{flag.mark.note} {flag.mark.caption}")
    == ["older New."]
  expect author.screen_after("uup\r").count("(2) old") == 2
  expect author.app.figure().captions().map(caption => caption.text) == ["tool", "old"]
}

// Figure 1 has two live boxes and figure 2 has one. The files have new values for all three.
fn before_three_changes() -> Author {
  var author = editing("forge 1.4\ntook 5 s", "wbrelease \{value}\r~j0wbtime\r~{escape}")
  write("b.txt", "top\npid 80")
  author.press("nb\rjwb\r~cThe process.\r{escape}")
  write("a.txt", "forge 1.5\ntook 6 s")
  write("b.txt", "top\npid 99")
  author
}

test "r, R and e count the whole book's unconfirmed callouts, which hold nothing back" {
  var author = before_three_changes()
  expect not author.screen_after("e").contains("unconfirmed")
  expect author.screen_after("r\r").contains("1 unconfirmed")
  expect author.screen_after("R").contains("3 unconfirmed")
  expect author.screen_after("r\r").contains("3 unconfirmed")

  screen = author.screen_after("e")
  expect screen.contains("Exported 2 figures") and screen.contains("3 unconfirmed")
}

test "a warning counts them too, and a flag isn't one of them" {
  var author = before_three_changes()
  author.press("R")
  write("b.txt", "top")
  io.remove("book/a.txt")
  for keys in ["r\r", "R", "e"] { expect author.screen_after(keys).contains("2 unconfirmed") }
}

test "a change is counted from the text that was confirmed, through reloads and restarts" {
  var author = editing("forge 1.4.0", "wb\r")
  _ = author.load("forge 1.5.0")
  author.press("p~")
  expect author.listed() == []
  for version in ["1.6.0", "1.7.0"] { _ = author.load("forge {version}") }

  author.app.save()
  author = reopening()
  expect author.listed() == ["Figure 1 (1) “1.5.0” → “1.7.0”"]
  _ = author.load("forge   1.5.0")
  expect author.listed() == []
}

test "C lists the book's changes in order, to confirm them or go to them" {
  var author = before_three_changes()
  all: List<Text> = [
    "Figure 1 (1) “1.4” → “1.5” release 1.5",
    "Figure 1 (2) “5” → “6” time",
    "Figure 2 (1) “80” → “99” The process.",
  ]
  expect items_on(author.screen_after("Rk{each("", "\r")}C")) == all
  expect items_on(author.screen_after("y")) == all[1..]
  expect items_on(author.screen_after("YyYjk\r")) == []
  expect items_on(author.screen_after("{escape}uC")) == all[1..]

  author.press("j\r")
  expect author.app.is_editing and author.app.selected == 1 and author.app.review is none
  expect author.app.cursor.target(author.app.figure()) == author.app.figure().callouts[0].target
}

test "moving a live callout confirms it, and editing it doesn't" {
  var author = boxing("took 5 s", 0, "5")
  _ = author.load("took 6 s")
  author.press("\tsJLntime\r")
  expect author.listed() == ["Figure 1 (1) “5” → “6” time"]
  author.press("mw\r")
  expect author.listed() == []
}

test "a block is listed by its first line that differs, however it followed" {
  var author = editing("begin\ntook 5 s\nend", "VG[\r~")
  now = each("took 6 s", "skipped")
  _ = author.load("  begin\n{now}\n  end")
  expect author.listed() == ["Figure 1 (1) “took 5 s” → “{now}”"]
}

test "going to a change puts back the flag that was picked up" {
  var author = before_three_changes()
  write("b.txt", "top")
  expect author.screen_after("RpC\r").contains("Figure 1. a")
  expect author.app.placing is none and author.app.book.entries[1].figure.flags.size == 1
}

test "a long list scrolls, and keeps its place as it's confirmed" {
  var author = editing("row 1\n".repeat(40), "$b\r~j".repeat(40))
  _ = author.load("row 2\n".repeat(40))
  expect not author.screen_after("C").contains("Figure 1 (40)")
  expect author.screen_after("j".repeat(50)).contains("Figure 1 (40)")
  expect items_on(author.screen_after("yky")).last_items(2)
    == ["Figure 1 (37) “1” → “2”", "Figure 1 (39) “1” → “2”"]
  expect items_on(author.highlighted()) == ["Figure 1 (39) “1” → “2”"]
  expect author.screen_after("k".repeat(50)).contains("Figure 1 (1)")
}

test "a change far along a line can be seen in the list, with its note" {
  filler = "word ".repeat(500)
  var author = editing("{filler}111 {filler}", "V[the note\r~")
  _ = author.load("{filler}222 {filler}")
  screen = author.screen_after("C")
  expect ["111", "222", "note", "Esc close"].all(text => screen.contains(text))
}

test "? has the keys for live markers, on a standard screen" {
  var author = Author()
  screen = author.screen_after("?")
  expect ["live/ordinary", "list unconfirmed", "confirm one, or all", "there, make it live"].all(
    text => screen.contains(text)
  )
}
