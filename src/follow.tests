import ./cells
import ./reloads { describe }
import ./samples { find, lines }

// This leaves out the rules in slips.stet, which come afterward in a reload.
fn outcome_of(older: Capture, target: Target, newer: Capture) -> Text {
  describe(newer, follow(older, newer, Comparison(older, newer), target))
}

fn words_go(before: Str, line: Int, text: Str, after: Str) -> Text {
  outcome_of(lines(before), find(lines(before), line, text), lines(after))
}

fn block_goes(before: Str, first: Int, last: Int, after: Str) -> Text {
  outcome_of(lines(before), Target { first, last }, lines(after))
}

test "words are followed as their line moves, is realigned or is edited" {
  expect words_go("a/size big cat", 1, "big cat", "z/a/  size  big   cat") == "2:8 big cat"
  expect words_go("ran 3 tests: ok", 0, "ok", "ran 120 tests: ok") == "0:15 ok"
  expect words_go("x = unwrap(y)", 0, "wrap", "let x = unwrap(y)") == "0:10 wrap"
  expect words_go("on port 8080", 0, "8080", "on port 8080 with TLS") == "0:8 8080"
}

test "a marker with spaces at its ends follows, without them" {
  expect words_go("a/one two three", 1, " two ", "b/a/one two three") == "2:4 two"
}

test "words that changed are flagged, with what replaced them" {
  expect words_go("tool 1.4/ok", 0, "1.4", "ok/tool 1.5") == "changed (1:5 1.5)"
  expect words_go("tool v1.4.0 (stable)", 0, "v1.4.0", "tool v1.10.2 (stable)")
    == "changed (0:5 v1.10.2)"
}

test "a marker doesn't jump to the same words with another meaning" {
  expect words_go("3 passed, 0 failed", 0, "0", "0 passed, 3 failed") == "changed (0:10 3, 0:0 0)"
  expect words_go("3 passed, 0 failed", 0, "0", "0 passed, 0 failed") == "0:10 0"
  expect words_go("test a FAILED/test b ok", 0, "FAILED", "test a ok/test b FAILED")
    == "changed (0:7 ok)"
  expect words_go("a/disk error/b/no error", 1, "error", "a/b/no error") == "vanished (2:3 error)"
  expect words_go("status is ok", 0, "ok", "status is broken") == "changed (0:10 broken)"
}

test "a marker on a number doesn't jump to another column that now has that number" {
  expect words_go("Mem: 7800 512 300 90", 0, "512", "Mem: 7800 640 512 80")
    == "changed (0:10 640, 0:14 512)"
  expect words_go("user 0% sys 5%", 0, "0%", "user 5% sys 0% (busy)") == "changed (0:5 5%, 0:12 0%)"
}

fn test_run(name: Str) -> Text {
  "running 3 tests/test parse_header ... ok/test {name} ... FAILED/test numbers ... ok/done"
}

const older_files = """
  total 12
  -rw-r--r-- 1 ann ann 120 Jan 3 10:00 a.txt
  -rwxr-xr-x 1 ann ann 300 Jan 3 10:00 run.sh
  -rw-r--r-- 1 ann ann 80 Jan 3 10:01 z.txt
  """

fn newer_files(scripts: [Str]) -> Text {
  """
    total 16
    -rw-r--r-- 1 ann ann 125 Feb 9 11:00 a.txt
    {scripts.join("/")}
    -rw-r--r-- 1 ann ann 80 Feb 9 11:01 z.txt
    """
}

const build_script = "-rwxr-xr-x 1 ann ann 90 Feb 9 11:00 build.sh"
const run_script = "-rwxr-xr-x 1 ann ann 310 Feb 9 11:00 run.sh"

test "a marker doesn't jump from a row that's gone to a new row like it" {
  expect words_go(test_run("keeps_widows"), 2, "FAILED", test_run("loads_fonts"))
    == "line_changed (2:21 FAILED)"
  expect words_go(older_files, 2, "-rwxr-xr-x", newer_files([build_script]))
    == "line_changed (2:0 -rwxr-xr-x)"
}

test "a marker stays with its row when only the numbers and the date have changed" {
  expect words_go(older_files, 2, "-rwxr-xr-x", newer_files([build_script, run_script]))
    == "3:0 -rwxr-xr-x"
}

test "a marker is flagged if its line was rewritten around it" {
  expect words_go("a/one needle two", 1, "needle", "a/quite another needle here")
    == "line_changed (1:14 needle)"
}

test "a flag doesn't say that the marked words changed when only their line did" {
  expect words_go("a/test x failed/b/c/d", 1, "failed", "a/b/c/test y failed/d")
    == "line_changed (3:7 failed)"
  expect words_go("a/one unwrap two", 1, "wrap", "a/quite another unwrap here")
    == "line_changed (1:16 wrap)"
}

test "a marker is flagged if its text is now joined to more" {
  expect words_go("sent 500 bytes", 0, "500", "sent 1,500 bytes") == "changed (0:5 1,500, 0:7 500)"
  expect words_go("sent 500 bytes", 0, "500", "sent -500 bytes") == "changed (0:5 -500, 0:6 500)"
  expect words_go("run --verify now", 0, "verify", "run --no-verify now")
    == "changed (0:4 --no-verify, 0:9 verify)"
  expect words_go("use --force here", 0, "--force", "use --force-all here")
    == "changed (0:4 --force-all, 0:4 --force)"
  expect words_go("forge 1.5.0 (stable)", 0, "1.5.0", "forge 1.5.0-rc1 (stable)")
    == "changed (0:6 1.5.0-rc1, 0:6 1.5.0)"
  expect words_go("wrote out.tar", 0, "out.tar", "wrote out.tar.gz")
    == "changed (0:6 out.tar.gz, 0:6 out.tar)"
}

test "a marker follows if its neighbors changed, but it gained no joint" {
  expect words_go(`"port": 8080`, 0, "8080", `"port": 8080,`) == "0:8 8080"
  expect words_go("mode = fast", 0, "fast", `mode = "fast"`) == "0:8 fast"
  expect words_go("web-7d9f8 Running", 0, "web", "web-55c6b Running") == "0:0 web"
  expect words_go("7800,512,300", 0, "512", "7900,512,310") == "0:5 512"
}

test "joints are counted for each side, through the rest of a word and wide letters" {
  expect words_go("got 1-web now", 0, "web", "got web-1 now") == "changed (0:4 web-1, 0:4 web)"
  expect words_go("x = unwrap(y)", 0, "wrap", "x = v.unwrap(y)")
    == "changed (0:4 v.unwrap, 0:8 wrap)"
  expect words_go("到 500 了", 0, "500", "到 500日本-語 了") == "changed (0:2 500日本-語, 0:2 500)"
}

test "a line that traded words is flagged for that, even if the marker gained a joint too" {
  expect words_go("then run --verify now", 0, "verify", "then run --no-verify later")
    == "line_changed (0:14 verify)"
}

test "words that are gone or doubled are flagged" {
  expect words_go("try it again", 0, "again", "try it/try it") == "vanished ()"
  expect words_go("a/warning/b", 1, "warning", "a/b") == "vanished ()"
  expect words_go("run it --fast now", 0, "--fast", "run it now") == "vanished ()"
  expect words_go("a/retry/b", 1, "retry", "a/retry/retry/b") == "ambiguous (1:0 retry, 2:0 retry)"
  expect words_go("call f(x) here", 0, "x", "call f(x, x) here") == "ambiguous (0:7 x, 0:10 x)"
}

test "a block moves, grows and shrinks with its ends" {
  expect block_goes("f/a/end/g/b/end", 0, 2, "g/b/end/f/a/end/h/c/end") == "3-5"
  expect block_goes("x/f/a/end/y", 1, 3, "x/f/a/b/end/y") == "1-4"
  expect block_goes("x/f/a/end/y", 1, 3, "f/end/y") == "0-1"
}

test "an unchanged block is known by a line in its middle, if both of its ends are common" {
  expect block_goes("a/(/x/)/(/y/)/b", 1, 3, "a/(/y/)/(/x/)/b") == "4-6"
  expect block_goes("(/x/)/(/y/)/(/z/)", 3, 5, "(/y/)") == "0-2"
  expect block_goes("a/(/id 1/)/b", 1, 3, "a/(/id 2/)/(/id 1/)/(/id 3/)/b") == "4-6"
}

test "a block is flagged if it's gone, doubled or pulled apart, or an end has changed" {
  expect block_goes("x/a/b/y", 1, 2, "x/y") == "vanished ()"
  expect block_goes("x/a/b/y", 1, 2, "x/a/b/a/b/y") == "ambiguous (1-2, 3-4)"
  expect block_goes("a/b/x/y", 0, 1, "a/x/y/b") == "changed (0-3)"
  expect block_goes("x/a/took 1s/y", 1, 2, "x/a/took 2s/y") == "changed (1-2)"
  expect block_goes("x/a/b/y", 1, 2, "x/a/c/y") == "changed (1-2)"
}

test "a block is flagged if nothing is left of it but blank lines or brackets" {
  expect block_goes("a//warning: old/  detail//b", 1, 4, "a//all good//b") == "changed (1-3)"
  expect block_goes("[/(/id 1/name ann/)/]", 1, 4, "[/(/id 2/name bob/)/]") == "changed (1-4)"
}

test "a long block is flagged if its top fits one copy, and its bottom another" {
  block = List.filled_by(25, at => "step {at}").join("/")
  expect block_goes("x/{block}/y", 1, 25, "x/{block}/{block}/y") == "ambiguous (1-25, 26-50)"
}

test "a marker at either end of a long run is flagged if the run is printed twice" {
  run = List.filled_by(25, at => "step {at}").join("/")
  expect words_go("x/{run}/y", 1, "step", "x/{run}/{run}/y") == "ambiguous (1:0 step, 26:0 step)"
  expect block_goes("x/{run}/y", 24, 25, "x/{run}/{run}/y") == "ambiguous (24-25, 49-50)"
}

const open_and_close = "fn open() \{/  lock();/}//fn close() \{/  unlock();/}"
const longer_open = "fn open() \{/  lock();/  log();/}//"
const flush = "fn flush() \{/  sync();/}//"
const close = "fn close() \{/  unlock();/}"

fn indented(text: Str, spaces: Str) -> Text { spaces + text.replace("/", "/{spaces}") }

test "a block that grew follows, even if it's indented further" {
  expect block_goes(open_and_close, 0, 2, indented(longer_open + close, each("", "    "))) == "0-3"
}

test "a block doesn't swallow the next function" {
  after = indented(longer_open + flush + close, each("", "    "))
  expect block_goes(open_and_close, 0, 2, after) == "changed (0-3, 0-7)"
}

test "a block doesn't stop at an inner brace" {
  before = "fn a() \{/  one();/}/fn b() \{/}"
  after = "fn a() \{/  if x \{/    one();/  }/}/fn c() \{/}"
  expect block_goes(before, 0, 2, after) == "changed (0-4, 0-3)"
}

test "a block doesn't take in a copy of its first line, but may take in one that's deeper" {
  expect block_goes("x/try/a/done", 1, 3, "x/try/a/try/b/done") == "changed (1-5)"
  expect block_goes("x/try/a/done", 1, 3, "x/try/a/  try/b/done") == "1-5"
}

test "a block that only changed in its spacing follows" {
  expect block_goes("def f():/  pass/x", 0, 1, "x/def f():/    pass") == "1-2"
}

test "the end that's suggested first is the last that takes in nothing from elsewhere" {
  expect block_goes("f/end/g/a/end/h", 0, 4, "f/end/g/a/b/end/new/end/h") == "changed (0-5, 0-7)"
  expect block_goes("h/f/end/g/a/end/k", 1, 5, "f/end/h/end/a/end/k") == "changed (0-1, 0-5)"
}

test "a block whose last line was rewritten isn't stretched to that line's twin" {
  expect block_goes("a/ok/b/ok", 0, 1, "a/failed/b/ok") == "changed (0-1)"
  expect block_goes("a/took 1s/b/took 1s", 0, 1, "a/took 2s/b/took 1s") == "changed (0-1)"
}

test "a blank line isn't taken for a block's rewritten last line" {
  expect block_goes("f (/)//g (/  x/)/", 0, 1, "f (//  x/)/") == "changed (0-3, 0-1)"
}

table Piece  | text: Str {
  line_break | "/"
  space      | " "
  word       | "ok "
  other_word | "failed"
  number     | "0"
  stop       | "."
  wide       | "日"
}

test "every place that's found or suggested is in the newer capture" (
  before: List<Piece>,
  after: List<Piece>,
) {
  older = lines(before.first_items(12).map(piece => piece.text).join(""))
  newer = lines(after.map(piece => piece.text).join(""))
  comparison = Comparison(older, newer)

  var targets = List<Target>()
  for line, text in older.lines {
    for first in 0..=line { targets.push(Target { first, last: line }) }
    for end in 1..=cells.split(text).size {
      for start in max(end - 5, 0)..end { targets.push(Target.in_line(line, start, end)) }
    }
  }

  for target in targets {
    match follow(older, newer, comparison, target) {
      :found(place) => expect newer.holds(place)
      :lost(_, places) => expect places.all(place => newer.holds(place))
    }
  }
}
