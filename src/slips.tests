// Reloads captures in which a marker could slip to other text that's like its own.
import ./capture { Capture, Target }
import ./cells
import ./figure { Mark }
import ./reloads { describe, noted, reload }
import ./samples { lines }

fn after_reload(older: Capture, target: Target, newer: Capture, is_live: Bool) -> Text {
  mark = Mark { ..noted, confirmed: if is_live { older.quote(target) } else { none } }
  describe(newer, reload(older, target, newer, mark))
}

// The box is on what's between « and ».
fn box_after_reload(before: Str, after: Str, is_live: Bool) -> Text {
  rows = lines(before).lines
  line = rows.find_where(row => row.contains("«")) else panic("nothing is boxed")
  (start, end) =
    (cells.split(rows[line].cut_text("«").0).size, cells.split(rows[line].cut_text("»").0).size)
  older = lines(before.replace("«", "").replace("»", ""))
  after_reload(older, Target.in_line(line, start, end - 1), lines(after), is_live)
}

fn block_after_reload(before: Str, first: Int, last: Int, after: Str, is_live: Bool) -> Text {
  after_reload(lines(before), Target { first, last }, lines(after), is_live)
}

fn with_cache(db_setting: Str, cache_setting: Str) -> Text {
  "[db]/host = alpha/user = ann/{db_setting}/[cache]/host = beta/{cache_setting}"
}

test "a box doesn't leave its line for a new copy" {
  after = with_cache("tls = on", "tls  =  on")
  expect box_after_reload("[db]/host = alpha/tls = «on»", after, each(false, true))
    == "ambiguous (3:6 on, 6:8 on)"
}

test "a box on a line that has changed doesn't leave it for a new match" {
  after = with_cache("port = 5433", "port = 6379")
  expect box_after_reload("[db]/host = alpha/port = «5432»", after, is_live: true)
    == "ambiguous (3:7 5433, 6:7 6379)"
  expect box_after_reload("[db]/host = alpha/«port» = 5432", after, each(false, true))
    == "ambiguous (3:0 port, 6:0 port)"
}

test "a bracket doesn't leave its block for a new copy" {
  before = "def load():/data = read()/log()/return data"
  after = "def load():/data = read()/check(data)/log()/return data"
    + "/def fetch():/data = get()/log()/return data"
  expect block_after_reload(before, 2, 3, after, each(false, true)) == "ambiguous (3-4, 7-8)"
}

test "a new copy beyond an anchor doesn't stop a marker" {
  after = "[db]/user = ann/tls = on/host = alpha/[cache]/tls = on"
  expect box_after_reload("[db]/tls = «on»/host = alpha", after, each(false, true)) == "2:6 on"
}

test "a marker that another rule flags keeps that rule's reason and suggestions" {
  after = with_cache("port = 5433", "port = 6379")
  expect box_after_reload("[db]/host = alpha/port = «5432»", after, is_live: false)
    == "changed (6:7 6379)"
}

test "a copy's suggestion is the marked part of a word, or the whole word if that's different" {
  expect box_after_reload(
    "top/took «0.38»s at 1",
    "top/took 0.38s at 2/took 5m at 3/new",
    is_live: false,
  ) == "ambiguous (1:5 0.38, 2:5 5m)"
}

test "a copy is suggested even if its spacing splits it into other words" {
  expect box_after_reload(
    "top/\u{d4e}  a «on»",
    "top/\u{d4e}  a on/\u{d4e} a on/new",
    is_live: false,
  ) == "ambiguous (1:4 on, 2:3 on)"
}

test "of many new copies, the top hundred are suggested" {
  copies = List.filled_by(100, at => "{at + 1}-{at + 1}").join(", ")
  expect block_after_reload("top/ok", 1, 1, "top/{"ok/".repeat(150)}new", is_live: false)
    == "ambiguous ({copies})"
}

test "a box doesn't slip to the same text beside another word" {
  (before, after, place) = each(
    ("$ pytest -q/«2» passed in 0.12s", "$ pytest -q/2 failed, 5 passed in 0.31s", "1:0 2"),
    (
      "1 file changed, «2» deletions(-)",
      "1 file changed, 2 insertions(+), 9 deletions(-)",
      "0:16 2",
    ),
    ("connect(host, retries=«3»)", "connect(host, retries=5, timeout=3)", "0:33 3"),
    ("run(debug=«true»)", "run(debug=false, verbose=true)", "0:25 true"),
  )
  expect box_after_reload(before, after, each(false, true)) == "line_changed ({place})"
}

test "a box follows if its line gains words on a side that had none" {
  is_live = each(false, true)
  after = "$ pytest -q/1 failed, 2 passed in 0.31s"
  expect box_after_reload("$ pytest -q/«2» passed in 0.12s", after, is_live) == "1:10 2"
  expect box_after_reload("on port «8080»", "on port 8080 with TLS", is_live) == "0:8 8080"
}
