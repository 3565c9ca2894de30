// Reloads captures in which a marker could slip to other text that's like its own.
import ./capture { Capture, Target }
import ./cells
import ./figure { Callout, Figure, Mark }
import ./update { update }

// In these captures, " / " separates the lines.
fn lines(text: Str) -> Capture { Capture(text.replace(" / ", "\n")) }

// Writes a place as its lines, or as its line and cell followed by its text. Lines count from 1.
fn describe(capture: Capture, place: Target) -> Text {
  if place.span is none { return "{place.first + 1}-{place.last + 1}" }
  "{place.first + 1}:{place.start()} {capture.quote(place)[0]}"
}

fn outcome(older: Capture, target: Target, newer: Capture, is_live: Bool) -> Text {
  mark = Mark { note: "my note", confirmed: if is_live { older.quote(target) } else { none } }
  var marked = Figure(older)
  _ = marked.add(Callout { target, mark })
  figure = update(marked, newer)
  expect figure.callouts.map(each => each.mark) + figure.flags.map(each => each.mark) == [mark]

  [flag] = figure.flags else return describe(newer, figure.callouts[0].target)
  "{flag.reason.name} ({flag.suggestions.map(place => describe(newer, place)).join(", ")})"
}

// The box is on what's between « and ».
fn box_goes(before: Str, after: Str, is_live: Bool) -> Text {
  rows = lines(before).lines
  line = rows.find_where(row => row.contains("«")) else panic("nothing is boxed")
  (start, end) =
    (cells.split(rows[line].cut_text("«").0).size, cells.split(rows[line].cut_text("»").0).size)
  older = lines(before.replace("«", "").replace("»", ""))
  outcome(older, Target.in_line(line, start, end - 1), lines(after), is_live)
}

fn block_goes(before: Str, first: Int, last: Int, after: Str, is_live: Bool) -> Text {
  outcome(lines(before), Target { first: first - 1, last: last - 1 }, lines(after), is_live)
}

fn with_cache(db_setting: Str, cache_setting: Str) -> Text {
  "[db] / host = alpha / user = ann / {db_setting} / [cache] / host = beta / {cache_setting}"
}

test "a box doesn't leave its line for a new copy" {
  after = with_cache("tls = on", "tls  =  on")
  expect box_goes("[db] / host = alpha / tls = «on»", after, each(false, true))
    == "ambiguous (4:6 on, 7:8 on)"
}

test "a box on a line that has changed doesn't leave it for a new match" {
  after = with_cache("port = 5433", "port = 6379")
  expect box_goes("[db] / host = alpha / port = «5432»", after, is_live: true)
    == "ambiguous (4:7 5433, 7:7 6379)"
  expect box_goes("[db] / host = alpha / «port» = 5432", after, each(false, true))
    == "ambiguous (4:0 port, 7:0 port)"
}

test "a bracket doesn't leave its block for a new copy" {
  before = "def load(): / data = read() / log() / return data"
  after = "def load(): / data = read() / check(data) / log() / return data"
    + " / def fetch(): / data = get() / log() / return data"
  expect block_goes(before, 3, 4, after, each(false, true)) == "ambiguous (4-5, 8-9)"
}

test "a new copy beyond an anchor doesn't stop a marker" {
  after = "[db] / user = ann / tls = on / host = alpha / [cache] / tls = on"
  expect box_goes("[db] / tls = «on» / host = alpha", after, each(false, true)) == "3:6 on"
}

test "a marker that another rule flags keeps that rule's reason and suggestions" {
  after = with_cache("port = 5433", "port = 6379")
  expect box_goes("[db] / host = alpha / port = «5432»", after, is_live: false)
    == "changed (7:7 6379)"
}

test "a copy's suggestion is the marked part of a word, or the whole word if that's different" {
  expect box_goes(
    "top / took «0.38»s at 1",
    "top / took 0.38s at 2 / took 5m at 3 / new",
    is_live: false,
  ) == "ambiguous (2:5 0.38, 3:5 5m)"
}

test "a copy is suggested even if its spacing splits it into other words" {
  expect box_goes(
    "top / \u{d4e}  a «on»",
    "top / \u{d4e}  a on / \u{d4e} a on / new",
    is_live: false,
  ) == "ambiguous (2:4 on, 3:3 on)"
}

test "of many new copies, the top hundred are suggested" {
  copies = List.filled_by(100, at => "{at + 2}-{at + 2}").join(", ")
  expect block_goes("top / ok", 2, 2, "top / {"ok / ".repeat(150)}new", is_live: false)
    == "ambiguous ({copies})"
}

test "a box doesn't slip to the same text beside another word" {
  (before, after, place) = each(
    ("$ pytest -q / «2» passed in 0.12s", "$ pytest -q / 2 failed, 5 passed in 0.31s", "2:0 2"),
    (
      "1 file changed, «2» deletions(-)",
      "1 file changed, 2 insertions(+), 9 deletions(-)",
      "1:16 2",
    ),
    ("connect(host, retries=«3»)", "connect(host, retries=5, timeout=3)", "1:33 3"),
    ("run(debug=«true»)", "run(debug=false, verbose=true)", "1:25 true"),
  )
  expect box_goes(before, after, each(false, true)) == "line_changed ({place})"
}

test "a box follows if its line gains words on a side that had none" {
  is_live = each(false, true)
  after = "$ pytest -q / 1 failed, 2 passed in 0.31s"
  expect box_goes("$ pytest -q / «2» passed in 0.12s", after, is_live) == "2:10 2"
  expect box_goes("on port «8080»", "on port 8080 with TLS", is_live) == "1:8 8080"
}
