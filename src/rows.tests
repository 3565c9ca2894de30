// Reloads drawn rows of output, and checks where each marker on part of a line ends up.
import ./capture { Capture, Target }
import ./reloads { reload }
import ./samples { find }

type Name = widows | fonts | header | numbers
type Status = ok | failed
type Row { name: Name, status: Status, millis: u8 }
type Rows = List<Row> where it.size <= 5

fn texts_of(rows: [Row]) -> List<Text> {
  rows.map(row => "test {row.name.name} ... {row.status.name} in {row.millis} ms")
}

test "a note about one row never moves to another" (was: Rows, now: Rows) {
  (older, newer) = (Capture.of_lines(texts_of(was)), Capture.of_lines(texts_of(now)))
  for line, row in was {
    text = each("test", row.status.name, "{row.millis}")
    if reload(older, find(older, line, text), newer) is :found(place) {
      expect now[place.first].name == row.name
    }
  }
}

test "a flag blames the marked words only if its suggestion lacks them" (was: Rows, now: Rows) {
  // With other lines around them, rows can turn up away from their old neighbors.
  before = ["a"] + texts_of(was) + ["b", "c", "d"]
  after = each(["a"] + texts_of(now) + ["b", "c", "d"], ["a", "b", "c"] + texts_of(now) + ["d"])
  (older, newer) = (Capture.of_lines(before), Capture.of_lines(after))
  for line, row in was {
    text = each(row.status.name, row.name.name[1..])
    :lost(reason, [first, ..]) = reload(older, find(older, line + 1, text), newer) else continue
    offered = newer.quote(first)[0]
    if reason is :changed { expect not offered.contains(text) }
    if reason is :line_changed { expect offered == text }
  }
}

// A column's value goes in place of the star.
table Style | form: Str {
  bare      | "*"
  percent   | "*%"
  price     | "$*"
  decimal   | "*.5s"
}

type Value = Int where 0 <= it <= 12
type Column { style: Style, was: Value, now: Value }
type Columns = List<Column> where it.size <= 5

const labels: [Str; 5] = ["user ", "sys ", "idle ", "wait ", "steal "]

// Returns a row of a table, and the place of each of its values.
fn table_row(
  columns: [Column],
  has_labels: Bool,
  value: fn(Column) -> Int,
) -> (Text, List<Target>) {
  var row = "the load of this machine:", places = List<Target>()
  for at, column in columns {
    row.add(" {if has_labels { labels[at] } else { "" }}")
    start = row.size
    row.add(column.style.form.replace("*", "{value(column)}"))
    places.push(Target.in_line(0, start, row.size))
  }

  (row + " in all", places)
}

test "a marker on a value stays in its column, or is flagged if that value changed" (
  columns: Columns,
  has_labels: Bool,
  gains_word: Bool,
) {
  (before, old_places) = table_row(columns, has_labels, column => column.was)
  (row, new_places) = table_row(columns, has_labels, column => column.now)

  // Without labels, a row has to keep its shape for its columns to be known.
  after = if gains_word and has_labels { "{row} today" } else { row }
  for at, column in columns {
    outcome = reload(Capture(before), old_places[at], Capture(after))
    expect if column.was == column.now {
      outcome == :found(new_places[at])
    } else {
      outcome is :lost(_, _)
    }
  }
}

table Word | text: Str | counts: Bool {
  run      | "run"     | true
  build    | "build"   | true
  almost   | "Janet"   | true
  clipped  | "Sept"    | true
  wide     | "日"      | true
  number   | "300"     | false
  version  | "v1.4b"   | false
  arabic   | "x٣"      | false
  month    | "Jan"     | false
  whole    | "August"  | false
  weekday  | "TUE"     | false
  lower    | "friday"  | false
  dots     | "..."     | false
}

type Words = List<Word> where it.size <= 3

fn line_of(left: [Word], right: [Word]) -> Text {
  (left.map(word => word.text) + ["needle"] + right.map(word => word.text)).join(" ")
}

fn has_lost_word(was: [Word], now: [Word]) -> Bool {
  was.any(word => word.counts and was.count(each => each == word) > now.count(each => each == word))
}

fn has_new_neighbor(was: (Words, Words), now: (Words, Words)) -> Bool {
  left = [was.0, now.0].filter_map(words => words.filter(word => word.counts).last())
  right = [was.1, now.1].filter_map(words => words.filter(word => word.counts).first())
  [left, right].any(side => side is [old_word, new_word] and old_word != new_word)
}

test "a marker is stopped exactly when its line has traded words, or it's beside another word" (
  was: (Words, Words),
  now: (Words, Words),
) {
  (older, newer) = (Capture(line_of(was.0, was.1)), Capture(line_of(now.0, now.1)))
  (outcome, place) = (reload(older, find(older, 0, "needle"), newer), find(newer, 0, "needle"))
  (before, after) = (was.0 + was.1, now.0 + now.1)
  if (has_lost_word(before, after) and has_lost_word(after, before)) or has_new_neighbor(was, now) {
    expect outcome == :lost(:line_changed, [place])
  } else {
    expect outcome == :found(place)
  }
}

// What can be joined to the left or the right of a word.
table Affix  | left: Str    | right: Str   | joints: Int {
  dash       | "7-"         | "-7"         | 1
  dashes     | "7--"        | "--7"        | 2
  dot        | "v1."        | ".v1"        | 1
  comma      | "1,"         | ",000"       | 1
  accented   | "1e\u{301}." | ".e\u{301}1" | 1
  arabic     | "٣,"         | ",٣"         | 1
  underscore | "1_2-"       | "-1_2"       | 1
}

// What ends a stretch. The joints beyond it don't count.
table Stop          | left: Str | right: Str {
  line_end          | ""        | ""
  space             | "1-2 "    | " 1-2"
  quote             | "-\""     | "\"-"
  colon             | "-:"      | ":-"
  full_stop         | "."       | "."
  list_comma        | "1 ,"     | ", 1"
  range             | "1.."     | "..1"
  dot_by_underscore | "1_."     | "._1"
}

type Affixes = List<Affix> where it.size <= 2
type Flank { affixes: Affixes, stop: Stop }

fn Flank.joints(self) -> Int { @affixes.sum(affix => affix.joints) }

// Returns a line with a needle in it, and all that's joined to the needle.
fn joined_line(left: Flank, right: Flank) -> (Text, Text) {
  stretch = left.affixes.map(affix => affix.left).join("")
    + "needle"
    + right.affixes.map(affix => affix.right).join("")
  ("{left.stop.left}{stretch}{right.stop.right}", stretch)
}

test "a marker is stopped exactly when either side has gained a joint" (
  was: (Flank, Flank),
  now: (Flank, Flank),
) {
  (before, _) = joined_line(was.0, was.1)
  (after, stretch) = joined_line(now.0, now.1)
  marked = each("needle", " needle", "needle ")
  if not before.contains(marked) { return }

  // With no new line, the two captures could be the same, and then nothing is followed.
  (older, newer) = (Capture(before), Capture.of_lines([after, ""]))
  (outcome, place) = (reload(older, find(older, 0, marked), newer), find(newer, 0, "needle"))
  if now.0.joints() > was.0.joints() or now.1.joints() > was.1.joints() {
    expect outcome == :lost(:changed, [find(newer, 0, stretch), place])
  } else {
    expect outcome == :found(place)
  }
}
