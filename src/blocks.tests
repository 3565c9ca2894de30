// Reloads drawn listings, and checks where each marker on whole lines ends up.
import ./capture { Capture, Target }
import ./figure { Mark, Shape }
import ./reloads { noted, reload }

table Statement | text: Str {
  lock          | "  lock();"
  log           | "  log();"
  gap           | ""
  branch        | "  if x \{/    log();/  }"
  nest          | "  while y \{/    if x \{/      lock();/    }/  }"
}

type Name = open | close | flush | seek | sync
type Body = List<Statement> where it.size <= 3
type Function { name: Name, body: Body }
type Functions = List<Function> where it.size <= 8

// Returns a listing, and the lines that each function is really on.
fn listing_of(functions: [Function], margin: Str) -> (Capture, Map<Name, Target>) {
  var lines = List<Text>(), places = Map<Name, Target>()
  for function in functions {
    if places.has(function.name) { continue }
    first = lines.size
    lines.push("{margin}fn {function.name.name}() \{")
    for statement in function.body {
      for line in statement.text.split('/') { lines.push("{margin}{line}") }
    }

    lines.append(["{margin}}", ""])
    places[function.name] = Target { first, last: lines.size - 2 }
  }

  (Capture.of_lines(lines), places)
}

test "a marker on a function is on just that function, or is flagged with it as the suggestion" (
  older: Functions,
  newer: Functions,
  is_indented: Bool,
  shape: Shape,
) {
  (before, old_places) = listing_of(older, "")
  (after, new_places) = listing_of(newer, if is_indented { "    " } else { "" })
  for name, target in old_places {
    place = new_places.get(name) else continue
    match reload(before, target, after, Mark { ..noted, shape }) {
      :found(followed) => expect followed == place
      :lost(_, suggestions) => expect suggestions.first() == place
    }
  }
}

type Id = Int where 1 <= it <= 5
type Ids = List<Id> where it.size <= 6

// Each record takes three lines, as in a JSON array.
fn records(ids: [Id]) -> Capture {
  Capture.of_lines(ids.flat_map(id => ["\{", "  id: {id}", "}"]))
}

test "a marker on a record that appears once follows it" (was: Ids, now: Ids) {
  for at, id in was {
    if was.count(each => each == id) > 1 or now.count(each => each == id) > 1 { continue }
    first = 3 * (now.find(id) else continue)
    outcome = reload(records(was), Target { first: 3 * at, last: 3 * at + 2 }, records(now))
    expect outcome == :found(Target { first, last: first + 2 })
  }
}

test "a marker on a record that's gone is flagged, whatever has taken its place" (
  was: Ids,
  now: Ids,
) {
  for at, id in was {
    if now.has(id) { continue }
    expect reload(records(was), Target { first: 3 * at, last: 3 * at + 2 }, records(now))
      is :lost(_, _)
  }
}

// A drawn line is one of two words, at one of three depths.
type Word = item | end | title
type Depth = Int where 0 <= it <= 2
type Line { depth: Depth, word: Word }
type Lines = List<Line> where 1 <= it.size <= 7 and it.all(line => line.word != :title)

fn capture_of(lines: [Line]) -> Capture {
  Capture.of_lines(lines.map(line => " ".repeat(line.depth) + line.word.name))
}

fn is_unchanged(was: [Line], now: [Line]) -> Bool {
  was.map(line => line.word) == now.map(line => line.word)
}

fn has_same_ends(was: [Line], now: [Line]) -> Bool {
  was.first()?.word == now.first()?.word and was.last()?.word == now.last()?.word
}

// The rule for blocks, as README.md gives it.
fn is_allowed(was: [Line], now: [Line]) -> Bool {
  (old_top, old_bottom, top, bottom) = (was[0], was[was.size - 1], now[0], now[now.size - 1])
  bottom.depth - top.depth == old_bottom.depth - old_top.depth
    and now.count(line => line == top) <= was.count(line => line == old_top)
    and now.count(line => line == bottom) <= was.count(line => line == old_bottom)
}

test "a block that changed only follows to a place that the rule allows" (was: Lines, now: Lines) {
  for last in 0..was.size {
    for first in 0..=last {
      :found(place) = reload(capture_of(was), Target { first, last }, capture_of(now)) else continue
      (marked, landed) = (was[first..last + 1], now[place.first..place.last + 1])
      expect has_same_ends(marked, landed)
      expect is_unchanged(marked, landed) or is_allowed(marked, landed)
    }
  }
}

test "if some end would pass the rule, so does the first suggestion" (was: Lines, now: Lines) {
  // Each starts with a line that's in no doubt.
  top = Line { depth: 0, word: :title }
  (before, after) = (capture_of([top] + was), capture_of([top] + now))
  for last in 1..=was.size {
    :lost(_, suggestions) = reload(before, Target { first: 0, last }, after) else continue
    marked = [top] + was[..last]
    blocks = List.filled_by(now.size, end => [top] + now[..end + 1])
    has_end = blocks.any(block => has_same_ends(marked, block) and is_allowed(marked, block))

    if has_end {
      expect suggestions[0].first == 0 and is_allowed(marked, [top] + now[..suggestions[0].last])
    }
  }
}
