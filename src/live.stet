// Follows a live marker, whose values may have changed.
import ./capture { Capture, Target }
import ./cells
import ./compare { Comparison }
import ./follow { Outcome, follow }
import ./joints
import ./matching { Matcher }
import ./moves { is_live_move, is_ordinary_move, is_plainly_at, is_same_position }
import ./phrase { Phrase, counts_find_ends }
import ./tokens

// Takes the first of README.md's three steps that applies. `prose` is the note and the caption.
pub fn follow_live(
  older: Capture,
  newer: Capture,
  comparison: Comparison,
  matcher: Matcher,
  target: Target,
  prose: [Str],
) -> Outcome {
  proved require comparison.is_between(older, newer), matcher.is_between(older, newer)
  proved require older.holds(target)
  claim if result is :found(place) {
    is_ordinary_move(older, target, newer, place) or is_live_move(older, target, newer, place)
  }

  claim every place: Target {
    if is_plainly_at(older, target, newer, place) { result == :found(place) }
  }

  ordinary = follow(older, newer, comparison, target)
  if ordinary is :found(place) and comparison.is_unchanged(target, place) { return ordinary }

  first = matcher.find(comparison, target) else return ordinary
  matched = same_position(older, target, newer, first) else return ordinary
  if changes_quoted_value(older, target, newer, first, prose) { return :lost(:quoted, [matched]) }

  // Without this, the proof takes a much longer search.
  prove is_live_move(older, target, newer, matched)
  :found(matched)
}

// Returns a target's place in the matching lines that start at `first`, unless a rule forbids it.
fn same_position(older: Capture, target: Target, newer: Capture, first: Int) -> Target? {
  claim if result is some(place) {
    place.first == first and is_same_position(older, target, newer, place)
  }

  was = target.span else return Target { first, last: first + target.last - target.first }
  (phrase, all) = (Phrase(older, target.first, was), tokens.split(newer.lines[first]))
  if phrase.words().is_empty() or phrase.has_part_of_a_change(all) { return none }

  proof counts_find_ends(cells.split(older.lines[target.first]), phrase.tokens, was)
  place = phrase.placed(first, all, phrase.first)
  now = place.span else panic("a phrase is on part of a line")
  stretch = joints.grown_stretch(older.lines[target.first], was, newer.lines[first], now)
  if stretch is none { place } else { none }
}

// Says whether the prose spells out a marked value that's different in the matching lines.
fn changes_quoted_value(
  older: Capture,
  target: Target,
  newer: Capture,
  first: Int,
  prose: [Str],
) -> Bool {
  written = Set.of(prose.flat_map(text => tokens.split(text).map(token => token.text)))
  for line in target.first..target.last + 1 {
    after = tokens.split(newer.lines[first + line - target.first])
    for at, token in tokens.split(older.lines[line]) {
      if target.covers(line, token.start)
          and after[at].text != token.text
          and written.has(token.text) {
        return true
      }
    }
  }

  false
}
