// Says where a marker may move by itself, and where it has to. Only claims use this.
import ./capture { Capture, Span, Target }
import ./cells
import ./choice { is_anchor, is_clear_choice }
import ./joints
import ./matching
import ./outline
import ./tokens { Token }
import ./wording

// Says whether a marker may move by itself to a place that has its text.
pub spec fn is_allowed(older: Capture, target: Target, newer: Capture, place: Target) -> Bool {
  was = target.span
    else return newer.text_at(place) == older.text_at(target)
      or outline.keeps_outline(older.lines_of(target), newer.lines_of(place))

  (before, after) = (older.lines[target.first], newer.lines[place.first])
  not wording.is_reworded(before, after)
    and place.span is some(now)
    and not joints.has_more(before, was, after, now)
}

// For a block, this compares just the first and last lines.
pub spec fn has_same_text(older: Capture, target: Target, newer: Capture, place: Target) -> Bool {
  (was, now) = (older.text_at(target), newer.text_at(place))
  (place.span is none) == (target.span is none)
    and now.first() == was.first()
    and now.last() == was.last()
}

// Says whether something of a block is left: all of it, or a line with a word. Ends that are blank,
// or are only brackets, could be around anything.
pub spec fn is_still_there(older: Capture, target: Target, newer: Capture, place: Target) -> Bool {
  target.span is not none
    or newer.text_at(place) == older.text_at(target)
    or any line in older.lines_of(target) {
      tokens.has_word(line) and newer.text_at(place).has(cells.squeezed(line))
    }
}

// Says whether there's no doubt where a target went: its lines are as they were, and one of them
// appears just once in each capture.
pub spec fn is_plainly_at(older: Capture, target: Target, newer: Capture, place: Target) -> Bool {
  if not (older.holds(target) and newer.holds(place) and place.span == target.span) { return false }

  span = target.span
    else return newer.text_at(place) == older.text_at(target)
      and any line in target.first..target.last + 1 {
        is_anchor(older.texts(), line, newer.texts(), place.first + line - target.first)
      }

  // A target with a space at either end follows too, but without that space.
  line = cells.split(older.lines[target.first])
  newer.lines[place.first] == older.lines[target.first]
    and is_anchor(older.texts(), target.first, newer.texts(), place.first)
    and span.end <= line.size
    and line[span.start] != " "
    and line[span.end - 1] != " "
}

// Says whether a place wasn't just a guess among several copies of the target's lines. For a block,
// either end can settle that. This says nothing about part of a line that was edited.
pub spec fn is_no_guess(older: Capture, target: Target, newer: Capture, place: Target) -> Bool {
  (before, after) = (choice.lines_in(older), choice.lines_in(newer))
  if newer == older and place == target { return true }
  if is_clear_choice(before, target.first, after, place.first) { return true }

  if target.span is none {
    is_clear_choice(before, target.last, after, place.last)
      or is_plainly_at(older, target, newer, place)
  } else {
    after.texts.get(place.first) != before.texts.get(target.first)
  }
}

pub spec fn is_ordinary_move(
  older: Capture,
  target: Target,
  newer: Capture,
  place: Target,
) -> Bool {
  has_same_text(older, target, newer, place)
    and is_still_there(older, target, newer, place)
    and is_allowed(older, target, newer, place)
    and is_no_guess(older, target, newer, place)
}

// Says whether a live marker may move to a place, even where an ordinary one may not.
pub spec fn is_live_move(older: Capture, target: Target, newer: Capture, place: Target) -> Bool {
  opaque

  matching.matches_at(older.lines, target, newer.lines, place.first)
    and matching.is_no_guess(older, target, newer, place.first)
    and is_same_position(older, target, newer, place)
}

pub spec fn is_same_position(
  older: Capture,
  target: Target,
  newer: Capture,
  place: Target,
) -> Bool {
  was = target.span
    else return place.span is none and place.last - place.first == target.last - target.first

  (some(before), some(after)) =
    (older.lines.get(target.first), newer.lines.get(place.first)) else return false
  place.span is some(now)
    and has_same_ends(tokens.split(before), was, tokens.split(after), now)
    and not joints.has_more(before, was, after, now)
}

// Each end is at the edge of the word in the same position, or as far into it if that's unchanged.
spec fn has_same_ends(before: [Token], was: Span, after: [Token], now: Span) -> Bool {
  first = before.find_where(word => was.start < word.end) else return false
  last = before.find_last_where(word => word.start < was.end) else return false
  (left, right) = (max(was.start - before[first].start, 0), max(before[last].end - was.end, 0))
  first <= last < after.size
    and now.start == after[first].start + left
    and now.end == after[last].end - right
    and (left == 0 or after[first].text == before[first].text)
    and (right == 0 or after[last].text == before[last].text)
}
