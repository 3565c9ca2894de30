// Has the last word on where a marker goes, whether it's ordinary or live. Since these rules come
// last, a marker that another rule flags keeps that rule's reason and suggestions.
part proofs/slips

import ./capture { Capture, Target }
import ./compare { Comparison }
import ./copies { extra_copies, has_more_copies }
import ./figure { max_suggestions }
import ./follow { Outcome }
import ./matching { Matcher }
import ./moves
import ./phrase { Phrase, place_of }
import ./phrase_search { places_in_line }
import ./tokens
import ./wording

// Says whether a place may just be other text that's like a target's.
pub spec fn may_be_slip(older: Capture, target: Target, newer: Capture, place: Target) -> Bool {
  opaque

  if has_more_copies(older, target, newer, place) { return true }

  (some(was), some(now)) = (target.span, place.span) else return false
  (some(before), some(after)) =
    (older.lines.get(target.first), newer.lines.get(place.first)) else return false
  wording.is_beside_other_words(before, was, after, now)
}

// Flags a marker that was found at such a place.
pub fn checked(
  older: Capture,
  newer: Capture,
  comparison: Comparison,
  matcher: Matcher,
  target: Target,
  outcome: Outcome,
) -> Outcome {
  proved require comparison.is_between(older, newer), matcher.is_between(older, newer)
  proved require older.holds(target)
  claim if outcome is :found(place) and may_be_slip(older, target, newer, place) {
    result is :lost(_, _)
  } else {
    result == outcome
  }

  claim if outcome is :found(place) and moves.is_plainly_at(older, target, newer, place) {
    result == outcome
  }

  :found(place) = outcome else return outcome
  if extra_copies(comparison, matcher, target, place) is some(starts) {
    offered = starts.first_items(max_suggestions)
    return :lost(:ambiguous, places_in_copies(older, target, newer, offered))
  }

  (some(was), some(now)) = (target.span, place.span) else return outcome
  if wording.has_new_neighbor(older.lines[target.first], was, newer.lines[place.first], now) {
    return :lost(:line_changed, [place])
  }

  outcome
}

// Returns a target's place in each copy of its lines, or match for them, given their first lines.
fn places_in_copies(older: Capture, target: Target, newer: Capture, starts: [Int]) -> List<Target> {
  span = target.span
    else return starts.map(first => Target { first, last: first + target.last - target.first })
  phrase = Phrase(older, target.first, span)
  starts.flat_map(line => {
    // A few letters join the space after them, so even spacing can change a line's tokens.
    all = tokens.split(newer.lines[line])
    if all.size != phrase.tokens.size { return places_in_line(phrase, newer, line) }

    words = place_of(line, all[phrase.first..phrase.end])
    [if phrase.has_part_of_a_change(all) { words } else { phrase.within(words) }]
  })
}
