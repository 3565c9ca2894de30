// Has the last word on where a marker goes, whether it's ordinary or live. Since these rules come
// last, a marker that another rule flags keeps that rule's reason and suggestions.
part proofs/slips

import ./capture { Capture, Target }
import ./compare { Comparison }
import ./copies { extra_copies, has_more_copies }
import ./figure { max_suggestions }
import ./follow { Outcome }
import ./matching { Matcher }
import ./moves
import ./wording

// Says whether a place may just be other text that's like a target's.
pub spec fn may_be_slip(older: Capture, target: Target, newer: Capture, place: Target) -> Bool {
  opaque

  if has_more_copies(older, target, newer, place) { return true }

  (some(was), some(now)) = (target.span, place.span) else return false
  (some(before), some(after)) =
    (older.lines.get(target.first), newer.lines.get(place.first)) else return false
  wording.is_beside_other_words(before, was, after, now)
}

// Flags a marker that was found at such a place.
pub fn checked(
  older: Capture,
  newer: Capture,
  comparison: Comparison,
  matcher: Matcher,
  target: Target,
  outcome: Outcome,
) -> Outcome {
  proved require comparison.is_between(older, newer), matcher.is_between(older, newer)
  proved require older.holds(target)
  claim if outcome is :found(place) and may_be_slip(older, target, newer, place) {
    result is :lost(_, _)
  } else {
    result == outcome
  }

  claim if outcome is :found(place) and moves.is_plainly_at(older, target, newer, place) {
    result == outcome
  }

  :found(place) = outcome else return outcome
  if extra_copies(comparison, matcher, target, place) is some(starts) {
    offered = starts.first_items(max_suggestions)
    return :lost(:ambiguous, follow.places_in_copies(older, target, newer, offered))
  }

  (some(was), some(now)) = (target.span, place.span) else return outcome
  if wording.has_new_neighbor(older.lines[target.first], was, newer.lines[place.first], now) {
    return :lost(:line_changed, [place])
  }

  outcome
}
