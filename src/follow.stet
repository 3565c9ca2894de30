// Follows an ordinary marker from one capture to the next.
import ./block_search { find_lines }
import ./capture { Capture, Target }
import ./compare { Comparison }
import ./joints
import ./moves { has_same_text, is_allowed, is_no_guess, is_plainly_at, is_still_there }
import ./phrase { Phrase }
import ./phrase_search { find_words }
import ./wording

// With `line_changed`, the marked words are as they were, but the line around them isn't. With
// `quoted`, a live marker's note or caption spells out a value that has changed.
pub type Reason = vanished | changed | ambiguous | line_changed | quoted

pub type Outcome = found(Target) | lost(reason: Reason, suggestions: List<Target>)

// The search proposes a place, and it's accepted only if it has the text that was marked and the
// rules allow it.
pub fn follow(older: Capture, newer: Capture, comparison: Comparison, target: Target) -> Outcome {
  proved require comparison.is_between(older, newer)
  claim if result is :found(place) { is_no_guess(older, target, newer, place) }
  claim if result is :found(place) {
    newer.holds(place) and has_same_text(older, target, newer, place)
  }

  claim if result is :found(place) { is_allowed(older, target, newer, place) }
  claim if result is :found(place) { is_still_there(older, target, newer, place) }
  claim every place: Target {
    if is_plainly_at(older, target, newer, place) { result == :found(place) }
  }

  outcome = if target.span is some(span) {
    find_words(older, newer, comparison, Phrase(older, target.first, span))
  } else {
    find_lines(older, newer, comparison, target)
  }

  :found(place) = outcome else return outcome
  if not newer.holds(place) {
    panic("the search only proposes places in the newer capture")
  }

  if ends_of(newer, place) != ends_of(older, target) { return :lost(:changed, [place]) }

  // What find_lines says of a block depends on this.
  prove has_same_text(older, target, newer, place)

  (some(was), some(now)) = (target.span, place.span) else return outcome
  (before, after) = (older.lines[target.first], newer.lines[place.first])
  if wording.has_traded_words(before, after) { return :lost(:line_changed, [place]) }

  stretch = joints.grown_stretch(before, was, after, now) else return outcome
  :lost(:changed, [Target { ..place, span: stretch }, place])
}

// A block is known by its first and last lines, so it may grow or shrink between them.
fn ends_of(capture: Capture, target: Target) -> (Text, Text) {
  quote = capture.quote(target)
  (quote[0], quote[quote.size - 1])
}
