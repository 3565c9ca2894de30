// Looks in a newer capture for a target on whole lines.
import ./capture { Capture, Target }
import ./cells
import ./compare { Comparison, Counterpart }
import ./follow { Outcome }
import ./moves { has_same_text, is_allowed, is_no_guess, is_plainly_at, is_still_there }
import ./outline
import ./prefixes { starts_of }
import ./tokens

// Returns every place that has these whole lines.
pub fn search_lines(capture: Capture, quote: [Text]) -> List<Target> {
  claim every place in result {
    capture.holds(place) and place.span is none and capture.text_at(place) == quote
  }

  claim every place: Target {
    if capture.holds(place) and place.span is none and capture.text_at(place) == quote {
      result.has(place)
    }
  }

  claim every at in 1..result.size { result[at - 1].first < result[at].first }

  if quote.is_empty() { return [] }

  lines = capture.lines.map(line => cells.squeeze(line))
  starts = starts_of(quote, lines)
  prove every first in 0..lines.size - quote.size + 1 {
    if lines[first..first + quote.size] == quote { starts.has(first) }
  }

  starts.map(first => Target { first, last: first + quote.size - 1 })
}

pub fn find_lines(
  older: Capture,
  newer: Capture,
  comparison: Comparison,
  target: Target,
) -> Outcome {
  require target.span is none
  proved require comparison.is_between(older, newer)
  claim if result is :found(place) and has_same_text(older, target, newer, place) {
    is_no_guess(older, target, newer, place)
  }

  claim every place: Target {
    if is_plainly_at(older, target, newer, place) { result == :found(place) }
  }

  claim if result is :found(place) { is_allowed(older, target, newer, place) }
  claim if result is :found(place) { is_still_there(older, target, newer, place) }

  // Neither end points to another copy of the block.
  claim if result is :found(place) and not comparison.has_anchor(target) {
    every other in search_lines(newer, older.quote(target)) {
      other == place
        or (comparison.counterpart(target.first) != :one(other.first)
          and comparison.counterpart(target.last) != :one(other.last))
    }
  }

  copies = search_lines(newer, older.quote(target))
  if copies is [place] and comparison.has_anchor(target) { return :found(place) }

  top = comparison.counterpart(target.first)
  bottom = comparison.counterpart(target.last)

  // If the block is unchanged, either end can say which copy it is. The other is often a mere "}".
  chosen = copies.filter(place => top == :one(place.first) or bottom == :one(place.last))
  if chosen is [place] { return :found(place) }
  if chosen.size > 1 { return :lost(:ambiguous, chosen) }

  if (top, bottom) is (:one(first), :one(last)) and first <= last {
    place = Target { first, last }
    is_same_block = outline.is_kept(older, target, newer, place)
      and keeps_a_line(older, target, newer, place)
      and not comparison.takes_in_others(target, place)
    if is_same_block { return :found(place) }
  } else if not copies.is_empty() {
    return :lost(if top is :gone or bottom is :gone { :vanished } else { :ambiguous }, copies)
  }

  blocks = suggest_blocks(older, newer, comparison, target, lines_of(top), lines_of(bottom))
  :lost(if blocks.is_empty() { :vanished } else { :changed }, blocks)
}

// Says whether a place has one of a block's lines, other than those with no words.
fn keeps_a_line(older: Capture, target: Target, newer: Capture, place: Target) -> Bool {
  require target.span is none
  claim if result { is_still_there(older, target, newer, place) }

  now = Set.of(newer.quote(place))
  older.lines[target.first..target.last + 1].any(
    line => tokens.has_word(line) and now.has(cells.squeeze(line))
  )
}

// Returns places for a block that has changed. If any keeps its outline, so does the first.
fn suggest_blocks(
  older: Capture,
  newer: Capture,
  comparison: Comparison,
  target: Target,
  tops: [Int],
  bottoms: [Int],
) -> List<Target> {
  guesses = guess_blocks(tops, bottoms, target.last - target.first, newer.lines.size)

  // The best is the longest that takes in no lines from elsewhere, or else the shortest.
  places = outline.places_from(older, target, newer, tops)
  clean_count = places.partition_point(place => not comparison.takes_in_others(target, place))
  best = places.get(max(clean_count - 1, 0)) else return guesses

  // Those end with the old last line, which is wrong if that has been edited or rewritten.
  guess = guesses[0]
  may_be_rewritten = clean_count == 0
    and not newer.lines[guess.last].is_empty()
    and not comparison.takes_in_others(target, guess)
  is_likelier = bottoms.has(guess.last) or may_be_rewritten
  if is_likelier and outline.is_kept(older, target, newer, guess) { return guesses }

  [best] + guesses.filter(other => other != best)
}

// Makes blocks of the possible ends. Where an end is missing, the block keeps its old length.
fn guess_blocks(tops: [Int], bottoms: [Int], length: Int, line_count: Int) -> List<Target> {
  if tops.is_empty() {
    return bottoms.map(last => Target { first: max(last - length, 0), last })
  }

  tops.map(first => {
    next = bottoms.get(bottoms.partition_point(line => line < first))
    Target { first, last: next else min(first + length, line_count - 1) }
  })
}

fn lines_of(counterpart: Counterpart) -> List<Int> {
  match counterpart {
    :one(line) => [line]
    :several(lines) => lines
    :gone => []
  }
}
