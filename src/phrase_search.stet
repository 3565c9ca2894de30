// Looks in a newer capture for a target on part of a line.
import diff
import ./capture { Capture, Target }
import ./compare { Comparison }
import ./follow { Outcome }
import ./phrase { Phrase, place_of, texts_of }
import ./prefixes { starts_of }
import ./tokens { Token }
import ./values { blur_number }

// Returns every place that has these whole words.
pub fn search_words(capture: Capture, words: Str) -> List<Target> {
  wanted = texts_of(tokens.split(words))
  if wanted.is_empty() { return [] }

  var found = List<Target>()
  for line, text in capture.lines {
    if not wanted.all(word => text.contains(word)) { continue }
    all = tokens.split(text)
    for first in starts_of(wanted, texts_of(all)) {
      found.push(place_of(line, all[first..first + wanted.size]))
    }
  }

  found
}

fn with_numbers_blurred(all: [Token]) -> List<Str> { all.map(token => blur_number(token)) }

pub fn find_words(
  older: Capture,
  newer: Capture,
  comparison: Comparison,
  phrase: Phrase,
) -> Outcome {
  claim if phrase.is_inside_tokens()
      and comparison.counterpart(phrase.line) is :one(line)
      and tokens.split(newer.lines[line]) == phrase.tokens {
    result == :found(Target { first: line, last: line, span: phrase.span })
  }

  claim if result is :found(place) {
    place.span is not none
      and (comparison.counterpart(phrase.line) == :one(place.first)
        or comparison.could_replace(phrase.line, place.first))
  }

  words = phrase.words().join(" ")
  if words.is_empty() { return :lost(:vanished, []) }

  match comparison.counterpart(phrase.line) {
    :one(line) =>
      find_in_line(phrase, newer, line) else :lost(:vanished, search_words(newer, words))
    :several(lines) => {
      places = lines.flat_map(line => places_in_line(phrase, newer, line))
      :lost(if places.is_empty() { :vanished } else { :ambiguous }, places)
    }
    :gone => {
      // The line may have been rewritten around words that nothing else has.
      places = search_words(newer, words)
      if places is [only]
          and comparison.could_replace(phrase.line, only.first)
          and search_words(older, words).size == 1 {
        // A piece of a word is too little to go by.
        place = phrase.within(only)
        return if place == only { :found(place) } else { :lost(:line_changed, [place]) }
      }

      guesses =
        comparison.look_alikes(phrase.line).flat_map(line => places_in_line(phrase, newer, line))
      guess = guesses.first() else return :lost(:vanished, places)
      marked = Target { first: phrase.line, last: phrase.line, span: phrase.span }
      :lost(
        if newer.quote(guess) == older.quote(marked) { :line_changed } else { :changed },
        guesses,
      )
    }
  }
}

pub fn places_in_line(phrase: Phrase, newer: Capture, line: Int) -> List<Target> {
  match find_in_line(phrase, newer, line) {
    some(:found(place)) => [place]
    some(:lost(_, suggestions)) => suggestions
    none => []
  }
}

// Returns none if the line has neither the phrase nor anything in its place.
fn find_in_line(phrase: Phrase, newer: Capture, line: Int) -> Outcome? {
  all = tokens.split(newer.lines[line])
  (before, after, words) = (texts_of(phrase.tokens), texts_of(all), phrase.words())
  if before == after { return :found(phrase.placed(line, all, phrase.first)) }

  var starts = starts_of(words, after), rivals = starts_of(words, before)
  copies = starts.map(start => phrase.placed(line, all, start))
  if column_in(phrase, all) is some(start) {
    if starts.has(start) { return :found(phrase.placed(line, all, start)) }
    return :lost(:changed, [place_of(line, all[start..start + words.size])] + copies)
  }

  // The 0 of "0 failed" isn't the 0 of "0 passed". So a value, or anything that's repeated, is
  // known by the words on each side of it.
  if phrase.has_only_numbers_and_signs() or starts.size > 1 or rivals.size > 1 {
    neighbors = words_around(phrase.tokens, phrase.first, words.size)
    rivals.retain(start => words_around(phrase.tokens, start, words.size) == neighbors)
    starts.retain(start => words_around(all, start, words.size) == neighbors)
  }

  if starts is [start] and rivals.size == 1 { return :found(phrase.placed(line, all, start)) }

  (first, end) = gap_for(phrase, before, after)
  if first < end and starts_of(words, after[first..end]).is_empty() {
    return :lost(:changed, [place_of(line, all[first..end])] + copies)
  }

  // It's the only one, and still between the same tokens, though a neighbor has changed.
  if copies is [only] and first < end and starts_of(words, before).size == 1 { return :found(only) }
  if copies.is_empty() { none } else { :lost(:ambiguous, copies) }
}

// Returns where the phrase belongs in a newer line, whatever its numbers now are. That's known if
// the line has changed only in its numbers, or if just one value is between the same two words.
fn column_in(phrase: Phrase, all: [Token]) -> Int? {
  if with_numbers_blurred(all) == with_numbers_blurred(phrase.tokens) { return phrase.first }
  if phrase.has_only_numbers_and_signs()
      and stand_ins(phrase, all) is [start]
      and stand_ins(phrase, phrase.tokens).size == 1 {
    start
  } else {
    none
  }
}

// Returns the starts of the runs that are like the phrase, and are between the same words.
fn stand_ins(phrase: Phrase, all: [Token]) -> List<Int> {
  shape = with_numbers_blurred(phrase.tokens[phrase.first..phrase.end])
  neighbors = words_around(phrase.tokens, phrase.first, shape.size)
  starts_of(shape, with_numbers_blurred(all))
    .filter(start => words_around(all, start, shape.size) == neighbors)
}

fn words_around(all: [Token], first: Int, count: Int) -> (Text, Text) {
  before = all[..first].last_where(token => token.is_word())
  after = all[first + count..].first_where(token => token.is_word())
  (
    before.map(word => copy blur_number(word)) else "",
    after.map(word => copy blur_number(word)) else "",
  )
}

// Returns the range of new tokens that lie between the unchanged ones on each side of the phrase.
fn gap_for(phrase: Phrase, before: [Str], after: [Str]) -> (Int, Int) {
  var first = 0
  for change in diff.items(before, after) {
    :same(was, now) = change else continue
    if was < phrase.first { first = now + 1 }
    if was >= phrase.end { return (first, now) }
  }

  (first, after.size)
}
