// Looks in a newer capture for a target on part of a line.
import diff
import ./capture { Capture, Target }
import ./choice
import ./compare { Comparison }
import ./follow { Outcome }
import ./phrase { Phrase, place_of, texts_of }
import ./prefixes { starts_of }
import ./tokens { Token }
import ./values { blur_number }

// Returns every place that has these whole words.
pub fn search_words(capture: Capture, words: Str) -> List<Target> {
  wanted = texts_of(tokens.split(words))
  if wanted.is_empty() { return [] }

  var found = List<Target>()
  for line, text in capture.lines {
    if not wanted.all(word => text.contains(word)) { continue }
    all = tokens.split(text)
    for first in starts_of(wanted, texts_of(all)) {
      found.push(place_of(line, all[first..first + wanted.size]))
    }
  }

  found
}

pub fn find_words(
  older: Capture,
  newer: Capture,
  comparison: Comparison,
  phrase: Phrase,
) -> Outcome {
  claim if phrase.is_inside_tokens()
      and comparison.counterpart(phrase.line) is :one(line)
      and tokens.split(newer.lines[line]) == phrase.tokens {
    result == :found(Target { first: line, last: line, span: phrase.span })
  }

  claim if result is :found(place) {
    place.span is not none
      and (comparison.counterpart(phrase.line) == :one(place.first)
        or comparison.could_replace(phrase.line, place.first))
  }

  claim if result is :found(place)
      and comparison.is_between(older, newer)
      and newer.texts().get(place.first) == older.texts().get(phrase.line) {
    choice.is_clear_choice(choice.lines_in(older), phrase.line, choice.lines_in(newer), place.first)
  }

  words = phrase.words().join(" ")
  if words.is_empty() { return :lost(:vanished, []) }

  match comparison.counterpart(phrase.line) {
    :one(line) =>
      find_in_line(phrase, newer, line) else :lost(:vanished, search_words(newer, words))
    :several(lines) => {
      places = lines.flat_map(line => places_in_line(phrase, newer, line))
      :lost(if places.is_empty() { :vanished } else { :ambiguous }, places)
    }
    :gone => {
      // The line may have been rewritten around words that nothing else has.
      places = search_words(newer, words)
      if places is [only]
          and comparison.could_replace(phrase.line, only.first)
          and search_words(older, words).size == 1 {
        // A piece of a word is too little to go by.
        place = phrase.within(only)
        return if place == only { :found(place) } else { :lost(:line_changed, [place]) }
      }

      guesses =
        comparison.look_alikes(phrase.line).flat_map(line => places_in_line(phrase, newer, line))
      guess = guesses.first() else return :lost(:vanished, places)
      marked = Target { first: phrase.line, last: phrase.line, span: phrase.span }
      :lost(
        if newer.quote(guess) == older.quote(marked) { :line_changed } else { :changed },
        guesses,
      )
    }
  }
}

pub fn places_in_line(phrase: Phrase, newer: Capture, line: Int) -> List<Target> {
  match find_in_line(phrase, newer, line) {
    some(:found(place)) => [place]
    some(:lost(_, suggestions)) => suggestions
    none => []
  }
}

// Takes the first answer of three searches, the surest first. Returns none if the line has neither
// the phrase nor anything in its place.
fn find_in_line(phrase: Phrase, newer: Capture, number: Int) -> Outcome? {
  all = tokens.split(newer.lines[number])
  texts = texts_of(all)
  if texts == texts_of(phrase.tokens) { return :found(phrase.placed(number, all, phrase.first)) }

  starts = starts_of(phrase.words(), texts)
  line = NewLine { number, tokens: all, starts }
  find_by_column(phrase, line) else find_by_neighbors(phrase, line) else find_by_diff(phrase, line)
}

// A line of the newer capture. Each copy that it has of the phrase begins at one of `starts`.
type NewLine { number: Int, tokens: [Token], starts: List<Int> }

fn NewLine.copy_at(self, phrase: Phrase, start: Int) -> Target {
  phrase.placed(@number, @tokens, start)
}

fn NewLine.copies(self, phrase: Phrase) -> List<Target> {
  @starts.map(start => @copy_at(phrase, start))
}

// Flags a phrase that the tokens from `first` up to `end` have replaced.
fn NewLine.replaced(self, phrase: Phrase, first: Int, end: Int) -> Outcome {
  :lost(:changed, [place_of(@number, @tokens[first..end])] + @copies(phrase))
}

// Returns where the phrase starts in its own line, and where its copies there do.
fn old_starts(phrase: Phrase) -> List<Int> { starts_of(phrase.words(), texts_of(phrase.tokens)) }

fn find_by_column(phrase: Phrase, line: NewLine) -> Outcome? {
  start = try column_in(phrase, line.tokens)
  if line.starts.has(start) { return :found(line.copy_at(phrase, start)) }
  line.replaced(phrase, start, start + phrase.size())
}

// The 0 of "0 failed" isn't the 0 of "0 passed". So a number, a sign, or anything that's repeated,
// is known by the words on each side of it.
fn find_by_neighbors(phrase: Phrase, line: NewLine) -> Outcome? {
  twins = old_starts(phrase)
  if line.starts is [only] and twins.size == 1 and not phrase.has_only_numbers_and_signs() {
    return :found(line.copy_at(phrase, only))
  }

  [start] = between_same_words(phrase, line.tokens, line.starts) else return none
  if between_same_words(phrase, phrase.tokens, twins).size != 1 { return none }
  :found(line.copy_at(phrase, start))
}

fn find_by_diff(phrase: Phrase, line: NewLine) -> Outcome? {
  (first, end) = gap_for(phrase, line.tokens)
  if first < end {
    is_in_gap = line.starts.any(start => first <= start <= end - phrase.size())
    if not is_in_gap { return line.replaced(phrase, first, end) }

    // It's the only one, and still between the same tokens, though a neighbor has changed.
    if line.starts is [only] and old_starts(phrase).size == 1 {
      return :found(line.copy_at(phrase, only))
    }
  }

  if line.starts.is_empty() { none } else { :lost(:ambiguous, line.copies(phrase)) }
}

// Returns where the phrase belongs in a newer line, whatever its numbers now are. That's known if
// the line has changed only in its numbers, or if the phrase is numbers and signs, and each line
// has just one run like it between the same two words.
fn column_in(phrase: Phrase, all: [Token]) -> Int? {
  (before, after) = (with_numbers_blurred(phrase.tokens), with_numbers_blurred(all))
  if before == after { return phrase.first }
  if not phrase.has_only_numbers_and_signs() { return none }

  shape = before[phrase.first..phrase.end]
  [start] = between_same_words(phrase, all, starts_of(shape, after)) else return none
  twins = between_same_words(phrase, phrase.tokens, starts_of(shape, before))
  if twins.size == 1 { start } else { none }
}

fn with_numbers_blurred(all: [Token]) -> List<Str> { all.map(token => blur_number(token)) }

// Of the runs that begin at `starts`, returns those that are between the same words as the phrase.
fn between_same_words(phrase: Phrase, all: [Token], starts: [Int]) -> List<Int> {
  neighbors = words_around(phrase.tokens, phrase.first, phrase.size())
  starts.filter(start => words_around(all, start, phrase.size()) == neighbors)
}

fn words_around(all: [Token], first: Int, count: Int) -> (Text, Text) {
  before = all[..first].last_where(token => token.is_word())
  after = all[first + count..].first_where(token => token.is_word())
  (
    before.map(word => copy blur_number(word)) else "",
    after.map(word => copy blur_number(word)) else "",
  )
}

// Returns the range of new tokens that lie between the unchanged ones on each side of the phrase.
fn gap_for(phrase: Phrase, all: [Token]) -> (Int, Int) {
  var first = 0
  for change in diff.items(texts_of(phrase.tokens), texts_of(all)) {
    :same(was, now) = change else continue
    if was < phrase.first { first = now + 1 }
    if was >= phrase.end { return (first, now) }
  }

  (first, all.size)
}
