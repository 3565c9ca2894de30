// A target on part of a line, as the tokens that it touches.
part proofs/phrase

import ./capture { Capture, Span, Target }
import ./cells
import ./tokens { Token }
import ./values { is_number }

// `tokens` are the whole line's, and the phrase touches those from `first` up to `end`.
pub data Phrase { line: Int, span: Span, tokens: List<Token>, first: Int, end: Int }

pub spec fn Phrase.is_inside_tokens(self) -> Bool {
  0 <= @first < @end <= @tokens.size
    and @tokens[@first].text.size > 0
    and @tokens[@first].start <= @span.start
    and @span.end <= @tokens[@end - 1].end
}

pub fn Phrase.new(capture: Capture, line: Int, span: Span) -> Phrase {
  claim result.line == line, result.span == span, result.tokens == tokens.split(capture.lines[line])
  claim {
    all = cells.split(capture.lines[line])
    if 0 <= span.start < span.end <= all.size
        and all[span.start] != " "
        and all[span.end - 1] != " " {
      result.is_inside_tokens()
    }
  }

  all = tokens.split(capture.lines[line])
  first = all.count(token => token.end <= span.start)
  end = all.count(token => token.start < span.end)
  prove every at, token in all {
    if token.start <= span.start < token.end { first == at }
  } by {
    counts_prefix(all, at, each => each.end <= span.start)
  }

  prove every at, token in all {
    if token.start < span.end <= token.end { end == at + 1 }
  } by {
    counts_prefix(all, at + 1, each => each.start < span.end)
  }

  Phrase { line, span, tokens: all, first, end }
}

// Counts its tokens.
pub fn Phrase.size(self) -> Int { @end - @first }

pub fn Phrase.words(self) -> List<Str> { texts_of(@tokens[@first..@end]) }

pub fn Phrase.has_only_numbers_and_signs(self) -> Bool {
  @tokens[@first..@end].all(token => is_number(token) or not token.is_word())
}

// Returns the place of this phrase in another line, where its tokens start at `first`.
pub fn Phrase.placed(self, line: Int, all: [Token], first: Int) -> Target {
  last = first + @size() - 1
  @within(Target.in_line(line, all[first].start, all[last].end))
}

// Narrows a place that has this phrase's tokens to the part of them that was marked.
pub fn Phrase.within(self, place: Target) -> Target {
  span = place.span else panic("tokens are on part of a line")
  cut_from_start = max(@span.start - @tokens[@first].start, 0)
  cut_from_end = max(@tokens[@end - 1].end - @span.end, 0)
  Target.in_line(place.first, span.start + cut_from_start, span.end - cut_from_end)
}

// Says whether the phrase has only part of a value that's different in a matching line.
pub fn Phrase.has_part_of_a_change(self, all: [Token]) -> Bool {
  (head, tail) = (@tokens[@first], @tokens[@end - 1])
  (head.start < @span.start and all[@first].text != head.text)
    or (@span.end < tail.end and all[@end - 1].text != tail.text)
}

pub fn texts_of(all: [Token]) -> List<Str> { all.map(token => token.text[..]) }

pub fn place_of(line: Int, run: [Token]) -> Target {
  Target.in_line(line, run[0].start, run[run.size - 1].end)
}
