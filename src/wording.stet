// The text can't tell a renamed row from another row, so a line that has traded one word for
// another isn't taken for the same line. Nor is text beside another word taken for the same text.
import unicode
import ./capture { Span }
import ./tokens { Token }
import ./values { is_date_name, is_value }

// The rule for parts of a line, as README.md gives it. It shares only `tokens.split` with the code
// below, so that one slip can't change both.
pub spec fn is_reworded(before: Str, after: Str) -> Bool {
  (was, now) = (counted_words(before), counted_words(after))
  was.any(word => now.count_of(word) < was.count_of(word))
    and now.any(word => was.count_of(word) < now.count_of(word))
}

// The rule for the words beside a marker, as README.md gives it.
pub spec fn is_beside_other_words(before: Str, was: Span, after: Str, now: Span) -> Bool {
  are_two_words(word_before(before, was), word_before(after, now))
    or are_two_words(word_after(before, was), word_after(after, now))
}

spec fn word_before(line: Str, span: Span) -> Token? {
  tokens.split(line).last_where(token => token.end <= span.start and is_counted(token.text))
}

spec fn word_after(line: Str, span: Span) -> Token? {
  tokens.split(line).first_where(token => span.end <= token.start and is_counted(token.text))
}

spec fn are_two_words(was: Token?, now: Token?) -> Bool {
  was is some(old_word) and now is some(new_word) and old_word.text != new_word.text
}

spec fn counted_words(line: Str) -> List<Text> {
  tokens.split(line).filter(token => is_counted(token.text)).map(token => token.text)
}

spec fn is_counted(word: Str) -> Bool {
  (any char in word.chars { unicode.is_letter(char) or char == '_' })
    and (every char in word.chars { not unicode.is_digit(char) })
    and not is_date_name(word.lower_ascii())
}

// Says whether a line has both lost a word and gained one.
pub fn has_traded_words(before: Str, after: Str) -> Bool {
  claim result == is_reworded(before, after)

  (was, now) = (lasting_words(before), lasting_words(after))
  var gains = Map<Text, Int>()
  for at, word in was {
    invariant every other: Text { (gains.get(other) else 0) == -was[..at].count_of(other) }

    gains.get_or_insert(word, 0) -= 1
  }

  for at, word in now {
    invariant every other: Text {
      (gains.get(other) else 0) == now[..at].count_of(other) - was.count_of(other)
    }

    gains.get_or_insert(word, 0) += 1
  }

  gains.any((_, gain) => gain < 0) and gains.any((_, gain) => gain > 0)
}

// Says whether the nearest lasting word on either side of a marker is now another word.
pub fn has_new_neighbor(before: Str, was: Span, after: Str, now: Span) -> Bool {
  claim result == is_beside_other_words(before, was, after, now)

  (older, newer) = (neighbors(before, was), neighbors(after, now))
  [(older.0, newer.0), (older.1, newer.1)].any(pair => pair is (some(a), some(b)) and a != b)
}

fn neighbors(line: Str, span: Span) -> (Text?, Text?) {
  claim result.0 == word_before(line, span)?.text, result.1 == word_after(line, span)?.text

  all = tokens.split(line)
  left = all.last_where(token => token.end <= span.start and is_lasting(token))
  right = all.first_where(token => span.end <= token.start and is_lasting(token))
  (left?.text, right?.text)
}

fn lasting_words(line: Str) -> List<Text> {
  claim result == counted_words(line)

  tokens.split(line).filter(token => is_lasting(token)).map(token => token.text)
}

// Numbers and dates change with every release.
fn is_lasting(token: Token) -> Bool {
  claim result == is_counted(token.text)

  token.is_word() and not is_value(token)
}

test has_traded_words {
  "ann ann", "ann bob"                          => true
  "from a to b", "to b from a"                  => false
  "Mon 30 November 2026", "Saturday 2 Jan 2027" => false
  "test case1 FAILED", "test case2 FAILED"      => false
}
