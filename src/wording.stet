// The text can't tell a renamed row from another row, so a line that has traded one word for
// another isn't taken for the same line.
import unicode
import ./tokens

const months =
  "january february march april may june july august september october november december"

const weekdays = "monday tuesday wednesday thursday friday saturday sunday"

const date_names =
  Set.of("{months} {weekdays}".words().list().flat_map(name => [copy name, copy name[..3]]))

// Says whether a line has both lost a word and gained one.
pub fn has_traded_words(before: Str, after: Str) -> Bool {
  var gains = Map<Text, Int>()
  for word in lasting_words(before) { gains.get_or_insert(word, 0) -= 1 }
  for word in lasting_words(after) { gains.get_or_insert(word, 0) += 1 }
  gains.any((_, gain) => gain < 0) and gains.any((_, gain) => gain > 0)
}

// Leaves out numbers and dates, which change with every release.
fn lasting_words(line: Str) -> List<Text> {
  words = tokens.split(line).filter(token => token.is_word()).map(token => token.text)
  words.filter(word => {
    not word.chars.any(char => unicode.is_digit(char)) and not date_names.has(word.lower_ascii())
  })
}

test has_traded_words {
  "ann ann", "ann bob"                          => true
  "from a to b", "to b from a"                  => false
  "Mon 30 November 2026", "Saturday 2 Jan 2027" => false
  "test case1 FAILED", "test case2 FAILED"      => false
}
