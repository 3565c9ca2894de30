// Versions, times and hashes change with every release, so lines are compared with such tokens
// *blurred*, or made alike. There are two kinds, and which is blurred decides where markers go.
//
// A *number* is a token with an ASCII digit, such as 12 or v1.4. These are blurred to weigh a
// line's neighbors, to find an edited line or a column, and to compare first words at a fold's
// edge.
//
// A *value* is a token with a digit of any script, or a month's or weekday's name. These are
// blurred to tell whether two lines match, and the rules in wording.stet pass over them.
import unicode
import ./tokens { Token }

const months =
  "january february march april may june july august september october november december"

const weekdays = "monday tuesday wednesday thursday friday saturday sunday"

const date_names =
  Set.of("{months} {weekdays}".words().list().flat_map(name => [copy name, copy name[..3]]))

pub spec fn is_value_word(word: Str) -> Bool {
  (any char in word.chars { unicode.is_digit(char) }) or is_date_name(word.lower_ascii())
}

pub spec fn is_date_name(word: [u8]) -> Bool {
  word is "january" | "february" | "march" | "april" | "may" | "june" | "july" | "august"
    or word is "september" | "october" | "november" | "december"
    or word is "jan" | "feb" | "mar" | "apr" | "jun" | "jul" | "aug" | "sep" | "oct" | "nov" | "dec"
    or word is "monday" | "tuesday" | "wednesday" | "thursday" | "friday" | "saturday" | "sunday"
    or word is "mon" | "tue" | "wed" | "thu" | "fri" | "sat" | "sun"
}

pub fn is_number(token: Token) -> Bool { token.text.bytes.any(byte => byte.is_digit()) }

pub fn is_value(token: Token) -> Bool {
  claim result == is_value_word(token.text)

  token.text.chars.any(char => unicode.is_digit(char)) or date_names.has(token.text.lower_ascii())
}

// A number looks like any other, and like a "#" in the text.
pub fn blur_number(token: Token) -> Str {
  if is_number(token) { "#" } else { token.text }
}

// Being a value, this is like no token but another value.
pub const any_value = "0"

pub fn blur_value(token: Token) -> Str {
  if is_value(token) { any_value } else { token.text }
}

test "every number is a value, but not every value is a number" {
  all = tokens.split("v1.4 May ٣ # ok")
  expect all.map(token => blur_number(token)) == ["#", "May", "٣", "#", "ok"]
  expect all.map(token => blur_value(token)) == ["0", "0", "0", "#", "ok"]
}
