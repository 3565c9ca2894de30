// Splits a line into words and punctuation, which are what captures are compared by.
import unicode
import ./cells

// `start` and `end` count cells.
pub data Token { text: Text, start: Int, end: Int }

pub fn Token.is_word(self) -> Bool { has_word(@text) }

pub fn has_word(text: Str) -> Bool {
  text.chars.any(char => unicode.is_letter(char) or unicode.is_digit(char) or char == '_')
}

// Scripts with wide letters don't put spaces between words, so each letter is a token.
fn is_in_word(line: [Str], at: Int) -> Bool {
  if line[at] is "." | ":" | "-" {
    return 0 < at < line.size - 1 and line[at - 1][0].is_digit() and line[at + 1][0].is_digit()
  }

  has_word(line[at]) and cells.cell_width(line[at]) == 1
}

// The tokens are in order, and have every cell but the spaces.
pub spec fn are_tokens_of(line: [Str], all: [Token]) -> Bool {
  (every token in all {
    0 <= token.start < token.end <= line.size
      and token.text == line[token.start..token.end].join("")
  })
    and (every later in 0..all.size {
      every earlier in 0..later { all[earlier].end <= all[later].start }
    })
    and (every at, cell in line {
      cell == " " or any token in all { token.start <= at < token.end }
    })
}

pub fn split(text: Str) -> List<Token> {
  claim are_tokens_of(cells.split(text), result)

  // Each is a whole word, or else one cell.
  claim every token in result {
    line = cells.split(text)
    every at in token.start + 1..min(token.end + 1, line.size) {
      (at < token.end) == (is_in_word(line, at - 1) and is_in_word(line, at))
    }
  }

  line = cells.split(text)
  var found = List<Token>(), start = 0
  while start < line.size {
    var end = start + 1
    if is_in_word(line, start) {
      while end < line.size and is_in_word(line, end) { end += 1 }
    }

    if line[start] != " " {
      found.push(Token { text: line[start..end].join(""), start, end })
    }

    start = end
  }

  found
}

expect split("f(my_x,  v1.2.0).").map(token => token.text)
  == ["f", "(", "my_x", ",", "v1.2.0", ")", "."]

expect split("né 日本").map(token => (token.start, token.end)) == [(0, 2), (3, 4), (4, 5)]
