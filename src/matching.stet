// Finds the lines that *match* a target's: they have the same words and signs in the same order,
// except that any value may stand for another.
import ./capture { Capture, Target }
import ./compare { Comparison }
import ./prefixes
import ./tokens
import ./wording

// The rule for matching, as README.md gives it.
pub spec fn is_match(before: Str, after: Str) -> Bool {
  (was, now) = (tokens.split(before), tokens.split(after))
  was.size == now.size and every at, token in was {
    now[at].text == token.text
      or (wording.is_value_word(token.text) and wording.is_value_word(now[at].text))
  }
}

// Says whether a block matches the other lines from `first` on, line for line.
pub spec fn matches_at(lines: [Text], block: Target, others: [Text], first: Int) -> Bool {
  0 <= block.first <= block.last < lines.size
    and 0 <= first < others.size - (block.last - block.first)
    and every line in block.first..block.last + 1 {
      is_match(lines[line], others[first + line - block.first])
    }
}

// A line's *form* is its tokens, with this for each value. Being a value, it's like no other token.
const any_value = "0"

fn form_of(line: Str) -> List<Text> {
  claim is_form_of(line, result)

  tokens.split(line).map(token => if wording.is_value(token) { any_value } else { token.text })
}

// The forms of two captures' lines.
pub type Matcher { older: List<List<Text>>, newer: List<List<Text>> }

pub spec fn Matcher.is_between(self, older: Capture, newer: Capture) -> Bool {
  are_forms_of(older.lines, @older) and are_forms_of(newer.lines, @newer)
}

spec fn are_forms_of(lines: [Text], forms: [List<Text>]) -> Bool {
  forms.size == lines.size and every at, line in lines { is_form_of(line, forms[at]) }
}

spec fn is_form_of(line: Str, form: [Text]) -> Bool {
  all = tokens.split(line)
  form.size == all.size and every at, token in all {
    form[at] == if wording.is_value_word(token.text) { any_value } else { token.text }
  }
}

pub fn Matcher.new(older: Capture, newer: Capture) -> Matcher {
  claim result.is_between(older, newer)

  Matcher {
    older: older.lines.map(line => form_of(line)),
    newer: newer.lines.map(line => form_of(line)),
  }
}

// Returns the first of the new lines that match a target's, unless there's a doubt which they are.
pub fn Matcher.find(self, comparison: Comparison, target: Target) -> Int? {
  claim every older: Capture, newer: Capture {
    if @is_between(older, newer) and target.first <= target.last and result is some(first) {
      matches_at(older.lines, target, newer.lines, first)
    }
  }

  block = @older[target.first..target.last + 1]
  (twins, candidates) = (starts_of(@older, block), starts_of(@newer, block))
  chosen = comparison.choose(target.first, candidates, target.last - target.first, _ => twins)
  if chosen is :one(first) { first } else { none }
}

spec fn is_at(forms: [List<Text>], block: [List<Text>], start: Int) -> Bool {
  0 <= start <= forms.size - block.size and every at, form in block { forms[start + at] == form }
}

// All the lines of a log may match each other, so this doesn't try each start in turn.
fn starts_of(forms: [List<Text>], block: [List<Text>]) -> List<Int> {
  claim every start in result { is_at(forms, block, start) }

  sizes = prefixes.match_sizes(block.map(form => form[..]), forms.map(form => form[..]))
  var starts = List<Int>()
  for start, size in sizes {
    if size == block.size { starts.push(start) }
  }

  starts
}
