// Finds the lines that *match* a target's: they have the same words and signs in the same order,
// except that any value may stand for another.
import ./capture { Capture, Target }
import ./compare { Comparison }
import ./prefixes
import ./tokens
import ./wording

// A line's *form* is its tokens, with this for each value. Being a value, it's like no other token.
const any_value = "0"

fn form_of(line: Str) -> List<Text> {
  tokens.split(line).map(token => if wording.is_value(token) { any_value } else { token.text })
}

// The forms of two captures' lines.
pub type Matcher { older: List<List<Text>>, newer: List<List<Text>> }

pub fn Matcher.new(older: Capture, newer: Capture) -> Matcher {
  Matcher {
    older: older.lines.map(line => form_of(line)),
    newer: newer.lines.map(line => form_of(line)),
  }
}

// Returns the first of the new lines that match a target's, unless there's a doubt which they are.
pub fn Matcher.find(self, comparison: Comparison, target: Target) -> Int? {
  block = @older[target.first..target.last + 1]
  (twins, candidates) = (starts_of(@older, block), starts_of(@newer, block))
  chosen = comparison.choose(target.first, candidates, target.last - target.first, _ => twins)
  if chosen is :one(first) { first } else { none }
}

// All the lines of a log may match each other, so this doesn't try each start in turn.
fn starts_of(forms: [List<Text>], block: [List<Text>]) -> List<Int> {
  sizes = prefixes.match_sizes(block.map(form => form[..]), forms.map(form => form[..]))
  var starts = List<Int>()
  for start, size in sizes {
    if size == block.size { starts.push(start) }
  }

  starts
}
