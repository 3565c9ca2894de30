// Finds the lines that *match* a target's: they have the same words and signs in the same order,
// except that any value may stand for another.
part proofs/matching

import ./capture { Capture, Target }
import ./choice
import ./compare { Comparison }
import ./prefixes
import ./tokens
import ./values

// The rule for matching, as README.md gives it.
pub spec fn is_match(before: Str, after: Str) -> Bool {
  (was, now) = (tokens.split(before), tokens.split(after))
  was.size == now.size and every at, token in was {
    now[at].text == token.text
      or (values.is_value_word(token.text) and values.is_value_word(now[at].text))
  }
}

// Says whether a block matches the other lines from `first` on, line for line.
pub spec fn matches_at(lines: [Text], block: Target, others: [Text], first: Int) -> Bool {
  0 <= block.first <= block.last < lines.size
    and 0 <= first < others.size - (block.last - block.first)
    and every line in block.first..block.last + 1 {
      is_match(lines[line], others[first + line - block.first])
    }
}

// If a new line matches just one line in each capture, this is that line's number in the older.
pub spec fn only_match(before: [Text], after: [Text], now: Int) -> Int? {
  opaque

  line = try after.get(now)
  was = try before.find_where(other => is_match(other, line))
  is_only = (every at, other in before { at == was or not is_match(other, line) })
    and every at, other in after { at == now or not is_match(other, line) }
  if is_only { was } else { none }
}

// The block and its match fit each other better than either fits any other match.
pub spec fn is_no_guess(older: Capture, block: Target, newer: Capture, now: Int) -> Bool {
  (before, after) = (choice.lines_in(older), choice.lines_in(newer))
  (was, extra_lines) = (block.first, block.last - block.first)
  (every other in 0..newer.lines.size {
    if other != now and matches_at(older.lines, block, newer.lines, other) {
      choice.fits_better(before, after, (was, now), (was, other), extra_lines)
    }
  })
    and every twin in 0..older.lines.size {
      if twin != was and matches_at(older.lines, block, older.lines, twin) {
        choice.fits_better(before, after, (was, now), (twin, now), extra_lines)
      }
    }
}

// This is a line's *form*. Two lines match if their forms are equal.
fn with_values_blurred(line: Str) -> List<Text> {
  claim is_form_of(line, result)

  tokens.split(line).map(token => copy values.blur_value(token))
}

// The forms of two captures' lines. Each has a number, since they're compared for every marker.
pub type Matcher { older: List<Int>, newer: List<Int> }

pub spec fn Matcher.is_between(self, older: Capture, newer: Capture) -> Bool {
  decide_matches(older.lines, @older, older.lines, @older)
    and decide_matches(older.lines, @older, newer.lines, @newer)
    and decide_matches(newer.lines, @newer, newer.lines, @newer)
}

pub fn Matcher.new(older: Capture, newer: Capture) -> Matcher {
  claim result.is_between(older, newer)

  forms = numbered_forms(copy older.lines + newer.lines)
  Matcher { older: forms[..older.lines.size], newer: forms[older.lines.size..] }
}

// A form's number is that of the first line that has it.
fn numbered_forms(lines: [Text]) -> List<Int> {
  claim decide_matches(lines, result, lines, result)

  var first_lines = Map<List<Text>, Int>(), numbers = List<Int>()
  for at, line in lines {
    invariant every form, first in first_lines {
      0 <= first < at and form == with_values_blurred(lines[first])
    }

    invariant every done, number in numbers {
      first_lines.get(with_values_blurred(lines[done])) == number
    }

    numbers.push(first_lines.get_or_insert(with_values_blurred(line), at))
  }

  numbers
}

// Returns the first of the new lines that match a target's, unless there's a doubt which they are.
pub fn Matcher.find(self, comparison: Comparison, target: Target) -> Int? {
  proved require target.first <= target.last, comparison.line_counts() == (@older.size, @newer.size)
  claim every older: Capture, newer: Capture {
    if @is_between(older, newer) and comparison.is_between(older, newer) and result is some(first) {
      matches_at(older.lines, target, newer.lines, first)
        and is_no_guess(older, target, newer, first)
    }
  }

  (twins, candidates) = @all_matches(target)
  comparison.choose_block(target, candidates, twins)
}

// The first line of each block of `others` that matches this one.
pub spec fn matches_in(lines: [Text], block: Target, others: [Text]) -> List<Int> {
  range_list(0, others.size + 1).filter(first => matches_at(lines, block, others, first))
}

// Returns where the blocks that match a target's start, in the older capture and in the newer.
pub fn Matcher.all_matches(self, target: Target) -> (List<Int>, List<Int>) {
  proved require target.first <= target.last
  claim every older: Capture, newer: Capture {
    if @is_between(older, newer) {
      result.0 == matches_in(older.lines, target, older.lines)
        and result.1 == matches_in(older.lines, target, newer.lines)
    }
  } by {
    forms_give_matches(older.lines, @older, target, older.lines, @older)  // in the older
    forms_give_matches(older.lines, @older, target, newer.lines, @newer)  // in the newer
  }

  // All the lines of a log may match each other, so this doesn't try each start in turn.
  block = @older[target.first..target.last + 1]
  (prefixes.starts_of(block, @older), prefixes.starts_of(block, @newer))
}

// For each new line that matches just one line in each capture, gives the older of those.
pub fn Matcher.only_matches(self) -> List<Int?> {
  claim result.size == @newer.size
  claim every older: Capture, newer: Capture, now: Int {
    if @is_between(older, newer) and 0 <= now < result.size {
      result[now] == only_match(older.lines, newer.lines, now)
    }
  }

  (before, after) = (only_lines(@older), only_lines(@newer))
  @newer.map(form => if after[form] is none { none } else { try before.get(form) })
}

// Gives each form the line that has it, or none if several do.
fn only_lines(forms: [Int]) -> Map<Int, Int?> {
  claim every form in forms { result.has(form) }
  claim every form: Int { (result.get(form) else none) == only_line(forms, form) }

  var found = Map<Int, Int?>()
  for line, form in forms {
    invariant every other: Int {
      found.has(other) == forms[..line].has(other)
        and (found.get(other) else none) == only_line(forms[..line], other)
    }

    found[form] = if found.has(form) { none } else { line }
  }

  found
}
