// Works out which lines of a newer capture are folded.
part proofs/folds

import diff
import ./capture { Capture }
import ./cells
import ./choice { anchors_in, nearest }
import ./compare { Comparison }
import ./figure { Figure }
import ./matching { Matcher }
import ./tokens
import ./values { blur_number }

// Says whether a line has to be folded or shown, unless it has a target. An anchor stays as it
// was, and so does a line that matches just one in each capture. All else that's between two
// anchors of one fold is folded. For other lines, this is none.
pub spec fn must_be_folded(older: Figure, newer: Capture, line: Int) -> Bool? {
  anchors = anchors_in(newer.texts(), older.capture.texts(), newer.texts())
  if anchors.get(line) is some(some(was)) { return older.folded.get(was) }
  if matching.only_match(older.capture.lines, newer.lines, line) is some(was) {
    return older.folded.get(was)
  }

  if are_in_one_fold(older, nearest(anchors, line, -1), nearest(anchors, line, 1)) {
    true
  } else {
    none
  }
}

spec fn are_in_one_fold(older: Figure, above: Int?, below: Int?) -> Bool {
  above is some(first)
    and below is some(last)
    and 0 <= first < last < older.folded.size
    and every line in first..last + 1 { older.folded[line] }
}

// Says whether each line of the newer capture is one of those that the author found dull.
pub fn carried_folds(
  older: Figure,
  newer: Capture,
  comparison: Comparison,
  matcher: Matcher,
) -> List<Bool> {
  proved require comparison.is_between(older.capture.value, newer)
  proved require matcher.is_between(older.capture.value, newer)
  claim result.size == newer.lines.size
  claim every line, is_folded in result {
    must_be_folded(older, newer, line) != some(not is_folded)
  }

  claim if result.has(true) { older.folded.has(true) }

  if not older.folded.has(true) { return List.filled(newer.lines.size, false) }

  // A line is *known* if there's no doubt which it was, and it then counts as unchanged. A blank
  // one says nothing of the lines around it.
  matches = matcher.only_matches()
  known: List<Int?> = List.filled_by(newer.lines.size, line => if newer.lines[line].is_empty() {
    none
  } else {
    comparison.new_anchors[line] else matches[line]
  })

  before = older.capture.lines.map(line => cells.squeeze(line))
  after = List.filled_by(newer.lines.size, line => if known[line] is some(was) {
    before[was]
  } else {
    cells.squeeze(newer.lines[line])
  })

  middles = fold_middles(older, known)
  var folded = guess_folds(older, before, after), is_inside_fold = false
  for line, origin in origins_of(before, after, known) {
    invariant is_inside_fold == are_in_one_fold(
      older,
      nearest(comparison.new_anchors, line, -1),
      nearest(comparison.new_anchors, line - 1, 1),
    )

    if comparison.new_anchors[line] is some(was) {
      folded[line] = older.folded[was]
      is_inside_fold = comparison.next_anchor(line) is some(next) and is_one_fold(older, was, next)
    } else if matches[line] is some(was) {
      folded[line] = older.folded[was]
    } else if is_inside_fold or middles[line] {
      folded[line] = true
    } else if origin is some(was) {
      folded[line] = older.folded[was]
    }
  }

  folded
}

fn is_one_fold(older: Figure, first: Int, last: Int) -> Bool {
  first < last and not older.folded[first..last + 1].has(false)
}

// Says of each other line whether the nearest known ones above and below it were in one fold.
fn fold_middles(older: Figure, known: [Int?]) -> List<Bool> {
  claim if result.has(true) { older.folded.has(true) }

  var middles = List.filled(known.size, false), above = 0
  for line, origin in known {
    last = origin else continue
    if known[above] is some(first) and is_one_fold(older, first, last) {
      for between in above + 1..line { middles[between] = true }
    }

    above = line
  }

  middles
}

// Goes by a diff, for the lines that the known ones don't settle.
fn guess_folds(older: Figure, before: [Text], after: [Text]) -> List<Bool> {
  claim result.size == after.size
  claim if result.has(true) { older.folded.has(true) }

  var kept = List<(Int, Int)>()
  for change in diff.items(before, after) {
    if change is :same(was, now) { kept.push((was, now)) }
  }

  kept.push((before.size, after.size))

  // Each turn handles the new lines that replace `before[start..end]`, and the kept line after
  // them.
  var folded = List<Bool>(), start = 0
  for (end, next_kept) in kept {
    invariant if folded.has(true) { older.folded.has(true) }

    (first, last) = (max(start - 1, 0), min(end, before.size - 1))
    is_inside_fold = 0 < start <= end < before.size and not older.folded[first..last + 1].has(false)
    var dull_words = Set<Text>()
    for at in first..last + 1 {
      if older.folded[at] { dull_words.add(first_word(before[at])) }
    }

    for at in start..end {
      invariant dull_words.is_empty() or older.folded.has(true)

      if not older.folded[at] { _ = dull_words.swap_remove(first_word(before[at])) }
    }

    added = after[folded.size..next_kept]
    for at, line in added {
      folded.push(
        if added.size == end - start and first_word(line) == first_word(before[start + at]) {
          older.folded[start + at]
        } else {
          is_inside_fold or dull_words.has(first_word(line))
        }
      )
    }

    if end < before.size { folded.push(older.folded[end]) }
    start = end + 1
  }

  folded
}

// A diff loses the lines that moved. To the known ones, this adds the repeated lines that moved
// along with one.
fn origins_of(before: [Text], after: [Text], known: [Int?]) -> List<Int?> {
  var origins = copy known
  for line in 1..after.size {
    if origins[line - 1] is some(above) and before.get(above + 1) == after[line] {
      origins[line] = above + 1
    }
  }

  for line in reverse 0..after.size - 1 {
    if origins[line] is none
        and origins[line + 1] is some(below)
        and before.get(below - 1) == after[line] {
      origins[line] = below - 1
    }
  }

  origins
}

// A line with no words goes by its first sign.
fn first_word(line: Str) -> Text {
  all = tokens.split(line)
  first = all.first_where(token => token.is_word()) else all.first() else return ""
  blur_number(first)
}
