// Works out which lines of a newer capture are folded.
import diff
import ./capture
import ./cells
import ./compare
import ./figure
import ./tokens

// Says whether each line of the newer capture is one of those that the author found dull.
pub fn carried_folds(
  older: figure.Figure,
  newer: capture.Capture,
  comparison: compare.Comparison,
) -> List<Bool> {
  before = older.capture.lines.map(line => cells.squeeze(line))
  after = newer.lines.map(line => cells.squeeze(line))

  var folded = guess_folds(older, before, after), is_inside_fold = false
  for line, origin in origins_of(before, after, comparison) {
    if comparison.origin(line) is some(was) {
      folded[line] = older.folded[was]
      is_inside_fold = comparison.next_landmark(line) is some(next)
        and was < next
        and not older.folded[was..next + 1].has(false)
    } else if is_inside_fold {
      folded[line] = true
    } else if origin is some(was) {
      folded[line] = older.folded[was]
    }
  }

  folded
}

// Goes by a diff, for the lines that the landmarks don't settle.
fn guess_folds(older: figure.Figure, before: [Text], after: [Text]) -> List<Bool> {
  var kept = List<(Int, Int)>()
  for change in diff.items(before, after) {
    if change is :same(was, now) { kept.push((was, now)) }
  }

  kept.push((before.size, after.size))

  // Each turn handles the new lines that replace `before[start..end]`, and the kept line after
  // them.
  var folded = List<Bool>(), start = 0
  for (end, next_kept) in kept {
    (first, last) = (max(start - 1, 0), min(end, before.size - 1))
    is_inside_fold =
      start > 0 and end < before.size and not older.folded[first..last + 1].has(false)
    var dull_words = Set<Text>()
    for at in first..=last {
      if older.folded[at] { dull_words.add(first_word(before[at])) }
    }

    for at in start..end {
      if not older.folded[at] { _ = dull_words.swap_remove(first_word(before[at])) }
    }

    added = after[folded.size..next_kept]
    for at, line in added {
      folded.push(
        if added.size == end - start and first_word(line) == first_word(before[start + at]) {
          older.folded[start + at]
        } else {
          is_inside_fold or dull_words.has(first_word(line))
        }
      )
    }

    if end < before.size { folded.push(older.folded[end]) }
    start = end + 1
  }

  folded
}

// A diff loses the lines that moved. This finds the landmarks among them, and the repeated lines
// that moved along with one.
fn origins_of(before: [Text], after: [Text], comparison: compare.Comparison) -> List<Int?> {
  var origins = List.filled_by(after.size, line => comparison.origin(line))
  for line in 1..after.size {
    if origins[line - 1] is some(above) and before.get(above + 1) == after[line] {
      origins[line] = above + 1
    }
  }

  for line in reverse 0..after.size - 1 {
    if origins[line] is none
        and origins[line + 1] is some(below)
        and before.get(below - 1) == after[line] {
      origins[line] = below - 1
    }
  }

  origins
}

// A line with no words goes by its first sign.
fn first_word(line: Str) -> Text {
  all = tokens.split(line)
  (all.first_where(token => token.is_word()) else all.first())?.pattern() else ""
}
