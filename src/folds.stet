// Works out which lines of a newer capture are folded.
part proofs/folds

import diff
import ./capture { Capture }
import ./cells
import ./choice { anchors_in, nearest }
import ./compare { Comparison }
import ./figure { Figure }
import ./matching { Matcher }
import ./tokens
import ./values { blur_number }

// Says whether a line has to be folded or shown, unless it has a target. An anchor stays as it
// was, and so does a line that matches just one in each capture. All else that's between two
// anchors of one fold is folded. For other lines, this is none.
pub spec fn must_be_folded(older: Figure, newer: Capture, line: Int) -> Bool? {
  anchors = anchors_in(newer.texts(), older.capture.texts(), newer.texts())
  if anchors.get(line) is some(some(was)) { return older.folded.get(was) }
  if matching.only_match(older.capture.lines, newer.lines, line) is some(was) {
    return older.folded.get(was)
  }

  if are_in_one_fold(older, nearest(anchors, line, -1), nearest(anchors, line, 1)) {
    true
  } else {
    none
  }
}

spec fn is_in_middle(older: Figure, origins: [Int?], line: Int) -> Bool {
  origins.get(line) is some(none)
    and are_in_one_fold(older, nearest(origins, line, -1), nearest(origins, line, 1))
}

spec fn are_in_one_fold(older: Figure, above: Int?, below: Int?) -> Bool {
  above is some(first)
    and below is some(last)
    and 0 <= first < last < older.folded.size
    and every line in first..last + 1 { older.folded[line] }
}

// Says whether each line of the newer capture is one of those that the author found dull.
//
// A new line's *origin* is the old line that it's taken for, and it's folded as that was. One with
// none is in a fold's *middle* if the nearest origins above and below it pass `is_one_fold`. There
// are several ways to find origins, some surer than others, and the surest that applies decides.
pub fn carried_folds(
  older: Figure,
  newer: Capture,
  comparison: Comparison,
  matcher: Matcher,
) -> List<Bool> {
  proved require comparison.is_between(older.capture.value, newer)
  proved require matcher.is_between(older.capture.value, newer)
  claim result.size == newer.lines.size
  claim every line, is_folded in result {
    must_be_folded(older, newer, line) != some(not is_folded)
  }

  claim if result.has(true) { older.folded.has(true) }

  if not older.folded.has(true) { return List.filled(newer.lines.size, false) }

  (anchors, matches) = (comparison.new_anchors, matcher.only_matches())
  known = known_origins(newer, anchors, matches)
  (between_anchors, between_known) = (fold_middles(older, anchors), fold_middles(older, known))

  old_texts = older.capture.lines.map(line => cells.squeeze(line))
  rewound = with_known_rewound(newer, known, old_texts)
  moved = moved_origins(old_texts, rewound, known)
  guesses = guess_by_diff(older, old_texts, rewound)

  List.filled_by(newer.lines.size, line => {
    // There's no doubt which line this was, so her own choice stands, even in a fold's middle.
    if (anchors[line] else matches[line]) is some(was) { return older.folded[was] }

    // A fold stays in one piece, even if a line in it has the text of one that was shown. Its
    // anchors are asked by themselves too, since a known line from elsewhere may have landed
    // between them.
    if between_anchors[line] or between_known[line] { return true }

    // This comes before the diff, which loses the lines that moved.
    if moved[line] is some(was) { return older.folded[was] }
    guesses[line]
  })
}

// A line is *known* if it's an anchor, or matches just one line in each capture. A blank one is
// left out, since it says nothing of the lines around it.
fn known_origins(newer: Capture, anchors: [Int?], matches: [Int?]) -> List<Int?> {
  List.filled_by(newer.lines.size, line => {
    if newer.lines[line].is_empty() { none } else { anchors[line] else matches[line] }
  })
}

// Returns the new lines, with each known one as it used to read, so that it counts as unchanged.
fn with_known_rewound(newer: Capture, known: [Int?], old_texts: [Text]) -> List<Text> {
  List.filled_by(newer.lines.size, line => {
    if known[line] is some(was) { old_texts[was] } else { cells.squeeze(newer.lines[line]) }
  })
}

// To the known lines' origins, this adds those of the repeated lines that moved along with one.
fn moved_origins(old_texts: [Text], rewound: [Text], known: [Int?]) -> List<Int?> {
  var origins = copy known
  for line in 1..rewound.size {
    if origins[line - 1] is some(above) and old_texts.get(above + 1) == rewound[line] {
      origins[line] = above + 1
    }
  }

  for line in reverse 0..rewound.size - 1 {
    if origins[line] is none
        and origins[line + 1] is some(below)
        and old_texts.get(below - 1) == rewound[line] {
      origins[line] = below - 1
    }
  }

  origins
}

// Says whether these are two lines of one fold, and are in order.
fn is_one_fold(older: Figure, above: Int, below: Int) -> Bool {
  claim result == are_in_one_fold(older, above, below)

  0 <= above < below < older.folded.size and not older.folded[above..below + 1].has(false)
}

// Says of each new line whether these origins put it in a fold's middle.
fn fold_middles(older: Figure, origins: [Int?]) -> List<Bool> {
  claim result.size == origins.size
  claim every line, is_middle in result { is_middle == is_in_middle(older, origins, line) }

  var middles = List<Bool>(), is_in_fold = false
  for line, origin in origins {
    // `is_in_fold` is about the boundary just above this line.
    invariant is_in_fold
      == are_in_one_fold(older, nearest(origins, line, -1), nearest(origins, line - 1, 1))

    if origin is some(above) {
      is_in_fold = next_origin(origins, line) is some(below) and is_one_fold(older, above, below)
    }

    middles.push(origin is none and is_in_fold)
  }

  middles
}

fn next_origin(origins: [Int?], line: Size) -> Int? {
  claim result == nearest(origins, line, 1)

  for next in line + 1..origins.size {
    if origins[next] is some(was) { return was }
  }

  none
}

// Takes the lines that a diff keeps as origins. The rest are folded if those put them in a fold's
// middle, and otherwise go by their first words.
fn guess_by_diff(older: Figure, old_texts: [Text], rewound: [Text]) -> List<Bool> {
  claim result.size == rewound.size
  claim if result.has(true) { older.folded.has(true) }

  var kept = List<(Int, Int)>()
  for change in diff.items(old_texts, rewound) {
    if change is :same(was, now) { kept.push((was, now)) }
  }

  kept.push((old_texts.size, rewound.size))

  // Each turn handles the new lines that replace `old_texts[start..end]`, and the kept line after
  // them.
  var folded = List<Bool>(), start = 0
  for (end, next_kept) in kept {
    added = rewound[folded.size..next_kept]
    if is_one_fold(older, start - 1, end) {
      folded.grow_by(added.size, true)
    } else if not added.is_empty() {
      folded.append(guess_by_first_words(older, old_texts, start, end, added))
    }

    if end < old_texts.size { folded.push(older.folded[end]) }
    start = end + 1
  }

  folded
}

// Guesses for the lines that replace `old_texts[start..end]`. If there are as many, one that begins
// like the line in its position is taken for it. Any other is folded if it begins with a dull word.
fn guess_by_first_words(
  older: Figure,
  old_texts: [Text],
  start: Int,
  end: Int,
  added: [Text],
) -> List<Bool> {
  claim result.size == added.size
  claim if result.has(true) { older.folded.has(true) }

  dull = dull_words(older, old_texts, start, end)
  List.filled_by(added.size, at => {
    word = first_word(added[at])
    if added.size == end - start and word == first_word(old_texts[start + at]) {
      older.folded[start + at]
    } else {
      dull.has(word)
    }
  })
}

// Returns the first words of the folded lines among `old_texts[start..end]` and next to them, apart
// from any that a shown line among them begins with too.
fn dull_words(older: Figure, old_texts: [Text], start: Int, end: Int) -> Set<Text> {
  claim result.is_empty() or older.folded.has(true)

  var words = Set<Text>()
  for at in max(start - 1, 0)..min(end + 1, old_texts.size) {
    if older.folded[at] { words.add(first_word(old_texts[at])) }
  }

  for at in start..end {
    if not older.folded[at] { _ = words.swap_remove(first_word(old_texts[at])) }
  }

  words
}

// A line with no words goes by its first sign.
fn first_word(line: Str) -> Text {
  all = tokens.split(line)
  first = all.first_where(token => token.is_word()) else all.first() else return ""
  blur_number(first)
}
