// Ties what a Comparison stores to the definitions in choice.stet.
part of compare

spec fn Version.texts(self) -> List<List<u8>> { @lines.map(line => line.text.bytes) }

spec fn Version.patterns(self) -> List<List<u8>> { @lines.map(line => line.pattern.bytes) }

spec fn Version.as_lines(self) -> choice.Lines {
  choice.Lines { texts: @texts(), patterns: @patterns() }
}

spec fn Version.is_of(self, capture: Capture) -> Bool { @as_lines() == choice.lines_in(capture) }

spec fn Version.has_anchors(self, anchors: [Int?]) -> Bool {
  every at, line in @lines {
    line.anchor_above == nearest(anchors, at, -1) and line.anchor_below == nearest(anchors, at, 1)
  }
}

spec fn Version.has_no_anchors(self) -> Bool {
  every line in @lines { line.anchor_above is none and line.anchor_below is none }
}

// Each text has the numbers of all of its lines, in order.
spec fn is_index(by_text: Map<Text, List<Int>>, texts: [List<u8>]) -> Bool {
  every text: Text { (by_text.get(text) else []) == lines_with(texts, text) }
}

spec fn lines_with(texts: [List<u8>], text: [u8]) -> List<Int> {
  claim every at in result { 0 <= at < texts.size and texts[at] == text }
  claim every at, other in texts { other != text or result.has(at) }
  claim every later in 0..result.size {
    every earlier in 0..later { result[earlier] < result[later] }
  }

  claim every at, other in texts {
    if other == text and is_unique(texts, at) { result == [at] }
  }

  last = texts.last() else return []
  lines_with(texts[..texts.size - 1], text) + if last == text { [texts.size - 1] } else { [] }
}

spec fn Version.score(self, at: Int, other: Version, in_other: Int, step: Int) -> Int {
  opaque

  (line, other_line) = (@lines.get(at), other.lines.get(in_other))
  shares_anchor = if step < 0 {
    line?.anchor_above == other_line?.anchor_above
  } else {
    line?.anchor_below == other_line?.anchor_below
  }

  matching_run(@patterns(), at, other.patterns(), in_other, step)
    + if shares_anchor { @lines.size + other.lines.size } else { 0 }
}

spec fn Version.fits_better(
  self,
  line: Int,
  to: Version,
  chosen: Int,
  other: Int,
  extra_lines: Int,
) -> Bool {
  lead_above = @score(line, to, chosen, -1) - @score(line, to, other, -1)
  last = line + extra_lines
  lead_below = @score(last, to, chosen + extra_lines, 1) - @score(last, to, other + extra_lines, 1)
  min(lead_above, lead_below) >= 0 and max(lead_above, lead_below) > 0
}

spec fn is_walk(walk: [[u8]], patterns: [List<u8>], step: Int) -> Bool {
  walk.size == patterns.size and every at, pattern in walk {
    pattern == patterns[if step < 0 { patterns.size - 1 - at } else { at }]
  }
}

spec fn past(size: Int, line: Int, step: Int) -> Int {
  if step < 0 { size - line } else { line + 1 }
}

// What two walks have in common past two lines is those lines' matching run, apart from the edge.
proof fn walks_give_run(
  own: [[u8]],
  a: [List<u8>],
  in_a: Int,
  others: [[u8]],
  b: [List<u8>],
  in_b: Int,
  step: Int,
  size: Int,
) {
  require is_walk(own, a, step), is_walk(others, b, step)
  require prefixes.agree_for(own, past(a.size, in_a, step), others, past(b.size, in_b, step), size)
  decreases size
  claim matching_run(a, in_a, b, in_b, step)
    == size
      + Int(past(a.size, in_a, step) + size == a.size and past(b.size, in_b, step) + size == b.size)

  next = if step < 0 { -1 } else { 1 }
  if size > 0 {
    walks_give_run(own, a, in_a + next, others, b, in_b + next, step, size - 1)
  }
}

// It has the anchors whose numbers are below `end`, and no others.
spec fn is_filled_in(found: [Int?], anchors: [Int?], end: Int) -> Bool {
  found.size == anchors.size and every at, anchor in anchors {
    found[at] == if anchor is some(number) and number < end { anchor } else { none }
  }
}

spec fn Comparison.fits_as_defined(self, was: Int, now: Int) -> Bool {
  (older, newer) = (@older.as_lines(), @newer.as_lines())
  @older.score(was, @newer, now, -1) == choice.agreement(older, was, newer, now, -1)
    and @older.score(was, @newer, now, 1) == choice.agreement(older, was, newer, now, 1)
    and @newer.score(now, @older, was, -1) == choice.agreement(older, was, newer, now, -1)
    and @newer.score(now, @older, was, 1) == choice.agreement(older, was, newer, now, 1)
}

proof fn fit_is_agreement(comparison: Comparison, was: Int, now: Int) {
  require 0 <= was < comparison.older.lines.size, 0 <= now < comparison.newer.lines.size
  claim comparison.fits_as_defined(was, now)

  (before, after) = (comparison.older.patterns(), comparison.newer.patterns())

  // The code compares in both directions, where the definition only goes from old to new.
  runs_match_both_ways(before, was, after, now, -1)  // above
  runs_match_both_ways(before, was, after, now, 1)   // below
}

proof fn runs_match_both_ways(a: [List<u8>], in_a: Int, b: [List<u8>], in_b: Int, step: Int) {
  claim matching_run(a, in_a, b, in_b, step) == matching_run(b, in_b, a, in_a, step)
}
