// Works out which line of a newer capture each line of an older one became.
//
// A diff won't do for this. It can't follow a line that moved, and where lines repeat it picks one
// without saying that it had to guess.
part proofs/compare

import ./capture { Capture, Target }
import ./cells
import ./choice { is_clear_choice, is_anchor, is_unique, anchors_in, matching_run, nearest }
import ./prefixes
import ./tokens
import ./values { blur_number }

// An edited line has to keep this much of its wording to count as the same line.
const min_percent_alike = 50

pub type Counterpart = one(Int) | several(List<Int>) | gone

// An *anchor* is a line that appears exactly once in each capture. It's known by its number in the
// older one.
type Line {
  text: Text,
  pattern: Text,         // its tokens, with the numbers blurred
  features: List<Text>,  // each word as it is, and again with numbers blurred, sorted
  is_in_both: Bool = false,
  anchor_above: Int? = none,
  anchor_below: Int? = none,
}

fn Line.new(text: Str) -> Line {
  claim result.text == cells.squeezed(text), result.pattern == choice.with_numbers_blurred(text)
  claim result.anchor_above is none, result.anchor_below is none

  all = tokens.split(text)
  var features = List<Text>()
  for token in all {
    if token.is_word() { features.append([token.text, blur_number(token)]) }
  }

  features.sort()
  Line {
    text: cells.squeeze(text),
    pattern: all.map(token => blur_number(token)).join(" "),
    features,
  }
}

fn line_texts(lines: [Line]) -> List<Str> { lines.map(line => line.text[..]) }

fn percent_alike(a: [Text], b: [Text]) -> Int {
  var in_a = 0, in_b = 0, common = 0
  while in_a < a.size and in_b < b.size {
    if a[in_a] == b[in_b] {
      (in_a, in_b, common) = (in_a + 1, in_b + 1, common + 1)
    } else if a[in_a] < b[in_b] {
      in_a += 1
    } else {
      in_b += 1
    }
  }

  if common == 0 { 0 } else { 200 * common / (a.size + b.size) }
}

type Version { lines: List<Line>, by_text: Map<Text, List<Int>> }
  claim is_index(@by_text, @texts())

fn Version.new(capture: Capture) -> Version {
  claim result.is_of(capture), result.has_no_anchors()

  lines = capture.lines.map(text => Line(text))
  var by_text = Map<Text, List<Int>>()
  for at, line in lines {
    invariant is_index(by_text, capture.texts()[..at])

    by_text.get_or_insert(line.text, []).push(at)
  }

  Version { lines, by_text }
}

fn Version.only(self, text: Str) -> Int? {
  claim if result is some(at) { is_unique(@texts(), at) and @lines[at].text == text }
  claim every at, line in @lines {
    if line.text == text and is_unique(@texts(), at) { result == at }
  }

  found = try @by_text.get(text)
  if found.size == 1 and not text.is_empty() { found[0] } else { none }
}

fn Version.set_anchors(edit self, anchors: [Int?]) {
  proved require anchors.size == @lines.size, @has_no_anchors()
  claim @texts() == (old self).texts(), @patterns() == (old self).patterns()
  claim @has_anchors(anchors)

  for at in 1..@lines.size {
    invariant every done, line in @lines {
      line.anchor_below is none and (done >= at or line.anchor_above == nearest(anchors, done, -1))
    }

    @lines[at].anchor_above = anchors[at - 1] else @lines[at - 1].anchor_above
  }

  for at in reverse 1..@lines.size {
    invariant every done, line in @lines {
      line.anchor_above == nearest(anchors, done, -1)
        and (done < at - 1 or line.anchor_below == nearest(anchors, done, 1))
    }

    @lines[at - 1].anchor_below = anchors[at] else @lines[at].anchor_below
  }
}

// Marks the lines that the other capture has too.
fn Version.mark_lines_in(edit self, other: Version) {
  claim @texts() == (old self).texts(), @patterns() == (old self).patterns()
  claim every at, line in @lines {
    was = (old @lines)[at]
    line.anchor_above == was.anchor_above and line.anchor_below == was.anchor_below
  }

  claim every line in @lines {
    if other.texts().has(line.text.bytes) { line.is_in_both }
  }

  for edit line in @lines { line.is_in_both = other.by_text.has(line.text) }
}

fn Version.same_as(self, line: Line) -> List<Int> {
  claim result == lines_with(@texts(), line.text)

  if @by_text.get(line.text) is some(found) { found } else { [] }
}

// Returns the lines that are most like this one. Those that both captures have are left out, unless
// their text is `also`.
fn Version.most_like(self, line: Line, also: Str? = none) -> List<Int> {
  var best = List<Int>(), best_percent = min_percent_alike
  for at, other in @lines {
    if other.is_in_both and also != some(other.text[..]) { continue }
    percent = percent_alike(line.features, other.features)
    if percent > best_percent { (best, best_percent) = ([], percent) }
    if percent == best_percent { best.push(at) }
  }

  best
}

// How well the surroundings of two lines agree, on each side.
type Fit { above: Int, below: Int }

// A line with the better match above and the worse one below wins nothing: that's an ambiguity.
fn Fit.beats(self, other: Fit) -> Bool {
  self != other and @above >= other.above and @below >= other.below
}

// Returns the lines' patterns from the top down if `step` is 1, or from the bottom up if it's -1.
fn Version.walk(self, step: Int) -> List<Str> {
  claim is_walk(result, @patterns(), step)

  List.filled_by(
    @lines.size,
    at => @lines[if step < 0 { @lines.size - 1 - at } else { at }].pattern[..],
  )
}

// Returns where a line's neighbors start in that walk.
fn Version.past(self, line: Int, step: Int) -> Int {
  if step < 0 { @lines.size - line } else { line + 1 }
}

fn Line.anchor(self, step: Int) -> Int? {
  if step < 0 { @anchor_above } else { @anchor_below }
}

// Scores how well each candidate's surroundings agree with a line's, on one side. Sharing an
// anchor counts for more than any number of neighbors.
fn scores(from: Version, line: Int, to: Version, candidates: [Int], step: Int) -> List<Int> {
  claim result.size == candidates.size
  claim every at, candidate in candidates { result[at] == from.score(line, to, candidate, step) }

  (own, others) = (from.walk(step), to.walk(step))
  neighbors = own[from.past(line, step)..]
  sizes = prefixes.match_sizes(neighbors, others)

  var found = List<Int>()
  for candidate in candidates {
    start = to.past(candidate, step)
    var score = sizes[start]
    proof walks_give_run(own, from.patterns(), line, others, to.patterns(), candidate, step, score)

    // The edge of one capture matches the edge of the other.
    if score == neighbors.size and start + score == others.size { score += 1 }
    if from.lines[line].anchor(step) == to.lines[candidate].anchor(step) {
      score += from.lines.size + to.lines.size
    }

    found.push(score)
  }

  found
}

// Returns the candidate whose surroundings fit best, along with all that it doesn't clearly beat.
// Blocks are given by their first lines, and `extra_lines` counts the rest.
fn best_fitting(
  from: Version,
  line: Int,
  to: Version,
  candidates: [Int],
  extra_lines: Int,
) -> List<Int> {
  claim if candidates.size == 1 { result == candidates }
  claim if result is [chosen] {
    candidates.has(chosen) and every other in candidates {
      other == chosen or from.fits_better(line, to, chosen, other, extra_lines)
    }
  }

  if candidates.size <= 1 { return candidates }

  above = scores(from, line, to, candidates, -1)
  below = scores(from, line + extra_lines, to, candidates.map(first => first + extra_lines), 1)
  fits = List.filled_by(
    candidates.size,
    at => (candidates[at], Fit { above: above[at], below: below[at] }),
  )
  (_, best) = fits.max_by(((_, each)) => each.above + each.below) else return []
  fits.filter(((_, each)) => not best.beats(each)).map(((candidate, _)) => candidate)
}

// Each list of anchors has an item for every line of its capture, which is none unless it's one.
pub type Comparison {
  older: Version,
  newer: Version,
  pub readonly old_anchors: List<Int?>,
  pub readonly new_anchors: List<Int?>,
}
  claim @old_anchors == anchors_in(@older.texts(), @older.texts(), @newer.texts())
  claim @new_anchors == anchors_in(@newer.texts(), @older.texts(), @newer.texts())
  claim @older.has_anchors(@old_anchors), @newer.has_anchors(@new_anchors)
  claim every line in @newer.lines {
    if @older.texts().has(line.text.bytes) { line.is_in_both }
  }

pub spec fn Comparison.is_between(self, before: Capture, after: Capture) -> Bool {
  @older.is_of(before) and @newer.is_of(after)
}

pub spec fn Comparison.line_counts(self) -> (Int, Int) { (@older.lines.size, @newer.lines.size) }

pub fn Comparison.new(before: Capture, after: Capture) -> Comparison {
  claim result.is_between(before, after)

  var older = Version(before), newer = Version(after)
  var in_older = List.filled<Int?>(older.lines.size, none)
  var in_newer = List.filled<Int?>(newer.lines.size, none)
  spec old_anchors = anchors_in(before.texts(), before.texts(), after.texts())
  spec new_anchors = anchors_in(after.texts(), before.texts(), after.texts())
  for done, line in older.lines {
    invariant is_filled_in(in_older, old_anchors, done), is_filled_in(in_newer, new_anchors, done)

    if older.only(line.text) is some(was) and newer.only(line.text) is some(now) {
      (in_older[was], in_newer[now]) = (was, was)
    }
  }

  older.set_anchors(in_older)
  newer.set_anchors(in_newer)
  older.mark_lines_in(newer)
  newer.mark_lines_in(older)
  Comparison { older, newer, old_anchors: in_older, new_anchors: in_newer }
}

// An unchanged line may have moved anywhere, but an edited one has to be among its old neighbors.
pub fn Comparison.counterpart(self, line: Int) -> Counterpart {
  claim every now in 0..@newer.lines.size {
    if is_anchor(@older.texts(), line, @newer.texts(), now) { result == :one(now) }
  }

  claim if result is :one(now) and @newer.texts().get(now) == @older.texts().get(line) {
    is_clear_choice(@older.as_lines(), line, @newer.as_lines(), now)
  }

  prove every was in 0..@older.lines.size {
    every now in 0..@newer.lines.size { @fits_as_defined(was, now) }
  } by {
    fit_is_agreement(self, was, now)
  }

  was = @older.lines[line]
  unchanged = @choose(line, @newer.same_as(was), _ => @older.same_as(was))
  if unchanged is not :gone { return unchanged }

  edited = @look_alikes(line).filter(candidate => @could_replace(line, candidate))
  @choose(line, edited, chosen => @older.most_like(@newer.lines[chosen], also: was.text))
}

// Returns the new lines that are most like an older one, wherever they are.
pub fn Comparison.look_alikes(self, line: Int) -> List<Int> { @newer.most_like(@older.lines[line]) }

// Says whether a line of the newer capture is new text, in about the place of an older line.
pub fn Comparison.could_replace(self, was: Int, now: Int) -> Bool {
  claim if result { @newer.texts().get(now) != @older.texts().get(was) }

  not @newer.lines[now].is_in_both and [-1, 1].any(step => {
    @older.lines[was].anchor(step) == @newer.lines[now].anchor(step)
      or @older.lines.get(was + step)?.pattern == @newer.lines.get(now + step)?.pattern
  })
}

pub fn Comparison.has_anchor(self, was: Target) -> Bool {
  claim result == any line in was.first..was.last + 1 {
    any now in 0..@newer.lines.size { is_anchor(@older.texts(), line, @newer.texts(), now) }
  }

  @old_anchors[was.first..was.last + 1].any(anchor => anchor is not none)
}

// Says whether a block of the newer capture has an anchor that was outside the older block.
pub fn Comparison.takes_in_others(self, was: Target, now: Target) -> Bool {
  @new_anchors[now.first..now.last + 1].any(
    anchor => anchor is some(line) and not (was.first <= line <= was.last)
  )
}

// Says whether a place's lines are the same as a target's, apart from spacing.
pub fn Comparison.is_unchanged(self, was: Target, now: Target) -> Bool {
  claim every older: Capture, newer: Capture {
    if @is_between(older, newer) {
      result == (newer.text_at(now.whole_lines()) == older.text_at(was.whole_lines()))
    }
  }

  line_texts(@newer.lines[now.first..now.last + 1])
    == line_texts(@older.lines[was.first..was.last + 1])
}

// The first line of each copy that a capture has of a target's lines.
pub spec fn copies_in(older: Capture, target: Target, capture: Capture) -> List<Int> {
  range_list(0, capture.lines.size + 1)
    .filter(first => older.text_at(target.whole_lines()).is_prefix_of(capture.texts()[first..]))
}

// Returns where the copies of a target's lines start, in the older capture and in the newer.
pub fn Comparison.all_copies(self, target: Target) -> (List<Int>, List<Int>) {
  claim every older: Capture, newer: Capture {
    if @is_between(older, newer) {
      result.0 == copies_in(older, target, older) and result.1 == copies_in(older, target, newer)
    }
  }

  (before, after) = (line_texts(@older.lines), line_texts(@newer.lines))
  prove before == @older.texts() and after == @newer.texts()
  block = before[target.first..target.last + 1]
  (prefixes.starts_of(block, before), prefixes.starts_of(block, after))
}

// Chooses among the new blocks that are like an older one. `twins` are the older ones that are like
// it, itself included.
pub fn Comparison.choose_block(self, block: Target, candidates: [Int], twins: [Int]) -> Int? {
  proved require 0 <= block.first <= block.last < @older.lines.size
  proved require every first in candidates {
    0 <= first < @newer.lines.size - (block.last - block.first)
  }

  proved require every first in twins {
    0 <= first < @older.lines.size - (block.last - block.first)
  }

  claim if candidates is [only] and twins == [block.first] { result == only }
  claim if result is some(now) {
    (older, newer) = (@older.as_lines(), @newer.as_lines())
    (was, extra_lines) = (block.first, block.last - block.first)
    candidates.has(now)
      and (every other in candidates {
        other == now or choice.fits_better(older, newer, (was, now), (was, other), extra_lines)
      })
      and every twin in twins {
        twin == was or choice.fits_better(older, newer, (was, now), (twin, now), extra_lines)
      }
  }

  prove every was in 0..@older.lines.size {
    every now in 0..@newer.lines.size { @fits_as_defined(was, now) }
  } by {
    fit_is_agreement(self, was, now)
  }

  chosen = @choose(block.first, candidates, block.last - block.first, _ => twins)
  if chosen is :one(first) { first } else { none }
}

// Two lines, or two blocks, are counterparts only if each is the clear choice for the other.
fn Comparison.choose(
  self,
  line: Int,
  candidates: [Int],
  extra_lines: Int = 0,
  rivals: fn(Int) -> List<Int>,
) -> Counterpart {
  best = best_fitting(@older, line, @newer, candidates, extra_lines)
  [chosen] = best else return if best.is_empty() { :gone } else { :several(best) }

  claimants = best_fitting(@newer, chosen, @older, rivals(chosen), extra_lines)
  if not claimants.has(line) { return :gone }
  if claimants.size == 1 { :one(chosen) } else { :several(best) }
}
