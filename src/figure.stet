// A capture with its callouts and folds, and the rules that hold between them.
import ./capture { Capture, Target }
import ./follow { Reason }

pub type Shape = box | bracket | arrow
pub type Side = above | right | below

// What the author wrote and chose for a callout. It stays the same wherever the target goes.
pub data Mark {
  shape: Shape = :box,
  note: Text = "",
  caption: Text = "",
  side: Side = :right,
  shift: i16 = 0,                 // how many columns she moved the note to the right
  confirmed: List<Text>? = none,  // the text that she last confirmed, which only a live mark has
}

// A *live* marker expects its text to change with each release.
pub fn Mark.is_live(self) -> Bool { @confirmed is not none }

// Returns the note, or the caption if there's no note.
pub fn Mark.summary(self) -> Str {
  if @note.is_empty() { @caption } else { @note }
}

// Returns the mark as it reads on this text.
pub fn Mark.filled_in(self, quote: [Text]) -> Mark {
  if not @is_live() { return self }

  value = first_text(quote)
  Mark {
    ..self,
    note: @note.replace(`{value}`, value),
    caption: @caption.replace(`{value}`, value),
  }
}

// Returns the first line that isn't blank.
fn first_text(quote: [Text]) -> Text { quote.first_where(line => not line.is_empty()) else "" }

pub data Callout { target: Target, mark: Mark }
pub data Caption { number: Int, text: Text }

// A common word may be on every line of a log, and nobody tabs through thousands of places.
pub const max_suggestions = 100

// A callout that has lost its target. It has no number until the author places it.
pub data Flag {
  mark: Mark,
  reason: Reason,
  quote: List<Text>,  // what it was on
  is_on_lines: Bool,
  suggestions: List<Target>,
}

// A callout's number isn't stored. It's its position in `callouts`, counted from 1.
pub type Figure {
  pub readonly capture: Frozen<Capture>,
  pub readonly callouts: List<Callout> = [],
  pub readonly flags: List<Flag> = [],
  pub readonly folded: List<Bool>,  // for each line
}
  claim @folded.size == @capture.lines.size
  // Every marker is on text that's there.
  claim every callout in @callouts { @capture.holds(callout.target) }
  claim every flag in @flags {
    every place in flag.suggestions { @capture.holds(place) }
  }
  // However long the capture is, a flag stays small.
  claim every flag in @flags { flag.suggestions.size <= max_suggestions }
  // A fold never hides a target.
  claim every callout in @callouts {
    every line in 0..@folded.size { not (@folded[line] and is_on(callout.target, line)) }
  }
  // Callouts are numbered in reading order.
  claim every later in 0..@callouts.size {
    every earlier in 0..later {
      is_in_order(@callouts[earlier].target, @callouts[later].target)
    }
  }

spec fn is_on(target: Target, line: Int) -> Bool { target.first <= line <= target.last }

pub spec fn Figure.has_target_on(self, line: Int) -> Bool {
  any callout in @callouts { is_on(callout.target, line) }
}

spec fn is_in_order(a: Target, b: Target) -> Bool {
  a.first < b.first or (a.first == b.first and (a.span?.start else 0) <= (b.span?.start else 0))
}

pub fn Figure.new(take capture: Capture) -> Figure {
  folded = List.filled(capture.lines.size, false)
  Figure { capture: Frozen.of(capture), folded }
}

// Adds a callout, opens any folded lines of its target, and returns its position.
pub fn Figure.add(edit self, take callout: Callout) -> Size {
  require @capture.holds(callout.target)
  claim result <= old @callouts.size
  claim @callouts == (old @callouts)[..result] + [old callout] + (old @callouts)[result..]
  claim every line, is_folded in @folded {
    is_folded == ((old @folded)[line] and not is_on((old callout).target, line))
  }

  target = callout.target
  for line in target.first..target.last + 1 { @folded[line] = false }

  start = (target.first, target.start())
  next = @callouts.find_where(other => (other.target.first, other.target.start()) > start)
  index = next else @callouts.size
  @callouts.insert(index, callout)
  index
}

pub fn Figure.remove(edit self, index: Size) {
  require index < @callouts.size
  claim @callouts == (old @callouts).without(index), @flags == old @flags

  @callouts.remove(index)
}

pub fn Figure.set_mark(edit self, index: Size, take mark: Mark) {
  require index < @callouts.size

  @callouts[index].mark = mark
}

// Makes a callout live, if it isn't yet, and remembers the text that it's on.
pub fn Figure.confirm(edit self, index: Size) {
  require index < @callouts.size

  @callouts[index].mark.confirmed = @capture.quote(@callouts[index].target)
}

pub fn Figure.add_flag(edit self, take flag: Flag) {
  require flag.suggestions.all(place => @capture.holds(place))

  flag.suggestions.truncate(max_suggestions)
  @flags.push(flag)
}

pub fn Figure.set_flag_mark(edit self, index: Size, take mark: Mark) {
  require index < @flags.size

  @flags[index].mark = mark
}

// Makes a flag a callout again, and returns its position.
pub fn Figure.place_flag(edit self, index: Size, target: Target) -> Size {
  require index < @flags.size, @capture.holds(target)
  claim @callouts[result] == Callout { target, mark: (old @flags)[index].mark }
  claim @callouts.size + @flags.size == old @callouts.size + old @flags.size

  flag = @flags.remove(index)
  @add(Callout { target, mark: flag.mark })
}

pub fn Figure.drop_flag(edit self, index: Size) {
  require index < @flags.size

  @flags.remove(index)
}

// Folds the lines from `first` to `last`, apart from those that have a target.
pub fn Figure.fold(edit self, first: Int, last: Int) {
  require 0 <= first <= last < @folded.size
  claim every line, is_folded in @folded {
    is_folded == if first <= line <= last { not @has_target_on(line) } else { (old @folded)[line] }
  }

  for line in first..last + 1 {
    @folded[line] = not @callouts.any(each => each.target.first <= line <= each.target.last)
  }
}

// Returns the first and last lines of the fold that hides a line, or just that line if it's shown.
pub fn Figure.fold_around(self, line: Int) -> (Int, Int) {
  claim 0 <= result.0 <= line <= result.1 < @folded.size
  claim if @folded[line] {
    not @folded[result.0..result.1 + 1].has(false)
      and @folded.get(result.0 - 1) != true
      and @folded.get(result.1 + 1) != true
  } else {
    result == (line, line)
  }

  if not @folded[line] { return (line, line) }

  var first = line, last = line
  while first > 0 and @folded[first - 1] { first -= 1 }
  while last + 1 < @folded.size and @folded[last + 1] { last += 1 }
  (first, last)
}

pub fn Figure.unfold(edit self, first: Int, last: Int) {
  require 0 <= first <= last < @folded.size

  for line in first..last + 1 { @folded[line] = false }
}

// Returns the callouts as a reader sees them.
pub fn Figure.shown_callouts(self) -> List<Callout> {
  claim result.size == @callouts.size
  claim every at, callout in @callouts { callout.mark.is_live() or result[at] == callout }

  @callouts.map(callout => Callout { ..callout, mark: @shown_mark(callout) })
}

pub fn Figure.shown_mark(self, callout: Callout) -> Mark {
  claim callout.mark.is_live() or result == callout.mark

  if not callout.mark.is_live() { return callout.mark }  // A long block is slow to quote.
  callout.mark.filled_in(@capture.quote(callout.target))
}

pub fn Figure.captions(self) -> List<Caption> {
  // The numbers run from 1 without gaps, and each has its own callout's words.
  claim result.size == @callouts.size
  claim every at, caption in result {
    mark = @shown_mark(@callouts[at])
    caption.number == at + 1
      and (mark.caption.is_empty() or caption.text == mark.caption)
      and (not mark.caption.is_empty() or mark.note.is_empty() or caption.text == mark.note)
  }

  // A caption is blank only if there's nothing at its target to quote.
  claim every at, caption in result {
    if caption.text.is_empty() {
      every line in @capture.text_at(@callouts[at].target) { line.is_empty() }
    }
  }

  List.filled_by(@callouts.size, at => Caption { number: at + 1, text: @caption_of(@callouts[at]) })
}

// No caption is left blank. With nothing written, it quotes the target's first line of text.
fn Figure.caption_of(self, callout: Callout) -> Text {
  mark = @shown_mark(callout)
  if not mark.caption.is_empty() { return mark.caption }
  if not mark.note.is_empty() { return mark.note }
  first_text(@capture.quote(callout.target))
}
