// Where the author is in a figure, and what she has selected.
import ./capture { Target }
import ./cells
import ./figure { Figure }
import ./tokens

// The other end of a selection.
data Anchor { line: Int, cell: Int, is_on_lines: Bool }

pub type Cursor {
  pub readonly line: Int = 0,
  wanted_cell: Int = 0,  // this may be past the end of a short line that the cursor is crossing
  anchor: Anchor? = none,
  chosen_callout: Int? = none,  // which is meant, of several at the same place
}

pub fn Cursor.new() -> Cursor { Cursor {} }

pub fn Cursor.at(target: Target) -> Cursor {
  Cursor { line: target.first, wanted_cell: target.start() }
}

pub fn Cursor.on_callout(figure: Figure, index: Int) -> Cursor {
  Cursor { ..Cursor.at(figure.callouts[index].target), chosen_callout: index }
}

fn Cursor.last_cell(self, figure: Figure) -> Int {
  max(cells.split(figure.capture.lines[@line]).size - 1, 0)
}

pub fn Cursor.cell(self, figure: Figure) -> Int { min(@wanted_cell, @last_cell(figure)) }

pub type Motion =
  | lines(Int)
  | cells(Int)
  | next_word
  | previous_word
  | line_start
  | line_end
  | top
  | bottom

pub fn Cursor.move(edit self, figure: Figure, motion: Motion) {
  @chosen_callout = none
  match motion {
    :lines(count) => for _ in 0..count.abs() { _ = @step_line(figure, count.sign()) }
    :cells(count) => @wanted_cell = (@cell(figure) + count).clamp(0, @last_cell(figure))
    :next_word => {
      cell = @cell(figure)
      if @word_stops(figure).first_where(stop => stop > cell) is some(stop) {
        @wanted_cell = stop
      } else if @step_line(figure, 1) {
        @wanted_cell = @word_stops(figure).first() else 0
      }
    }
    :previous_word => {
      cell = @cell(figure)
      if @word_stops(figure).last_where(stop => stop < cell) is some(stop) {
        @wanted_cell = stop
      } else if @step_line(figure, -1) {
        @wanted_cell = @word_stops(figure).last() else 0
      }
    }
    :line_start => @wanted_cell = 0
    :line_end => @wanted_cell = @last_cell(figure)
    :top => @line = 0
    :bottom => @line = figure.capture.lines.size - 1
  }
}

// A fold counts as one line. Returns false at the edge of the capture.
fn Cursor.step_line(edit self, figure: Figure, step: Int) -> Bool {
  (first, last) = figure.fold_around(@line)
  next = if step < 0 { first - 1 } else { last + 1 }
  if not (0 <= next < figure.capture.lines.size) { return false }
  @line = next
  true
}

// The cursor stops at the start of each word, or at its end if a selection is growing forward.
// It stops on punctuation only next to a space.
fn Cursor.word_stops(self, figure: Figure) -> List<Int> {
  if figure.folded[@line] { return [] }

  all = tokens.split(figure.capture.lines[@line])
  var stops = List<Int>()
  for at, token in all {
    if @anchor is some(anchor) and (anchor.line, anchor.cell) < (@line, token.end) {
      if token.is_word() or all.get(at + 1)?.start != token.end { stops.push(token.end - 1) }
    } else if token.is_word() or all.get(at - 1)?.end != token.start {
      stops.push(token.start)
    }
  }

  stops
}

pub fn Cursor.toggle_selection(edit self, figure: Figure, is_on_lines: Bool) {
  @anchor = match @anchor {
    none => Anchor { line: @line, cell: @cell(figure), is_on_lines }
    some(anchor) if anchor.is_on_lines == is_on_lines => none
    some(anchor) => Anchor { ..anchor, is_on_lines }
  }
}

pub fn Cursor.clear_selection(edit self) { @anchor = none }

// A selection that leaves its line, or touches a fold, takes whole lines.
pub fn Cursor.selection(self, figure: Figure) -> Target? {
  anchor = try @anchor
  first = figure.fold_around(min(anchor.line, @line)).0
  last = figure.fold_around(max(anchor.line, @line)).1
  if anchor.is_on_lines or first < last or figure.folded[@line] { return Target { first, last } }

  cell = @cell(figure)
  Target.in_line(@line, min(anchor.cell, cell), max(anchor.cell, cell) + 1)
}

// Returns the selection or else the word at the cursor, unless there's no text there to follow.
pub fn Cursor.target(self, figure: Figure) -> Target? {
  target = try (@selection(figure) else @word(figure))
  has_text =
    figure.capture.holds(target) and figure.capture.quote(target).any(line => not line.is_empty())
  if has_text { target } else { none }
}

fn Cursor.word(self, figure: Figure) -> Target? {
  if figure.folded[@line] { return none }

  (cell, words) = (@cell(figure), tokens.split(figure.capture.lines[@line]))
  word = try words.first_where(token => token.start <= cell < token.end)
  Target.in_line(@line, word.start, word.end)
}

// Returns the innermost callout at the cursor, or else the nearest on its line.
pub fn Cursor.callout(self, figure: Figure) -> Int? {
  if @chosen_callout is some(index) { return index }

  cell = @cell(figure)
  if figure.callouts.find_last_where(each => each.target.covers(@line, cell)) is some(index) {
    return index
  }

  nearest = try figure.callouts.find_min_by(
    each => (each.target.first != @line, (each.target.start() - cell).abs())
  )
  if figure.callouts[nearest].target.first == @line { nearest } else { none }
}
