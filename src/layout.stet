// Arranges a figure at the book's width. The screen and both exports are drawn from the result.
import ./figure { Figure }
import ./geometry { lines_through }
import ./gutter { LineNumber }
import ./listing { Width }
import ./markers { Marker }
import ./notes
import ./obstacles { Obstacles }
import ./sheet { Sheet }

pub data Layout { sheet: Sheet, markers: List<Marker>, line_numbers: List<LineNumber> }

// It has all of the text that isn't folded, and every note.
pub spec fn Layout.shows(self, figure: Figure) -> Bool {
  listing.shows_lines(@sheet.listing(), figure, figure.capture.lines.size)
    and notes.shows_notes(@sheet.notes(), figure.shown_callouts())
    and markers.are_in_order(@markers, figure.callouts.size)
}

// Without line numbers, it has no gutter either.
pub spec fn Layout.is_numbered_as_asked(self, figure: Figure, has_line_numbers: Bool) -> Bool {
  if not has_line_numbers { return @line_numbers == [] and @sheet.gutter == 0 }
  gutter.shows_numbers(@line_numbers, @sheet, figure)
}

pub fn Layout.new(figure: Figure, width: Width, has_line_numbers: Bool = false) -> Layout {
  claim result.shows(figure), result.sheet.width == width
  claim result.is_numbered_as_asked(figure, has_line_numbers)

  first = arranged(figure, width, has_line_numbers, [])
  blocked = first.markers.filter(marker => marker.was_blocked).map(marker => marker.callout)
  if blocked.is_empty() { return first }

  // If those notes are placed sooner, the ones that were in their way have to make room.
  second = arranged(figure, width, has_line_numbers, blocked)
  if second.is_crowded() and not first.is_crowded() { first } else { second }
}

fn arranged(figure: Figure, width: Width, has_line_numbers: Bool, with_priority: [Int]) -> Layout {
  claim result.shows(figure), result.sheet.width == width
  claim result.is_numbered_as_asked(figure, has_line_numbers)

  gutter_width = if has_line_numbers { gutter.width_for(figure.capture.value) } else { 0 }
  var sheet = listing.set_text(figure, width, gutter_width)
  var placed = markers.place(edit sheet, figure.callouts)
  notes.place(edit sheet, edit placed, figure.shown_callouts(), with_priority)
  line_numbers: List<LineNumber> = if has_line_numbers { gutter.numbers(sheet) } else { [] }
  Layout { sheet, markers: placed, line_numbers }
}

// Says whether a note lies across a line, or a leader could be taken for another callout's. Even
// then, no leader runs through the text.
pub fn Layout.is_crowded(self) -> Bool {
  @markers.any(marker => {
    var reach = marker.area
    for line in marker.lines() { reach = reach.union(line) }
    obstacles = Obstacles(@sheet, @markers, marker.callout, reach)
    marker.lines().any(line => obstacles.hide(line))
      or (marker.leader is some(leader) and leader.lines().any(part => obstacles.tangle(part)))
  })
}
