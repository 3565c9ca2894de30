// What one callout's note and lines have to keep clear of, for a reader to tell which is whose.
import ./geometry { Point, Rect }
import ./leader { Leader }
import ./markers { Marker }
import ./sheet { Sheet }

// The text, and the other callouts' notes and lines.
pub type Obstacles {
  text: List<Rect> = [],
  notes: List<Rect> = [],
  lines: List<Rect> = [],
  tips: List<Rect> = [],  // in an image, an arrow beside the text reaches into the column before it
  arrowhead: Rect? = none,  // the callout's own, which may be drawn over the side of a box
}

pub fn Obstacles.new(sheet: Sheet, markers: [Marker], callout: Int, rows: Rect) -> Obstacles {
  var found = Obstacles {}
  if markers[callout].form is :arrow_over | :arrow_under { found.arrowhead = markers[callout].area }

  for piece in sheet.pieces {
    if not piece.area.shares_rows(rows) { continue }
    match piece.role {
      :text(_, _) | :fold(_, _) => found.text.push(piece.area)
      :note(owner) => if owner != callout { found.notes.push(piece.area) }
    }
  }

  for marker in markers {
    if marker.callout == callout { continue }
    found.lines.append(marker.lines().filter(line => line.shares_rows(rows)))
    if marker.form is not :arrow_beside { continue }

    for row in [marker.area.top, marker.area.bottom] {
      tip = Point { column: marker.area.left - 1, row }
      if rows.top <= row <= rows.bottom { found.tips.push(Rect.between(tip, tip)) }
    }
  }

  found
}

// The column on each side of a note is its too, for its background and a live callout's sign.
pub fn padded(note: Rect) -> Rect { Rect { ..note, left: note.left - 1, right: note.right + 1 } }

pub fn Obstacles.block_note(self, note: Rect) -> Bool {
  [@text[..], @notes[..], @lines[..], @tips[..]].any(
    areas => areas.any(area => area.overlaps(padded(note)))
  )
}

pub fn Obstacles.hide(self, line: Rect) -> Bool { @notes.any(note => padded(note).overlaps(line)) }

// A straight part of a leader may cross another line, but not run along it or touch its end.
pub fn Obstacles.tangle(self, part: Rect) -> Bool {
  @hide(part)
    or @lines.any(
      line => line.overlaps(part)
        and not (crosses(part, line) or crosses(line, part))
        and @arrowhead != line.intersection(part)
    )
}

pub fn Obstacles.block_leader(self, leader: Leader) -> Bool {
  leader.lines().any(part => @tangle(part) or @text.any(row => row.overlaps(part)))
}

fn crosses(across: Rect, upright: Rect) -> Bool {
  across.left < upright.left < across.right and upright.top < across.top < upright.bottom
}
