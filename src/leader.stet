// A *leader* is the line from a marker to its note.
import ./geometry { Point, Rect, lines_through }

// It goes across from its start to `column`, along that to the row of its end, and across again.
// Any of those three parts may have no length.
pub data Leader { start: Point, column: Int, end: Point }

// It ends inside the note, on its first row.
pub fn Leader.new(start: Point, column: Int, note: Rect) -> Leader {
  Leader {
    start,
    column,
    end: Point { column: column.clamp(note.left, note.right), row: note.top },
  }
}

pub fn Leader.corners(self) -> [Point; 4] {
  [@start, Point { ..@start, column: @column }, Point { ..@end, column: @column }, @end]
}

pub fn Leader.lines(self) -> List<Rect> { lines_through(@corners()) }

// Returns the part that goes across into the note.
pub fn Leader.last_part(self) -> Rect { Rect.between(Point { ..@end, column: @column }, @end) }

// Moves or lengthens the leader for a new row that's opened here.
pub fn Leader.stretch(edit self, row: Int) {
  if @start.row >= row { @start.row += 1 }
  if @end.row >= row { @end.row += 1 }
}
