// Places on a grid of columns and rows, counted from its top left.

// All four edges are inside the rectangle, so one cell and a straight line are rectangles too.
pub data Rect { left: Int, top: Int, right: Int, bottom: Int }

pub fn Rect.width(self) -> Int { @right - @left + 1 }
pub fn Rect.height(self) -> Int { @bottom - @top + 1 }

pub fn Rect.shares_columns(self, other: Rect) -> Bool {
  @left <= other.right and other.left <= @right
}

pub fn Rect.shares_rows(self, other: Rect) -> Bool { @top <= other.bottom and other.top <= @bottom }
pub fn Rect.overlaps(self, other: Rect) -> Bool { @shares_rows(other) and @shares_columns(other) }

pub fn Rect.lowered(self, rows: Int) -> Rect {
  Rect { ..self, top: @top + rows, bottom: @bottom + rows }
}
