// Places on a grid of columns and rows, counted from its top left.

pub data Point { column: Int, row: Int }

// All four edges are inside the rectangle, so one cell and a straight line are rectangles too.
pub data Rect { left: Int, top: Int, right: Int, bottom: Int }

pub fn Rect.width(self) -> Int { @right - @left + 1 }
pub fn Rect.height(self) -> Int { @bottom - @top + 1 }

pub fn Rect.shares_columns(self, other: Rect) -> Bool {
  @left <= other.right and other.left <= @right
}

pub fn Rect.shares_rows(self, other: Rect) -> Bool { @top <= other.bottom and other.top <= @bottom }
pub fn Rect.overlaps(self, other: Rect) -> Bool { @shares_rows(other) and @shares_columns(other) }

pub fn Rect.lowered(self, rows: Int) -> Rect {
  Rect { ..self, top: @top + rows, bottom: @bottom + rows }
}

pub fn Rect.between(a: Point, b: Point) -> Rect {
  Rect {
    left: min(a.column, b.column),
    top: min(a.row, b.row),
    right: max(a.column, b.column),
    bottom: max(a.row, b.row),
  }
}

// Returns the straight lines that join these corners.
pub fn lines_through(corners: [Point]) -> List<Rect> {
  var lines = List<Rect>()
  for at in 1..corners.size {
    if corners[at - 1] != corners[at] { lines.push(Rect.between(corners[at - 1], corners[at])) }
  }

  lines
}

pub fn Rect.union(self, other: Rect) -> Rect {
  Rect {
    left: min(@left, other.left),
    top: min(@top, other.top),
    right: max(@right, other.right),
    bottom: max(@bottom, other.bottom),
  }
}

// Returns the cells that two overlapping rectangles share.
pub fn Rect.intersection(self, other: Rect) -> Rect {
  Rect {
    left: max(@left, other.left),
    top: max(@top, other.top),
    right: min(@right, other.right),
    bottom: min(@bottom, other.bottom),
  }
}

// Moves or lengthens the rectangle for a new row that's opened here.
pub fn Rect.stretch(edit self, row: Int) {
  if @top >= row { @top += 1 }
  if @bottom >= row { @bottom += 1 }
}
