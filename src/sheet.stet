// The page that a figure is laid out on. Everything with words in it is a *piece*, and this module
// is the only way to put one there, so no layout can make a note cover the text.
import ./cells
import ./geometry { Rect }

pub type Role =
  | text(line: Int, start: Int)  // a row of the capture, and the cell of its line that it starts at
  | fold(first: Int, last: Int)
  | note(callout: Int)

pub type Piece { pub readonly area: Rect, pub readonly rows: List<Text>, pub readonly role: Role }
  // The words don't spill out of the area.
  claim 0 < @rows.size and @rows.size == @area.bottom - @area.top + 1
  claim every row in @rows { cells.width(row) <= @area.right - @area.left + 1 }

pub fn Piece.new(left: Int, top: Int, take rows: List<Text>, role: Role) -> Piece {
  require rows.size > 0

  var width = 1
  for row in rows { width = max(width, cells.width(row)) }
  Piece {
    area: Rect { left, top, right: left + width - 1, bottom: top + rows.size - 1 },
    rows,
    role,
  }
}

// No Int has more digits than this, so even the narrowest book has room left for its text.
pub type GutterWidth = Int where 0 <= it <= 19

pub type Sheet {
  pub readonly width: Int,
  pub readonly gutter: GutterWidth,  // how many of its first columns are kept for line numbers
  pub readonly height: Int = 0,
  pub readonly pieces: List<Piece> = [],
}
  claim @height >= 0
  // Nothing runs off the page, or into the gutter.
  claim every piece in @pieces {
    piece.area.left >= @gutter
      and piece.area.right < @width
      and piece.area.top >= 0
      and piece.area.bottom < @height
  }
  // Nothing covers anything else.
  claim every later in 0..@pieces.size {
    every earlier in 0..later { are_apart(@pieces[earlier].area, @pieces[later].area) }
  }
  // The listing's rows stay in their order.
  claim every later, lower in @pieces {
    every earlier in 0..later {
      upper = @pieces[earlier]
      upper.role is :note(_) or lower.role is :note(_) or upper.area.top < lower.area.top
    }
  }

// What a piece says, wherever it has been moved to.
pub spec data Content { role: Role, rows: List<Text> }

spec fn Sheet.contents(self) -> List<Content> {
  @pieces.map(piece => Content { role: piece.role, rows: piece.rows })
}

// The captured text and the folds, from top to bottom.
pub spec fn Sheet.listing(self) -> List<Content> {
  @contents().filter(each => each.role is not :note(_))
}

pub spec fn Sheet.notes(self) -> List<Content> { @contents().filter(each => each.role is :note(_)) }

pub spec fn Sheet.says_same_as(self, other: Sheet) -> Bool {
  @width == other.width and @gutter == other.gutter and @contents() == other.contents()
}

spec fn are_apart(a: Rect, b: Rect) -> Bool {
  a.right < b.left or b.right < a.left or a.bottom < b.top or b.bottom < a.top
}

pub fn Sheet.new(width: Int, gutter: GutterWidth) -> Sheet { Sheet { width, gutter } }

// Adds a row below everything else.
pub fn Sheet.append(edit self, left: Int, text: Str, role: Role) {
  proved require role is not :note(_)
  claim @listing() == (old self).listing() + [Content { role, rows: [text] }]
  claim @notes() == (old self).notes()

  piece = Piece(left, @height, [text], role)
  if left < @gutter or piece.area.right >= @width { panic("rows are wrapped to fit the page") }

  @pieces.push(piece)
  @height += 1
}

// Adds a piece, unless it would cover another or start above the page.
pub fn Sheet.try_put(edit self, piece: Piece) -> Bool {
  require piece.area.left >= @gutter, piece.area.right < @width
  proved require piece.role is :note(_)
  claim @listing() == (old self).listing()
  claim @notes()
    == (old self).notes()
      + if result { [Content { role: piece.role, rows: piece.rows }] } else { [] }

  if piece.area.top < 0 or @pieces.any(other => other.area.overlaps(piece.area)) { return false }
  @height = max(@height, piece.area.bottom + 1)
  @pieces.push(piece)
  true
}

// Makes room, by moving down each piece that starts at this row or below it.
pub fn Sheet.open_row(edit self, row: Int) {
  claim @says_same_as(old self)

  for edit piece in @pieces {
    if piece.area.top >= row { piece.area = piece.area.lowered(1) }
  }

  @height += 1
}

// Returns the areas of the pieces that reach into a region.
pub fn Sheet.areas_in(self, region: Rect) -> List<Rect> {
  @pieces.filter_map(piece => if piece.area.overlaps(region) { some(piece.area) } else { none })
}
