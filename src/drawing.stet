// Draws a layout in characters, for the screen and the plain text export.
import ./cells
import ./geometry { Rect }
import ./gutter { LineNumber }
import ./layout { Layout }
import ./leader { Leader }
import ./markers { Marker }
import ./sheet { Piece }

pub type Ink = text | fold | line_number | line(callout: Int) | note(callout: Int)

// The second column of a wide cell has no text.
pub data Cell { text: Text = " ", ink: Ink = :text, joins: u8 = 0 }

// A cell's `joins` has a bit for each direction that a line leaves it in.
const up: u8 = 1
const down: u8 = 2
const left: u8 = 4
const right: u8 = 8

const joints: [Str; 16] = [
  " ", "│", "│", "│", "─", "┘", "┐", "┤", "─", "└", "┌", "├", "─", "┴", "┬", "┼",
]

// Some of a sheet's rows. What's drawn on the others is left out.
type Canvas { window: Rect, rows: List<List<Cell>> }

fn Canvas.put(edit self, column: Int, row: Int, text: Str, ink: Ink) {
  if @window.top <= row <= @window.bottom { @rows[row - @window.top][column] = Cell { text, ink } }
}

fn Canvas.join(edit self, column: Int, row: Int, direction: u8, ink: Ink) {
  if not (@window.top <= row <= @window.bottom) { return }
  edit cell = @rows[row - @window.top][column]
  joins = cell.joins | direction
  cell = Cell { text: joints[joins], ink, joins }
}

fn Canvas.draw_line(edit self, line: Rect, ink: Ink) {
  if not line.shares_rows(@window) { return }

  for column in line.left..line.right {
    @join(column, line.top, right, ink)
    @join(column + 1, line.top, left, ink)
  }

  for row in line.top..line.bottom {
    @join(line.left, row, down, ink)
    @join(line.left, row + 1, up, ink)
  }
}

// Adds a bracket's ticks or an arrow's head.
fn Canvas.draw_ends(edit self, marker: Marker) {
  ink = Ink.line(marker.callout)
  area = marker.area
  for (column, row) in [(area.left, area.top), (area.right, area.bottom)] {
    match marker.form {
      :box => {}
      :bracket_over => @join(column, row, down, ink)
      :bracket_under => @join(column, row, up, ink)
      :bracket_beside if area.height() == 1 => @put(column, row, "]", ink)
      :bracket_beside => @join(column, row, left, ink)
      :arrow_over => @put(column, row, "▼", ink)
      :arrow_under => @put(column, row, "▲", ink)
      :arrow_beside => @put(area.left, row, "◀", ink)
    }
  }
}

fn indent_of(row: Str) -> Int { row.size - row.trim_start().size }

// A leader ends in its note's area, which may be blank there. Here it has to end at the words.
fn joined_to_words(take leader: Leader, note: Piece) -> Leader {
  column = leader.end.column - note.area.left
  is_from_below = leader.start.row > leader.end.row and leader.column == leader.end.column
  if is_from_below {
    row = note.rows.find_last_where(text => indent_of(text) <= column < cells.width(text))
      else panic("a note is as wide as its widest row")
    leader.end.row += row
  } else {
    leader.end.column = note.area.left + min(column, cells.width(note.rows[0]) - 1)
  }

  leader
}

fn Canvas.draw_piece(edit self, piece: Piece) {
  ink: Ink = match piece.role {
    :text(_, _) => :text
    :fold(_, _) => :fold
    :note(callout) => :note(callout)
  }

  for at, text in piece.rows {
    var column = piece.area.left
    words_start = column + indent_of(text)
    for cell in cells.split(text) {
      // The side of a box shows through a space in the capture, and a leader through a note's
      // indent.
      is_clear = cell == " " and (ink is :text or column < words_start)
      if not is_clear { @put(column, piece.area.top + at, cell, ink) }
      if cells.cell_width(cell) == 2 { @put(column + 1, piece.area.top + at, "", ink) }
      column += cells.cell_width(cell)
    }
  }
}

fn Canvas.draw_line_number(edit self, number: LineNumber, width: Size) {
  if not (@window.top <= number.row <= @window.bottom) { return }

  text = number.right_aligned(width)
  for column, cell in cells.split(text) { @put(column, number.row, cell, :line_number) }
}

// Draws `count` rows, starting at `top`. The words go on last, so no line can hide them.
pub fn draw(layout: Layout, top: Int, count: Size) -> List<List<Cell>> {
  window = Rect { left: 0, top, right: layout.sheet.width - 1, bottom: top + count - 1 }
  var canvas = Canvas { window, rows: List.filled(count, List.filled(layout.sheet.width, Cell {})) }
  for piece in layout.sheet.pieces {
    :note(at) = piece.role else continue
    marker = layout.markers[at]
    joined = Marker {
      ..marker,
      leader: marker.leader.map(leader => joined_to_words(leader, piece)),
    }

    for line in joined.lines() { canvas.draw_line(line, :line(at)) }
  }

  for marker in layout.markers { canvas.draw_ends(marker) }
  for piece in layout.sheet.pieces {
    if piece.area.shares_rows(window) { canvas.draw_piece(piece) }
  }

  for number in layout.line_numbers { canvas.draw_line_number(number, layout.sheet.gutter) }
  take canvas.rows
}

// A long figure is drawn this many rows at a time, to save memory.
const rows_at_once = 1000

pub fn as_text(layout: Layout) -> Text {
  var lines = List<Text>()
  for top in 0..layout.sheet.height by rows_at_once {
    for row in draw(layout, top, min(rows_at_once, layout.sheet.height - top)) {
      lines.push(row.map(cell => cell.text).join("").trim_end())
    }
  }

  lines.join("\n")
}
