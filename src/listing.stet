// Sets a figure's text on a sheet, with its long lines wrapped and a row for each fold.
import ./capture { Span, Target }
import ./cells
import ./figure { Figure }
import ./geometry { Rect }
import ./sheet { Piece, Sheet }

// The book's width in columns. Any narrower, and a fold's row might not fit.
pub type Width = Int where min_width <= it <= max_width
pub const min_width = 32
pub const max_width = 1000

// The text stays out of these columns, which are kept for the markers.
pub const left_margin = 2
const right_margin = 4

// This starts each later row of a wrapped line.
pub const wrap_sign = "↪ "
pub const wrap_sign_width = 2

pub fn set_text(figure: Figure, width: Width) -> Sheet {
  var sheet = Sheet(width), line = 0
  while line < figure.capture.lines.size {
    (first, last) = figure.fold_around(line)
    if figure.folded[line] {
      sheet.append(
        left_margin,
        "⋯ {(last - first + 1).with_noun("line", "lines")} ⋯",
        :fold(first, last),
      )
    } else {
      spans = figure.callouts.filter_map(each => if each.target.first == line {
        each.target.span
      } else {
        none
      })

      set_line(edit sheet, line, cells.split(figure.capture.lines[line]), spans)
    }

    line = last + 1
  }

  sheet
}

fn set_line(edit sheet: Sheet, line: Int, text: [Str], targets: [Span]) {
  var start = 0
  loop {
    lead = if start == 0 { "" } else { wrap_sign }
    end = row_end(
      text,
      start,
      sheet.width - left_margin - right_margin - cells.width(lead),
      targets,
    )
    sheet.append(left_margin, lead + text[start..end].join(""), :text(line, start))
    if end == text.size { return }
    start = end
  }
}

// A row ends after a space if there's one near its end, and inside a target only if it has to.
fn row_end(text: [Str], start: Int, columns: Int, targets: [Span]) -> Int {
  var limit = start, used = 0
  while limit < text.size and used + cells.cell_width(text[limit]) <= columns {
    used += cells.cell_width(text[limit])
    limit += 1
  }

  if limit == text.size { return limit }

  var ends = List.filled_by(limit - start, at => start + 1 + at)
  ends.retain(end => not targets.any(span => span.start < end < span.end))
  after_space = ends.last_where(end => text[end - 1] == " " and end > (start + limit) / 2)
  after_space else ends.last() else limit
}

// Returns where a target's text is on the sheet, row by row. For folded lines, that's their fold.
pub fn areas_of(sheet: Sheet, target: Target) -> List<Rect> {
  sheet.pieces.filter_map(piece => match piece.role {
    :text(line, start) if target.first <= line <= target.last => if target.span is some(span) {
      area_of_span(piece, start, span)
    } else {
      some(piece.area)
    }
    :fold(first, last) if first <= target.last and target.first <= last => some(piece.area)
    else => none
  })
}

// Returns the captured text in a row of it, and the column where that starts.
pub fn own_text(piece: Piece) -> (Str, Int) {
  if piece.role is :text(_, start) and start > 0 {
    return (piece.rows[0][wrap_sign.size..], piece.area.left + wrap_sign_width)
  }

  (piece.rows[0], piece.area.left)
}

fn area_of_span(piece: Piece, row_start: Int, span: Span) -> Rect? {
  if span.end <= row_start or span.start >= row_start + piece.area.width() { return none }

  (text, column) = own_text(piece)
  widths = cells.split(text).map(cell => cells.cell_width(cell))
  (start, end) = (max(span.start - row_start, 0), min(span.end - row_start, widths.size))
  if start >= end { return none }
  Rect {
    ..piece.area,
    left: column + widths[..start].sum(),
    right: column + widths[..end].sum() - 1,
  }
}
