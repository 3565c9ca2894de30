// Sets a figure's text on a sheet, with its long lines wrapped and a row for each fold.
part proofs/listing

import ./capture { Span, Target }
import ./cells
import ./figure { Figure }
import ./geometry { Rect }
import ./sheet { Content, GutterWidth, Piece, Sheet }

// The book's width in columns. Any narrower, and a fold's row might not fit.
pub type Width = Int where min_width <= it <= max_width
pub const min_width = 32
pub const max_width = 1000

// The text stays out of these columns, which are kept for the markers. The left ones follow any
// gutter.
pub const left_margin = 2
const right_margin = 4

// This starts each later row of a wrapped line.
pub const wrap_sign = "↪ "
pub const wrap_sign_width = 2

// Says whether these rows are exactly a figure's lines up to `end`, in order. Each line is either
// all there, or is folded and counted in its fold's row.
pub spec fn shows_lines(rows: [Content], figure: Figure, end: Int) -> Bool {
  decreases end

  last_row = rows.last() else return end == 0
  if not (0 < end <= figure.capture.lines.size) { return false }

  if last_row.role is :fold(first, last) {
    return 0 <= first <= last
      and last == end - 1
      and not figure.folded[first..end].has(false)
      and last_row.rows == ["⋯ {(end - first).with_noun("line", "lines")} ⋯"]
      and shows_lines(rows[..rows.size - 1], figure, first)
  }

  line = end - 1
  not figure.folded[line] and any top in 0..rows.size {
    unwrapped(rows[top..], line) == figure.capture.lines[line].bytes
      and shows_lines(rows[..top], figure, line)
  }
}

// Joins a line's rows. It's none unless the first is at the line's start, and each of the others
// starts with the wrap sign.
spec fn unwrapped(rows: [Content], line: Int) -> List<u8>? {
  last_row = try rows.last()
  if not (last_row.role is :text(own_line, _) and own_line == line) { return none }
  [text] = last_row.rows else return none
  if rows.size == 1 and last_row.role is not :text(_, 0) { return none }
  if rows.size == 1 { return text.bytes }
  if not wrap_sign.bytes.is_prefix_of(text) { return none }
  (try unwrapped(rows[..rows.size - 1], line)) + text.bytes[wrap_sign.size..]
}

// The lines that start on these rows.
pub spec fn lines_started(rows: [Content]) -> List<Int> {
  rows.filter_map(row => if row.role is :text(line, 0) { some(line) } else { none })
}

// The lines up to `end` that aren't folded.
pub spec fn shown_lines(figure: Figure, end: Int) -> List<Int> {
  range_list(0, end).filter(line => figure.folded.get(line) == false)
}

pub fn set_text(figure: Figure, width: Width, gutter: GutterWidth = 0) -> Sheet {
  claim shows_lines(result.listing(), figure, figure.capture.lines.size)
  claim lines_started(result.listing()) == shown_lines(figure, figure.capture.lines.size)
  claim result.notes() == [], result.width == width, result.gutter == gutter

  var sheet = Sheet(width, gutter), line = 0
  while line < figure.capture.lines.size {
    // The lines above are all set, and this one isn't partway through a fold.
    invariant shows_lines(sheet.listing(), figure, line)
    invariant lines_started(sheet.listing()) == shown_lines(figure, line)
    invariant line == 0 or not figure.folded[line - 1] or figure.folded.get(line) != true

    (first, last) = figure.fold_around(line)
    if figure.folded[line] {
      proof fold_shows_no_lines(figure, line, last + 1)
      sheet.append(
        gutter + left_margin,
        "⋯ {(last - first + 1).with_noun("line", "lines")} ⋯",
        :fold(first, last),
      )
    } else {
      spans = figure.callouts.filter_map(each => if each.target.first == line {
        each.target.span
      } else {
        none
      })

      set_line(edit sheet, line, cells.split(figure.capture.lines[line]), spans)
    }

    line = last + 1
  }

  sheet
}

fn set_line(edit sheet: Sheet, line: Int, text: [Str], targets: [Span]) {
  proved require sheet.width >= min_width
  claim (old sheet).listing().is_prefix_of(sheet.listing())
  claim unwrapped(sheet.listing()[(old sheet).listing().size..], line) == text.join("")
  claim lines_started(sheet.listing()) == lines_started((old sheet).listing()) + [line]
  claim sheet.notes() == (old sheet).notes()

  spec above = sheet.listing()
  left = sheet.gutter + left_margin
  var start = 0
  loop {
    invariant if start == 0 {
      sheet.listing() == above
    } else {
      unwrapped(sheet.listing()[above.size..], line) == text[..start].join("")
    }

    invariant start == 0 or lines_started(sheet.listing()) == lines_started(above) + [line]

    (lead, lead_width) = if start == 0 { ("", 0) } else { (wrap_sign, wrap_sign_width) }
    end = row_end(text, start, sheet.width - left - right_margin - lead_width, targets)
    spec so_far = sheet.listing()[above.size..]
    row = lead + text[start..end].join("")
    sheet.append(left, row, :text(line, start))
    prove sheet.listing()[above.size..]
      == so_far + [Content { role: :text(line, start), rows: [row] }]
    prove text[..end] == text[..start] + text[start..end]
    proof joins_in_parts(text[..start], text[start..end])
    if end == text.size { return }
    start = end
  }
}

// A row ends after a space if there's one near its end, and inside a target only if it has to.
fn row_end(text: [Str], start: Int, columns: Int, targets: [Span]) -> Int {
  claim if 0 <= start < text.size and columns >= 2 { start < result <= text.size }

  var limit = start, used = 0
  while limit < text.size and used + cells.cell_width(text[limit]) <= columns {
    used += cells.cell_width(text[limit])
    limit += 1
  }

  if limit == text.size { return limit }

  var ends = List.filled_by(limit - start, at => start + 1 + at)
  ends.retain(end => not targets.any(span => span.start < end < span.end))
  after_space = ends.last_where(end => text[end - 1] == " " and end > (start + limit) / 2)
  after_space else ends.last() else limit
}

// Returns where a target's text is on the sheet, row by row. For folded lines, that's their fold.
pub fn areas_of(sheet: Sheet, target: Target) -> List<Rect> {
  sheet.pieces.filter_map(piece => match piece.role {
    :text(line, start) if target.first <= line <= target.last => if target.span is some(span) {
      area_of_span(piece, start, span)
    } else {
      some(piece.area)
    }
    :fold(first, last) if first <= target.last and target.first <= last => some(piece.area)
    else => none
  })
}

// Returns the captured text in a row of it, and the column where that starts.
pub fn own_text(piece: Piece) -> (Str, Int) {
  if piece.role is :text(_, start) and start > 0 {
    return (piece.rows[0][wrap_sign.size..], piece.area.left + wrap_sign_width)
  }

  (piece.rows[0], piece.area.left)
}

fn area_of_span(piece: Piece, row_start: Int, span: Span) -> Rect? {
  if span.end <= row_start or span.start >= row_start + piece.area.width() { return none }

  (text, column) = own_text(piece)
  widths = cells.split(text).map(cell => cells.cell_width(cell))
  (start, end) = (max(span.start - row_start, 0), min(span.end - row_start, widths.size))
  if start >= end { return none }
  Rect {
    ..piece.area,
    left: column + widths[..start].sum(),
    right: column + widths[..end].sum() - 1,
  }
}
