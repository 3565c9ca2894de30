// Draws a page as an SVG image. Every figure of a book comes out equally wide.
import markup
import ./cells
import ./layout { Layout }
import ./markers { Marker }
import ./page { Page, indent }
import ./sheet { Piece, Sheet }

// These are in pixels. Most fixed-width fonts are 0.6 as wide as their size.
const font_size = 15
const column_width = 9
const row_height = 22
const baseline = 16
const lane_height = 12  // a row that has only lines
const padding = 10

// The top of each row of the sheet, and then the bottom of the last.
type Rows { tops: List<Int> }

fn Rows.new(sheet: Sheet) -> Rows {
  var heights = List.filled<Int>(sheet.height, lane_height)
  for piece in sheet.pieces {
    for row in piece.area.top..=piece.area.bottom { heights[row] = row_height }
  }

  var tops: List<Int> = [padding]
  for row, height in heights { tops.push(tops[row] + height) }
  Rows { tops }
}

fn Rows.middle(self, row: Int) -> Int { (@tops[row] + @tops[row + 1]) / 2 }

fn center(column: Int) -> Int { column * column_width + column_width / 2 }

// A space with an accent on it is one cell, and isn't blank.
fn split_at_blanks(text: Str) -> List<Str> {
  if text.is_ascii() { return text.split(' ').list() }

  var found = List<Str>(), start = 0
  for word in cells.split(text).split_where(cell => cell == " ") {
    end = start + word.sum(cell => cell.size)
    found.push(text[start..end])
    start = end + 1
  }

  found
}

// Each word is pinned to its own columns, so the markers line up in whatever font the reader has.
fn words(text: Str, first_column: Int, top: Int) -> List<Html> {
  var elements = List<Html>(), column = first_column
  for word in split_at_blanks(text) {
    width = cells.width(word)
    if width > 0 {
      (x, y, length) = (column * column_width, top + baseline, width * column_width)
      elements.push("<text x='{x}' y='{y}' textLength='{length}'>{word}</text>")
    }

    column += width + 1
  }

  elements
}

// Draws a note or a caption, with the "(1)" that it starts with as a badge.
fn numbered(callout: Int, rows: [Text], column: Int, top: Int) -> Html {
  label_width = rows[0].find_or_end(' ')
  var text = List<Html>()
  for at, row in rows {
    text.append(words(row[label_width..], column + label_width, top + at * row_height))
  }

  (x, width) = (column * column_width + 3, label_width * column_width - 7)
  """
    <rect x='{x}' y='{top + 1}' width='{width}' height='20' rx='10' fill='#b3401f'/>
    <text x='{x + width / 2}' y='{top + baseline}' text-anchor='middle' font-size='13' font-weight='bold' fill='#fff'>{callout + 1}</text>
    {text}

    """
}

fn faint(text: List<Html>) -> Html { "<g fill='#868079'>{text}</g>\n" }

fn draw_line_numbers(layout: Layout, rows: Rows) -> List<Html> {
  layout.line_numbers.map(
    number => faint(words(number.right_aligned(layout.sheet.gutter), 0, rows.tops[number.row]))
  )
}

fn draw_piece(piece: Piece, rows: Rows) -> Html {
  (left, top) = (piece.area.left, rows.tops[piece.area.top])
  match piece.role {
    :text(_, _) => "{words(piece.rows[0], left, top)}\n"
    :fold(_, _) => faint(words(piece.rows[0], left, top))
    :note(callout) if not piece.rows[0].has(' ') => numbered(callout, piece.rows, left, top)
    :note(callout) => {
      (width, height) =
        (piece.area.width() * column_width + 4, piece.area.height() * row_height - 2)
      """
        <rect x='{left * column_width + 3}' y='{top + 1}' width='{width}' height='{height}' rx='10' fill='#fbe4d8'/>
        <g fill='#7a2a12'>{numbered(callout, piece.rows, left, top)}</g>

        """
    }
  }
}

fn polyline(points: [(Int, Int)]) -> Html { "<polyline points='{spelled(points)}'/>\n" }

fn arrowhead(points: [(Int, Int)]) -> Html {
  "<polygon points='{spelled(points)}' fill='#b3401f'/>\n"
}

fn spelled(points: [(Int, Int)]) -> Text { points.map(((x, y)) => "{x},{y}").join(" ") }

fn draw_marker(marker: Marker, rows: Rows) -> List<Html> {
  // A box's sides go between the letters, and not through the ones next to its target.
  (left_inset, right_inset) = if marker.form is :box { (3, 2) } else { (0, 0) }
  (left, right) = (center(marker.area.left) + left_inset, center(marker.area.right) - right_inset)
  (top, bottom) = (rows.middle(marker.area.top), rows.middle(marker.area.bottom))
  shape: List<Html> = match marker.form {
    :box => [polyline([(left, top), (right, top), (right, bottom), (left, bottom), (left, top)])]
    :bracket_over => [
      polyline([(left - 4, top + 5), (left - 4, top), (right + 4, top), (right + 4, top + 5)]),
    ]
    :bracket_under => [
      polyline([(left - 4, top - 5), (left - 4, top), (right + 4, top), (right + 4, top - 5)]),
    ]
    :bracket_beside => [
      polyline([(left - 6, top - 8), (left, top - 8), (left, bottom + 8), (left - 6, bottom + 8)]),
    ]
    :arrow_over => [arrowhead([(left, top + 6), (left - 4, top - 3), (left + 4, top - 3)])]
    :arrow_under => [arrowhead([(left, top - 6), (left - 4, top + 3), (left + 4, top + 3)])]
    :arrow_beside => [
      polyline([(left, top), (right, top), (right, bottom), (left, bottom)]),
      arrowhead([(left - 7, top), (left + 2, top - 4), (left + 2, top + 4)]),
      arrowhead([(left - 7, bottom), (left + 2, bottom - 4), (left + 2, bottom + 4)]),
    ]
  }

  leader = marker.leader else panic("a layout has placed every note")
  var points = leader.corners().map(corner => (center(corner.column), rows.middle(corner.row)))
  points[0].0 = center(leader.start.column).clamp(left, right)
  points.dedup()
  shape + [polyline(points)]
}

pub fn draw(page: Page) -> Text {
  sheet = page.layout.sheet
  rows = Rows(sheet)
  width = sheet.width * column_width
  listing_height = rows.tops[sheet.height] + padding

  var heading = List<Html>(), captions = List<Html>(), top = listing_height + padding
  for row in page.heading {
    heading.append(words(row, indent, top))
    top += row_height
  }

  for callout, caption in page.captions {
    captions.push(numbered(callout, caption, indent, top + 3))
    top += caption.size * row_height + 3
  }

  // The notes are drawn after the lines, to hide the ends of their leaders.
  height = top + padding
  image: Html = """
    <svg xmlns='http://www.w3.org/2000/svg' width='{width}' height='{height}' viewBox='0 0 {width} {height}'
      font-family='DejaVu Sans Mono, Menlo, Courier New, monospace' font-size='{font_size}' fill='#24211e'>
    <rect width='{width}' height='{height}' fill='#fff'/>
    <rect width='{width}' height='{listing_height}' rx='6' fill='#f7f5f1'/>
    <g fill='none' stroke='#b3401f' stroke-width='1.25' stroke-linejoin='round' stroke-linecap='round'>
    {page.layout.markers.flat_map(marker => draw_marker(marker, rows))}</g>
    {draw_line_numbers(page.layout, rows)}{sheet.pieces.map(piece => draw_piece(piece, rows))}<g font-weight='bold'>{heading}</g>
    {captions}</svg>

    """
  image.xml()
}
