// The line numbers at a figure's left edge. They aren't pieces of the sheet, so nothing that looks
// there for the captured text can find them.
import ./capture { Capture }
import ./figure { Figure }
import ./listing
import ./sheet { GutterWidth, Sheet }

pub data LineNumber { value: Int, row: Int }

// There's room for the last line's number, even if that line is folded.
pub fn width_for(capture: Capture) -> GutterWidth { "{capture.lines.size}".size }

// Each line that's shown has its own number, once, beside its first row, and there are no others.
pub spec fn shows_numbers(numbers: [LineNumber], sheet: Sheet, figure: Figure) -> Bool {
  lines_of(numbers) == listing.shown_lines(figure, figure.capture.lines.size)
    and every number in numbers { is_beside_its_line(number, sheet) }
}

spec fn lines_of(numbers: [LineNumber]) -> List<Int> { numbers.map(number => number.value - 1) }

spec fn is_beside_its_line(number: LineNumber, sheet: Sheet) -> Bool {
  any piece in sheet.pieces {
    piece.role is :text(line, 0) and number.value == line + 1 and number.row == piece.area.top
  }
}

// Numbers the row where each line starts. Markers and notes move those rows, so this comes last.
pub fn numbers(sheet: Sheet) -> List<LineNumber> {
  claim lines_of(result) == listing.lines_started(sheet.listing())
  claim every number in result { is_beside_its_line(number, sheet) }

  sheet.pieces.filter_map(piece => if piece.role is :text(line, 0) {
    some(LineNumber { value: line + 1, row: piece.area.top })
  } else {
    none
  })
}

pub fn LineNumber.right_aligned(self, width: Size) -> Text { "{@value}".pad_start(width) }
