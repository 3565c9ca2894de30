// The line numbers at a figure's left edge. They aren't pieces of the sheet, so nothing that looks
// there for the captured text can find them.
import ./capture { Capture }
import ./sheet { Sheet }

pub data LineNumber { value: Int, row: Int }

// There's room for the last line's number, even if that line is folded.
pub fn width_for(capture: Capture) -> Size { "{capture.lines.size}".size }

// Numbers the row where each line starts. Markers and notes move those rows, so this comes last.
pub fn numbers(sheet: Sheet) -> List<LineNumber> {
  sheet.pieces.filter_map(piece => if piece.role is :text(line, 0) {
    some(LineNumber { value: line + 1, row: piece.area.top })
  } else {
    none
  })
}

pub fn LineNumber.right_aligned(self, width: Size) -> Text { "{@value}".pad_start(width) }
