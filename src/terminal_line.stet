// Plays one line of a program's output as a terminal would, where a progress bar or a line editor
// may go back and write over itself.
import ./cells

const tab_width = 8

// Programs ask for a huge move to reach the screen's right edge, which we take to be here.
const screen_width = 1000

// The second column of a wide cell is empty.
type TerminalLine {
  columns: List<Text> = [],
  cursor: Int = 0,
  saved_cursor: Int? = none,
  last_cell: Text = "",  // an accent may still join this, after a change of color
  last_column: Int = 0,
}

// Returns what's left on the screen, without its colors.
pub fn shown(raw: Str) -> Text {
  var line = TerminalLine {}
  for at, part in raw.split('\x1b').list() {
    text = if at == 0 { part } else { line.obey(part) }
    line.print(text)
  }

  line.text()
}

// If half of a wide cell was written over, the other half is blank.
fn TerminalLine.text(self) -> Text {
  var text = "", column = 0
  while column < @columns.size {
    cell = @columns[column]
    width = cells.cell_width(cell)
    is_whole = not cell.is_empty() and (width == 1 or @columns.get(column + 1) == "")
    text.add(if is_whole { cell } else { " " })
    column += if is_whole { width } else { 1 }
  }

  text
}

fn TerminalLine.write(edit self, cell: Str) {
  end = @cursor + cells.cell_width(cell)
  @columns.grow_to(end, " ")
  @columns[end - 1] = ""
  @columns[@cursor] = cell
  @cursor = end
}

fn TerminalLine.print(edit self, text: Str) {
  if not @last_cell.is_empty() { @cursor = @last_column }

  joined = @last_cell + text
  for cell in cells.split(joined) {
    (@last_cell, @last_column) = (cell, @cursor)
    match cell {
      "\r" => @cursor = 0
      "\x08" => @cursor = max(@cursor - 1, 0)
      "\t" => @cursor = (@cursor + 1).round_up(tab_width)
      else => if cells.is_visible(cell) { @write(cell) }
    }
  }
}

// Acts on the sequence that follows an Escape, and returns the text after it.
fn TerminalLine.obey(edit self, text: Str) -> Str {
  // A title, a link or a picture runs up to a bell, or else to the next Escape.
  if text.get(0) is some(']' | 'P' | 'X' | '^' | '_' | 'k') { return text.cut('\x07').1 else "" }

  body = text.trim_prefix("[")
  first_final: u8 = if text.starts_with("[") { '@' } else { '0' }
  end = body.bytes.find_where(byte => first_final <= byte <= '~') else return ""
  match text[..text.size - body.size + end + 1] {
    "7" | "[s" => @saved_cursor = @cursor
    "8" | "[u" => @move_to(@saved_cursor else @cursor)
    "[K" | "[0K" | "[J" | "[0J" => @columns.truncate(@cursor)
    "[1K" => @erase(0, @cursor + 1)
    "[2K" => @erase(0, @columns.size)
    else => if text.starts_with("[") and count_in(body[..end]) is some(count) {
      @repeat(body[end], count)
    }
  }

  body[end + 1..]
}

// A count that's missing or 0 means 1.
fn count_in(digits: Str) -> Int? {
  if digits.is_empty() { 1 } else { Int((try digits.parse_digits(10)).clamp(1, screen_width)) }
}

// Acts on a command that takes a count of columns.
fn TerminalLine.repeat(edit self, command: u8, count: Int) {
  (start, end) = (min(@cursor, @columns.size), min(@cursor + count, @columns.size))
  match command {
    'C' => @move_to(min(@cursor + count, max(@cursor, screen_width)))
    'D' => @move_to(max(@cursor - count, 0))
    'G' => @move_to(count - 1)
    'X' => @erase(start, end)
    'P' => {
      @columns.remove_range(start, end)
      @last_cell = ""
    }
    '@' => {
      room = List.filled<Text>(min(count, max(screen_width - @columns.size, 0)), " ")
      after = @columns.split_off(start)
      @columns.append(room + after)
      @last_cell = ""
    }
    else => {}
  }
}

fn TerminalLine.move_to(edit self, column: Int) { (@cursor, @last_cell) = (column, "") }

fn TerminalLine.erase(edit self, start: Int, end: Int) {
  for column in start..min(end, @columns.size) { @columns[column] = " " }
  @last_cell = ""
}
