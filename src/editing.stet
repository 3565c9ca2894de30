// What the author can do inside a figure.
part of app

pub fn App.figure(self) -> read Figure { @book.entries[@selected].figure.value }

pub fn App.open_figure(edit self) { (@is_editing, @cursor, @rows_past_end) = (true, Cursor(), 0) }

// Drops the selection, or else goes back to the book.
pub fn App.back(edit self) {
  if @cursor.selection(@figure()) is not none { return @cursor.clear_selection() }
  @is_editing = false
}

// Returns the cursor's column and row on the page.
pub fn App.cursor_position(self, page: Page) -> (Int, Int) {
  (line, cell) = (@cursor.line, @cursor.cell(@figure()))
  is_blank = @figure().capture.lines[line].is_empty()
  target = if is_blank {
    Target { first: line, last: line }
  } else {
    Target.in_line(line, cell, cell + 1)
  }

  area = listing.areas_of(page.layout.sheet, target)[0]
  (area.left, area.top)
}

pub fn App.move(edit self, motion: Motion) {
  line = @cursor.line
  @cursor.move(@book.entries[@selected].figure.value, motion)

  // Going down from the last line scrolls, to show the captions.
  @rows_past_end = if motion is :lines(count)
      and count > 0
      and @cursor.line == line
      and @page is some(page) {
    min(@rows_past_end + count, page.height() - @cursor_position(page.value).1)
  } else {
    0
  }
}

pub fn App.toggle_selection(edit self, is_on_lines: Bool) {
  @cursor.toggle_selection(@book.entries[@selected].figure.value, is_on_lines)
}
