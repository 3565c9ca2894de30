// Shows the selected figure as it will be exported, in color, with the cursor if it's open. Only
// here do live callouts look different.
import extra/tui { Frame, Style }
import ./app { App }
import ./drawing
import ./figure { Callout }
import ./geometry { Rect }
import ./listing
import ./page { Page, indent }

const faint = Style { dim: true }

// This goes just before a live callout's number, in its note and in its caption.
const live_sign = "~"
const live_style = Style { color: :magenta, bold: true }

fn callout_style(is_current: Bool) -> Style {
  if is_current { Style { color: :yellow, bold: true } } else { Style { color: :cyan } }
}

// Returns the first row or column to show, so that `focus` is as near the middle as it can be.
fn scrolled(focus: Int, visible: Int, total: Int) -> Int {
  max(min(focus - visible / 2, total - visible), 0)
}

pub fn draw(edit frame: Frame, app: App) {
  shared = app.page else return
  page = shared.value
  (column, row) = if app.is_editing { app.cursor_position(page) } else { (0, 0) }
  left = scrolled(column, frame.columns, page.layout.sheet.width)
  top = if app.is_editing {
    scrolled(row + app.rows_past_end, frame.rows, page.height())
  } else {
    0
  }

  window = Rect { left, top, right: left + frame.columns - 1, bottom: top + frame.rows - 1 }
  current = if app.is_editing { app.cursor.callout(app.figure()) } else { none }

  draw_listing(edit frame, page, window, highlights(app, page, window, current), current)
  draw_captions(edit frame, page, window, current)
  draw_live_signs(edit frame, page, window, app.figure().callouts)
  for at in 0..frame.rows { frame.put(page.layout.sheet.width - left, at, "┊", faint) }
  if app.is_editing and row >= top { frame.cursor = (column - left, row - top) }
}

// Returns the areas of the targets in view and of the selection. The later ones go on top.
fn highlights(app: App, page: Page, window: Rect, current: Int?) -> List<(Rect, Style)> {
  sheet = page.layout.sheet
  var found = List<(Rect, Style)>()
  for at, callout in app.figure().callouts {
    if not page.layout.markers[at].band.shares_rows(window) { continue }
    for area in listing.areas_of(sheet, callout.target) {
      found.push((area, callout_style(current == at)))
    }
  }

  if app.is_editing and app.highlighted() is some(selection) {
    for area in listing.areas_of(sheet, selection) { found.push((area, Style { reverse: true })) }
  }

  found.filter(((area, _)) => area.shares_rows(window))
}

fn draw_listing(edit frame: Frame, page: Page, window: Rect, lit: [(Rect, Style)], current: Int?) {
  for at, cells in drawing.draw(page.layout, window.top, frame.rows) {
    lit_here = lit.filter(((area, _)) => area.top == window.top + at)
    for column, cell in cells {
      style = match cell.ink {
        :text => Style {}
        :fold | :line_number => faint
        :line(callout) | :note(callout) => callout_style(current == callout)
      }

      highlight = lit_here.last_where(((area, _)) => area.left <= column <= area.right)
      frame.put(column - window.left, at, cell.text, highlight?.1 else style)
    }
  }
}

fn draw_captions(edit frame: Frame, page: Page, window: Rect, current: Int?) {
  var rows = page.heading.map(text => (text, Style { bold: true }))
  for callout, caption in page.captions {
    for text in caption {
      rows.push((text, if current == callout { callout_style(true) } else { Style {} }))
    }
  }

  for at, (text, style) in rows {
    frame.put(indent - window.left, page.layout.sheet.height + 1 + at - window.top, text, style)
  }
}

// The column to the left of a note never has text in it.
fn draw_live_signs(edit frame: Frame, page: Page, window: Rect, callouts: [Callout]) {
  for piece in page.layout.sheet.pieces {
    if piece.role is :note(at) and callouts[at].mark.is_live() {
      frame.put(
        piece.area.left - 1 - window.left,
        piece.area.top - window.top,
        live_sign,
        live_style,
      )
    }
  }

  var row = page.layout.sheet.height + 1 + page.heading.size
  for at, caption in page.captions {
    if callouts[at].mark.is_live() {
      frame.put(indent - 1 - window.left, row - window.top, live_sign, live_style)
    }

    row += caption.size
  }
}
