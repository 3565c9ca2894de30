import ./capture { Capture }
import ./cells
import ./crowds { Few, Narrow, Wanted, crowded }
import ./drawing
import ./figure { Mark, Shape, Side }
import ./geometry { Rect }
import ./samples { mark_lines, mark_text }

fn sample() -> Figure {
  Figure(Capture("fn total() \{\n  price * count(x)\n  + tax + shipping - discount\n}"))
}

fn drawn(figure: Figure, width: Width = 60) -> Text { drawing.as_text(Layout(figure, width)) }

fn annotated(shape: Shape, side: Side) -> Figure {
  var figure = sample()
  mark_text(edit figure, 1, "price", Mark { shape, side, note: "in cents, before any tax" })
  mark_text(edit figure, 1, "count(x)", Mark { shape, side, note: "how many" })
  mark_lines(edit figure, 2, 3, Mark { shape, note: "the extras, which the shop works out" })
  figure
}

test "notes that would collide are stacked, and one at the side wraps to its room" {
  expect drawn(annotated(:bracket, :below)) == """
      fn total() \{
        price * count(x)
        └─┬─┘   └──┬───┘
          │       (2) how many
         (1) in cents, before any tax
        + tax + shipping - discount ┬───(3) the extras, which
      }                             ┘       the shop works out
    """
}

test "a note with no room at the side goes below" {
  expect drawn(annotated(:box, :right), 36) == """
      fn total() \{
       ┌─────┐ ┌────────┐
       │price│*│count(x)├──(2) how many
       └──┬──┘ └────────┘
         (1) in cents, before any tax
    ┌───────────────────────────────┐
    │   + tax + shipping - discount │
    │ }                             │
    └───────────────┬───────────────┘
                 (3) the extras, which
                     the shop works out
    """
}

test "a note goes as far along as it was shifted" {
  var figure = Figure(Capture("one two"))
  mark_text(edit figure, 0, "one", Mark { shape: :arrow, side: :above, shift: 6, note: "here" })
  expect drawn(figure) == """
       ┌────(1) here
       ▼
      one two
    """
}

test "however crowded a figure is, all of its text and every note can be read" (
  line_lengths: List<Few>,
  wanted: List<Wanted>,
  fold: Few,
  width: Narrow,
) {
  figure = crowded(line_lengths, wanted, fold)
  layout = Layout(figure, width)
  grid = drawing.draw(layout, 0, layout.sheet.height)

  var shown = List.filled(figure.folded.size, Text())
  var notes = List.filled(figure.callouts.size, Text())
  for piece in layout.sheet.pieces.sorted_by(each => each.area.top) {
    for at, row in piece.rows {
      on_grid = grid[piece.area.top + at][piece.area.left..piece.area.left + cells.width(row)]
      seen = on_grid.map(cell => if cell.ink is :line(_) { " " } else { cell.text }).join("")
      match piece.role {
        :text(line, _) => shown[line].add(seen.trim_prefix(listing.wrap_sign))
        :note(callout) => notes[callout].add(" {seen}")
        :fold(_, _) => {}
      }
    }
  }

  for line, text in figure.capture.lines {
    expect shown[line] == if figure.folded[line] { "" } else { text }
  }

  for at, callout in figure.shown_callouts() {
    expect cells.squeeze(notes[at]) == cells.squeeze("({at + 1}) {callout.mark.note}")

    // The leader runs from this callout's marker to its note.
    marker = layout.markers[at]
    note = layout.sheet.pieces.first_where(piece => piece.role == :note(at)) else panic("no note")
    leader = marker.leader else panic("no leader")
    expect marker.area.overlaps(Rect.between(leader.start, leader.start))
    expect note.area.overlaps(Rect.between(leader.end, leader.end))

    for area in listing.areas_of(layout.sheet, callout.target) {
      expect match marker.form {
        :box => marker.area.union(area) == marker.area
        :bracket_beside | :arrow_beside => marker.area.shares_rows(area)
        else => marker.area.shares_columns(area)
      }
    }
  }
}
