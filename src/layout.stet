// Arranges a figure at the book's width. The screen and both exports are drawn from the result.
import ./figure { Figure }
import ./listing { Width }
import ./markers { Marker }
import ./notes
import ./sheet { Sheet }

pub data Layout { sheet: Sheet, markers: List<Marker> }

pub fn Layout.new(figure: Figure, width: Width) -> Layout {
  var sheet = listing.set_text(figure, width)
  var placed = markers.place(edit sheet, figure.callouts)
  notes.place(edit sheet, edit placed, figure.callouts)
  Layout { sheet, markers: placed }
}
