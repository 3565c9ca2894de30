import ./cells
import ./crowds { Few, Narrow, Wanted, crowded }
import ./drawing
import ./figure { Figure, Mark }
import ./layout { Layout }
import ./listing { Width }
import ./samples { mark_lines }

fn rows(figure: Figure, width: Width = 32, has_line_numbers: Bool = true) -> List<Text> {
  drawing.as_text(Layout(figure, width, has_line_numbers)).split('\n').map(row => copy row)
}

test "a blank line has its number" {
  expect rows(Figure(Capture("alpha\n\ngamma"))) == ["1  alpha", "2", "3  gamma"]
  expect rows(Figure(Capture(""))) == ["1"]
}

test "folded lines are counted, and the last line sets the width even if it's folded" {
  var figure = Figure(Capture("a\nb\nc\nd\ne\nf\ng\nh\ni\nj\nk\nl"))
  figure.fold(2, 8)
  expect rows(figure) == [" 1  a", " 2  b", "    ⋯ 7 lines ⋯", "10  j", "11  k", "12  l"]
  figure.fold(2, 11)
  expect rows(figure) == [" 1  a", " 2  b", "    ⋯ 10 lines ⋯"]
}

test "a line that no longer fits is wrapped, and numbered where it starts" {
  figure = Figure(Capture("the quick brown fox jumped\nend"))
  expect rows(figure, has_line_numbers: false) == ["  the quick brown fox jumped", "  end"]
  expect rows(figure) == ["1  the quick brown fox", "   ↪ jumped", "2  end"]
}

test "a box on whole lines, and a note that's pushed left, stay out of a wide gutter" {
  var figure = Figure(Capture("line\n".repeat(10_000)))
  mark_lines(edit figure, 9998, 9999, Mark { side: :below, shift: -99, note: "word ".repeat(7) })
  figure.fold(1, 9997)
  expect rows(figure) == [
    "    1  line",
    "       ⋯ 9,997 lines ⋯",
    "     ┌──────┐",
    " 9999│ line │",
    "10000│ line │",
    "     └──┬───┘",
    "      (1) word word word word",
    "          word word word",
  ]
}

type Lengths = List<Few> where it.size <= 13
type Crowd = List<Wanted> where it.size <= 12

test "however crowded a figure is, its gutter has just its numbers, and the rest only moves right" (
  line_lengths: Lengths,
  blank_lines: Few,
  wanted: Crowd,
  fold: Few,
  width: Narrow,
) {
  figure = crowded(line_lengths + List.filled<Few>(blank_lines, 0), wanted, fold)
  count = figure.capture.lines.size
  digits = if count < 10 { 1 } else { 2 }

  plain = Layout(figure, width).sheet
  var expected = List.filled(plain.height, " ".repeat(digits))
  for line, is_folded in figure.folded {
    if is_folded { continue }
    top = listing.areas_of(plain, capture.Target { first: line, last: line })[0].top
    expected[top] = " {line + 1}".last_bytes(digits)
  }

  for at, row in rows(figure, width, has_line_numbers: false) { expected[at].add(row) }
  expect rows(figure, width + digits) == expected.map(row => copy row.trim_end())
  expect rows(figure, width).all(row => cells.width(row) <= width)
}
