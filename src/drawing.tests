import ./capture { Capture }
import ./figure { Figure, Mark }
import ./samples { mark_lines, mark_text }

fn sample() -> Figure { Figure(Capture("fn total() \{\n  price * count(x)\n}")) }

fn drawn(figure: Figure) -> Text { as_text(Layout(figure, 44)) }

test "markers on words take rows of their own, and leave the text as it is" {
  var figure = sample()
  mark_text(edit figure, 0, "fn")
  mark_text(edit figure, 0, "total")
  mark_text(edit figure, 1, "price * count", Mark { shape: :bracket })
  mark_text(edit figure, 1, "price", Mark { shape: :arrow })
  mark_text(edit figure, 2, "}", Mark { shape: :arrow })
  expect drawn(figure) == """
     ┌──┬─────┐
     │fn│total() \{
     └┬─┴─────┴──────(2)
     (1)
        price * count(x)
          ▲────────────────(4)
        └───────────┴──────(3)
      } ◀────(5)
    """
}

test "markers on lines go around the ones inside them" {
  var figure = sample()
  mark_lines(edit figure, 0, 2)
  mark_lines(edit figure, 0, 1, Mark { shape: :bracket })
  mark_text(edit figure, 0, "total", Mark { shape: :arrow, side: :above })
  expect drawn(figure) == """
    ┌──────────────────────┐
    │     (3)              │
    │      ▼               │
    │ fn total() \{       ┐ ├───(1)
    │   price * count(x) ┴─┼──(2)
    │ }                    │
    └──────────────────────┘
    """
}

test "a long figure has all of its rows, with no seam in a marker" {
  var figure =
    Figure(Capture.of_lines(List.filled_by(2 * rows_at_once + 1, line => line.zero_pad(4))))
  mark_lines(edit figure, rows_at_once - 2, rows_at_once + 1, Mark { shape: :bracket })

  var expected = figure.capture.lines.map(line => "  {line}")
  for at, bracket in [" ┐", " ├───(1)", " │", " ┘"] { expected[rows_at_once - 2 + at].add(bracket) }
  expect drawn(figure) == expected.join("\n")
}
