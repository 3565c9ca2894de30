import ./capture { Capture }
import ./samples { mark_lines, mark_text }

fn sample() -> Figure { Figure(Capture("one two three\n\nfour\nfive\nsix seven")) }

fn moved(figure: Figure, motions: [Motion], take cursor: Cursor = Cursor {}) -> Cursor {
  for motion in motions { cursor.move(figure, motion) }
  cursor
}

fn quoted(figure: Figure, cursor: Cursor) -> Text? {
  figure.capture.quote(try cursor.target(figure)).join("/")
}

test "the cursor keeps its column across short lines, and crosses a fold in one step" {
  var figure = sample()
  figure.fold(2, 3)
  expect quoted(figure, moved(figure, [:next_word, :lines(3)])) == "seven"
  expect quoted(figure, moved(figure, [:next_word, :lines(2)])) is none
  expect quoted(figure, moved(figure, [:lines(1), :previous_word])) == "three"
}

test "a selection grows by whole words, and then by whole lines" {
  figure = sample()
  var cursor = Cursor()
  cursor.toggle_selection(figure, false)
  expect quoted(figure, moved(figure, [:next_word, :next_word], cursor)) == "one two"
  expect quoted(figure, moved(figure, [:lines(2)], cursor)) == "one two three//four"
}

test "moving by words passes over punctuation, and a selection can take it in" {
  figure = Figure(Capture("error: f(x);"))
  var cursor = moved(figure, [:next_word])
  expect quoted(figure, cursor) == "f"
  cursor.toggle_selection(figure, false)
  expect quoted(figure, moved(figure, [:next_word, :next_word], cursor)) == "f(x);"
}

test "blank space can't be marked" {
  figure = sample()
  var cursor = moved(figure, [each(Motion.cells(3), Motion.lines(1))])
  cursor.toggle_selection(figure, false)
  expect cursor.target(figure) is none
}

test "the callout at the cursor is the innermost, or the nearest on its line" {
  var figure = sample()
  mark_lines(edit figure, 0, 2)
  mark_text(edit figure, 0, "two")
  mark_text(edit figure, 4, "seven")
  expect moved(figure, []).callout(figure) == 0
  expect moved(figure, [:next_word]).callout(figure) == 1
  expect moved(figure, [:bottom]).callout(figure) == 2
  expect moved(figure, [:lines(3)]).callout(figure) is none
}
