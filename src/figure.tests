import ./samples { mark_lines, mark_text }

fn sample() -> Figure { Figure(Capture("one two\nthree\nfour\nfive")) }

fn numbered(figure: Figure) -> List<Text> {
  figure.captions().map(caption => "{caption.number} {caption.text}")
}

test "captions are in reading order, and close up when a callout is removed" {
  var figure = sample()
  mark_lines(edit figure, 2, 3)
  mark_text(edit figure, 0, "two", Mark { note: "short", caption: "long" })
  mark_text(edit figure, 0, "one", Mark { note: "first" })
  expect numbered(figure) == ["1 first", "2 long", "3 four"]

  figure.remove(1)
  expect numbered(figure) == ["1 first", "2 four"]
}

test "a fold goes around a target" {
  var figure = sample()
  mark_text(edit figure, 1, "three")
  figure.fold(0, 3)
  expect figure.folded == [true, false, true, true]
  expect figure.fold_around(3) == (2, 3) and figure.fold_around(1) == (1, 1)
}

test "marking a folded line shows it" {
  var figure = sample()
  figure.fold(0, 3)
  mark_lines(edit figure, 1, 2)
  expect figure.folded == [true, false, false, true]
}

test "a block that starts with a blank line isn't left with a blank caption" {
  var figure = Figure(Capture("\n  warning: old\nend"))
  _ = figure.add(Callout { target: Target { first: 0, last: 2 }, mark: Mark {} })
  expect figure.captions() == [Caption { number: 1, text: "warning: old" }]
}
